// Lines the three counters up wherever the yard was empty, and spreads their drift over the
// readings in between.
part proofs/scaling

import ./checkpoints { Checkpoint, Counts, Queues, Stop, all_equal, none_fell, queue_since, zero }

// Counts that don't fall, but are each on their own counter's scale.
pub data Sample {
  counts: Counts,
  is_empty: Bool,
  fell: [Bool; 3] = [false; 3],  // Whether each counter restarted, fell back or jumped here.
}

pub data Leveled {
  counts: Counts,
  // Spreading the drift is a guess. These are the queues if it came at the worst moment.
  least_queues: Queues,
}

spec fn never_fall(samples: [Sample]) -> Bool {
  every later in 0..samples.size {
    every earlier in 0..later { none_fell(samples[earlier].counts, samples[later].counts) }
  }
}

// The rows that are leveled so far start at 0 or more, never fall, and agree at the empty times.
spec fn is_level(leveled: [Leveled], samples: [Sample]) -> Bool {
  leveled.size <= samples.size and every row in 0..leveled.size {
    counts = leveled[row].counts
    before = if row == 0 { zero } else { leveled[row - 1].counts }
    none_fell(before, counts) and (not samples[row].is_empty or all_equal(counts, counts.gate))
  }
}

// Each counter counts the same trucks between any two empty times.
pub spec fn agree(samples: [Sample]) -> Bool {
  every from in samples {
    every to in samples {
      if from.is_empty and to.is_empty {
        queue_since(from.counts, to.counts, :booth) == 0
          and queue_since(from.counts, to.counts, :bay) == 0
      }
    }
  }
}

// Each counter has been moved by the same number of trucks in every row.
pub spec fn is_only_shifted(leveled: [Leveled], samples: [Sample]) -> Bool {
  leveled.size <= samples.size and every row in 0..leveled.size {
    (first, now) = (leveled[0].counts, leveled[row].counts)
    now.gate - samples[row].counts.gate == first.gate - samples[0].counts.gate
      and now.booth - samples[row].counts.booth == first.booth - samples[0].counts.booth
      and now.bay - samples[row].counts.bay == first.bay - samples[0].counts.bay
  }
}

// The trucks that the counter in the middle counted from one reading to another.
pub spec fn middle_total(from: Counts, to: Counts) -> Int {
  (gate, booth, bay) = (to.gate - from.gate, to.booth - from.booth, to.bay - from.bay)
  gate + booth + bay - max(gate, max(booth, bay)) - min(gate, min(booth, bay))
}

// The trucks that the counter with the most counted.
pub spec fn largest_total(from: Counts, to: Counts) -> Int {
  max(to.gate - from.gate, max(to.booth - from.booth, to.bay - from.bay))
}

// The counter restarted, fell back or jumped after row `from`, and by row `to`.
pub spec fn fell_in(samples: [Sample], from: Int, to: Int, checkpoint: Checkpoint) -> Bool {
  0 <= from
    and to < samples.size
    and any row in from + 1..=to { samples[row].fell[Int(checkpoint)] }
}

pub spec fn two_fell(samples: [Sample], from: Int, to: Int) -> Bool {
  gate = fell_in(samples, from, to, :gate)
  booth = fell_in(samples, from, to, :booth)
  bay = fell_in(samples, from, to, :bay)
  (gate and booth) or (gate and bay) or (booth and bay)
}

// The queue at `now`, between two empty times, if all the trucks that were counted in too many and
// out too few had been miscounted by then.
pub spec fn queue_less_drift(from: Counts, now: Counts, to: Counts, stop: Stop) -> Int {
  counted_in = to.at(stop.before) - from.at(stop.before)
  counted_out = to.at(stop.checkpoint) - from.at(stop.checkpoint)
  middle = middle_total(from, to)
  queue_since(from, now, stop) - max(counted_in - middle, 0) - max(middle - counted_out, 0)
}

// Where two counters fell, a queue also has to do without the trucks that the stop's own counter is
// short of the largest total.
pub spec fn sure_queue(
  from: Counts,
  now: Counts,
  to: Counts,
  stop: Stop,
  did_two_fall: Bool,
) -> Int {
  less_drift = queue_less_drift(from, now, to, stop)
  short = largest_total(from, to) - (to.at(stop.checkpoint) - from.at(stop.checkpoint))
  if did_two_fall { min(less_drift, queue_since(from, now, stop) - short) } else { less_drift }
}

// The least queues are the sure ones, and the leveled counts show at least as much.
pub spec fn has_sure_queues(
  leveled: Leveled,
  from: Counts,
  now: Counts,
  to: Counts,
  did_two_fall: Bool,
) -> Bool {
  opaque

  (counts, least) = (leveled.counts, leveled.least_queues)
  least.booth == sure_queue(from, now, to, :booth, did_two_fall)
    and least.bay == sure_queue(from, now, to, :bay, did_two_fall)
    and counts.gate - counts.booth >= least.booth
    and counts.booth - counts.bay >= least.bay
}

// These rows are an empty time and the next one.
pub spec fn is_stretch(samples: [Sample], from: Int, to: Int) -> Bool {
  0 <= from < to < samples.size
    and samples[from].is_empty
    and samples[to].is_empty
    and every row in from + 1..to { not samples[row].is_empty }
}

// This covers the stretches that are leveled so far.
pub spec fn stretches_have_sure_queues(leveled: [Leveled], samples: [Sample]) -> Bool {
  every to in 0..leveled.size {
    every from in 0..to {
      if is_stretch(samples, from, to) {
        every row in from + 1..=to {
          has_sure_queues(
            leveled[row],
            samples[from].counts,
            samples[row].counts,
            samples[to].counts,
            two_fell(samples, from, to),
          )
        }
      }
    }
  }
}

// Where there's no drift to measure, the least queues are just as counted from an empty time.
pub spec fn is_as_counted(least: Queues, mark: Counts, now: Counts) -> Bool {
  least.booth == queue_since(mark, now, :booth) and least.bay == queue_since(mark, now, :bay)
}

pub fn level(samples: [Sample]) -> List<Leveled> {
  proved require never_fall(samples), samples.any(sample => sample.is_empty)
  claim result.size == samples.size and is_level(result, samples)
  claim result[0].counts.gate == 0 or result[0].counts.booth == 0 or result[0].counts.bay == 0
  claim if agree(samples) { is_only_shifted(result, samples) }
  claim stretches_have_sure_queues(result, samples)
  claim if samples.find_where(sample => sample.is_empty) is some(first) {
    every row in 0..=first {
      is_as_counted(result[row].least_queues, samples[first].counts, samples[row].counts)
    }
  }

  claim if samples.find_last_where(sample => sample.is_empty) is some(last) {
    every row in last + 1..samples.size {
      is_as_counted(result[row].least_queues, samples[last].counts, samples[row].counts)
    }
  }

  claim every row, sample in samples {
    if sample.is_empty {
      result[row].least_queues.booth <= 0 and result[row].least_queues.bay <= 0
    }
  }

  // The first stretch is counted backward from its end, which finds the trucks that were already
  // in the yard.
  var anchor = samples.find_where(sample => sample.is_empty) else panic("one is empty")
  spec first_empty = anchor
  lead = passed(samples[0].counts, samples[anchor].counts)
  var base = max(lead.gate, max(lead.booth, lead.bay))  // Every count, at the anchor.
  var leveled = List<Leveled>()
  for row in 0..anchor + 1 {
    invariant leveled.size == row and is_level(leveled, samples)
    invariant every done in 0..row {
      leveled[done] == shifted(base, passed(samples[anchor].counts, samples[done].counts))
    }

    leveled.push(shifted(base, passed(samples[anchor].counts, samples[row].counts)))
  }

  for end in anchor + 1..samples.size {
    invariant 0 <= anchor < end and leveled.size == anchor + 1 and is_level(leveled, samples)
    invariant all_equal(leveled[anchor].counts, base) and samples[anchor].is_empty
    invariant if agree(samples) { is_only_shifted(leveled, samples) }
    invariant every row in anchor + 1..end { not samples[row].is_empty }
    invariant first_empty <= anchor and every row in 0..=first_empty {
      is_as_counted(leveled[row].least_queues, samples[first_empty].counts, samples[row].counts)
    }

    invariant every row in 0..=anchor {
      if samples[row].is_empty {
        leveled[row].least_queues.booth <= 0 and leveled[row].least_queues.bay <= 0
      }
    }

    // The only stretch that ends at the next empty time is the one that's spread below.
    invariant stretches_have_sure_queues(leveled, samples)

    if not samples[end].is_empty { continue }
    stretch = spread(base, samples[anchor..end + 1])
    leveled.extend(stretch[1..])
    base = stretch[end - anchor].counts.gate
    anchor = end
  }

  // After the last empty time, there's nothing to measure drift against.
  spec measured = leveled
  for row in anchor + 1..samples.size {
    invariant leveled.size == row and is_level(leveled, samples)
    invariant every done in 0..=anchor { leveled[done] == measured[done] }
    invariant every done in anchor + 1..row {
      is_as_counted(leveled[done].least_queues, samples[anchor].counts, samples[done].counts)
    }

    invariant leveled[row - 1].counts
      == shifted(base, passed(samples[anchor].counts, samples[row - 1].counts)).counts

    leveled.push(shifted(base, passed(samples[anchor].counts, samples[row].counts)))
  }

  leveled
}

fn passed(from: Counts, to: Counts) -> Counts {
  Counts { gate: to.gate - from.gate, booth: to.booth - from.booth, bay: to.bay - from.bay }
}

fn shifted(base: Int, so_far: Counts) -> Leveled {
  Leveled {
    counts: Counts { gate: base + so_far.gate, booth: base + so_far.booth, bay: base + so_far.bay },
    least_queues: Queues { booth: so_far.queue(:booth), bay: so_far.queue(:bay) },
  }
}

// The middle one of the three totals, so that two good counters outvote a bad one.
fn agreed_total(totals: Counts) -> Int {
  max(min(totals.gate, totals.booth), min(max(totals.gate, totals.booth), totals.bay))
}

// Levels the readings from one empty time to the next, including both.
fn spread(base: Int, stretch: [Sample]) -> List<Leveled> {
  proved require stretch.size >= 2, never_fall(stretch)
  claim result.size == stretch.size
  claim every row in 1..result.size { none_fell(result[row - 1].counts, result[row].counts) }
  claim all_equal(result[0].counts, base)
  claim all_equal(result[result.size - 1].counts, result[result.size - 1].counts.gate)
  claim if every stop: Stop {
    queue_since(stretch[0].counts, stretch[stretch.size - 1].counts, stop) == 0
  } {
    is_only_shifted(result, stretch)
  }

  claim every row, sample in stretch {
    has_sure_queues(
      result[row],
      stretch[0].counts,
      sample.counts,
      stretch[stretch.size - 1].counts,
      two_fell(stretch, 0, stretch.size - 1),
    )
  }

  claim result[result.size - 1].least_queues.booth <= 0
    and result[result.size - 1].least_queues.bay <= 0

  start = stretch[0].counts
  totals = passed(start, stretch[stretch.size - 1].counts)
  agreed = agreed_total(totals)

  // Two counters that lost trucks would outvote the good one, so the queues are then judged by the
  // largest total. That takes off at least as much as the agreed one does, so it covers both.
  trusted = if counters_that_fell(stretch) >= 2 {
    max(totals.gate, max(totals.booth, totals.bay))
  } else {
    agreed
  }

  // A counter that counted nothing has no shape of its own, so it takes its neighbor's.
  gate = scaled(stretch, if totals.gate > 0 { :gate } else { :booth }, agreed)
  booth = scaled(stretch, if totals.booth > 0 { :booth } else { :gate }, agreed)
  bay = scaled(stretch, if totals.bay > 0 { :bay } else { :booth }, agreed)
  List.filled_by(stretch.size, row => {
    so_far = passed(start, stretch[row].counts)
    Leveled {
      counts: Counts { gate: base + gate[row], booth: base + booth[row], bay: base + bay[row] },
      least_queues: Queues {
        booth: least_queue(:booth, so_far, totals, trusted),
        bay: least_queue(:bay, so_far, totals, trusted),
      },
    }
  })
}

// A fall at the first reading belongs to the stretch before.
fn counters_that_fell(stretch: [Sample]) -> Int {
  Checkpoint.all.count(checkpoint => stretch[1..].any(sample => sample.fell[Int(checkpoint)]))
}

// A count moves the way that its total does, and no further.
spec fn moves_by_at_most(count: Int, moved: Int, most: Int) -> Bool {
  min(most, 0) <= moved - count <= max(most, 0)
}

// Returns one counter's counts, stretched to run from 0 to `agreed`. A counter drifts as it counts,
// so its error is spread over its trucks and not over time.
fn scaled(stretch: [Sample], checkpoint: Checkpoint, agreed: Int) -> List<Int> {
  proved require stretch.size >= 2, never_fall(stretch), agreed >= 0
  proved require agreed == 0
    or stretch[0].counts.at(checkpoint) < stretch[stretch.size - 1].counts.at(checkpoint)
  claim result.size == stretch.size and result[0] == 0 and result[result.size - 1] == agreed
  claim every row in 1..result.size { result[row - 1] <= result[row] }
  claim every row, sample in stretch {
    first = stretch[0].counts.at(checkpoint)
    moves_by_at_most(
      sample.counts.at(checkpoint) - first,
      result[row],
      agreed - (stretch[stretch.size - 1].counts.at(checkpoint) - first),
    )
  }

  if agreed == 0 { return List.filled(stretch.size, 0) }
  start = stretch[0].counts.at(checkpoint)
  total = stretch[stretch.size - 1].counts.at(checkpoint) - start
  counts = stretch.map(sample => {
    so_far = sample.counts.at(checkpoint) - start
    so_far.mul_div(agreed, total, :half_up) else panic("the result is at most `agreed`")
  })

  prove every row, sample in stretch {
    is_nearest(counts[row], sample.counts.at(checkpoint) - start, total, agreed)
  }

  prove every row in 1..stretch.size { counts[row - 1] <= counts[row] }

  prove every row, sample in stretch {
    moves_by_at_most(sample.counts.at(checkpoint) - start, counts[row], agreed - total)
  } by {
    nearest_moves_little(counts[row], sample.counts.at(checkpoint) - start, total, agreed)
  }

  counts
}

// A queue looks too long if the counter before it adds trucks, or the stop's own misses them.
fn least_queue(stop: Stop, so_far: Counts, totals: Counts, trusted: Int) -> Int {
  added = max(totals.at(stop.before) - trusted, 0)
  missed = max(trusted - totals.at(stop.checkpoint), 0)
  so_far.queue(stop) - added - missed
}
