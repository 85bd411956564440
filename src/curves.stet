// The corrected counts, and the corrections that lead to them from the readings.
part proofs/stages

import ./calendar { Date }
import ./checkpoints { Checkpoint, Counts, Queues, Stop, all_equal, none_fell, queue_since, zero }
import ./counter { Fault, Mended }
import ./drift { Leveled, Sample }
import ./evidence
import ./readings { Log, Reading }
import ./stamps { Style }

pub type Reason = start | fault(Fault) | drift | held_back | released | brought_forward

pub table Reason.text(self) -> Str {
  :start                 => "starting value"
  :fault(:misread)       => "misread"
  :fault(:after_misread) => "end of misreading"
  :fault(:restarted)     => "counter restarted"
  :fault(:fell_back)     => "counter fell back"
  :fault(:jumped)        => "counter jumped"
  :drift                 => "drift"
  :held_back             => "ahead, held back"
  :released              => "no longer ahead"
  :brought_forward       => "brought forward"
}

// Trucks to add to a counter's reading, and to all of its later ones.
pub data Correction { checkpoint: Checkpoint, trucks: Int, reason: Reason }

pub data Point {
  reading: Reading,
  counts: Counts,
  least_queues: Queues,  // The trucks that were surely at each stop, given the known faults.
  bay_held_back: Int,    // The trucks that the bay's count stands held back by.
  corrections: List<Correction>,
}

pub type Curves {
  pub readonly points: List<Point>,
  // The rows of the first empty time and the last. Drift is only measured between them.
  pub readonly first_empty: Size,
  pub readonly last_empty: Size,
  pub readonly style: Style,
}
  claim @points.size >= 2
  claim @first_empty <= @last_empty < @points.size
    and @points[@first_empty].reading.is_empty
    and @points[@last_empty].reading.is_empty
  claim every row, point in @points {
    if point.reading.is_empty { @first_empty <= row <= @last_empty }
  }
  claim every row in 1..@points.size { @points[row - 1].reading.time < @points[row].reading.time }
  // Trucks are numbered from the first that's in the log.
  claim @points[0].counts.bay == 0
  // Corrected counts never fall.
  claim every row in 1..@points.size { none_fell(@points[row - 1].counts, @points[row].counts) }
  // No checkpoint gets ahead of the one before it.
  claim every point in @points {
    point.counts.gate >= point.counts.booth >= point.counts.bay >= 0
  }
  // A yard that was known to be empty is shown as empty.
  claim every point in @points {
    not point.reading.is_empty or all_equal(point.counts, point.counts.gate)
  }
  // Every correction is listed.
  claim every row in 0..@points.size { is_accounted_for(@points, row) }
  // The bay stands held back by all that it's listed as held back by, and not yet released from.
  claim every row in 0..@points.size { is_held_as_listed(@points, row) }

pub fn Curves.first(self) -> read Point { @points[0] }
pub fn Curves.last(self) -> read Point { @points[@points.size - 1] }

// The seconds from the first reading to this one.
pub fn Curves.elapsed(self, row: Int) -> Int { @points[row].reading.time - @first().reading.time }

pub fn Curves.date(self, row: Int) -> Date { calendar.date_of(@points[row].reading.time) }
pub fn Curves.spans_days(self) -> Bool { @date(0) != @date(@points.size - 1) }

// How far each count is from its reading changes by just the corrections that are listed there.
spec fn is_accounted_for(points: [Point], row: Int) -> Bool {
  0 <= row < points.size and every checkpoint: Checkpoint {
    before = if row == 0 { 0 } else { offset(points[row - 1], checkpoint) }
    offset(points[row], checkpoint) == before + listed(points[row].corrections, checkpoint)
  }
}

pub spec fn offset(point: Point, checkpoint: Checkpoint) -> Int {
  point.counts.at(checkpoint) - point.reading.counts.at(checkpoint)
}

pub spec fn listed(corrections: [Correction], checkpoint: Checkpoint) -> Int {
  corrections.sum(correction => if correction.checkpoint == checkpoint {
    correction.trucks
  } else {
    0
  })
}

spec fn is_held_as_listed(points: [Point], row: Int) -> Bool {
  0 <= row < points.size
    and points[row].bay_held_back >= 0
    and points[row].bay_held_back + listed_holds(points[row].corrections)
      == if row == 0 { 0 } else { points[row - 1].bay_held_back }
}

spec fn listed_holds(corrections: [Correction]) -> Int {
  corrections.sum(correction => {
    is_hold = correction.checkpoint is :bay and correction.reason is :held_back | :released
    if is_hold { correction.trucks } else { 0 }
  })
}

// There's no misreading, restart or jump to be seen, though the counters may miss or add trucks.
pub spec fn only_drift(readings: [Reading]) -> Bool {
  every checkpoint: Checkpoint { counter.never_falls_or_jumps(readings, checkpoint) }
}

// `row` is after the empty time `from`, and before the next one, `to`.
pub spec fn is_between(readings: [Reading], from: Int, row: Int, to: Int) -> Bool {
  0 <= from < row < to < readings.size
    and readings[from].is_empty
    and readings[to].is_empty
    and every other in from + 1..to { not readings[other].is_empty }
}

// The least queues are those as read, less the drift between these two empty times. The curves show
// at least as much, unless holding the booth back shortens the bay's. The booth's is still there
// without the trucks that the bay is held back by, unless the bay's least queue is below 0.
pub spec fn has_queues_less_drift(point: Point, from: Counts, to: Counts) -> Bool {
  (counts, least) = (point.counts, point.least_queues)
  least.booth == drift.queue_less_drift(from, point.reading.counts, to, :booth)
    and least.bay == drift.queue_less_drift(from, point.reading.counts, to, :bay)
    and counts.gate - counts.booth >= least.booth
    and counts.booth - counts.bay >= least.bay + min(least.booth, 0)
    and counts.gate - counts.booth - point.bay_held_back >= least.booth + min(least.bay, 0)
}

// Between two empty times, no least queue is more than is sure from the mended counts' totals.
pub spec fn are_within_sure_queues(points: [Point], samples: [Sample]) -> Bool {
  points.size == samples.size and every to in 0..samples.size {
    every from in 0..to {
      if drift.is_stretch(samples, from, to) {
        every row in from + 1..=to {
          every stop: Stop {
            sure = drift.sure_queue(
              samples[from].counts,
              samples[row].counts,
              samples[to].counts,
              stop,
              drift.two_fell(samples, from, to),
            )
            points[row].least_queues.at(stop) <= max(sure, 0)
          }
        }
      }
    }
  }
}

// No counter falls or jumps, and counting from any empty time, none is ahead of the one before it.
// So they all agree from one empty time to another.
spec fn are_good(readings: [Reading]) -> Bool {
  only_drift(readings) and every mark in readings {
    every reading in readings {
      if mark.is_empty {
        queue_since(mark.counts, reading.counts, :booth) >= 0
          and queue_since(mark.counts, reading.counts, :bay) >= 0
      }
    }
  }
}

// The only corrections are to where the counters start.
spec fn is_left_alone(points: [Point], row: Int) -> Bool {
  0 <= row < points.size
    and (every correction in points[row].corrections { row == 0 and correction.reason is :start })
    and every checkpoint: Checkpoint {
      offset(points[row], checkpoint) == offset(points[0], checkpoint)
    }
}

// One row's counts after each stage of the work.
data Stages { read: Counts, mended: Counts, leveled: Counts, ordered: Counts }

pub fn correct(log: Log) -> Curves {
  claim result.points.size == log.readings.size
  claim every row, reading in log.readings { result.points[row].reading == reading }

  // Good counters are left alone.
  claim if are_good(log.readings) {
    every row in 0..result.points.size { is_left_alone(result.points, row) }
  }

  // Between two empty times, the least queues leave out just what the measured drift could account
  // for. Outside them they leave out nothing.
  claim if only_drift(log.readings) {
    every row, point in result.points {
      every from in 0..row {
        every to in row + 1..log.readings.size {
          if is_between(log.readings, from, row, to) {
            has_queues_less_drift(point, log.readings[from].counts, log.readings[to].counts)
          }
        }
      }
    }
  }

  claim if only_drift(log.readings) {
    every row, point in result.points {
      mark = if row < result.first_empty { result.first_empty } else { result.last_empty }
      if not (result.first_empty <= row <= result.last_empty) {
        drift.is_as_counted(point.least_queues, log.readings[mark].counts, point.reading.counts)
      }
    }
  }

  // Whatever the faults, they leave out at least what the mended counts' totals could account for.
  claim if counter.mend(log, :gate) returns at_gate
      and counter.mend(log, :booth) returns at_booth
      and counter.mend(log, :bay) returns at_bay
      and samples_of(log.readings, at_gate, at_booth, at_bay) returns mended {
    are_within_sure_queues(result.points, mended)
  }

  gate = counter.mend(log, :gate)
  booth = counter.mend(log, :booth)
  bay = counter.mend(log, :bay)
  samples = samples_of(log.readings, gate, booth, bay)
  leveled = drift.level(samples)
  spec is_good = are_good(log.readings)
  prove if only_drift(log.readings) {
    every row, reading in log.readings { samples[row].counts == reading.counts }
  }

  prove if is_good { drift.agree(samples) }

  first_empty = log.readings.find_where(reading => reading.is_empty) else panic("one is empty")
  last_empty = log.readings.find_last_where(reading => reading.is_empty) else panic("one is empty")
  least_queues = least_queues_of(leveled, gate, booth, bay, first_empty, last_empty)
  points = points_of(log.readings, gate, booth, bay, leveled, least_queues)
  prove samples.find_where(sample => sample.is_empty) == first_empty

  // The samples have the log's last empty time, as they have its first.
  prove samples.find_last_where(sample => sample.is_empty) == last_empty
  prove if only_drift(log.readings) {
    evidence.is_faultless(gate) and evidence.is_faultless(booth) and evidence.is_faultless(bay)
  }

  proof drift_carries_over(log.readings, samples, leveled, points)
  proof totals_carry_over(samples, leveled, points, first_empty, last_empty)
  Curves { points, first_empty, last_empty, style: log.style }
}

pub fn samples_of(
  readings: [Reading],
  gate: [Mended],
  booth: [Mended],
  bay: [Mended],
) -> List<Sample> {
  List.filled_by(readings.size, row => Sample {
    counts: Counts { gate: gate[row].count, booth: booth[row].count, bay: bay[row].count },
    is_empty: readings[row].is_empty,
    fell: [gate[row].fell(), booth[row].fell(), bay[row].fell()],
  })
}

fn least_queues_of(
  leveled: [Leveled],
  gate: [Mended],
  booth: [Mended],
  bay: [Mended],
  first_empty: Int,
  last_empty: Int,
) -> List<Queues> {
  proved require leveled.size == gate.size == booth.size == bay.size
  proved require 0 <= first_empty <= last_empty < leveled.size
  proved require leveled[first_empty].least_queues.booth <= 0
    and leveled[first_empty].least_queues.bay <= 0
  proved require leveled[last_empty].least_queues.booth <= 0
    and leveled[last_empty].least_queues.bay <= 0
  claim result.size == leveled.size
  claim if evidence.is_faultless(gate)
      and evidence.is_faultless(booth)
      and evidence.is_faultless(bay) {
    every row, least in result { least == leveled[row].least_queues }
  }

  claim every row in first_empty..=last_empty {
    every stop: Stop {
      result[row].at(stop) <= max(leveled[row].least_queues.at(stop), 0)
    }
  }

  at_booth = evidence.least_queues(
    leveled.map(row => row.least_queues.booth),
    gate,
    booth,
    first_empty,
    last_empty,
  )
  at_bay = evidence.least_queues(
    leveled.map(row => row.least_queues.bay),
    booth,
    bay,
    first_empty,
    last_empty,
  )
  List.filled_by(leveled.size, row => Queues { booth: at_booth[row], bay: at_bay[row] })
}

// Puts each row's counts in order, and lists the corrections that led to them.
fn points_of(
  readings: [Reading],
  gate: [Mended],
  booth: [Mended],
  bay: [Mended],
  leveled: [Leveled],
  least_queues: [Queues],
) -> List<Point> {
  claim result.size == readings.size and every row, point in result {
    point.reading == readings[row]
      and point.counts == in_order(leveled[row].counts)
      and point.least_queues == least_queues[row]
      and point.bay_held_back == leveled[row].counts.bay - point.counts.bay
  }

  claim every row in 0..result.size { is_accounted_for(result, row) }
  claim every row in 0..result.size { is_held_as_listed(result, row) }
  claim if needs_only_a_shift(readings, gate, booth, bay, leveled) {
    every row in 0..result.size { is_left_alone(result, row) }
  }

  spec is_good = needs_only_a_shift(readings, gate, booth, bay, leveled)
  var points = List<Point>()
  points.reserve(readings.size)
  var before = Stages { read: zero, mended: zero, leveled: zero, ordered: zero }
  for row, reading in readings {
    // Each row's corrections explain its step from the row before, so none goes unlisted.
    invariant every done in 0..row { is_accounted_for(points, done) }
    invariant before.leveled == if row == 0 { zero } else { leveled[row - 1].counts }
    invariant before.read == if row == 0 { zero } else { points[row - 1].reading.counts }
    invariant before.ordered == if row == 0 { zero } else { points[row - 1].counts }
    invariant if is_good {
      every done in 0..row { is_left_alone(points, done) }
    }

    invariant if is_good { is_only_leveled(before) }
    invariant points.size == row
      and row <= leveled.size
      and row <= least_queues.size
      and every done in 0..row {
        points[done].reading == readings[done]
          and points[done].counts == in_order(leveled[done].counts)
          and points[done].least_queues == least_queues[done]
          and points[done].bay_held_back == leveled[done].counts.bay - points[done].counts.bay
      }

    counts = in_order(leveled[row].counts)
    now = Stages {
      read: reading.counts,
      mended: Counts { gate: gate[row].count, booth: booth[row].count, bay: bay[row].count },
      leveled: leveled[row].counts,
      ordered: counts,
    }

    prove if is_good { is_only_leveled(now) }

    corrections = explain(before, now, :gate, gate[row].fault, row == 0)
      + explain(before, now, :booth, booth[row].fault, row == 0)
      + explain(before, now, :bay, bay[row].fault, row == 0)

    points.push(Point {
      reading,
      counts,
      least_queues: least_queues[row],
      bay_held_back: now.leveled.bay - counts.bay,
      corrections,
    })

    before = now
  }

  points
}

// Holds back a count that's ahead of the one before it.
fn in_order(counts: Counts) -> Counts {
  booth = min(counts.booth, counts.gate)
  Counts { gate: counts.gate, booth, bay: min(counts.bay, booth) }
}

// Lists what each stage did to one counter's step from the row before.
fn explain(
  before: Stages,
  now: Stages,
  checkpoint: Checkpoint,
  fault: Fault?,
  is_first: Bool,
) -> List<Correction> {
  claim every other: Checkpoint {
    listed(result, other)
      == if other != checkpoint {
        0
      } else {
        now.ordered.at(other)
          - before.ordered.at(other)
          - (now.read.at(other) - before.read.at(other))
      }
  }

  claim listed_holds(result)
    == if checkpoint is :bay {
      now.ordered.bay - now.leveled.bay - (before.ordered.bay - before.leveled.bay)
    } else {
      0
    }

  claim if is_only_leveled(before) and is_only_leveled(now) {
    every correction in result {
      if is_first {
        correction.reason is :start
      } else {
        shift(now, checkpoint) != shift(before, checkpoint)
      }
    }
  }

  read = now.read.at(checkpoint) - before.read.at(checkpoint)
  mended = now.mended.at(checkpoint) - before.mended.at(checkpoint)
  leveled = now.leveled.at(checkpoint) - before.leveled.at(checkpoint)
  ordered = now.ordered.at(checkpoint) - before.ordered.at(checkpoint)

  var corrections = List<Correction>()
  if mended != read {
    reason = Reason.fault(fault else panic("only a fault is mended"))
    corrections.push(Correction { checkpoint, trucks: mended - read, reason })
  }

  if leveled != mended {
    reason: Reason = if is_first { :start } else { :drift }
    corrections.push(Correction { checkpoint, trucks: leveled - mended, reason })
  }

  if ordered != leveled {
    reason: Reason = if ordered < leveled { :held_back } else { :released }
    corrections.push(Correction { checkpoint, trucks: ordered - leveled, reason })
  }

  corrections
}

// As in "booth +1 (drift)".
pub fn Correction.text(self) -> Text {
  "{@checkpoint.name} {if @trucks > 0 { "+" } else { "" }}{@trucks} ({@reason.text()})"
}
