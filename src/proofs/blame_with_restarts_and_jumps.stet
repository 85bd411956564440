// Proves what the verdicts say about the real yard, when counters restart or jump between two empty
// times.
import ../bottleneck { Period }
import ../bridging { Minutes }
import ../checkpoints { Checkpoint, Counts, Queues, Stop, all_equal }
import ../counter { Mended }
import ../curves { Point }
import ../drift { Sample }
import ../readings { Log, Reading }

// The trucks that had really passed each checkpoint at each reading, and two empty times in a row.
pub spec data Yard { truth: List<Counts>, from: Int, to: Int }

spec fn is_of(yard: Yard, rows: Int) -> Bool {
  0 <= yard.from < yard.to < rows == yard.truth.size
    and all_equal(yard.truth[yard.from], yard.truth[yard.from].gate)
    and all_equal(yard.truth[yard.to], yard.truth[yard.to].gate)
}

// The counter counted every truck, except where it jumped or started again from 0, and each of
// those was recognized as a jump, a restart or a fall.
spec fn only_restarts_or_jumps(
  mended: [Mended],
  readings: [Reading],
  yard: Yard,
  at: Checkpoint,
) -> Bool {
  is_of(yard, readings.size)
    and mended.size == readings.size
    and every row in yard.from + 1..=yard.to {
      passed = yard.truth[row].at(at) - yard.truth[row - 1].at(at)
      if mended[row].fault is some(:jumped) {
        0 <= passed
      } else if mended[row].fault is some(:restarted | :fell_back) {
        0 <= readings[row].counts.at(at) <= passed
      } else {
        mended[row].fault is none
          and readings[row].counts.at(at) - readings[row - 1].counts.at(at) == passed
      }
    }
}

spec fn has_no_fault(mended: [Mended], yard: Yard) -> Bool {
  0 <= yard.from
    and yard.to < mended.size
    and every row in yard.from + 1..=yard.to { mended[row].fault is none }
}

spec fn at_most_two_restart_or_jump(
  gate: [Mended],
  booth: [Mended],
  bay: [Mended],
  readings: [Reading],
  yard: Yard,
) -> Bool {
  only_restarts_or_jumps(gate, readings, yard, :gate)
    and only_restarts_or_jumps(booth, readings, yard, :booth)
    and only_restarts_or_jumps(bay, readings, yard, :bay)
    and (has_no_fault(gate, yard) or has_no_fault(booth, yard) or has_no_fault(bay, yard))
}

// If the only errors are restarts and jumps, and one counter has none, trucks really wait for a
// checkpoint that's named, before bridging and after.
pub proof fn restarts_and_jumps_get_nobody_blamed(
  log: Log,
  places: Queues,
  cuts: Set<Int>,
  minutes: Minutes,
  yard: Yard,
  row: Int,
) {
  require is_of(yard, log.readings.size), curves.is_between(log.readings, yard.from, row, yard.to)
  require places.booth >= 0, places.bay >= 0

  claim if counter.mend(log, :gate) returns gate
      and counter.mend(log, :booth) returns booth
      and counter.mend(log, :bay) returns bay
      and at_most_two_restart_or_jump(gate, booth, bay, log.readings, yard)
      and curves.samples_of(log.readings, gate, booth, bay) returns _
      and curves.correct(log) returns corrected
      and bottleneck.periods(corrected, places, cuts) returns periods {
    really_wait(periods, yard.truth[row], places, row)
      and if bridging.bridge(corrected, periods, places, minutes) returns bridged {
        really_wait(bridged, yard.truth[row], places, row)
      }
  }

  if counter.mend(log, :gate) returns gate
      and counter.mend(log, :booth) returns booth
      and counter.mend(log, :bay) returns bay
      and at_most_two_restart_or_jump(gate, booth, bay, log.readings, yard)
      and curves.samples_of(log.readings, gate, booth, bay) returns samples
      and curves.correct(log) returns corrected
      and bottleneck.periods(corrected, places, cuts) returns periods {
    is_short_by_its_losses(samples, gate, log.readings, yard, :gate, row)
    is_short_by_its_losses(samples, booth, log.readings, yard, :booth, row)
    is_short_by_its_losses(samples, bay, log.readings, yard, :bay, row)
    losses_are_allowed_for(corrected.points, samples, yard, row)
    bottleneck.named_only_where_sure(corrected.points, periods, places, row)
    if bridging.bridge(corrected, periods, places, minutes) returns bridged {
      bottleneck.named_only_where_sure(corrected.points, bridged, places, row)
    }
  }
}

spec fn really_wait(periods: [Period], truth: Counts, places: Queues, row: Int) -> Bool {
  every period in periods {
    if period.verdict is :held_by(stop) and period.from <= row <= period.to {
      truth.at(stop.before) - truth.at(stop.checkpoint) > places.at(stop)
    }
  }
}

// The trucks that a counter has lost since the first of the two empty times.
spec fn lost(samples: [Sample], yard: Yard, at: Checkpoint, row: Int) -> Int {
  if not (0 <= yard.from <= row < min(samples.size, yard.truth.size)) { return 0 }
  passed = yard.truth[row].at(at) - yard.truth[yard.from].at(at)
  passed - (samples[row].counts.at(at) - samples[yard.from].counts.at(at))
}

// A counter's losses only grow, and it has none unless it fell.
spec fn has_only_lost(samples: [Sample], yard: Yard, at: Checkpoint, row: Int) -> Bool {
  0 <= lost(samples, yard, at, row) <= lost(samples, yard, at, yard.to)
    and (drift.fell_in(samples, yard.from, yard.to, at) or lost(samples, yard, at, yard.to) == 0)
}

// If just one counter fell, the middle total is the true one, and if two did, the largest is.
proof fn losses_are_allowed_for(points: [Point], samples: [Sample], yard: Yard, row: Int) {
  require curves.are_within_sure_queues(points, samples),
    drift.is_stretch(samples, yard.from, yard.to)
  require is_of(yard, samples.size), yard.from < row < yard.to
  require has_only_lost(samples, yard, :gate, row),
    has_only_lost(samples, yard, :booth, row),
    has_only_lost(samples, yard, :bay, row)
  require lost(samples, yard, :gate, yard.to) == 0
    or lost(samples, yard, :booth, yard.to) == 0
    or lost(samples, yard, :bay, yard.to) == 0
  claim every stop: Stop {
    points[row].least_queues.at(stop)
      <= max(yard.truth[row].at(stop.before) - yard.truth[row].at(stop.checkpoint), 0)
  }
}

proof fn is_short_by_its_losses(
  samples: [Sample],
  mended: [Mended],
  readings: [Reading],
  yard: Yard,
  at: Checkpoint,
  row: Int,
) {
  require only_restarts_or_jumps(mended, readings, yard, at), yard.from < row < yard.to
  require every step in 1..mended.size { counter.is_step_credited(mended, readings, at, step) }
  require samples.size == mended.size and every index, sample in samples {
    sample.counts.at(at) == mended[index].count and sample.fell[Int(at)] == mended[index].fell()
  }

  claim has_only_lost(samples, yard, at, row)
  claim if has_no_fault(mended, yard) { lost(samples, yard, at, yard.to) == 0 }

  only_loses(mended, readings, yard, at, yard.from, row)
  only_loses(mended, readings, yard, at, row, yard.to)
}

// From one row to a later one, a counter that only restarts or jumps never gains a truck.
proof fn only_loses(
  mended: [Mended],
  readings: [Reading],
  yard: Yard,
  at: Checkpoint,
  first: Int,
  last: Int,
) {
  require only_restarts_or_jumps(mended, readings, yard, at), yard.from <= first <= last <= yard.to
  require every row in 1..mended.size { counter.is_step_credited(mended, readings, at, row) }
  claim {
    counted = mended[last].count - mended[first].count
    passed = yard.truth[last].at(at) - yard.truth[first].at(at)
    if has_no_fault(mended, yard) { counted == passed } else { counted <= passed }
  }

  if first < last { only_loses(mended, readings, yard, at, first, last - 1) }
}
