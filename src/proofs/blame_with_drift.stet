// Proves what the verdicts say about the real yard, when its counters drift between two empty
// times. It puts the other modules' claims together, in terms of the true counts.
import ../bottleneck
import ../bridging { Minutes }
import ../checkpoints { Checkpoint, Counts, Queues, Stop }
import ../curves { Point, is_between, only_drift }
import ../drift
import ../readings { Log, Reading }

// Two empty times in a row, and the trucks that really came through from one to the other.
pub spec data Stretch { from: Int, to: Int, trucks: Int }

// How many too many a counter has counted over the stretch.
spec fn final_error(readings: [Reading], stretch: Stretch, checkpoint: Checkpoint) -> Int {
  if not (0 <= stretch.from < stretch.to < readings.size) { return 0 }
  (from, to) = (readings[stretch.from].counts, readings[stretch.to].counts)
  to.at(checkpoint) - from.at(checkpoint) - stretch.trucks
}

// The trucks that all three counters get wrong over the stretch.
spec fn total_error(readings: [Reading], stretch: Stretch) -> Int {
  final_error(readings, stretch, :gate).abs()
    + final_error(readings, stretch, :booth).abs()
    + final_error(readings, stretch, :bay).abs()
}

// It's 0 if two counters are right, or if one is right and the others err in opposite ways.
spec fn middle_error(readings: [Reading], stretch: Stretch) -> Int {
  if not (0 <= stretch.from < stretch.to < readings.size) { return 0 }
  (
    drift.middle_total(readings[stretch.from].counts, readings[stretch.to].counts) - stretch.trucks
  ).abs()
}

// `truth` could be the trucks that have really passed since the stretch began, if each counter
// either misses trucks or adds them, but not both.
spec fn could_be_true(truth: Counts, readings: [Reading], stretch: Stretch, row: Int) -> Bool {
  is_between(readings, stretch.from, row, stretch.to)
    and truth.gate >= truth.booth >= truth.bay
    and every checkpoint: Checkpoint {
      counted = readings[row].counts.at(checkpoint) - readings[stretch.from].counts.at(checkpoint)
      most = final_error(readings, stretch, checkpoint)
      min(most, 0) <= counted - truth.at(checkpoint) <= max(most, 0)
    }
}

spec fn waiting(truth: Counts, stop: Stop, places: Queues) -> Int {
  truth.at(stop.before) - truth.at(stop.checkpoint) - places.at(stop)
}

// Trucks really wait for a checkpoint that's named, give or take the middle counter's error.
pub proof fn drift_gets_nobody_blamed(
  log: Log,
  places: Queues,
  cuts: Set<Int>,
  minutes: Minutes,
  stretch: Stretch,
  row: Int,
  truth: Counts,
) {
  require only_drift(log.readings), could_be_true(truth, log.readings, stretch, row)

  claim if curves.correct(log) returns corrected
      and bottleneck.periods(corrected, places, cuts) returns periods {
    every period in periods {
      if period.verdict is :held_by(stop) and period.from <= row <= period.to {
        waiting(truth, stop, places) + middle_error(log.readings, stretch) > 0
      }
    }
  }

  // That's still so after bridging.
  claim if curves.correct(log) returns corrected
      and bottleneck.periods(corrected, places, cuts) returns periods
      and bridging.bridge(corrected, periods, places, minutes) returns bridged {
    every period in bridged {
      if period.verdict is :held_by(stop) and period.from <= row <= period.to {
        waiting(truth, stop, places) + middle_error(log.readings, stretch) > 0
      }
    }
  }

  if curves.correct(log) returns corrected
      and bottleneck.periods(corrected, places, cuts) returns periods {
    points = corrected.points
    is_near_the_truth(points[row], log.readings, stretch, row, truth)
    bottleneck.named_only_where_sure(points, periods, places, row)
    if bridging.bridge(corrected, periods, places, minutes) returns bridged {
      bottleneck.named_only_where_sure(points, bridged, places, row)
    }
  }
}

// Some checkpoint is named whenever the trucks that really wait for one, at a reading and the next,
// are more than twice all the counters' errors.
pub proof fn drift_hides_no_long_queue(
  log: Log,
  places: Queues,
  cuts: Set<Int>,
  stretch: Stretch,
  row: Int,
  truth: Counts,
  next: Counts,
  stop: Stop,
) {
  require only_drift(log.readings), could_be_true(truth, log.readings, stretch, row)
  require could_be_true(next, log.readings, stretch, row + 1)
  require waiting(truth, stop, places) > 2 * total_error(log.readings, stretch)
  require waiting(next, stop, places) > 2 * total_error(log.readings, stretch)

  claim if curves.correct(log) returns corrected
      and bottleneck.periods(corrected, places, cuts) returns periods {
    every period in periods {
      if period.from <= row < period.to { period.verdict is :held_by(_) }
    }
  }

  if curves.correct(log) returns corrected
      and bottleneck.periods(corrected, places, cuts) returns _ {
    points = corrected.points
    is_near_the_truth(points[row], log.readings, stretch, row, truth)
    is_near_the_truth(points[row + 1], log.readings, stretch, row + 1, next)
    prove points[stretch.from].reading.is_empty and points[stretch.to].reading.is_empty
    prove bottleneck.is_sure(points, row, stop, places)
      and bottleneck.is_sure(points, row + 1, stop, places)

    // If the rule passes this stop over, that's for the other.
    prove bottleneck.deserves_blame(points, row, :booth, places)
      or bottleneck.deserves_blame(points, row, :bay, places)
  }
}

proof fn is_near_the_truth(
  point: Point,
  readings: [Reading],
  stretch: Stretch,
  row: Int,
  truth: Counts,
) {
  require could_be_true(truth, readings, stretch, row), point.reading == readings[row]
  require curves.has_queues_less_drift(
    point,
    readings[stretch.from].counts,
    readings[stretch.to].counts,
  )
  claim every stop: Stop {
    real = truth.at(stop.before) - truth.at(stop.checkpoint)
    held_back = if stop is :booth { point.bay_held_back } else { 0 }
    shown = point.counts.at(stop.before) - point.counts.at(stop.checkpoint) - held_back
    least = point.least_queues.at(stop)
    least <= real + middle_error(readings, stretch)
      and min(least, shown) >= real - 2 * total_error(readings, stretch)
  }
}
