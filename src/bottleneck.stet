// Splits the log into periods, by which checkpoint was holding things up. The rule for who may be
// named is `deserves_blame`.
part proofs/naming

import ./checkpoints { Queues, Stop }
import ./curves { Curves, Point }

// Where drift can't be measured, one truck in this many may have been miscounted.
const trucks_per_miscount = 20

pub type Verdict =
  | held_by(Stop)
  | unclear  // The curves show trucks waiting, but a counter's error could account for them.
  | flowing

// Runs from one row to a later one.
pub data Period { from: Size, to: Size, verdict: Verdict }

// The rule. A stop may be named from `row` to the next if trucks surely wait for it at both, and no
// other stop that they surely wait for has more.
pub spec fn deserves_blame(points: [Point], row: Int, stop: Stop, places: Queues) -> Bool {
  is_sure(points, row, stop, places)
    and is_sure(points, row + 1, stop, places)
    and every other: Stop {
      if is_sure(points, row, other, places) and is_sure(points, row + 1, other, places) {
        beyond_places(points[row], other, places) + beyond_places(points[row + 1], other, places)
          <= beyond_places(points[row], stop, places) + beyond_places(points[row + 1], stop, places)
      }
    }
}

// If the period names a stop, the rule holds at each of its steps.
pub spec fn is_blame_deserved(points: [Point], period: Period, places: Queues) -> Bool {
  every row in period.from..period.to {
    if period.verdict is :held_by(stop) { deserves_blame(points, row, stop, places) }
  }
}

// Before bridging, a stop is named wherever the rule allows, and it's the bay on a tie.
spec fn verdict_due(points: [Point], row: Int, places: Queues) -> Verdict {
  if deserves_blame(points, row, :bay, places) { return :held_by(:bay) }
  if deserves_blame(points, row, :booth, places) { return :held_by(:booth) }
  seems_to_wait = 0 <= row < points.size - 1 and any stop: Stop {
    beyond_places(points[row], stop, places) > 0
      and beyond_places(points[row + 1], stop, places) > 0
  }

  if seems_to_wait { :unclear } else { :flowing }
}

// More trucks wait at this reading than any allowance, even without those that are put down to a
// counter's error, or those that the bay has counted out.
pub spec fn is_sure(points: [Point], row: Int, stop: Stop, places: Queues) -> Bool {
  if not (0 <= row < points.size) { return false }
  held_back = if stop is :booth { points[row].bay_held_back } else { 0 }
  trucks = min(
    beyond_places(points[row], stop, places) - held_back,
    points[row].least_queues.at(stop) - places.at(stop),
  )
  trucks > 0 and every mark in 0..points.size {
    if is_outside(points, row, mark) {
      20 * trucks > (points[row].counts.gate - points[mark].counts.gate).abs()
    }
  }
}

pub spec fn beyond_places(point: Point, stop: Stop, places: Queues) -> Int {
  match stop {
    :booth => point.counts.gate - point.counts.booth - places.booth
    :bay => point.counts.booth - point.counts.bay - places.bay
  }
}

// Whether `row` lies outside the empty times, and `mark` is the nearest of them.
spec fn is_outside(points: [Point], row: Int, mark: Int) -> Bool {
  0 <= mark < points.size
    and points[mark].reading.is_empty
    and row != mark
    and every other in 0..points.size {
      if points[other].reading.is_empty {
        if row < mark { mark <= other } else { other <= mark }
      }
    }
}

// `places` is how many trucks can be at each stop with none of them waiting. A period also
// ends at each row in `cuts`.
pub fn periods(curves: Curves, places: Queues, cuts: Set<Int> = Set()) -> List<Period> {
  claim covers(result, 0, curves.points.size - 1)

  // A period ends at every cut, and otherwise only where the verdict changes.
  claim every period in result { is_uncut(period, cuts) }
  claim every index in 1..result.size {
    result[index - 1].verdict != result[index].verdict or cuts.has(result[index].from)
  }

  // Each step gets the verdict that's due, so no checkpoint is named against the rule.
  claim every period in result {
    has_verdict_due(curves.points, period, places)
      and is_blame_deserved(curves.points, period, places)
  }

  points = curves.points
  var found = List<Period>()
  var current = Period { from: 0, to: 1, verdict: judge(curves, 0, places) }
  for row in 1..points.size - 1 {
    invariant current.from < current.to == row and current.from == (found.last()?.to else 0)

    // A period only grows by a step that judge gives the same verdict.
    invariant has_verdict_due(points, current, places)

    verdict = judge(curves, row, places)
    if verdict == current.verdict and not cuts.has(row) {
      current.to = row + 1
    } else {
      found.push(current)
      current = Period { from: row, to: row + 1, verdict }
    }
  }

  found.push(current)
  found
}

// The periods run from one row to another, in order, with no gap or overlap.
pub spec fn covers(periods: [Period], from: Int, to: Int) -> Bool {
  periods.size > 0
    and periods[0].from == from
    and periods[periods.size - 1].to == to
    and (every period in periods { from <= period.from < period.to <= to })
    and every at in 1..periods.size { periods[at - 1].to == periods[at].from }
}

spec fn is_uncut(period: Period, cuts: Set<Int>) -> Bool {
  every row in period.from + 1..period.to { not cuts.has(row) }
}

spec fn has_verdict_due(points: [Point], period: Period, places: Queues) -> Bool {
  every row in period.from..period.to { period.verdict == verdict_due(points, row, places) }
}

// Judges the time from one reading to the next.
fn judge(curves: Curves, row: Int, places: Queues) -> Verdict {
  claim result == verdict_due(curves.points, row, places)

  at_bay = sure_waiting(curves, row, :bay, places)
  if sure_waiting(curves, row, :booth, places) > at_bay { return :held_by(:booth) }
  if at_bay > 0 { return :held_by(:bay) }
  (before, after) = (curves.points[row], curves.points[row + 1])
  seems_to_wait = Stop.all.any(stop => waits(before, stop, places) and waits(after, stop, places))
  if seems_to_wait { :unclear } else { :flowing }
}

// Whether the rule lets a stop be named from one reading to the next. That's so wherever judge
// names it, and also for the booth on a tie.
pub fn may_name(curves: Curves, row: Int, stop: Stop, places: Queues) -> Bool {
  claim result == deserves_blame(curves.points, row, stop, places)

  trucks = sure_waiting(curves, row, stop, places)
  trucks > 0 and Stop.all.all(other => sure_waiting(curves, row, other, places) <= trucks)
}

// Adds up the trucks that wait for a stop at this reading and the next. That's 0 unless they surely
// wait at both, since a queue that may be a counter's error doesn't compete.
inline fn sure_waiting(curves: Curves, row: Int, stop: Stop, places: Queues) -> Int {
  if surely_waits(curves, row, stop, places) and surely_waits(curves, row + 1, stop, places) {
    waiting(curves.points[row], stop, places) + waiting(curves.points[row + 1], stop, places)
  } else {
    0
  }
}

// The trucks that the corrected counts show at a stop, less its places.
pub fn waiting(point: Point, stop: Stop, places: Queues) -> Int {
  point.counts.queue(stop) - places.at(stop)
}

fn waits(point: Point, stop: Stop, places: Queues) -> Bool { waiting(point, stop, places) > 0 }

// Whether trucks wait at a reading, however much of the queue may be a counter's error.
pub fn surely_waits(curves: Curves, row: Int, stop: Stop, places: Queues) -> Bool {
  claim result == is_sure(curves.points, row, stop, places)

  // These are the two marks that the claim has to find.
  prove if row < curves.first_empty { is_outside(curves.points, row, curves.first_empty) }
  prove if row > curves.last_empty { is_outside(curves.points, row, curves.last_empty) }

  point = curves.points[row]
  allowance = drift_allowance(curves, row)

  // Trucks that the bay has counted out have left, though the booth's counter may have missed them.
  gone = if stop is :booth { point.bay_held_back } else { 0 }
  waiting(point, stop, places) > allowance + gone
    and point.least_queues.at(stop) - places.at(stop) > allowance
}

// How many waiting trucks could be drift that wasn't measured. It's 0 between two empty times.
fn drift_allowance(curves: Curves, row: Int) -> Int {
  nearest_measured = row.clamp(curves.first_empty, curves.last_empty)
  through_gate = curves.points[row].counts.gate - curves.points[nearest_measured].counts.gate
  through_gate.abs() / trucks_per_miscount
}
