// Splits the log into periods, by which checkpoint was holding things up.
import ./checkpoints { Queues, Stop }
import ./curves { Curves, Point }

// Where drift can't be measured, one truck in this many may have been miscounted.
const trucks_per_miscount = 20

pub type Verdict =
  | held_by(Stop)
  | unclear  // The curves show trucks waiting, but a counter's error could account for them.
  | flowing

// Runs from one row to a later one.
pub data Period { from: Size, to: Size, verdict: Verdict }

// `places` is how many trucks can be at each stop with none of them waiting. A period also
// ends at each row in `cuts`.
pub fn periods(curves: Curves, places: Queues, cuts: Set<Int> = Set()) -> List<Period> {
  // The periods cover the log, with no gap or overlap.
  claim result.size > 0
    and result[0].from == 0
    and result[result.size - 1].to == curves.points.size - 1
  claim every index in 1..result.size { result[index - 1].to == result[index].from }
  claim every period in result { period.from < period.to < curves.points.size }

  // A period ends at every cut, and otherwise only where the verdict changes.
  claim every period in result { is_uncut(period, cuts) }
  claim every index in 1..result.size {
    result[index - 1].verdict != result[index].verdict or cuts.has(result[index].from)
  }

  // A checkpoint is only named while trucks wait for it, from a period's first reading to its last.
  claim every period in result { is_fair_throughout(curves.points, period, places) }
  claim every period in result { is_as_judged(curves, period, places) }

  // Nor is it named for a queue that may be a counter's error, such as one within the allowance.
  claim every period in result {
    every row in period.from..period.to {
      if period.verdict is :held_by(stop) { could_be_named(curves.points, row, stop, places) }
    }
  }

  // The booth is never named on the strength of trucks that the bay's count was held back by.
  claim every period in result {
    every point in curves.points[period.from..=period.to] {
      if period.verdict == :held_by(:booth) {
        point.counts.gate - point.counts.booth - point.bay_held_back > places.booth
      }
    }
  }

  // A checkpoint that could be named is only passed over for one with at least as many waiting.
  claim every period in result {
    every row in period.from..period.to {
      hides_no_longer_queue(period.verdict, curves.points, row, places)
    }
  }

  points = curves.points
  var found = List<Period>()
  var current = Period { from: 0, to: 1, verdict: judge(curves, 0, places) }
  for row in 1..points.size - 1 {
    invariant current.from < current.to == row and current.from == (found.last()?.to else 0)

    // The claims about who is named follow from each step's having the verdict that judge gave it.
    invariant is_fair_throughout(points, current, places) and is_as_judged(curves, current, places)

    verdict = judge(curves, row, places)
    if verdict == current.verdict and not cuts.has(row) {
      current.to = row + 1
    } else {
      found.push(current)
      current = Period { from: row, to: row + 1, verdict }
    }
  }

  found.push(current)
  found
}

// The periods run from one row to another, in order, with no gap or overlap.
pub spec fn covers(periods: [Period], from: Int, to: Int) -> Bool {
  periods.size > 0
    and periods[0].from == from
    and periods[periods.size - 1].to == to
    and (every period in periods { from <= period.from < period.to <= to })
    and every at in 1..periods.size { periods[at - 1].to == periods[at].from }
}

spec fn is_uncut(period: Period, cuts: Set<Int>) -> Bool {
  every row in period.from + 1..period.to { not cuts.has(row) }
}

pub spec fn beyond_places(point: Point, stop: Stop, places: Queues) -> Int {
  match stop {
    :booth => point.counts.gate - point.counts.booth - places.booth
    :bay => point.counts.booth - point.counts.bay - places.bay
  }
}

// Whether `row` lies outside the empty times, and `mark` is the nearest of them.
spec fn is_outside(points: [Point], row: Int, mark: Int) -> Bool {
  0 <= mark < points.size
    and points[mark].reading.is_empty
    and row != mark
    and every other in 0..points.size {
      if points[other].reading.is_empty {
        if row < mark { mark <= other } else { other <= mark }
      }
    }
}

pub spec fn is_sure(points: [Point], row: Int, stop: Stop, places: Queues) -> Bool {
  if not (0 <= row < points.size) { return false }
  held_back = if stop is :booth { points[row].bay_held_back } else { 0 }
  trucks = min(
    beyond_places(points[row], stop, places) - held_back,
    points[row].least_queues.at(stop) - places.at(stop),
  )
  trucks > 0 and every mark in 0..points.size {
    if is_outside(points, row, mark) {
      20 * trucks > (points[row].counts.gate - points[mark].counts.gate).abs()
    }
  }
}

// This is about the time from `row` to the next.
pub spec fn could_be_named(points: [Point], row: Int, stop: Stop, places: Queues) -> Bool {
  is_sure(points, row, stop, places) and is_sure(points, row + 1, stop, places)
}

// The stop could be named from `row` to the next, and no other that could has more trucks waiting.
pub spec fn deserves_blame(points: [Point], row: Int, stop: Stop, places: Queues) -> Bool {
  could_be_named(points, row, stop, places) and every other: Stop {
    if could_be_named(points, row, other, places) {
      beyond_places(points[row], other, places) + beyond_places(points[row + 1], other, places)
        <= beyond_places(points[row], stop, places) + beyond_places(points[row + 1], stop, places)
    }
  }
}

pub spec fn blames_fairly(points: [Point], period: Period, places: Queues) -> Bool {
  every row in period.from..period.to {
    if period.verdict is :held_by(stop) { deserves_blame(points, row, stop, places) }
  }
}

// A period's last reading counts too, since its last step ends there.
pub proof fn named_only_where_sure(points: [Point], among: [Period], places: Queues, row: Int) {
  require every period in among {
    period.from < period.to and blames_fairly(points, period, places)
  }

  claim every period in among {
    if period.verdict is :held_by(stop) and period.from <= row <= period.to {
      is_sure(points, row, stop, places)
    }
  }
}

spec fn is_fair(verdict: Verdict, point: Point, places: Queues) -> Bool {
  match verdict {
    :held_by(:booth) => point.counts.gate - point.counts.booth > places.booth
    :held_by(:bay) => point.counts.booth - point.counts.bay > places.bay
    :unclear | :flowing => true
  }
}

spec fn is_fair_throughout(points: [Point], period: Period, places: Queues) -> Bool {
  period.to < points.size
    and every row in period.from..period.to + 1 { is_fair(period.verdict, points[row], places) }
}

// On a tie, it's the booth that's passed over.
spec fn hides_no_longer_queue(verdict: Verdict, points: [Point], row: Int, places: Queues) -> Bool {
  if not (0 <= row < points.size - 1) { return false }
  (before, after) = (points[row], points[row + 1])
  at_booth = beyond_places(before, :booth, places) + beyond_places(after, :booth, places)
  at_bay = beyond_places(before, :bay, places) + beyond_places(after, :bay, places)
  match verdict {
    :held_by(:booth) => at_booth > at_bay or not could_be_named(points, row, :bay, places)
    :held_by(:bay) => at_bay >= at_booth or not could_be_named(points, row, :booth, places)
    :unclear | :flowing => every stop: Stop { not could_be_named(points, row, stop, places) }
  }
}

spec fn is_as_judged(curves: Curves, period: Period, places: Queues) -> Bool {
  period.to < curves.points.size
    and every row in period.from..period.to { period.verdict == judge(curves, row, places) }
}

// Judges the time from one reading to the next.
fn judge(curves: Curves, row: Int, places: Queues) -> Verdict {
  // Some checkpoint is named whenever trucks are surely waiting for one.
  claim (result is :held_by(_)) == any stop: Stop {
    surely_waits(curves, row, stop, places) and surely_waits(curves, row + 1, stop, places)
  }

  before = curves.points[row]
  after = curves.points[row + 1]
  holds_bay =
    surely_waits(curves, row, :bay, places) and surely_waits(curves, row + 1, :bay, places)
  holds_booth =
    surely_waits(curves, row, :booth, places) and surely_waits(curves, row + 1, :booth, places)
  if holds_bay and holds_booth {
    at_bay = waiting(before, :bay, places) + waiting(after, :bay, places)
    at_booth = waiting(before, :booth, places) + waiting(after, :booth, places)
    :held_by(if at_booth > at_bay { :booth } else { :bay })
  } else if holds_bay {
    :held_by(:bay)
  } else if holds_booth {
    :held_by(:booth)
  } else if Stop.all.any(stop => waits(before, stop, places) and waits(after, stop, places)) {
    :unclear
  } else {
    :flowing
  }
}

// Whether naming a stop from one reading to the next would be fair to it. That's so wherever judge
// names it, and also for the booth on a tie.
pub fn may_name(curves: Curves, row: Int, stop: Stop, places: Queues) -> Bool {
  claim result == deserves_blame(curves.points, row, stop, places)

  verdict = judge(curves, row, places)
  if verdict == :held_by(stop) { return true }
  (before, after) = (curves.points[row], curves.points[row + 1])
  verdict is :held_by(named)
    and surely_waits(curves, row, stop, places)
    and surely_waits(curves, row + 1, stop, places)
    and waiting(before, stop, places) + waiting(after, stop, places)
      == waiting(before, named, places) + waiting(after, named, places)
}

// The trucks that the corrected counts show at a stop, less its places.
pub fn waiting(point: Point, stop: Stop, places: Queues) -> Int {
  point.counts.queue(stop) - places.at(stop)
}

fn waits(point: Point, stop: Stop, places: Queues) -> Bool { waiting(point, stop, places) > 0 }

// Whether trucks wait at a reading, however much of the queue may be a counter's error.
pub fn surely_waits(curves: Curves, row: Int, stop: Stop, places: Queues) -> Bool {
  claim result == is_sure(curves.points, row, stop, places)

  // These are the two marks that the claim has to find.
  prove if row < curves.first_empty { is_outside(curves.points, row, curves.first_empty) }
  prove if row > curves.last_empty { is_outside(curves.points, row, curves.last_empty) }

  point = curves.points[row]
  allowance = drift_allowance(curves, row)

  // Trucks that the bay has counted out have left, though the booth's counter may have missed them.
  gone = if stop is :booth { point.bay_held_back } else { 0 }
  waiting(point, stop, places) > allowance + gone
    and point.least_queues.at(stop) - places.at(stop) > allowance
}

// How many waiting trucks could be drift that wasn't measured. It's 0 between two empty times.
fn drift_allowance(curves: Curves, row: Int) -> Int {
  nearest_measured = row.clamp(curves.first_empty, curves.last_empty)
  through_gate = curves.points[row].counts.gate - curves.points[nearest_measured].counts.gate
  through_gate.abs() / trucks_per_miscount
}
