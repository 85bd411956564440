// Adds up what the queues cost in a window. Nothing is rounded, so that windows add up exactly.
import ./bottleneck { Period }
import ./checkpoints { Queues, Stop }
import ./curves { Curves }
import ./windows { Window }

spec fn time_at(curves: Curves, row: Int) -> Int {
  if 0 <= row < curves.points.size { curves.points[row].reading.time } else { 0 }
}

// The seconds for which a stop is named, from the log's start to this row.
pub spec fn held_until(curves: Curves, periods: [Period], stop: Stop, row: Int) -> Int {
  periods.sum(period => if period.verdict == :held_by(stop) and period.from < period.to {
    time_at(curves, min(period.to, row)) - time_at(curves, min(period.from, row))
  } else {
    0
  })
}

// The seconds for which a stop is named as the bottleneck.
pub fn held(curves: Curves, periods: [Period], window: Window, stop: Stop) -> Int {
  claim result
    == held_until(curves, periods, stop, window.to) - held_until(curves, periods, stop, window.from)

  var seconds = 0
  for at, period in periods {
    invariant seconds
      == held_until(curves, periods[..at], stop, window.to)
        - held_until(curves, periods[..at], stop, window.from)

    (from, to) = (max(period.from, window.from), min(period.to, window.to))
    if from < to and period.verdict == :held_by(stop) {
      seconds += curves.elapsed(to) - curves.elapsed(from)
    }
  }

  seconds
}

// Trucks times half seconds. Ten digits of trucks can wait for centuries, which an Int can't hold.
pub data Waiting { booth: i128, bay: i128, unclear: i128 }

pub type Column = booth | bay | unclear

// Each truck beyond a stop's places is in just one column.
spec fn trucks_under(column: Column, curves: Curves, places: Queues, row: Int) -> Int {
  if not (0 <= row < curves.points.size) { return 0 }
  at_booth = max(bottleneck.beyond_places(curves.points[row], :booth, places), 0)
  at_bay = max(bottleneck.beyond_places(curves.points[row], :bay, places), 0)
  booth = if bottleneck.is_sure(curves.points, row, :booth, places) { at_booth } else { 0 }
  bay = if bottleneck.is_sure(curves.points, row, :bay, places) { at_bay } else { 0 }
  match column {
    :booth => booth
    :bay => bay
    :unclear => at_booth + at_bay - booth - bay
  }
}

// A column's trucks times half seconds, from the log's start to this row.
pub spec fn waited_until(column: Column, curves: Curves, places: Queues, row: Int) -> Int {
  if row <= 0 { return 0 }
  trucks = trucks_under(column, curves, places, row - 1) + trucks_under(column, curves, places, row)
  waited_until(column, curves, places, row - 1)
    + trucks * (time_at(curves, row) - time_at(curves, row - 1))
}

spec fn is_total(total: Waiting, curves: Curves, places: Queues, from: Int, to: Int) -> Bool {
  total.booth
      == waited_until(:booth, curves, places, to) - waited_until(:booth, curves, places, from)
    and total.bay
      == waited_until(:bay, curves, places, to) - waited_until(:bay, curves, places, from)
    and total.unclear
      == waited_until(:unclear, curves, places, to) - waited_until(:unclear, curves, places, from)
}

// The trucks that wait at a reading count for half the time to each neighbor in the window.
pub fn waiting(curves: Curves, places: Queues, window: Window) -> Waiting {
  claim is_total(result, curves, places, window.from, window.to)

  var total = Waiting { booth: 0, bay: 0, unclear: 0 }
  for row in window.from..window.to {
    invariant is_total(total, curves, places, window.from, row)

    (before, after) = (waiting_at(curves, places, row), waiting_at(curves, places, row + 1))
    seconds = curves.elapsed(row + 1) - curves.elapsed(row)
    total.booth += (before.booth + after.booth) * seconds
    total.bay += (before.bay + after.bay) * seconds
    total.unclear += (before.unclear + after.unclear) * seconds
  }

  total
}

// The trucks that are waiting at one reading.
fn waiting_at(curves: Curves, places: Queues, row: Int) -> Waiting {
  claim result.booth == trucks_under(:booth, curves, places, row)
  claim result.bay == trucks_under(:bay, curves, places, row)
  claim result.unclear == trucks_under(:unclear, curves, places, row)

  (booth, booth_unclear) = sure_and_unclear(curves, places, row, :booth)
  (bay, bay_unclear) = sure_and_unclear(curves, places, row, :bay)
  Waiting { booth, bay, unclear: booth_unclear + bay_unclear }
}

fn sure_and_unclear(curves: Curves, places: Queues, row: Int, stop: Stop) -> (i128, i128) {
  trucks = bottleneck.waiting(curves.points[row], stop, places)
  if trucks <= 0 { return (0, 0) }
  if bottleneck.surely_waits(curves, row, stop, places) { (trucks, 0) } else { (0, trucks) }
}
