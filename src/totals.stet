// Adds up what the queues cost in a window. Nothing is rounded, so that windows add up exactly.
import ./bottleneck { Period }
import ./checkpoints { Queues, Stop }
import ./curves { Curves }
import ./windows { Window }

// The seconds for which a stop is named as the bottleneck.
pub fn held(curves: Curves, periods: [Period], window: Window, stop: Stop) -> Int {
  var seconds = 0
  for period in periods {
    (from, to) = (max(period.from, window.from), min(period.to, window.to))
    if from < to and period.verdict == :held_by(stop) {
      seconds += curves.elapsed(to) - curves.elapsed(from)
    }
  }

  seconds
}

// Trucks times half seconds. Ten digits of trucks can wait for centuries, which an Int can't hold.
pub data Waiting { booth: i128, bay: i128, unclear: i128 }

// The trucks that wait at a reading count for half the time to each neighbor in the window.
pub fn waiting(curves: Curves, places: Queues, window: Window) -> Waiting {
  var total = Waiting { booth: 0, bay: 0, unclear: 0 }
  for row in window.from..window.to {
    (before, after) = (waiting_at(curves, places, row), waiting_at(curves, places, row + 1))
    seconds = curves.elapsed(row + 1) - curves.elapsed(row)
    total.booth += (before.booth + after.booth) * seconds
    total.bay += (before.bay + after.bay) * seconds
    total.unclear += (before.unclear + after.unclear) * seconds
  }

  total
}

// The trucks that are waiting at one reading.
fn waiting_at(curves: Curves, places: Queues, row: Int) -> Waiting {
  (booth, booth_unclear) = sure_and_unclear(curves, places, row, :booth)
  (bay, bay_unclear) = sure_and_unclear(curves, places, row, :bay)
  Waiting { booth, bay, unclear: booth_unclear + bay_unclear }
}

fn sure_and_unclear(curves: Curves, places: Queues, row: Int, stop: Stop) -> (i128, i128) {
  trucks = bottleneck.waiting(curves.points[row], stop, places)
  if trucks <= 0 { return (0, 0) }
  if bottleneck.surely_waits(curves, row, stop, places) { (trucks, 0) } else { (0, trucks) }
}
