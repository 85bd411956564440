// Reads a checkpoint's capacity from its curve's slope, while it's the bottleneck.
import ./bottleneck { Period }
import ./checkpoints { Checkpoint, Stop }
import ./curves { Curves }

// How many times over a period may be split. It keeps the work in proportion to the log.
const max_depth = 10

// The trucks an hour that passed a stop while it was the bottleneck, or none if it never was. It
// had work throughout, so that's its capacity.
pub fn average(curves: Curves, among: [Period], stop: Stop) -> F64? {
  var trucks = 0, seconds = 0
  for period in among {
    if period.verdict != :held_by(stop) { continue }
    trucks += curves.points[period.to].counts.at(stop.checkpoint)
      - curves.points[period.from].counts.at(stop.checkpoint)
    seconds += curves.elapsed(period.to) - curves.elapsed(period.from)
  }

  if seconds == 0 { none } else { F64(trucks) * 3600.0 / F64(seconds) }
}

// Returns the rows at which a bottleneck's slope clearly changes, as when a lane opens.
pub fn changes(curves: Curves, periods: [Period]) -> Set<Int> {
  var rows = Set<Int>()
  for period in periods {
    if period.verdict is :held_by(stop) {
      add_bends(curves, stop.checkpoint, period.from, period.to, max_depth, edit rows)
    }
  }

  rows
}

// Splits the curve where it's farthest from a straight line, and then looks at each side.
fn add_bends(
  curves: Curves,
  checkpoint: Checkpoint,
  from: Int,
  to: Int,
  depth: Int,
  edit rows: Set<Int>,
) {
  if depth == 0 { return }
  start = curves.points[from].counts.at(checkpoint)
  trucks = F64(curves.points[to].counts.at(checkpoint) - start)
  slope = trucks / F64(curves.elapsed(to) - curves.elapsed(from))

  // By chance alone, a count of n strays by about the root of n.
  var bend: Int? = none, farthest = max(trucks.sqrt(), 3.0)
  for row in from + 1..to {
    expected = slope * F64(curves.elapsed(row) - curves.elapsed(from))
    distance = (F64(curves.points[row].counts.at(checkpoint) - start) - expected).abs()
    if distance > farthest {
      bend = row
      farthest = distance
    }
  }

  if bend is some(row) {
    rows.add(row)
    add_bends(curves, checkpoint, from, row, depth - 1, edit rows)
    add_bends(curves, checkpoint, row, to, depth - 1, edit rows)
  }
}
