// Reads a checkpoint's capacity from its curve's slope, while it's the bottleneck.
import ./bottleneck { Period }
import ./checkpoints { Checkpoint, Stop }
import ./curves { Curves }

// The trucks an hour that passed a stop while it was the bottleneck, or none if it never was. It
// had work throughout, so that's its capacity.
pub fn average(curves: Curves, among: [Period], stop: Stop) -> F64? {
  var trucks = 0, seconds = 0
  for period in among {
    if period.verdict != :held_by(stop) { continue }
    trucks += curves.points[period.to].counts.at(stop.checkpoint)
      - curves.points[period.from].counts.at(stop.checkpoint)
    seconds += curves.elapsed(period.to) - curves.elapsed(period.from)
  }

  if seconds == 0 { none } else { F64(trucks) * 3600.0 / F64(seconds) }
}

// Returns the rows at which a bottleneck's slope clearly changes, as when a lane opens.
pub fn changes(curves: Curves, periods: [Period]) -> Set<Int> {
  var rows = Set<Int>(), unchecked = copy periods
  while unchecked.pop() is some(period) {
    :held_by(stop) = period.verdict else continue
    row = bend(curves, stop.checkpoint, period.from, period.to) else continue
    rows.add(row)
    unchecked.append([Period { ..period, to: row }, Period { ..period, from: row }])
  }

  rows
}

// Returns the row where a curve is farthest from a straight line, if that's more than chance.
fn bend(curves: Curves, checkpoint: Checkpoint, from: Size, to: Size) -> Size? {
  // Both sides of a bend are shorter than the whole, so the splitting comes to an end.
  claim if result is some(row) { from < row < to }

  start = curves.points[from].counts.at(checkpoint)
  trucks = F64(curves.points[to].counts.at(checkpoint) - start)
  slope = trucks / F64(curves.elapsed(to) - curves.elapsed(from))

  // By chance alone, a count of n strays by about the root of n.
  var found: Size? = none, farthest = max(trucks.sqrt(), 3.0)
  for row in from + 1..to {
    expected = slope * F64(curves.elapsed(row) - curves.elapsed(from))
    distance = (F64(curves.points[row].counts.at(checkpoint) - start) - expected).abs()
    if distance > farthest {
      found = row
      farthest = distance
    }
  }

  found
}
