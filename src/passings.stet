// When a truck passes a checkpoint, and exact sums on those times.
part proofs/pieces

import ./checkpoints { Checkpoint }
import ./curves { Curves }

// The milliseconds from the first reading until a truck passes, rounded down, if the trucks between
// two readings are evenly spaced. One that passes outside the log gets the log's nearer end.
pub spec fn passes_at(curves: Curves, checkpoint: Checkpoint, truck: Int) -> Int {
  opaque

  claim 0 <= result <= 400_000_000_000_000

  points = curves.points
  start = points[0].reading.time
  row = points.find_where(point => point.counts.at(checkpoint) >= truck)
    else return 1000 * (points[points.size - 1].reading.time - start)
  if row == 0 { return 0 }

  (before, after) = (points[row - 1], points[row])
  nth = truck - before.counts.at(checkpoint)
  trucks = after.counts.at(checkpoint) - before.counts.at(checkpoint)
  1000 * (before.reading.time - start)
    + nth * (1000 * (after.reading.time - before.reading.time)) / trucks
}

// This leaves room for the floats' rounding, in a log of any length.
pub spec fn is_about(seconds: F64, milliseconds: Int) -> Bool {
  0 <= milliseconds <= 400_000_000_000_000
    and 0.0 <= seconds <= 1e12
    and (seconds * 1000.0 - F64(milliseconds)).abs() <= 2.0
}

// A truck passes as the `nth` of `trucks` that are evenly spaced over the `seconds` after the
// reading at `row`, which is `start` seconds into the log.
pub type Passing { row: Int, start: Int, seconds: Int, nth: Int, trucks: Int }

pub spec fn is_in_range(at: Passing) -> Bool {
  0 <= at.start
    and 0 <= at.seconds
    and at.start + at.seconds <= 400_000_000_000
    and 0 < at.nth <= at.trucks
}

pub spec fn milliseconds_until(at: Passing) -> Int {
  if at.trucks <= 0 { 0 } else { 1000 * at.start + at.nth * (1000 * at.seconds) / at.trucks }
}

// When a curve reaches this truck, or the nearer end of the log if that's outside it.
pub fn passing(curves: Curves, checkpoint: Checkpoint, truck: Int) -> Passing {
  claim is_in_range(result) and milliseconds_until(result) == passes_at(curves, checkpoint, truck)

  row = curves.points.partition_point(point => point.counts.at(checkpoint) < truck)
  proof passes_on_piece(curves, checkpoint, truck, row)
  if row == 0 or row == curves.points.size {
    end = max(row - 1, 0)
    return Passing { row: end, start: curves.elapsed(end), seconds: 0, nth: 1, trucks: 1 }
  }

  before = curves.points[row - 1]
  after = curves.points[row]
  Passing {
    row: row - 1,
    start: curves.elapsed(row - 1),
    seconds: after.reading.time - before.reading.time,
    nth: truck - before.counts.at(checkpoint),
    trucks: after.counts.at(checkpoint) - before.counts.at(checkpoint),
  }
}

// In seconds from the first reading.
pub fn Passing.time(self) -> F64 {
  proved require is_in_range(self)
  claim is_about(result, milliseconds_until(self))

  share = F64(@nth) / F64(@trucks)
  F64(@start) + share * F64(@seconds)
}

// One truck's time in the yard. Its sums are in whole numbers, since floats could tip an exact half
// or a tie either way.
pub type Stay { entered: Passing, left: Passing }

pub fn stay_of(curves: Curves, truck: Int) -> Stay {
  Stay { entered: passing(curves, :gate, truck), left: passing(curves, :bay, truck) }
}

// To the nearest second, with an exact half always rounding up.
pub fn Stay.rounded_seconds(self) -> Int {
  doubled = 2 * @left.parts() + @in_parts_of_left(-2 * @entered.parts())
  Int((doubled + @left.trucks).floor_div(2 * i128(@left.trucks)))
}

pub fn Stay.is_longer_than(self, seconds: Int) -> Bool {
  @left.parts() - i128(@left.trucks) * seconds > @in_parts_of_left(@entered.parts())
}

// Whether more than half of the stay is marked time, which is so just if that gains on the rest
// during it. `marked` has the marked seconds from the log's start to each reading. The time between
// two readings is marked either all together or not at all.
pub fn Stay.is_mostly(self, marked: [Int]) -> Bool {
  @left.lead_of(marked) > @in_parts_of_left(@entered.lead_of(marked))
}

// Converts from the parts of `entered`. The result is only added to whole parts or compared with
// them, so rounding down changes no answer.
fn Stay.in_parts_of_left(self, parts: i128) -> i128 {
  parts.mul_div(@left.trucks, @entered.trucks, :floor) else panic("it's within the log")
}

// The time from the first reading, in parts of 1 / `trucks` s.
fn Passing.parts(self) -> i128 { i128(@trucks) * @start + i128(@nth) * @seconds }

// The marked time until the truck passes, less all the other time, in those parts.
fn Passing.lead_of(self, marked: [Int]) -> i128 {
  at_row = i128(@trucks) * (2 * marked[@row] - @start)
  since_row = i128(@nth) * @seconds
  if since_row > 0 and marked[@row + 1] > marked[@row] {
    at_row + since_row
  } else {
    at_row - since_row
  }
}
