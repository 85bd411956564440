// Measures the gaps between the gate's curve and the bay's: up for a queue, and across for a wait.
part proofs/waits

import ./checkpoints { Checkpoint, Counts }
import ./curves { Curves, Point }
import ./windows { Window }

pub fn trucks_in_yard(point: Point) -> Int { point.counts.gate - point.counts.bay }

// Returns the window's first row with the most trucks in the yard, or none if it was always empty.
pub fn largest_queue(curves: Curves, window: Window) -> Size? {
  require window.to < curves.points.size
  claim (result is none) == every row in window.from..=window.to {
    curves.points[row].counts.gate == curves.points[row].counts.bay
  }

  claim if result is some(row) {
    window.from <= row <= window.to and every other in window.from..=window.to {
      curves.points[other].counts.gate - curves.points[other].counts.bay
        <= curves.points[row].counts.gate - curves.points[row].counts.bay
    }
  }

  claim if result is some(row) {
    every earlier in window.from..row {
      curves.points[earlier].counts.gate - curves.points[earlier].counts.bay
        < curves.points[row].counts.gate - curves.points[row].counts.bay
    }
  }

  var largest = window.from
  for row in window.from + 1..window.to + 1 {
    if trucks_in_yard(curves.points[row]) > trucks_in_yard(curves.points[largest]) { largest = row }
  }

  if trucks_in_yard(curves.points[largest]) > 0 { largest } else { none }
}

// One truck's time from the gate until it's past the bay. Trucks are taken to keep their order.
pub data Wait {
  truck: Int,
  entered: F64,  // In seconds from the first reading, as is `left`.
  left: F64,
  is_cut_off: Bool,  // The truck was in the yard when the log began or ended.
}

pub fn Wait.seconds(self) -> F64 { @left - @entered }

// The milliseconds from the first reading until a truck passes, rounded down, if the trucks between
// two readings are evenly spaced. One that passes outside the log gets the log's nearer end.
spec fn passes_at(curves: Curves, checkpoint: Checkpoint, truck: Int) -> Int {
  opaque

  claim 0 <= result <= 400_000_000_000_000

  points = curves.points
  start = points[0].reading.time
  row = points.find_where(point => point.counts.at(checkpoint) >= truck)
    else return 1000 * (points[points.size - 1].reading.time - start)
  if row == 0 { return 0 }

  (before, after) = (points[row - 1], points[row])
  nth = truck - before.counts.at(checkpoint)
  trucks = after.counts.at(checkpoint) - before.counts.at(checkpoint)
  1000 * (before.reading.time - start)
    + nth * (1000 * (after.reading.time - before.reading.time)) / trucks
}

spec fn milliseconds_in_yard(curves: Curves, truck: Int) -> Int {
  passes_at(curves, :bay, truck) - passes_at(curves, :gate, truck)
}

// This leaves room for the floats' rounding, in a log of any length.
spec fn is_about(seconds: F64, milliseconds: Int) -> Bool {
  0 <= milliseconds <= 400_000_000_000_000
    and 0.0 <= seconds <= 1e12
    and (seconds * 1000.0 - F64(milliseconds)).abs() <= 2.0
}

spec fn is_true_to_the_curves(wait: Wait, curves: Curves) -> Bool {
  (first, last) = (curves.points[0].counts, curves.points[curves.points.size - 1].counts)
  first.bay < wait.truck <= last.gate
    and is_about(wait.entered, passes_at(curves, :gate, wait.truck))
    and is_about(wait.left, passes_at(curves, :bay, wait.truck))
    and wait.is_cut_off == not (first.gate < wait.truck <= last.bay)
}

spec fn length_of(wait: Wait?, curves: Curves) -> Int {
  if wait is some(found) { milliseconds_in_yard(curves, found.truck) } else { 0 }
}

// The trucks that are in the yard at some time in a window are those after `gone`, up to `last`.
data Trucks { gone: Int, last: Int }

fn trucks_of(curves: Curves, window: Window) -> Trucks {
  Trucks { gone: curves.points[window.from].counts.bay, last: curves.points[window.to].counts.gate }
}

// Each wait counts in full, even where it runs past the window. Returns none if none of the
// window's trucks was seen to wait.
pub fn longest_wait(curves: Curves, window: Window) -> Wait? {
  require window.to < curves.points.size
  claim if result is some(wait) {
    is_true_to_the_curves(wait, curves)
      and wait.left > wait.entered
      and curves.points[window.from].counts.bay < wait.truck <= curves.points[window.to].counts.gate
  }

  // None of those trucks waited more than a hundredth of a second longer.
  claim every truck in curves.points[window.from].counts.bay + 1
      ..=curves.points[window.to].counts.gate {
    milliseconds_in_yard(curves, truck) <= length_of(result, curves) + 10
  }

  // Between two readings a curve is straight, so waits rise or fall steadily from one truck to the
  // next. The longest is therefore that of the first or last truck on some straight piece.
  trucks = trucks_of(curves, window)
  var longest: Wait? = none
  spec var most = 0  // The exact length of the longest so far, in milliseconds.
  for row, point in curves.points {
    invariant stands_for(longest, most, curves)
    invariant every done in 0..row {
      ends_are_within(most, curves, trucks, curves.points[done].counts)
    }

    counts = point.counts
    ends = [counts.bay, counts.bay + 1, counts.gate, counts.gate + 1]
    spec most_before = most
    for index, truck in ends {
      invariant stands_for(longest, most, curves) and most >= most_before
      invariant every done in 0..index { is_within(most, curves, trucks, ends[done]) }

      if not (trucks.gone < truck <= trucks.last) { continue }
      wait = wait_of(curves, truck)
      proof the_longer_stands(longest, wait, most, curves)
      spec most = max(most, milliseconds_in_yard(curves, truck))
      if wait.seconds() > (longest?.seconds() else 0.0) { longest = wait }
    }
  }

  proof ends_are_enough(most, curves, window)
  proof rounding_is_small(longest, most, curves)
  longest
}

fn wait_of(curves: Curves, truck: Int) -> Wait {
  proved require 1 <= truck <= curves.last().counts.gate
  claim result.truck == truck and is_true_to_the_curves(result, curves)

  Wait {
    truck,
    entered: passing(curves, :gate, truck).time(),
    left: passing(curves, :bay, truck).time(),
    is_cut_off: truck <= curves.first().counts.gate or truck > curves.last().counts.bay,
  }
}

// A truck's wait to the nearest second. This is worked out in whole numbers, so that an exact half
// always rounds up.
pub fn whole_seconds(curves: Curves, truck: Int) -> Int {
  (entered, left) = (passing(curves, :gate, truck), passing(curves, :bay, truck))

  // These are in halves of 1 / `left.trucks` s. All else is whole, so rounding one changes no
  // answer.
  second = 2 * i128(left.trucks)
  to_leave = 2 * i128(left.nth) * left.seconds
  to_enter = (i128(entered.nth) * entered.seconds).mul_div(second, entered.trucks, :ceiling)
    else panic("it's within the log")
  left.start - entered.start + Int((to_leave - to_enter + second / 2).floor_div(second))
}

// A truck passes as the `nth` of `trucks` that are evenly spaced over the `seconds` after `start`.
pub data Passing { start: Int, seconds: Int, nth: Int, trucks: Int }

spec fn is_in_range(at: Passing) -> Bool {
  0 <= at.start
    and 0 <= at.seconds
    and at.start + at.seconds <= 400_000_000_000
    and 0 < at.nth <= at.trucks
}

spec fn milliseconds_until(at: Passing) -> Int {
  if at.trucks <= 0 { 0 } else { 1000 * at.start + at.nth * (1000 * at.seconds) / at.trucks }
}

// When a curve reaches this truck, or the nearer end of the log if that's outside it.
pub fn passing(curves: Curves, checkpoint: Checkpoint, truck: Int) -> Passing {
  claim is_in_range(result) and milliseconds_until(result) == passes_at(curves, checkpoint, truck)

  row = curves.points.partition_point(point => point.counts.at(checkpoint) < truck)
  proof passes_on_piece(curves, checkpoint, truck, row)
  if row == 0 or row == curves.points.size {
    return Passing {
      start: if row == 0 { 0 } else { curves.seconds() },
      seconds: 0,
      nth: 1,
      trucks: 1,
    }
  }

  before = curves.points[row - 1]
  after = curves.points[row]
  Passing {
    start: curves.elapsed(row - 1),
    seconds: after.reading.time - before.reading.time,
    nth: truck - before.counts.at(checkpoint),
    trucks: after.counts.at(checkpoint) - before.counts.at(checkpoint),
  }
}

// In seconds from the first reading.
fn Passing.time(self) -> F64 {
  proved require is_in_range(self)
  claim is_about(result, milliseconds_until(self))

  share = F64(@nth) / F64(@trucks)
  F64(@start) + share * F64(@seconds)
}
