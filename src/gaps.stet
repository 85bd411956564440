// Measures the gaps between the gate's curve and the bay's: up for a queue, and across for a wait.
part proofs/waits

import ./checkpoints { Counts, none_fell }
import ./curves { Curves, Point }
import ./passings { Piece, is_about, passes_at, passes_on_piece, passing, piece_at, time_on }
import ./windows { Window }

pub fn trucks_in_yard(point: Point) -> Int { point.counts.gate - point.counts.bay }

// Returns the window's first row with the most trucks in the yard, or none if it was always empty.
pub fn largest_queue(curves: Curves, window: Window) -> Size? {
  require window.to < curves.points.size
  claim (result is none) == every row in window.from..=window.to {
    curves.points[row].counts.gate == curves.points[row].counts.bay
  }

  claim if result is some(row) {
    window.from <= row <= window.to and every other in window.from..=window.to {
      curves.points[other].counts.gate - curves.points[other].counts.bay
        <= curves.points[row].counts.gate - curves.points[row].counts.bay
    }
  }

  claim if result is some(row) {
    every earlier in window.from..row {
      curves.points[earlier].counts.gate - curves.points[earlier].counts.bay
        < curves.points[row].counts.gate - curves.points[row].counts.bay
    }
  }

  var largest = window.from
  for row in window.from + 1..window.to + 1 {
    if trucks_in_yard(curves.points[row]) > trucks_in_yard(curves.points[largest]) { largest = row }
  }

  if trucks_in_yard(curves.points[largest]) > 0 { largest } else { none }
}

// One truck's time from the gate until it's past the bay. Trucks are taken to keep their order.
pub data Wait {
  truck: Int,
  entered: F64,  // In seconds from the first reading, as is `left`.
  left: F64,
  is_cut_off: Bool,  // The truck was in the yard when the log began or ended.
}

pub fn Wait.seconds(self) -> F64 { @left - @entered }

spec fn milliseconds_in_yard(curves: Curves, truck: Int) -> Int {
  passes_at(curves, :bay, truck) - passes_at(curves, :gate, truck)
}

spec fn is_true_to_the_curves(wait: Wait, curves: Curves) -> Bool {
  (first, last) = (curves.points[0].counts, curves.points[curves.points.size - 1].counts)
  first.bay < wait.truck <= last.gate
    and is_about(wait.entered, passes_at(curves, :gate, wait.truck))
    and is_about(wait.left, passes_at(curves, :bay, wait.truck))
    and wait.is_cut_off == not (first.gate < wait.truck <= last.bay)
}

spec fn length_of(wait: Wait?, curves: Curves) -> Int {
  if wait is some(found) { milliseconds_in_yard(curves, found.truck) } else { 0 }
}

// The trucks that are in the yard at some time in a window are those after `gone`, up to `last`.
data Trucks { gone: Int, last: Int }

fn trucks_of(curves: Curves, window: Window) -> Trucks {
  Trucks { gone: curves.points[window.from].counts.bay, last: curves.points[window.to].counts.gate }
}

// The wait is a true one of the window's trucks, and none of them waited more than a hundredth of a
// second longer.
spec fn is_longest(longest: Wait?, curves: Curves, window: Window) -> Bool {
  if window.to >= curves.points.size { return false }
  (first, last) = (curves.points[window.from].counts, curves.points[window.to].counts)
  (if longest is some(wait) {
    is_true_to_the_curves(wait, curves)
      and wait.left > wait.entered
      and first.bay < wait.truck <= last.gate
  })
    and every truck in first.bay + 1..=last.gate {
      milliseconds_in_yard(curves, truck) <= length_of(longest, curves) + 10
    }
}

// Returns the longest wait of each of these windows, which follow each other, or none if none of
// its trucks was seen to wait. Each wait counts in full, even where it runs past the window. A
// truck in a long backlog belongs to many windows, so its wait is only worked out once for them
// all.
pub fn longest_waits(curves: Curves, among: [Window]) -> List<Wait?> {
  require every window in among { window.to < curves.points.size }
  require every at in 1..among.size { among[at - 1].to <= among[at].from }
  claim result.size == among.size
  claim every at, window in among { is_longest(result[at], curves, window) }

  // Between two readings a curve is straight, so waits rise or fall steadily from one truck to the
  // next. The longest is therefore that of the first or last truck on some straight piece.
  trucks = among.map(window => trucks_of(curves, window))
  var longest = List<Wait?>.filled(among.size, none)
  proof windows_rise(curves, among, trucks)
  for row, point in curves.points {
    invariant are_fit(longest, curves, trucks)
    invariant every at in 0..trucks.size {
      every done in 0..row {
        outlasts_ends(longest[at], curves, trucks[at], curves.points[done].counts)
      }
    }

    offer(edit longest, curves, trucks, point.counts.bay)
    offer(edit longest, curves, trucks, point.counts.bay + 1)
    offer(edit longest, curves, trucks, point.counts.gate)
    offer(edit longest, curves, trucks, point.counts.gate + 1)
  }

  prove every at, window in among { is_longest(longest[at], curves, window) } by {
    outlasting_the_ends_is_enough(longest[at], curves, window)
  }

  longest
}

// Makes this truck's wait the longest of each window that has the truck, and no wait as long.
fn offer(edit longest: List<Wait?>, curves: Curves, trucks: [Trucks], truck: Int) {
  proved require rise(trucks, curves), are_fit(longest, curves, trucks)
  claim are_fit(longest, curves, trucks)
  claim every at in 0..trucks.size {
    takes_in(longest[at], (old longest)[at], curves, trucks[at], truck)
  }

  first = trucks.partition_point(window => window.last < truck)
  end = trucks.partition_point(window => window.gone < truck)
  if first >= end { return }
  wait = wait_of(curves, truck)
  for at in first..end {
    invariant are_fit(longest, curves, trucks)

    // The windows that are done have taken the truck in, and the others are as they were.
    invariant every other in 0..trucks.size {
      if first <= other < at {
        takes_in(longest[other], (old longest)[other], curves, trucks[other], truck)
      } else {
        identical(longest[other], (old longest)[other])
      }
    }

    proof the_longer_takes_in(longest[at], wait, curves, trucks[at])
    if wait.seconds() > (longest[at]?.seconds() else 0.0) { longest[at] = wait }
  }
}

fn wait_of(curves: Curves, truck: Int) -> Wait {
  proved require 1 <= truck <= curves.last().counts.gate
  claim result.truck == truck and is_true_to_the_curves(result, curves)

  Wait {
    truck,
    entered: passing(curves, :gate, truck).time(),
    left: passing(curves, :bay, truck).time(),
    is_cut_off: truck <= curves.first().counts.gate or truck > curves.last().counts.bay,
  }
}
