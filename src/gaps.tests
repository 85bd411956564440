import ./logs { Ends, OpenDay, Pause, Step, curves_of, pauses_for, times_of, true_counts }

pub fn longest_wait(yard: Curves, window: Window) -> Wait? { longest_waits(yard, [window])[0] }

fn queue_in(yard: Curves) -> Size? { largest_queue(yard, windows.whole(yard)) }
fn wait_in(yard: Curves) -> Wait? { longest_wait(yard, windows.whole(yard)) }

test "the largest queue is the first of the largest" {
  expect queue_in(curves_of(["0,0,0,yes", "5,1,0,", "9,4,4,", "9,9,9,yes"])) == 1
}

test "a wait is read across the curves" {
  expect wait_in(curves_of(["0,0,0,yes", "4,0,0,", "4,4,1,", "4,4,4,yes"]))
    == Wait { truck: 4, entered: 600.0, left: 1800.0, is_cut_off: false }
}

test "a truck that's in the yard at either end of the log can have the longest wait" {
  expect wait_in(curves_of(["0,0,0,yes", "1,0,0,", "1,0,0,"]))
    == Wait { truck: 1, entered: 600.0, left: 1200.0, is_cut_off: true }
  expect wait_in(curves_of(["5,5,5,", "5,5,5,", "5,6,6,yes"]))
    == Wait { truck: 1, entered: 0.0, left: 1200.0, is_cut_off: true }
}

test "a yard where nobody waits has no queue and no wait" {
  quiet = curves_of(["0,0,0,yes", each("0,0,0,", "7,7,7,")])
  expect queue_in(quiet) is none and wait_in(quiet) is none
}

// The time at which each truck passes, if those between two readings are evenly spaced.
fn model_times(counts: [Int], read_at: [Int]) -> List<F64> {
  var times = List<F64>()
  for row in 1..counts.size {
    trucks = counts[row] - counts[row - 1]
    (start, seconds) = (F64(read_at[row - 1]), F64(read_at[row] - read_at[row - 1]))
    for nth in 1..=trucks { times.push(start + seconds * F64(nth) / F64(trucks)) }
  }

  times
}

test "the longest wait matches one found truck by truck" (steps: List<Step>) {
  truth = true_counts(steps)
  pauses = pauses_for(truth)
  entered = model_times(truth.map(at => at.gate), times_of(truth.size, pauses))
  left = model_times(truth.map(at => at.bay), times_of(truth.size, pauses))
  var longest = 0.0
  for truck, time in entered { longest = max(longest, left[truck] - time) }

  rows = truth.map(at => "{at.gate},{at.booth},{at.bay},{at.gate == at.bay}")
  found = wait_in(curves_of(rows, pauses))
  expect ((found?.seconds() else 0.0) - longest).abs() < 0.000_001
}

// The same for any log, with none for a truck that passes before it begins or after it ends.
fn seen_times(counts: [Int], times: [Int], trucks: Int) -> List<F64?> {
  var seen = List<F64?>()
  seen.grow_by(counts[0], none)
  for row in 1..counts.size {
    passed = counts[row] - counts[row - 1]
    spacing = F64(times[row] - times[row - 1]) / F64(passed)
    for nth in 1..=passed { seen.push(F64(times[row - 1]) + F64(nth) * spacing) }
  }

  seen.grow_to(trucks, none)
  seen
}

fn is_close(a: F64, b: F64) -> Bool { (a - b).abs() < 0.000_001 }

test "in any window, the labeled truck waited longest, and is cut off only if the log missed an end" (
  day: OpenDay,
  drawn: List<Pause>,
  ends: Ends,
) {
  truth = day.true_counts()
  pauses = pauses_for(truth, drawn)
  times = times_of(truth.size, pauses)
  trucks = truth[truth.size - 1].gate
  at_gate = seen_times(truth.map(at => at.gate), times, trucks)
  at_bay = seen_times(truth.map(at => at.bay), times, trucks)
  waits = List.filled_by(trucks, index => Wait {
    truck: index + 1,
    entered: at_gate[index] else 0.0,
    left: at_bay[index] else F64(times[times.size - 1]),
    is_cut_off: at_gate[index] is none or at_bay[index] is none,
  })

  var longest = 0.0
  yard = curves_of(day.rows(), pauses)
  window = each(windows.whole(yard), ends.window_in(yard))
  among = waits[truth[window.from].bay..truth[window.to].gate]
  for wait in among { longest = max(longest, wait.left - wait.entered) }

  found = longest_wait(yard, window)
  expect (found is none) == is_close(longest, 0.0)
  if found is some(wait) {
    expected = waits[wait.truck - 1]
    expect among.has(expected)
    expect is_close(wait.seconds(), longest)
    expect is_close(wait.entered, expected.entered) and is_close(wait.left, expected.left)
    expect wait.is_cut_off == expected.is_cut_off
  }
}

test "the trucks on each side of the log's start and end" {
  // Truck 2 is the last that was in the yard already, and truck 3 the first that's seen to enter.
  expect wait_in(curves_of(["2,0,0,", "2,1,1,", "3,2,2,", "3,3,3,yes"]))
    == Wait { truck: 2, entered: 0.0, left: 1200.0, is_cut_off: true }
  expect wait_in(curves_of(["2,0,0,", "3,2,2,", "3,2,2,", "3,3,3,yes"]))
    == Wait { truck: 3, entered: 600.0, left: 1800.0, is_cut_off: false }

  // Truck 1 is the last that's seen to leave, and truck 2 the first that's left in the yard.
  expect wait_in(curves_of(["0,0,0,yes", "1,0,0,", "2,0,0,", "2,1,1,"]))
    == Wait { truck: 1, entered: 600.0, left: 1800.0, is_cut_off: false }
  expect wait_in(curves_of(["0,0,0,yes", "4,1,1,", "4,1,1,"]))
    == Wait { truck: 2, entered: 300.0, left: 1200.0, is_cut_off: true }
}

test "a window's queue goes by its own readings, and its wait counts in full" {
  yard = curves_of(["0,0,0,yes", "9,0,0,", "9,8,8,", "10,8,8,", "10,10,10,yes", "10,10,10,"])
  expect largest_queue(yard, Window { from: 2, to: 3 }) == 3
  expect longest_wait(yard, Window { from: 2, to: 3 })
    == Wait { truck: 9, entered: 600.0, left: 2100.0, is_cut_off: false }

  // Truck 10 is past the bay at this window's first reading.
  expect largest_queue(yard, Window { from: 4, to: 5 }) is none
  expect longest_wait(yard, Window { from: 4, to: 5 }) is none
}
