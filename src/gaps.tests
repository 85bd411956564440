import ./logs { Step, curves_of, true_counts }

test "the largest queue is the first of the largest" {
  expect largest_queue(curves_of(["0,0,0,yes", "5,1,0,", "9,4,4,", "9,9,9,yes"])) == 1
}

test "a wait is read across the curves" {
  expect longest_wait(curves_of(["0,0,0,yes", "4,0,0,", "4,4,1,", "4,4,4,yes"]))
    == Wait { truck: 4, entered: 600.0, left: 1800.0, is_cut_off: false }
}

test "a truck that's in the yard at either end of the log can have the longest wait" {
  expect longest_wait(curves_of(["0,0,0,yes", "1,0,0,", "1,0,0,"]))
    == Wait { truck: 1, entered: 600.0, left: 1200.0, is_cut_off: true }
  expect longest_wait(curves_of(["5,5,5,", "5,5,5,", "5,6,6,yes"]))
    == Wait { truck: 1, entered: 0.0, left: 1200.0, is_cut_off: true }
}

test "a yard where nobody waits has no queue and no wait" {
  quiet = curves_of(["0,0,0,yes", each("0,0,0,", "7,7,7,")])
  expect largest_queue(quiet) is none and longest_wait(quiet) is none
}

// The time at which each truck passes, if those between two readings are evenly spaced.
fn model_times(counts: [Int]) -> List<F64> {
  var times = List<F64>()
  for row in 1..counts.size {
    trucks = counts[row] - counts[row - 1]
    for nth in 1..=trucks { times.push(600.0 * (F64(row - 1) + F64(nth) / F64(trucks))) }
  }

  times
}

test "the longest wait matches one found truck by truck" (steps: List<Step>) {
  truth = true_counts(steps)
  entered = model_times(truth.map(at => at.gate))
  left = model_times(truth.map(at => at.bay))
  var longest = 0.0
  for truck, time in entered { longest = max(longest, left[truck] - time) }

  found =
    longest_wait(curves_of(truth.map(at => "{at.gate},{at.booth},{at.bay},{at.gate == at.bay}")))
  expect ((found?.seconds() else 0.0) - longest).abs() < 0.000_001
}
