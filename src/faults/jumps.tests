// A counter that leaps by more trucks than could have passed.
import ../checkpoints { Checkpoint, Stop }
import ../logs { OpenDay, pauses_for }
import ./yards { expect_no_false_blame, readings_of, true_queue, verdicts, verdicts_with }

// A counter leaps up by more than a truck a second, or else down to less than half of its total,
// and counts on from there. In the second row or the last, that's the same as one wild reading.
data Leap { counter: Checkpoint, row: u8, size: u32, is_up: Bool }

test "however far a counter jumps, nobody is blamed for it, and a long queue is still named" (
  day: OpenDay,
  is_closed: Bool,
  leap: Leap,
) {
  (truth, marks) = readings_of(day, is_closed, :high)
  var values = truth.map(at => at.at(leap.counter))
  jump = 1 + leap.row % (truth.size - 1)
  lost = values[jump] - values[jump - 1]
  beyond = if leap.is_up { values[jump - 1] + leap.size } else { leap.size % 400_000 }
  lands_at = beyond + pauses_for(truth)[jump - 1] + 1
  error = lands_at - values[jump]
  for later in jump..values.size { values[later] += error }
  found = verdicts_with(truth, marks, leap.counter, values)
  expect_no_false_blame(found, truth)

  // Between the empty times, all that's in doubt is the trucks that passed during the jump.
  for row in marks[0]..marks[marks.size - 1] {
    if Stop.all.any(stop => true_queue(truth, row, stop) > 1 + 2 * lost) {
      expect found[row] is :held_by(_)
    }
  }
}

test "a counter that jumps and another that restarts don't outvote the good one" {
  // Nobody waits. The bay's counter restarts and loses 20 trucks, and the booth's jumps over 30.
  rows: List<Text> = [
    "1000,1000,1000,yes", "1030,1030,10,", "1045,1045,25,", "1090,1090,70,", "1120,9000,100,yes",
  ]
  expect verdicts(rows, 1) == [:flowing, :unclear, :unclear, :flowing]
}
