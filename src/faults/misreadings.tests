// A counter that gets one reading wrong.
import ../bottleneck { Verdict }
import ../checkpoints { Checkpoint }
import ../logs { OpenDay }
import ./yards { expect_no_false_blame, readings_of, verdicts, verdicts_with }

// One counter gets one reading wrong, with a good one on each side.
data Misreading { counter: Checkpoint, row: u8, error: i8 }

test "a misreading doesn't get a checkpoint blamed" (
  day: OpenDay,
  is_closed: Bool,
  misreading: Misreading,
) {
  (truth, marks) = readings_of(day, is_closed, :high)
  var values = truth.map(at => at.at(misreading.counter))
  row = 1 + misreading.row % (truth.size - 2)

  // A wrong reading that lies between its neighbors can't be told from a right one.
  error = Int(misreading.error)
  values[row] = if error < 0 { values[row - 1] + error } else { values[row + 1] + error + 1 }
  expect_no_false_blame(verdicts_with(truth, marks, misreading.counter, values), truth)
}

test "where either of two readings could be the wrong one, neither is evidence of a queue" {
  // The booth's 1005 should be 1020, but it's the 1010 before it that gets replaced.
  rows: List<Text> = [
    "1000,1000,1000,yes", "1010,1010,1010,", "1020,1005,1020,", "1030,1027,1027,",
    "1030,1030,1030,yes",
  ]
  expect verdicts(rows, 1) == [:flowing, :unclear, :unclear, :flowing]
}

test "after a misreading at the last empty time, only a queue's growth is evidence" {
  // The booth's 0 should be 100, and is replaced by 115. Nobody waits until the last two readings.
  rows: List<Text> = [
    "100,100,100,yes", "100,0,100,yes", "130,130,130,", "140,140,140,", "150,145,145,",
    "159,150,150,",
  ]
  expect verdicts(rows, 1) == [:flowing, :flowing, :unclear, :unclear, :held_by(:booth)]
}

test "before a misreading at the first empty time, only a queue's growth is evidence" {
  // The gate's 0 should be 150, and is replaced by 135. Trucks only wait at the first two readings.
  rows: List<Text> = [
    "100,91,91,", "110,105,105,", "115,115,115,", "120,120,120,", "0,150,150,yes",
    "150,150,150,yes",
  ]
  expect verdicts(rows, 1) == [:held_by(:booth), :unclear, :unclear, :flowing, :flowing]
}

test "the allowance for drift comes on top of a misreading's error" {
  // The booth's queue grows by 6 or 7 while 100 trucks come, and 5 of those may be drift.
  (booth, expected) = each((194, Verdict.unclear), (193, Verdict.held_by(:booth)))
  busy = "200,{booth},{booth},"
  expect verdicts(["100,100,100,yes", "100,0,100,yes", "130,130,130,", busy, busy], 1)[3]
    == expected
}

test "a misreading is taken for a fall if the queue beyond it is at least half as long" {
  // The bay's reading falls by 20, and its queue is then 10 or 9.
  (bay, expected) = each((110, Verdict.unclear), (111, Verdict.held_by(:bay)))
  after = "120,120,{bay},"
  rows: List<Text> = ["100,100,100,yes", "110,110,100,", "115,115,80,", after, after]
  expect verdicts(rows, 1).last() == expected
}
