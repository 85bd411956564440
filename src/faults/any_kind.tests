// The rules that several kinds of fault share.
import server/scenarios { CommandResult, run_command }
import ../checkpoints { Checkpoint }
import ../logs { OpenDay }
import ../main { with_tool }
import ./yards { Origin, expect_no_false_blame, readings_of, verdicts, verdicts_with }

// A counter shows any value at all in one row, and either recovers or counts on from that value.
data Jolt { counter: Checkpoint, row: u8, value: u32, recovers: Bool }

test "no fault that makes one counter fall gets a checkpoint blamed" (
  day: OpenDay,
  is_closed: Bool,
  origin: Origin,
  jolt: Jolt,
) {
  (truth, marks) = readings_of(day, is_closed, origin)
  var values = truth.map(at => at.at(jolt.counter))
  row = jolt.row % truth.size
  error = jolt.value - values[row]
  end = if jolt.recovers { row + 1 } else { values.size }
  for wrong in row..end { values[wrong] += error }
  if values.is_sorted() { return }  // Nothing shows, so this is just drift.
  expect_no_false_blame(verdicts_with(truth, marks, jolt.counter, values), truth)
}

table Wild | value: Int | rows: Int {
  too_low  | 1234       | 1
  too_high | 9_999_999  | 1
  dropout  | 0          | 3
}

test "a wild reading hides no queue outside the empty times, and a dropout only one that it may make" (
  day: OpenDay,
  faulty: Checkpoint,
  first: u8,
  wild: Wild,
) {
  (truth, marks) = readings_of(day, false, :high)
  var values = truth.map(at => at.at(faulty))
  expected = verdicts_with(truth, marks, faulty, values)
  from = 1 + first % (truth.size - 2)
  to = min(from + wild.rows, truth.size - 1)
  if from <= marks[0] < to { return }  // Every queue would be counted from an estimate.
  for row in from..to { values[row] = wild.value }
  for row, verdict in verdicts_with(truth, marks, faulty, values) {
    // Beyond a dropout, the trucks that it may have missed would be in one stop's queue.
    may_be_missed = wild is :dropout
      and expected[row] is :held_by(stop)
      and if from > marks[0] {
        row >= to and stop.checkpoint == faulty
      } else {
        row < from and stop.before == faulty
      }

    if (row + 1 < from or row >= to) and not may_be_missed { expect verdict == expected[row] }
  }
}

test "a long, real queue is still named at good readings, between two empty times" {
  // The booth misreads, restarts or falls back, and has 50 or more waiting throughout.
  booth = each([910, 99_999, 930, 940, 1000], [910, 5, 15, 25, 85], [910, 620, 630, 640, 700])
  rows: List<Text> = [
    "900,900,900,yes",
    "1000,{booth[0]},910,",
    "1000,{booth[1]},920,",
    "1000,{booth[2]},930,",
    "1000,{booth[3]},940,",
    "1000,{booth[4]},1000,yes",
  ]
  expect verdicts(rows, 1)[3] == :held_by(:booth)
}

test "a misreading, a dropout and a fall in one log are each listed" with scenarios {
  log = """
    time,gate,booth,bay,empty
    06:00,500,800,0,yes
    06:10,510,810,10,
    06:20,520,820,0,
    06:30,530,817,0,
    06:40,540,840,40,
    06:50,550,850,50,yes
    07:00,480,850,50,
    07:10,490,860,60,yes
    """
  counts = """
    time,gate,booth,bay,empty,corrections
    06:00,0,0,0,yes,gate -500 (starting value); booth -800 (starting value)
    06:10,10,10,10,,
    06:20,20,14,14,,"booth -6 (misread); bay +20 (misread); bay -6 (ahead, held back)"
    06:30,30,17,17,,"booth +6 (end of misreading); bay +10 (misread); bay -7 (ahead, held back)"
    06:40,40,40,40,,bay -30 (end of misreading); bay +13 (no longer ahead)
    06:50,50,50,50,yes,
    07:00,50,50,50,,gate +70 (counter fell back)
    07:10,60,60,60,yes,

    """
  with_tool(() => {
    expect run_command("- -f csv", input: log) == CommandResult { stdout: counts }
  })
}
