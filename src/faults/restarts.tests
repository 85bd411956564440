// Counters that start again from 0, or fall back.
import server/scenarios
import ../bottleneck { Verdict }
import ../checkpoints { Checkpoint, Counts }
import ../logs { OpenDay, Step, Trucks, curves_of, pauses_for, true_counts }
import ../main { expect_findings }
import ./yards { Origin, expect_no_false_blame, readings_of, verdicts, verdicts_with }

// A counter starts again from 0, or from somewhat below its count, partway between two readings.
data Setback { counter: Checkpoint, row: u8, restarts: Bool, lost: Trucks, is_slight: Bool }

test "a counter that restarts or falls back doesn't get a checkpoint blamed" (
  day: OpenDay,
  is_closed: Bool,
  origin: Origin,
  setback: Setback,
) {
  (truth, marks) = readings_of(day, is_closed, origin)
  var values = truth.map(at => at.at(setback.counter))
  row = 1 + setback.row % (truth.size - 1)
  drop = if setback.restarts {
    min(values[row - 1] + setback.lost, values[row])
  } else {
    fall = if setback.is_slight { 1 + setback.lost } else { 250_000 }
    values[row] - values[row - 1] + min(fall, values[row - 1] / 2)
  }

  for later in row..values.size { values[later] -= drop }
  if values[row] >= values[row - 1] { return }  // Nothing shows, so this is just drift.
  expect_no_false_blame(verdicts_with(truth, marks, setback.counter, values), truth)
}

test "outside the empty times, the trucks that a restart loses aren't taken for a queue" {
  // Nobody waits. The booth loses 10 trucks after the empty time, or else the gate does before it.
  after: List<Text> = ["900,900,900,yes", "910,0,910,", "920,10,920,", "930,20,930,"]
  before: List<Text> = ["900,900,900,", "910,910,910,", "920,920,920,", "0,930,930,yes"]
  expect verdicts(after, 1) == [:flowing, :unclear, :unclear]
  expect verdicts(before, 1) == [:unclear, :unclear, :flowing]
}

test "trucks lost in a fall or a restart that looks like a misreading aren't taken for a queue" {
  // Nobody waits. The bay's counter drops 15 trucks, or restarts and loses 17 or 20.
  bay = each([1000, 1010, 1005, 1015, 1025, 1035], [0, 10, 3, 13, 23, 33], [0, 10, 20, 10, 20, 30])
  rows = List.filled_by(bay.size, row => "{10 * row},{10 * row},{bay[row]},{row == 0}")
  expect verdicts(rows, 1).last() == :unclear
}

test "the trucks that a restart is credited with aren't taken for a queue" {
  // Nobody waits. The gate's first reading is wrong, or its counter is swapped for a used one, or
  // it comes back from a dropout a little behind.
  gate =
    each([99_999, 1010, 1020, 1030, 1040], [1000, 1010, 400, 410, 420], [1000, 0, 0, 990, 1000])
  rows = List.filled_by(gate.size, row => "{gate[row]},{10 * row},{10 * row},{row == 0}")

  // With an hour between the readings, none of those is a jump.
  expect verdicts(rows, 1, List.filled(4, 3600)).last() == :unclear
}

test "a restart's credited trucks are only taken off a queue until it's been seen to be shorter" {
  // The gate restarts and reads 5. The booth's queue is then 5 or 0, and later 6.
  (booth, expected) = each((900, Verdict.unclear), (905, Verdict.held_by(:booth)))
  rows: List<Text> = ["900,900,900,yes", "5,{booth},900,", "11,905,905,", "11,905,905,"]
  expect verdicts(rows, 1)[2] == expected
}

test "after a restart, a queue is named once it has grown from its shortest" {
  // The curves show 30, 30, 10, 20 and 20 at the booth, of which 10 were lost in the restart.
  rows: List<Text> = [
    "900,900,900,yes", "930,0,910,", "940,10,920,", "940,30,940,", "950,30,940,", "950,30,940,",
  ]
  expect verdicts(rows, 1) == [:flowing, :unclear, :unclear, :unclear, :held_by(:booth)]
}

test "a restart doesn't hide a queue that it can't have caused" {
  // The booth has a queue, and the gate restarts after the empty time or the booth before it.
  after: List<Text> = ["900,900,900,yes", "930,910,910,", "10,920,920,", "20,930,930,"]
  before: List<Text> = ["920,900,900,", "930,10,910,", "940,20,920,", "940,40,940,yes"]
  expect verdicts(after, 1) == [:flowing, :held_by(:booth), :held_by(:booth)]
  expect verdicts(before, 1) == [:held_by(:booth), :held_by(:booth), :flowing]
}

test "two counters that restart don't outvote the good one" {
  // Nobody waits. The bay's counter loses 20 trucks, and the booth's does at the closing reading.
  rows: List<Text> = [
    "1000,1000,1000,yes", "1030,1030,10,", "1045,1045,25,", "1090,1090,70,", "1120,10,100,yes",
  ]
  expect verdicts(rows, 1) == [:flowing, :unclear, :unclear, :flowing]
}

// A counter starts again from 0 just before a row, and loses up to this many of the trucks since
// the row before.
data Restart { counter: Checkpoint, row: u8, lost: Trucks }

// Returns the rows of a yard that's only marked empty at its start and end, or none if either
// restart isn't listed as a restart or a fall.
fn rows_with(truth: [Counts], origin: Origin, restarts: [Restart; 2]) -> List<Text>? {
  row_for = restarts.map(restart => 1 + restart.row % (truth.size - 1))
  var shown = [origin.count; 3], rows: List<Text> = []
  for row, counts in truth {
    for index, at in Checkpoint.all {
      passed = counts.at(at) - truth[max(row - 1, 0)].at(at)
      shown[index] += passed
      for which, restart in restarts {
        if restart.counter == at and row_for[which] == row {
          shown[index] = max(passed - restart.lost, 0)
        }
      }
    }

    rows.push("{shown[0]},{shown[1]},{shown[2]},{row == 0 or row == truth.size - 1}")
  }

  points = curves_of(rows, pauses_for(truth)).points
  for which, restart in restarts {
    is_listed = points[row_for[which]].corrections.any(each => {
      each.checkpoint == restart.counter and each.reason is :fault(:restarted | :fell_back)
    })

    if not is_listed { return none }
  }

  rows
}

test "two listed restarts between two empty times don't get a checkpoint blamed" (
  steps: List<Step>,
  origin: Origin,
  restarts: [Restart; 2],
) {
  truth = true_counts(steps)
  rows = rows_with(truth, origin, restarts) else return
  expect_no_false_blame(verdicts(rows, 1, pauses_for(truth)), truth)
}

test "two restarts, at any rows of a busy yard where nobody waits, get no checkpoint blamed" {
  truth = [0, 12, 15, 27, 30, 42].map(trucks => Counts { gate: trucks, booth: trucks, bay: trucks })
  first = Restart { counter: each(Checkpoint.all), row: u8(each(0..5)), lost: 8 }
  second = Restart { counter: each(Checkpoint.all), row: u8(each(0..5)), lost: each(3, 8, 12) }
  rows = rows_with(truth, :high, [first, second]) else return
  expect verdicts(rows, 1).all(verdict => verdict is :unclear | :flowing)
}

test "after two falls, a queue is named once it's more than its counter is short of the most" {
  // The bay restarts, and is 5 short of the gate. The booth restarts or falls back. The bay's queue
  // is 7 or 6 as read.
  (bay, expected) = each((13, Verdict.held_by(:bay)), (14, Verdict.unclear))
  busy = "520,520,{bay},"
  rows: List<Text> = ["500,500,500,yes", busy, busy, "555,555,50,", "560,{each(0, 500)},55,yes"]
  expect verdicts(rows, 1)[1] == expected
}

test "only the falls of two counters, between the same two empty times, make the largest total count" {
  // The bay has 5 waiting. It and the booth count 60 between the last two empty times, and the gate
  // counts 70. The bay restarts there each time.
  (booth, expected) = each(
    ([900, 900, 920, 920, 950, 10], Verdict.unclear),  // It restarts at the closing reading,
    ([900, 0, 20, 20, 50, 60], Verdict.held_by(:bay)),  // or at the opening one,
    ([900, 900, 920, 920, 9999, 960], Verdict.held_by(:bay)),  // or misreads.
  )
  (gate, bay) = ([0, 0, 20, 20, 50, 70], [900, 900, 14, 14, 50, 60])
  rows = List.filled_by(6, row => "{gate[row]},{booth[row]},{bay[row]},{row is 0 | 1 | 5}")
  expect verdicts(rows, 1)[2] == expected
}

test "one counter that falls twice is still outvoted" {
  rows: List<Text> = ["0,0,900,yes", "20,20,14,", "20,20,14,", "50,50,50,", "70,60,10,yes"]
  expect verdicts(rows, 1)[1] == :held_by(:bay)
}

test "two restarts don't get the bay blamed" with scenarios {
  log = """
    time,gate,booth,bay,empty
    06:00,1000,1000,1000,yes
    06:10,1030,1030,10,
    06:20,1045,1045,25,
    06:30,1090,1090,70,
    06:40,1120,10,100,yes
    """
  findings = """
    06:00 to 06:40: 100 trucks through the gate
    Largest queue: 15 trucks, at 06:10, with 0 at the booth and 15 at the bay (may be a counter's error)
    Longest wait: 10 min, truck 25, through the gate at about 06:10 (may be a counter's error)

    What held things up
    06:00 to 06:10  No bottleneck seen
    06:10 to 06:30  Unclear: the queue may be a counter's error
    06:30 to 06:40  No bottleneck seen

    Corrections (each also applies to the counter's later readings)
    06:00  gate -1000 (starting value)
    06:00  booth -1000 (starting value)
    06:00  bay -1000 (starting value)
    06:10  gate -5 (drift)
    06:10  booth -5 (ahead, held back)
    06:10  bay +1000 (counter restarted)
    06:20  gate -2 (drift)
    06:20  booth -2 (ahead, held back)
    06:30  gate -8 (drift)
    06:30  booth -8 (ahead, held back)
    06:40  gate -5 (drift)
    06:40  booth +1090 (counter restarted)
    06:40  booth +15 (no longer ahead)

    """
  expect_findings(log, findings)
}

test "after two restarts, a queue that outgrows the lost trucks is named" with scenarios {
  log = """
    time,gate,booth,bay,empty
    06:00,500,500,500,yes
    06:10,510,510,4,
    06:20,521,521,14,
    06:30,540,540,24,
    06:40,551,551,38,
    06:50,560,4,55,yes
    """
  findings = """
    06:00 to 06:50: 55 trucks through the gate
    Largest queue: 13 trucks, at 06:30, with 0 at the booth and 13 at the bay
    Longest wait: 9 min 17 s, truck 37, through the gate at about 06:30
    Inspection bay as the bottleneck: 72/h on average

    What held things up
    06:00 to 06:10  No bottleneck seen
    06:10 to 06:20  Unclear: the queue may be a counter's error
    06:20 to 06:40  Inspection bay, averaging 72/h
    06:40 to 06:50  No bottleneck seen

    Corrections (each also applies to the counter's later readings)
    06:00  gate -500 (starting value)
    06:00  booth -500 (starting value)
    06:00  bay -500 (starting value)
    06:10  gate -1 (drift)
    06:10  booth -1 (ahead, held back)
    06:10  bay +500 (counter restarted)
    06:20  gate -1 (drift)
    06:20  booth -1 (ahead, held back)
    06:30  gate -1 (drift)
    06:30  booth -1 (ahead, held back)
    06:40  gate -1 (drift)
    06:40  booth -1 (ahead, held back)
    06:50  gate -1 (drift)
    06:50  booth +551 (counter restarted)
    06:50  booth +4 (no longer ahead)

    """
  expect_findings(log, findings)
}

test "after just one restart, the middle total still decides" with scenarios {
  log = """
    time,gate,booth,bay,empty
    06:00,500,500,500,yes
    06:10,510,510,3,
    06:20,521,521,14,
    06:30,540,540,24,
    06:40,570,560,55,yes
    """
  findings = """
    06:00 to 06:40: 60 trucks through the gate
    Largest queue: 8 trucks, at 06:30, with 0 at the booth and 8 at the bay
    Longest wait: 6 min 40 s, truck 3, through the gate at about 06:03
    Inspection bay as the bottleneck: 69/h on average

    What held things up
    06:00 to 06:10  No bottleneck seen
    06:10 to 06:30  Inspection bay, averaging 69/h
    06:30 to 06:40  No bottleneck seen

    Corrections (each also applies to the counter's later readings)
    06:00  gate -500 (starting value)
    06:00  booth -500 (starting value)
    06:00  bay -500 (starting value)
    06:10  gate -1 (drift)
    06:10  booth -1 (ahead, held back)
    06:10  bay +500 (counter restarted)
    06:20  gate -2 (drift)
    06:20  booth -2 (ahead, held back)
    06:20  bay +1 (drift)
    06:30  gate -3 (drift)
    06:30  booth -3 (ahead, held back)
    06:30  bay +1 (drift)
    06:40  gate -4 (drift)
    06:40  booth +6 (no longer ahead)
    06:40  bay +3 (drift)

    """
  expect_findings(log, findings)
}
