// A counter that leaps by more trucks than could have passed.
import server/scenarios { CommandResult, run_command }
import ../checkpoints { Checkpoint, Stop }
import ../logs { OpenDay, pauses_for }
import ../main { expect_findings, with_tool }
import ./yards { expect_no_false_blame, readings_of, true_queue, verdicts, verdicts_with }

// A counter leaps up by more than a truck a second, or else down to less than half of its total,
// and counts on from there. In the second row or the last, that's the same as one wild reading.
data Leap { counter: Checkpoint, row: u8, size: u32, is_up: Bool }

test "however far a counter jumps, nobody is blamed for it, and a long queue is still named" (
  day: OpenDay,
  is_closed: Bool,
  leap: Leap,
) {
  (truth, marks) = readings_of(day, is_closed, :high)
  var values = truth.map(at => at.at(leap.counter))
  jump = 1 + leap.row % (truth.size - 1)
  lost = values[jump] - values[jump - 1]
  beyond = if leap.is_up { values[jump - 1] + leap.size } else { leap.size % 400_000 }
  lands_at = beyond + pauses_for(truth)[jump - 1] + 1
  error = lands_at - values[jump]
  for later in jump..values.size { values[later] += error }
  found = verdicts_with(truth, marks, leap.counter, values)
  expect_no_false_blame(found, truth)

  // Between the empty times, all that's in doubt is the trucks that passed during the jump.
  for row in marks[0]..marks[marks.size - 1] {
    if Stop.all.any(stop => true_queue(truth, row, stop) > 1 + 2 * lost) {
      expect found[row] is :held_by(_)
    }
  }
}

test "a counter that jumps and another that restarts don't outvote the good one" {
  // Nobody waits. The bay's counter restarts and loses 20 trucks, and the booth's jumps over 30.
  rows: List<Text> = [
    "1000,1000,1000,yes", "1030,1030,10,", "1045,1045,25,", "1090,1090,70,", "1120,9000,100,yes",
  ]
  expect verdicts(rows, 1) == [:flowing, :unclear, :unclear, :flowing]
}

test "a digit that's dropped from the last reading doesn't erase the bottleneck" with scenarios {
  log = """
    time,gate,booth,bay,empty
    06:00,48210,7305,912,yes
    06:10,48220,7315,917,
    06:20,48231,7326,921,
    06:30,48240,7335,926,
    06:40,48244,7339,938,
    06:50,48246,7341,948,
    07:00,4824,7341,948,yes
    """
  findings = """
    06:00 to 07:00: 36 trucks through the gate
    Largest queue: 16 trucks, at 06:30, with 0 at the booth and 16 at the bay
    Longest wait: 16 min, truck 14, through the gate at about 06:13
    Inspection bay as the bottleneck: 42/h on average

    What held things up
    06:00 to 06:10  No bottleneck seen
    06:10 to 06:30  Inspection bay, averaging 27/h
    06:30 to 06:40  Inspection bay, averaging 72/h
    06:40 to 07:00  No bottleneck seen

    Corrections (each also applies to the counter's later readings)
    06:00  gate -48210 (starting value)
    06:00  booth -7305 (starting value)
    06:00  bay -912 (starting value)
    07:00  gate +43422 (counter jumped)

    """
  expect_findings(log, findings)
}

test "two wild readings in a row, and a jump for good, count no trucks" with scenarios {
  log = """
    time,gate,booth,bay,empty
    06:00,48000,7000,900,yes
    06:10,48010,7010,910,
    06:20,48020,7020,919,
    06:30,4802,7020,920,
    06:40,4802,7020,920,
    06:50,48023,7023,923,
    07:00,48033,12033,933,
    07:10,48043,12043,943,
    """
  findings = """
    06:00 to 07:10: 40 trucks through the gate
    Largest queue: 7 trucks, at 07:00, with 7 at the booth and 0 at the bay (may be a counter's error)
    Longest wait: 10 min, truck 20, through the gate at about 06:20
    Drift after 06:00 couldn't be measured, so a queue there may be a counter's error.

    What held things up
    06:00 to 07:00  No bottleneck seen
    07:00 to 07:10  Unclear: the queue may be a counter's error

    Corrections (each also applies to the counter's later readings)
    06:00  gate -48000 (starting value)
    06:00  booth -7000 (starting value)
    06:00  bay -900 (starting value)
    06:30  gate +43218 (counter jumped)
    06:50  gate -43221 (counter jumped)
    06:50  booth -3 (ahead, held back)
    06:50  bay -3 (ahead, held back)
    07:00  booth -5010 (counter jumped)
    07:00  booth +3 (no longer ahead)
    07:00  bay -7 (ahead, held back)

    """
  expect_findings(log, findings)
}

test "a jump is more than 500 trucks and more than one a second, even if the counters agree"
    with scenarios {
  log = """
    time,gate,booth,bay,empty
    06:00,9000,5000,2000,yes
    06:05,9500,5500,2500,
    06:10,10001,6001,3001,
    06:20,10601,6601,3601,
    06:30,11202,7202,4202,
    06:35,0,7202,4202,
    06:40,11194,7202,4202,
    06:45,11199,7207,4207,yes
    """
  counts = """
    time,gate,booth,bay,empty,corrections
    06:00,0,0,0,yes,gate -9000 (starting value); booth -5000 (starting value); bay -2000 (starting value)
    06:05,500,500,500,,
    06:10,500,500,500,,gate -501 (counter jumped); booth -501 (counter jumped); bay -501 (counter jumped)
    06:20,1100,1100,1100,,
    06:30,1100,1100,1100,,gate -601 (counter jumped); booth -601 (counter jumped); bay -601 (counter jumped)
    06:35,1100,1100,1100,,gate +11202 (counter restarted)
    06:40,1100,1100,1100,,gate -11194 (counter jumped)
    06:45,1105,1105,1105,yes,

    """
  with_tool(() => {
    expect run_command("- -f csv", input: log) == CommandResult { stdout: counts }
  })
}

test "a jump to or from a replaced misreading is listed as one sum" with scenarios {
  log = """
    time,gate,booth,bay,empty
    06:00,1000,40,7,yes
    06:10,1010,50,17,
    06:20,7,50,17,
    06:30,6010,50,17,
    06:40,6020,60,27,yes
    """
  counts = """
    time,gate,booth,bay,empty,corrections
    06:00,0,0,0,yes,gate -1000 (starting value); booth -40 (starting value); bay -7 (starting value)
    06:10,10,10,10,,
    06:20,10,10,10,,gate +1003 (counter jumped)
    06:30,10,10,10,,gate -6003 (counter jumped)
    06:40,20,20,20,yes,

    """
  with_tool(() => {
    expect run_command("- -f csv", input: log) == CommandResult { stdout: counts }
  })
}
