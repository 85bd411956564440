// A counter that reads 0 for a while.
import server/scenarios { CommandResult, run_command }
import ../bottleneck { Verdict }
import ../checkpoints { Checkpoint }
import ../logs { OpenDay, Trucks }
import ../main { expect_findings, with_tool }
import ./yards { Origin, expect_no_false_blame, readings_of, verdicts, verdicts_with }

test "a dropout to 0 doesn't get a checkpoint blamed" (
  day: OpenDay,
  is_closed: Bool,
  origin: Origin,
  faulty: Checkpoint,
  first: u8,
  length: u8,
) {
  (truth, marks) = readings_of(day, is_closed, origin)
  var values = truth.map(at => at.at(faulty))
  from = 1 + first % (truth.size - 2)
  if values[from - 1] == 0 { return }  // The counter would only seem to be slow to start.
  for row in from..=from + length % (truth.size - 1 - from) { values[row] = 0 }
  expect_no_false_blame(verdicts_with(truth, marks, faulty, values), truth)
}

test "a dropout just after a counter has left 0 doesn't get a checkpoint blamed" {
  // Nobody waits, and the bay's counter reads 0 three times.
  rows: List<Text> = ["0,0,0,yes", "10,10,10,", "20,20,0,", "30,30,0,", "40,40,0,", "50,50,50,yes"]
  expect verdicts(rows, 1) == List.filled(5, Verdict.flowing)
}

// A counter reads 0 for a while, which may be to the end of the log, and then counts on from there.
data Outage { counter: Checkpoint, first: u8, length: u8, lost: Trucks }

test "a counter that's down for a while doesn't get a checkpoint blamed" (
  day: OpenDay,
  is_closed: Bool,
  origin: Origin,
  outage: Outage,
) {
  (truth, marks) = readings_of(day, is_closed, origin)
  var values = truth.map(at => at.at(outage.counter))
  from = 1 + outage.first % (truth.size - 1)
  if values[from - 1] == 0 { return }  // The counter would only seem to be slow to start.
  back = from + 1 + outage.length % (truth.size - from)
  restart = min(values[back - 1] + outage.lost, values[min(back, values.size - 1)])
  for row in from..values.size {
    values[row] = if row < back { 0 } else { values[row] - restart }
  }

  expect_no_false_blame(verdicts_with(truth, marks, outage.counter, values), truth)
}

// A counter reads 0 for a while, and misses any number of the trucks until it next reads more. It
// may also come back from a total that it saved a little earlier.
data PowerCut { counter: Checkpoint, first: u8, length: u8, missed: u8, unsaved: Trucks }

test "however a counter carries on after a drop to 0, no checkpoint is blamed" (
  day: OpenDay,
  is_closed: Bool,
  origin: Origin,
  cut: PowerCut,
) {
  (truth, marks) = readings_of(day, is_closed, origin)
  var values = truth.map(at => at.at(cut.counter))
  from = 1 + cut.first % (truth.size - 2)
  if values[from - 1] == 0 { return }  // The counter would only seem to be slow to start.
  back = from + 1 + cut.length % (truth.size - 1 - from)

  // One that lost more than half of its total would seem to have counted the rest from 0.
  unsaved = min(cut.unsaved, values[from - 1] / 2)
  lost = min(Int(cut.missed), values[back] - values[from - 1]) + unsaved
  for row in from..values.size {
    values[row] = if row < back { 0 } else { values[row] - lost }
  }

  expect_no_false_blame(verdicts_with(truth, marks, cut.counter, values), truth)
}

test "no checkpoint is blamed if a counter comes back a little lower, and is counted again from 0" {
  // Nobody waits. The bay's counter misses 30 trucks, and comes back 8 lower.
  rows: List<Text> = [
    "100,100,100,yes", "110,110,0,", "120,120,0,", "130,130,0,", "130,130,92,", "900,900,862,yes",
  ]
  expect verdicts(rows, 1, List.filled(5, 3600))
    == [:flowing, :unclear, :unclear, :flowing, :flowing]
}

test "trucks that pass while a counter is down, after the last empty time, aren't taken for a queue" {
  // Nobody waits. The bay's counter misses 35 trucks.
  rows: List<Text> = [
    "900,900,900,yes", "910,910,0,", "920,920,0,", "930,930,0,", "940,940,5,", "950,950,15,",
  ]
  expect verdicts(rows, 1) == [:flowing, :unclear, :unclear, :unclear, :unclear]
}

test "a power cut at the bay, after the last empty time, is unclear until the queue grows"
    with scenarios {
  log = """
    time,gate,booth,bay,empty
    06:00,1000,1000,1000,yes
    06:10,1010,1010,1010,
    06:20,1020,1020,0,
    06:30,1030,1030,0,
    06:40,1040,1040,1018,
    06:50,1050,1050,1028,
    07:00,1060,1060,1038,
    07:10,1075,1075,1041,
    07:20,1091,1091,1045,
    """
  findings = """
    06:00 to 07:20: 91 trucks through the gate
    Largest queue: 46 trucks, at 07:20, with 0 at the booth and 46 at the bay
    Longest wait: 35 min, truck 45, through the gate at about 06:45 (may be a counter's error)
    Inspection bay as the bottleneck: 24/h on average
    Drift after 06:00 couldn't be measured, so a queue there may be a counter's error.

    What held things up
    06:00 to 06:20  No bottleneck seen
    06:20 to 07:10  Unclear: the queue may be a counter's error
    07:10 to 07:20  Inspection bay, averaging 24/h

    Corrections (each also applies to the counter's later readings)
    06:00  gate -1000 (starting value)
    06:00  booth -1000 (starting value)
    06:00  bay -1000 (starting value)
    06:20  bay +1013 (misread)
    06:30  bay +2 (misread)
    06:40  bay -1015 (end of misreading)

    """
  expect_findings(log, findings)
}

test "a power cut at the gate, before the first empty time, doesn't get the booth blamed"
    with scenarios {
  log = """
    time,gate,booth,bay,empty
    06:00,1000,1000,1000,
    06:10,1010,1010,1010,
    06:20,1021,1021,1021,
    06:30,0,1030,1030,
    06:40,0,1040,1040,
    06:50,1027,1050,1050,
    07:00,1037,1060,1060,yes
    """
  findings = """
    06:00 to 07:00: 37 trucks through the gate
    Largest queue: 23 trucks, at 06:00, with 23 at the booth and 0 at the bay (may be a counter's error)
    Longest wait: 24 min, truck 44, through the gate at about 06:20 (may be a counter's error)
    Drift before 07:00 couldn't be measured, so a queue there may be a counter's error.

    What held things up
    06:00 to 06:40  Unclear: the queue may be a counter's error
    06:40 to 07:00  No bottleneck seen

    Corrections (each also applies to the counter's later readings)
    06:00  gate -977 (starting value)
    06:00  booth -1000 (starting value)
    06:00  bay -1000 (starting value)
    06:30  gate +1023 (misread)
    06:40  gate +2 (misread)
    06:50  gate -1025 (end of misreading)

    """
  expect_findings(log, findings)
}

test "each zero of a dropout is replaced from one straight line" with scenarios {
  log = """
    time,gate,booth,bay,empty
    06:00,1000,1000,1000,yes
    06:01,1000,1000,0,
    06:02,1001,1001,0,
    06:03,1001,1001,0,
    06:04,1002,1002,0,
    06:05,1002,1002,0,
    06:06,1002,1002,0,
    06:07,1003,1003,0,
    06:08,1003,1003,0,
    06:09,1004,1004,0,
    06:10,1004,1004,1004,yes
    """
  counts = """
    time,gate,booth,bay,empty,corrections
    06:00,0,0,0,yes,gate -1000 (starting value); booth -1000 (starting value); bay -1000 (starting value)
    06:01,0,0,0,,bay +1000 (misread)
    06:02,1,1,1,,bay +1 (misread)
    06:03,1,1,1,,
    06:04,2,2,2,,bay +1 (misread)
    06:05,2,2,2,,
    06:06,2,2,2,,
    06:07,3,3,3,,bay +1 (misread)
    06:08,3,3,3,,
    06:09,4,4,4,,bay +1 (misread)
    06:10,4,4,4,yes,bay -1004 (end of misreading)

    """
  with_tool(() => {
    expect run_command("- -f csv", input: log) == CommandResult { stdout: counts }
  })
}

test "a dropout of four hours makes no queue" with scenarios {
  rows = List.filled_by(361, minute => {
    count = 1000 + minute / 6
    "{count},{count},{if 60 < minute < 300 { 0 } else { count }},{minute % 360 == 0}"
  })

  with_tool(() => {
    printed = run_command("- -f text", input: logs.csv_of(rows, List.filled(360, 60))).stdout
    expect printed.lines()[1..3] == ["No queue was seen", "No wait was seen"]
  })
}

test "a counter that may have resumed from a saved total is listed as restarted, and is unclear"
    with scenarios {
  log = """
    time,gate,booth,bay,empty
    06:00,100,100,100,yes
    07:00,110,110,0,
    08:00,121,121,0,
    09:00,130,130,0,
    10:00,130,130,92,
    11:00,900,900,862,yes
    """
  findings = """
    06:00 to 11:00: 800 trucks through the gate
    Largest queue: 30 trucks, at 09:00, with 0 at the booth and 30 at the bay (may be a counter's error)
    Longest wait: 2 h 56 min, truck 1, through the gate at about 06:06 (may be a counter's error)

    What held things up
    06:00 to 07:00  No bottleneck seen
    07:00 to 09:00  Unclear: the queue may be a counter's error
    09:00 to 11:00  No bottleneck seen

    Corrections (each also applies to the counter's later readings)
    06:00  gate -100 (starting value)
    06:00  booth -100 (starting value)
    06:00  bay -100 (starting value)
    07:00  bay +100 (counter restarted)
    10:00  bay -7 (drift)
    10:00  bay -55 (ahead, held back)
    11:00  bay -55 (drift)
    11:00  bay +55 (no longer ahead)

    """
  expect_findings(log, findings)
}
