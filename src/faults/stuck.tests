// A booth counter that sticks, or runs on.
import server/scenarios
import ../logs { OpenDay, Trucks }
import ../main { expect_findings }
import ./yards { readings_of, verdicts, verdicts_with }

test "the booth isn't blamed for trucks that the bay has counted out" {
  // Nobody waits. The booth's counter sticks, and then catches up or counts on from where it was.
  stuck: List<Text> = ["0,0,0,yes", "10,10,10,", "20,10,20,", "30,10,30,"]
  expect verdicts(stuck + ["40,10,40,", "50,50,50,yes"], 1)
    == [:flowing, :flowing, :unclear, :unclear, :flowing]
  expect verdicts(stuck + ["45,25,45,", "65,45,65,"], 1)
    == [:flowing, :flowing, :unclear, :unclear, :unclear]
}

test "however the booth's counter keeps count, it isn't blamed for trucks that have left" (
  day: OpenDay,
  is_closed: Bool,
  counted: List<Trucks?>,
) {
  // Between two readings it counts any number, or else puts itself right if it's behind.
  (truth, marks) = readings_of(day, is_closed, :high)
  var values: List<Int> = [truth[0].booth]
  for row in 1..truth.size {
    values.push(
      if counted.get(row - 1) is some(some(trucks)) {
        values[row - 1] + trucks
      } else {
        max(values[row - 1], truth[row].booth)
      }
    )
  }

  for row, verdict in verdicts_with(truth, marks, :booth, values) {
    if verdict == :held_by(:booth) { expect truth[row..=row + 1].all(at => at.gate - at.bay > 1) }
  }
}

test "a stuck booth counter isn't blamed, and the headlines that it makes are marked"
    with scenarios {
  log = """
    time,gate,booth,bay,empty
    06:00,0,0,0,yes
    06:10,10,10,10,
    06:20,20,10,20,
    06:30,30,10,30,
    06:40,40,10,40,
    06:50,50,50,50,yes
    """
  findings = """
    06:00 to 06:50: 50 trucks through the gate
    Largest queue: 30 trucks, at 06:40, with 30 at the booth and 0 at the bay (may be a counter's error)
    Longest wait: 29 min, truck 11, through the gate at about 06:11 (may be a counter's error)

    What held things up
    06:00 to 06:20  No bottleneck seen
    06:20 to 06:40  Unclear: the queue may be a counter's error
    06:40 to 06:50  No bottleneck seen

    Corrections (each also applies to the counter's later readings)
    06:20  bay -10 (ahead, held back)
    06:30  bay -10 (ahead, held back)
    06:40  bay -10 (ahead, held back)
    06:50  bay +30 (no longer ahead)

    """
  expect_findings(log, findings)
}

test "a stuck booth counter that stays behind, after the last empty time, isn't blamed"
    with scenarios {
  log = """
    time,gate,booth,bay,empty
    06:00,0,0,0,yes
    06:10,10,10,10,
    06:20,20,10,20,
    06:30,30,10,30,
    06:40,45,25,45,
    06:50,65,45,65,
    """
  findings = """
    06:00 to 06:50: 65 trucks through the gate
    Largest queue: 20 trucks, at 06:30, with 20 at the booth and 0 at the bay (may be a counter's error)
    Longest wait: 20 min, truck 11, through the gate at about 06:11 (may be a counter's error)
    Drift after 06:00 couldn't be measured, so a queue there may be a counter's error.

    What held things up
    06:00 to 06:20  No bottleneck seen
    06:20 to 06:50  Unclear: the queue may be a counter's error

    Corrections (each also applies to the counter's later readings)
    06:20  bay -10 (ahead, held back)
    06:30  bay -10 (ahead, held back)

    """
  expect_findings(log, findings)
}

test "the booth is still named while trucks are left beyond those that the bay is held back by"
    with scenarios {
  log = """
    time,gate,booth,bay,empty
    06:00,0,0,0,yes
    06:10,30,10,12,
    06:20,40,33,35,
    06:30,50,44,46,
    """
  findings = """
    06:00 to 06:30: 50 trucks through the gate
    Largest queue: 20 trucks, at 06:10, with 20 at the booth and 0 at the bay
    Longest wait: 8 min 42 s, truck 30, through the gate at about 06:10
    Paperwork booth as the bottleneck: 138/h on average
    Drift after 06:00 couldn't be measured, so a queue there may be a counter's error.

    What held things up
    06:00 to 06:10  No bottleneck seen
    06:10 to 06:20  Paperwork booth, averaging 138/h
    06:20 to 06:30  Unclear: the queue may be a counter's error

    Corrections (each also applies to the counter's later readings)
    06:10  bay -2 (ahead, held back)

    """
  expect_findings(log, findings, "--booth-places 2")
}
