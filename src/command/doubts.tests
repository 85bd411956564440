// Which headlines the command marks as doubtful.
import server/scenarios { run_command }
import ../logs
import ../main { expect_findings, with_tool }

test "a wait that's exactly half in an unclear period isn't marked" with scenarios {
  log = """
    time,gate,booth,bay,empty
    06:00,0,0,0,yes
    06:10,60,10,10,
    06:20,60,20,20,
    06:30,999,30,30,
    06:40,60,40,40,
    06:50,60,60,60,yes
    """
  findings = """
    06:00 to 06:50: 60 trucks through the gate
    Largest queue: 50 trucks, at 06:10, with 50 at the booth and 0 at the bay
    Longest wait: 40 min, truck 60, through the gate at about 06:10
    Paperwork booth as the bottleneck: 60/h on average

    What held things up
    06:00 to 06:10  No bottleneck seen
    06:10 to 06:20  Paperwork booth, averaging 60/h
    06:20 to 06:40  Unclear: the queue may be a counter's error
    06:40 to 06:50  No bottleneck seen

    Corrections (each also applies to the counter's later readings)
    06:30  gate -939 (misread)
    06:40  gate +939 (end of misreading)

    """
  expect_findings(log, findings)
}

test "a wait that lasts all night, while nobody waits for a checkpoint, is marked" with scenarios {
  log = """
    time,gate,booth,bay,empty
    2027-01-05 06:00,0,0,0,yes
    2027-01-05 13:00,420,420,419,
    2027-01-05 20:00,840,840,839,
    2027-01-06 06:00,840,840,839,
    2027-01-06 13:00,1260,1260,1259,
    2027-01-06 20:00,1700,1700,1699,yes
    """
  findings = """
    2027-01-05 06:00 to 2027-01-06 20:00: 1,700 trucks through the gate
    Largest queue: 1 truck, at 2027-01-05 13:00, with 0 at the booth and 1 at the bay
    Longest wait: 10 h 1 min, truck 840, through the gate at about 2027-01-05 20:00 (may be a counter's error)

    What held things up
    2027-01-05 06:00 to 2027-01-06 20:00  No bottleneck seen

    Corrections (each also applies to the counter's later readings)
    2027-01-06 13:00  bay +1 (drift)

    """
  expect_findings(log, findings)
  with_tool(() => {
    expect run_command("-", input: log).stdout.contains(">(may be a counter")
    expect run_command("- -f days", input: log).stdout.lines()[1].ends_with(",wait doubtful")
  })
}

test "whether anybody waits during a long wait goes by the places that are given" with scenarios {
  log = logs.csv_of(["0,0,0,yes", "2,2,0,", "2,2,0,", "2,2,2,yes"], [60, 7200, 60])
  (places, is_marked) = each((1, false), (2, true))
  (format, mark) = each(("svg", "(may be a"), ("text", "(may be a"), ("days", "wait doubtful"))
  with_tool(() => {
    printed = run_command("- -f {format} --bay-places {places}", input: log)
    expect printed.exit_code == 0 and printed.stdout.contains(mark) == is_marked
  })
}
