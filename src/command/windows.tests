// What the command shows of the window that --from, --to or --day gives it.
import server/scenarios { CommandResult, run_command }
import ../main { expect_findings, refusal, with_tool }

test "a shift keeps the whole log's counts, truck numbers and waits" with scenarios {
  log = """
    time,gate,booth,bay,empty
    06:00,500,200,0,yes
    06:10,530,210,9,
    06:20,550,220,19,
    06:30,556,230,29,
    06:40,560,242,40,
    06:50,563,258,57,
    07:00,566,266,66,yes
    """
  findings = """
    06:20 to 06:40: 10 trucks through the gate
    Largest queue: 31 trucks, at 06:20, with 30 at the booth and 1 at the bay
    Longest wait: 26 min, truck 50, through the gate at about 06:20
    Paperwork booth as the bottleneck: 66/h on average

    What held things up
    06:20 to 06:40  Paperwork booth, averaging 66/h

    Corrections (each also applies to the counter's later readings)
    06:20  gate -500 (brought forward)
    06:20  booth -200 (brought forward)

    """
  expect_findings(log, findings, "--from 06:15 --to 06:40")
  with_tool(() => {
    expect run_command("- -f text --from 06:21 --to 06:29", input: log)
      == refusal(2, "the window has fewer than two readings")
  })
}

test "a window's counts bring the earlier corrections forward" with scenarios {
  log = """
    time,gate,booth,bay,empty
    06:00,100,40,0,yes
    06:10,120,49,9,
    06:20,9999,68,28,
    06:30,150,85,44,
    06:40,160,97,60,yes
    """
  counts = """
    time,gate,booth,bay,empty,corrections
    06:30,50,47,44,,gate -9964 (brought forward); booth -39 (brought forward); gate +9864 (end of misreading); booth +1 (drift)
    06:40,60,60,60,yes,booth +1 (drift)

    """
  with_tool(() => {
    expect run_command("- -f csv --from 06:30", input: log) == CommandResult { stdout: counts }
  })
}

pub const three_days = """
  time,gate,booth,bay,empty
  2027-01-04 20:00,1000,500,70,yes
  2027-01-04 22:00,1060,540,108,
  2027-01-05 00:00,1130,580,148,
  2027-01-05 02:00,1140,622,186,
  2027-01-05 04:00,1144,644,214,yes
  2027-01-05 12:00,1244,743,284,
  2027-01-05 23:30,1300,800,370,yes
  2027-01-06 00:30,1310,809,380,
  2027-01-06 08:00,1400,896,470,
  2027-01-06 12:00,1401,897,471,
  2027-01-07 00:00,1401,897,471,
  """

test "--day shows one day of a longer log" with scenarios {
  findings = """
    2027-01-05 00:00 to 2027-01-06 00:30: 180 trucks through the gate
    Largest queue: 52 trucks, at 2027-01-05 00:00, with 50 at the booth and 2 at the bay
    Longest wait: 4 h 1 min, truck 244, through the gate at about 2027-01-05 12:00
    Paperwork booth as the bottleneck: 21/h on average
    Drift after 2027-01-05 23:30 couldn't be measured, so a queue there may be a counter's error.

    What held things up
    2027-01-05 00:00 to 2027-01-05 02:00  Paperwork booth, averaging 21/h
    2027-01-05 02:00 to 2027-01-06 00:30  No bottleneck seen

    Corrections (each also applies to the counter's later readings)
    2027-01-05 00:00  gate -1000 (brought forward)
    2027-01-05 00:00  booth -500 (brought forward)
    2027-01-05 00:00  bay -70 (brought forward)
    2027-01-06 00:30  bay -1 (ahead, held back)

    """
  expect_findings(three_days, findings, "--day 2027-01-05")
}

test "a window can run across a change of the clocks" with scenarios {
  log = """
    time,gate,booth,bay,empty
    2027-03-27T22:00:00+01:00,12,4,0,
    2027-03-27T23:00:00+01:00,30,30,30,yes
    2027-03-28T00:00:00+01:00,70,55,54,
    2027-03-28T01:00:00+01:00,100,80,79,
    2027-03-28T03:00:00+02:00,112,106,104,
    2027-03-28T04:00:00+02:00,120,119,118,
    """
  findings = """
    2027-03-28 00:00 to 2027-03-28 02:00 (UTC+01:00): 42 trucks through the gate
    Largest queue: 21 trucks, at 2027-03-28 01:00, with 20 at the booth and 1 at the bay
    Longest wait: 50 min, truck 100, through the gate at about 2027-03-28 01:00
    Paperwork booth as the bottleneck: 25.5/h on average
    Drift after 2027-03-27 23:00 couldn't be measured, so a queue there may be a counter's error.

    What held things up
    2027-03-28 00:00 to 2027-03-28 02:00  Paperwork booth, averaging 25.5/h

    Corrections (each also applies to the counter's later readings)
    None

    """
  expect_findings(log, findings, "--from '2027-03-28 00:00' --to 2027-03-28T03:00:00+02:00")
}

test "a log with offsets that lies within one day takes a dated time" with scenarios {
  log = """
    time,gate,booth,bay,empty
    2027-01-08T06:00:00+02:00,0,0,0,yes
    2027-01-08T06:15:00+02:00,12,8,7,
    2027-01-08T06:30:00+02:00,22,16,15,
    2027-01-08T06:45:00+02:00,30,27,27,
    2027-01-08T07:00:00+02:00,34,33,32,
    2027-01-08T07:15:00+02:00,36,36,36,yes
    """
  findings = """
    2027-01-08, 06:30 to 07:15 (UTC+02:00): 14 trucks through the gate
    Largest queue: 7 trucks, at 06:30, with 6 at the booth and 1 at the bay
    Longest wait: 10 min, truck 16, through the gate at about 06:21
    Paperwork booth as the bottleneck: 44/h on average

    What held things up
    06:30 to 06:45  Paperwork booth, averaging 44/h
    06:45 to 07:15  No bottleneck seen

    Corrections (each also applies to the counter's later readings)
    None

    """
  expect_findings(log, findings, "{each("", "--bridge 0")} --from '2027-01-08 06:30'")
}

test "the periods outside a window still decide what's doubtful" with scenarios {
  log = """
    time,gate,booth,bay,empty
    06:00,0,0,0,yes
    06:10,60,10,10,
    06:20,62,20,20,
    06:30,999,30,30,
    06:40,64,40,40,
    06:50,65,65,65,yes
    """
  findings = """
    06:20 to 06:30: 1 truck through the gate
    Largest queue: 42 trucks, at 06:20, with 42 at the booth and 0 at the bay
    Longest wait: 38 min, truck 60, through the gate at about 06:10 (may be a counter's error)

    What held things up
    06:20 to 06:30  Unclear: the queue may be a counter's error

    Corrections (each also applies to the counter's later readings)
    06:30  gate -936 (misread)

    """
  expect_findings(log, findings, "--from 06:20 --to 06:30")
}

test "a window that makes no sense is refused" with scenarios {
  with_tool(() => {
    expect run_command("in.csv --day 2027-01-05")
      == refusal(2, "--day needs a log whose times have dates")
    expect run_command("in.csv --to noon")
      == refusal(2, "--to must be written like the log's times, or as the report shows them")
    options = each(
      "--day 2027-02-30",
      "--day 2027-01-05 --from 2027-01-05T02:00",
      "--day 2027-01-05 --to 2027-01-05T02:00",
    )
    refused = run_command("- {options}", input: three_days)
    expect refused.exit_code == 2 and refused.stdout == ""
  })
}
