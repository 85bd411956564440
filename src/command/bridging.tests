// What --bridge changes in the output, and what it leaves alone.
import server/scenarios { CommandResult, run_command }
import ../bridging { Minutes }
import ../logs { OpenDay }
import ../main { Format, expect_findings, with_tool }

const blips = """
  time,gate,booth,bay,empty
  06:00,0,0,0,yes
  06:05,4,3,3,
  06:10,11,8,7,
  06:15,17,13,12,
  06:20,20,18,17,
  06:25,22,21,21,
  06:30,25,25,24,
  06:35,28,27,26,
  06:40,33,33,30,
  06:45,39,38,32,
  06:50,42,42,34,
  06:55,43,43,37,
  07:00,43,43,42,
  07:05,45,45,45,yes
  """

test "blips are bridged in the list, and still count toward the averages" with scenarios {
  findings = """
    06:00 to 07:05: 45 trucks through the gate
    Largest queue: 8 trucks, at 06:50, with 0 at the booth and 8 at the bay
    Longest wait: 12 min, truck 39, through the gate at about 06:45
    Paperwork booth as the bottleneck: 60/h on average
    Inspection bay as the bottleneck: 28/h on average

    What held things up (simplified)
    06:00 to 06:40  No bottleneck seen
    06:40 to 06:55  Inspection bay, averaging 28/h
    06:55 to 07:05  No bottleneck seen

    Corrections (each also applies to the counter's later readings)
    None

    """
  expect_findings(blips, findings, "--bridge 15")
}

test "a joined period's rate is for all the time that it covers" with scenarios {
  log = """
    time,gate,booth,bay,empty
    06:00,0,0,0,yes
    06:05,30,30,15,
    06:10,60,60,30,
    06:15,70,70,45,
    06:20,80,80,60,
    06:25,85,85,60,
    06:30,90,90,60,
    06:35,95,95,75,
    06:40,101,101,90,
    06:45,107,107,105,
    06:50,108,108,108,yes
    """
  findings = """
    06:00 to 06:50: 108 trucks through the gate
    Largest queue: 30 trucks, at 06:10, with 0 at the booth and 30 at the bay
    Longest wait: 20 min, truck 61, through the gate at about 06:10
    Inspection bay as the bottleneck: 135/h on average

    What held things up (simplified)
    06:00 to 06:05  No bottleneck seen
    06:05 to 06:45  Inspection bay, averaging 135/h
    06:45 to 06:50  No bottleneck seen

    Corrections (each also applies to the counter's later readings)
    None

    """
  expect_findings(log, findings, "--bridge 15")
}

test "a lull between two unclear periods is bridged" with scenarios {
  log = """
    time,gate,booth,bay,empty
    06:00,0,0,0,yes
    06:05,20,20,19,
    06:10,40,39,39,
    06:15,60,60,59,
    06:20,70,68,67,
    06:25,80,77,77,
    06:30,90,89,88,
    06:35,100,98,98,
    06:40,110,108,108,
    06:45,120,117,116,
    06:50,130,127,127,
    06:55,140,136,135,
    07:00,150,136,135,
    07:05,160,145,144,
    07:10,161,161,161,
    """
  findings = """
    06:00 to 07:10: 161 trucks through the gate
    Largest queue: 16 trucks, at 07:05, with 15 at the booth and 1 at the bay
    Longest wait: 8 min, truck 144, through the gate at about 06:57
    Paperwork booth as the bottleneck: 108/h on average
    Drift after 06:00 couldn't be measured, so a queue there may be a counter's error.

    What held things up (simplified)
    06:00 to 06:35  No bottleneck seen
    06:35 to 07:00  Unclear: the queue may be a counter's error
    07:00 to 07:05  Paperwork booth, averaging 108/h
    07:05 to 07:10  No bottleneck seen

    Corrections (each also applies to the counter's later readings)
    None

    """
  expect_findings(log, findings, "--bridge 15")
}

test "a checkpoint's period that's bridged still clears the headlines of doubt" with scenarios {
  log = """
    time,gate,booth,bay,empty
    06:00,0,0,0,yes
    06:05,60,60,59,
    06:10,70,68,68,
    06:15,80,77,76,
    06:20,90,87,87,
    06:25,100,98,97,
    06:30,110,107,107,
    06:35,120,120,112,
    06:40,130,130,121,
    06:45,140,138,138,
    06:50,150,147,146,
    06:55,160,158,158,
    07:00,170,168,167,
    07:05,180,177,176,
    07:10,185,185,185,
    """
  findings = """
    06:00 to 07:10: 185 trucks through the gate
    Largest queue: 9 trucks, at 06:40, with 0 at the booth and 9 at the bay
    Longest wait: 4 min 30 s, truck 121, through the gate at about 06:35
    Inspection bay as the bottleneck: 108/h on average
    Drift after 06:00 couldn't be measured, so a queue there may be a counter's error.

    What held things up (simplified)
    06:00 to 06:10  No bottleneck seen
    06:10 to 07:05  Unclear: the queue may be a counter's error
    07:05 to 07:10  No bottleneck seen

    Corrections (each also applies to the counter's later readings)
    None

    """
  expect_findings(log, findings, "--bridge 20")
}

test "the whole log is bridged before it's cut to a window" with scenarios {
  log = """
    time,gate,booth,bay,empty
    06:00,0,0,0,yes
    06:05,40,40,39,
    06:10,80,79,79,
    06:15,120,120,119,
    06:20,130,125,125,
    06:25,140,134,133,
    06:30,150,147,147,
    06:35,160,159,159,
    06:40,170,170,169,
    06:45,175,175,175,
    """
  findings = """
    06:25 to 06:45: 35 trucks through the gate
    Largest queue: 7 trucks, at 06:25, with 6 at the booth and 1 at the bay (may be a counter's error)
    Longest wait: 3 min 21 s, truck 134, through the gate at about 06:22 (may be a counter's error)
    Drift after 06:00 couldn't be measured, so a queue there may be a counter's error.

    What held things up (simplified)
    06:25 to 06:45  No bottleneck seen

    Corrections (each also applies to the counter's later readings)
    None

    """
  expect_findings(log, findings, "--bridge 15 --from 06:25")
}

test "the figures by day aren't bridged" with scenarios {
  figures = """
    date,trucks,largest_queue,longest_wait_min,booth_held_min,bay_held_min,booth_truck_hours,bay_truck_hours,unclear_truck_hours,notes
    ,45,8,12,10,15,0.50,1.58,0.00,

    """
  with_tool(() => {
    expect run_command("- -f days --bridge 60", input: blips) == CommandResult { stdout: figures }
  })
}

test "--bridge takes a whole number from 0 to 1440" with scenarios {
  with_tool(() => {
    expect run_command("- -f text --bridge 1440", input: blips).exit_code == 0
    minutes = each("1441", "-1", "1.5", "15m", "''", "", "99999999999999999999")
    refused = run_command("- -f text --bridge {minutes}", input: blips)
    expect refused.exit_code == 2 and refused.stdout == "" and refused.stderr.contains("bridge")
  })
}

// Leaves out the report's list of periods, or the chart's bars and all that's below them.
fn without_periods(output: Str, format: Format) -> Text {
  match format {
    :text => {
      sections = output.split_text("\n\n").list()
      "{sections[0]}{sections[2]}"
    }
    :svg => {
      start = output.find_bytes("<text") else panic("it has a title")
      end = output.find_bytes("<g><title>") else panic("it has a bar")
      output[start..end]
    }
    :csv | :days => output
  }
}

test "bridging changes nothing but the periods that are shown, and 0 changes nothing" (
  day: OpenDay,
  minutes: Minutes,
  format: Format,
) with scenarios {
  input = logs.csv_of(day.rows())
  command = "- -f {format.name}"
  with_tool(() => {
    plain = run_command(command, input: input)
    expect run_command("{command} --bridge 0", input: input) == plain
    bridged = run_command("{command} --bridge {minutes}", input: input)
    expect without_periods(bridged.stdout, format) == without_periods(plain.stdout, format)
  })
}

test "a tie that went to the bay is bridged into the booth's period" with scenarios {
  log = """
    time,gate,booth,bay,empty
    06:00,0,0,0,yes
    06:05,20,11,9,
    06:10,40,31,29,
    06:15,60,50,48,
    06:20,80,75,70,
    06:25,100,95,90,
    06:30,120,111,109,
    06:35,140,131,129,
    06:40,160,151,149,
    06:45,180,179,178,
    06:50,200,191,191,
    06:55,220,212,212,
    07:00,240,233,233,
    07:05,260,260,260,yes
    """
  findings = """
    06:00 to 07:05: 260 trucks through the gate
    Largest queue: 12 trucks, at 06:15, with 10 at the booth and 2 at the bay
    Longest wait: 3 min, truck 48, through the gate at about 06:12
    Paperwork booth as the bottleneck: 243/h on average
    Inspection bay as the bottleneck: 240/h on average

    What held things up (simplified)
    06:00 to 06:05  No bottleneck seen
    06:05 to 06:40  Paperwork booth, averaging 240/h
    06:40 to 07:05  No bottleneck seen

    Corrections (each also applies to the counter's later readings)
    None

    """
  expect_findings(log, findings, "--bridge 11")
}
