// These tests run the real main on a simulated machine.
import server/scenarios { CommandResult, read_file, run_command, write_file }
import ./checkpoints { Checkpoint }
import ./logs { OpenDay, WildLog }
import ./svg { captions, flaw_in, tooltips }

const morning = """
  time,gate,booth,bay,empty
  06:00,100,200,300,yes
  06:10,106,202,301,
  06:20,110,204,303,
  06:30,110,207,307,
  06:40,110,209,310,yes
  """

pub fn with_tool(scene: fn()) {
  scenarios.run(main, autostart: false, files: [("in.csv", morning)], scene)
}

fn refusal(exit_code: Int, message: Str) -> CommandResult {
  CommandResult { exit_code, stderr: "border-queue: {message}\n" }
}

test "it reads a file or standard input, and prints or saves" with scenarios {
  with_tool(() => {
    printed = run_command("in.csv")
    expect printed.exit_code == 0 and printed.stdout.size > 0
    expect run_command("-", input: morning) == printed
    expect run_command("in.csv -o out") == CommandResult {}
    expect read_file("out") == printed.stdout
  })
}

test "each kind of failure has its own exit code" with scenarios {
  with_tool(() => {
    expect run_command("-", input: "{morning}\n06:40,1,1,1,")
      == refusal(1, "line 7: the time isn't later than the one before it")
    expect run_command("-", input: [0xff]) == refusal(1, "the readings aren't UTF-8 text")
    expect run_command("-", input: "") == refusal(1, "the header needs a column called time")
    expect run_command("x") == refusal(2, "\"x\": no such file or folder")
    expect run_command("in.csv -o no/out").exit_code == 3
  })
}

test "the readings are never overwritten" with scenarios {
  with_tool(() => {
    expect run_command("in.csv -o ./in.csv") == refusal(2, "--out would overwrite the readings")
    expect read_file("in.csv") == morning
  })
}

test "however the readings come in, they're kept, and any other file can be saved over" (
  log: WildLog,
  is_named: Bool,
  format: Format,
) with scenarios {
  input = logs.csv_of(log.rows())
  command = "{if is_named { "log.csv" } else { "-" }} -f {format.name}"
  with_tool(() => {
    write_file("log.csv", input)
    expect run_command("{command} -o {each("log.csv", "./log.csv")}", input: input)
      == refusal(2, "--out would overwrite the readings")
    expect read_file("log.csv") == input

    write_file("other.csv", input.replace("time", "TIME"))
    expect run_command("{command} -o other.csv", input: input) == CommandResult {}
    expect read_file("other.csv") == run_command(command, input: input).stdout
  })
}

test "the corrected counts come with their corrections" with scenarios {
  with_tool(() => {
    expect run_command("in.csv -f csv").stdout.lines() == [
      "time,gate,booth,bay,empty,corrections",
      "06:00,0,0,0,yes,gate -100 (starting value); booth -200 (starting value); bay -300 (starting value)",
      "06:10,6,2,1,,",
      "06:20,10,4,3,,",
      "06:30,10,8,7,,booth +1 (drift)",
      "06:40,10,10,10,yes,",
    ]
  })
}

test "the report" with scenarios {
  with_tool(() => {
    expect run_command("in.csv -f text").stdout == """
      06:00 to 06:40: 10 trucks through the gate
      Largest queue: 7 trucks, at 06:20, with 6 at the booth and 1 at the bay
      Longest wait: 20 min, truck 10, through the gate at about 06:20
      Paperwork booth as the bottleneck: 18/h on average

      What held things up
      06:00 to 06:10  No bottleneck seen
      06:10 to 06:30  Paperwork booth, averaging 18/h
      06:30 to 06:40  No bottleneck seen

      Corrections (each also applies to the counter's later readings)
      06:00  gate -100 (starting value)
      06:00  booth -200 (starting value)
      06:00  bay -300 (starting value)
      06:30  booth +1 (drift)

      """
    expect not run_command("in.csv -f text --booth-places 4").stdout.contains("Paperwork booth")
    expect run_command("in.csv -f text --bay-places 0").stdout
      .contains("06:10 to 06:30  Paperwork booth")
    expect run_command("in.csv -f text --bay-places 0 --booth-places 4").stdout
      .contains("06:10 to 06:20  Inspection bay")
  })
}

test "the chart is tilted by the rate that's given, or else by the gate's average" with scenarios {
  with_tool(() => {
    expect run_command("in.csv").stdout.contains("subtracting 15 trucks an hour")
    expect run_command("in.csv --to 06:20").stdout.contains("subtracting 30 trucks an hour")
    expect run_command("in.csv --rate 48.5").stdout.contains("subtracting 48.5 trucks an hour")
    expect run_command(
      "in.csv {each("--rate=-1", "--booth-places=-1", "--bay-places=-1")}"
    ).exit_code == 2
  })
}

fn number(text: Str) -> Int { text.to_int() else panic("{text} isn't a whole number") }

// The claims stop at the curves, so this reads the rules back from what's printed.
test "whatever the counters do, the printed counts and corrections keep the rules" (log: WildLog)
    with scenarios {
  rows = log.rows()
  input = logs.csv_of(rows)
  with_tool(() => {
    printed = run_command("- -f csv", input: input).stdout
      .lines()[1..]
      .map(line => line.split(',').map(cell => "{cell}"))
    expect printed.size == rows.size
    var before = [0, 0, 0], added = [0, 0, 0], listed = List<Text>()
    for row, cells in printed {
      given = rows[row].split(',').list()
      counts = [number(cells[1]), number(cells[2]), number(cells[3])]
      expect counts[0] >= counts[1] >= counts[2]
      expect (cells[4] == "yes") == (given[3] == "true")
      if cells[4] == "yes" { expect counts[0] == counts[2] }

      for correction in corrections_in(cells[5..].join(",")) {
        words = correction.words().list()
        added[Int(Checkpoint.from_name(words[0]) else panic("it names one"))] += number(words[1])
        listed.push(correction)
      }

      for at in 0..3 {
        expect before[at] <= counts[at] == number(given[at]) + added[at]
      }

      before = counts
    }

    text = run_command("- -f text", input: input).stdout
    reported = text.split_text("\n\n").list()[2].lines()[1..]
    expect reported.filter_map(line => "{try line.cut_text("  ").1}") == listed
  })
}

fn corrections_in(cell: Str) -> List<Text> {
  cell.replace("\"", "").split_text("; ").filter(part => not part.is_empty()).map(part => "{part}")
}

// Expects exactly this report, and a well-formed chart whose bars and list have the same periods.
fn expect_findings(log: Str, findings: Str, options: Str = "") {
  with_tool(() => {
    expect run_command("- -f text {options}", input: log) == CommandResult { stdout: findings }

    listed = findings.split_text("\n\n").list()[1].lines()
    periods = listed[1..].map(line => line.replace("  ", ": "))
    drawn = run_command("- {options}", input: log).stdout
    expect flaw_in(drawn) is none
    expect tooltips(drawn) == periods

    words = captions(drawn).map(caption => caption.words)
    start = words.find(listed[0]) else panic("the chart has the same heading")
    expect words[start..=start + 2 * periods.size].join("  ") == listed.join("  ")
  })
}

test "two trucks at the bay don't hide forty at the booth" with scenarios {
  log = """
    time,gate,booth,bay,empty
    06:00,0,0,0,yes
    06:10,40,10,8,
    06:20,60,20,18,
    06:30,60,30,28,
    06:40,60,40,38,
    06:50,60,50,48,
    07:00,60,60,60,yes
    """
  findings = """
    06:00 to 07:00: 60 trucks through the gate
    Largest queue: 42 trucks, at 06:20, with 40 at the booth and 2 at the bay
    Longest wait: 40 min, truck 60, through the gate at about 06:20
    Paperwork booth as the bottleneck: 60/h on average

    What held things up
    06:00 to 06:10  No bottleneck seen
    06:10 to 06:50  Paperwork booth, averaging 60/h
    06:50 to 07:00  No bottleneck seen

    Corrections (each also applies to the counter's later readings)
    None

    """
  expect_findings(log, findings)
}

test "the blame moves to the bay when its queue draws level" with scenarios {
  log = """
    time,gate,booth,bay,empty
    06:00,0,0,0,yes
    06:10,22,10,7,
    06:20,29,20,14,
    06:30,36,30,21,
    06:40,43,40,28,
    06:50,50,50,50,yes
    """
  findings = """
    06:00 to 06:50: 50 trucks through the gate
    Largest queue: 15 trucks, at 06:10, with 12 at the booth and 3 at the bay
    Longest wait: 21 min, truck 22, through the gate at about 06:10
    Paperwork booth as the bottleneck: 60/h on average
    Inspection bay as the bottleneck: 42/h on average

    What held things up
    06:00 to 06:10  No bottleneck seen
    06:10 to 06:20  Paperwork booth, averaging 60/h
    06:20 to 06:40  Inspection bay, averaging 42/h
    06:40 to 06:50  No bottleneck seen

    Corrections (each also applies to the counter's later readings)
    None

    """
  expect_findings(log, findings)
}

test "a checkpoint's places don't count toward its queue" with scenarios {
  log = """
    time,gate,booth,bay,empty
    06:00,0,0,0,yes
    06:10,15,10,4,
    06:20,25,20,14,
    06:30,35,30,24,
    06:40,40,40,40,yes
    """
  findings = """
    06:00 to 06:40: 40 trucks through the gate
    Largest queue: 11 trucks, at 06:10, with 5 at the booth and 6 at the bay
    Longest wait: 11 min, truck 15, through the gate at about 06:10
    Paperwork booth as the bottleneck: 60/h on average

    What held things up
    06:00 to 06:10  No bottleneck seen
    06:10 to 06:30  Paperwork booth, averaging 60/h
    06:30 to 06:40  No bottleneck seen

    Corrections (each also applies to the counter's later readings)
    None

    """
  expect_findings(log, findings, "--bay-places 3")
}

test "the queues are compared over both readings together" with scenarios {
  log = """
    time,gate,booth,bay,empty
    06:00,0,0,0,yes
    06:10,14,10,5,
    06:20,30,20,16,
    06:30,34,30,25,
    06:40,40,40,40,yes
    """
  findings = """
    06:00 to 06:40: 40 trucks through the gate
    Largest queue: 14 trucks, at 06:20, with 10 at the booth and 4 at the bay
    Longest wait: 13 min, truck 30, through the gate at about 06:20
    Paperwork booth as the bottleneck: 60/h on average

    What held things up
    06:00 to 06:10  No bottleneck seen
    06:10 to 06:30  Paperwork booth, averaging 60/h
    06:30 to 06:40  No bottleneck seen

    Corrections (each also applies to the counter's later readings)
    None

    """
  expect_findings(log, findings)
}

test "the queues are compared by the corrected counts" with scenarios {
  log = """
    time,gate,booth,bay,empty
    06:00,0,0,0,yes
    06:10,20,10,6,
    06:20,30,20,16,
    06:30,40,30,26,
    06:40,50,40,40,yes
    """
  findings = """
    06:00 to 06:40: 40 trucks through the gate
    Largest queue: 10 trucks, at 06:10, with 6 at the booth and 4 at the bay
    Longest wait: 10 min, truck 16, through the gate at about 06:10
    Inspection bay as the bottleneck: 60/h on average

    What held things up
    06:00 to 06:10  No bottleneck seen
    06:10 to 06:30  Inspection bay, averaging 60/h
    06:30 to 06:40  No bottleneck seen

    Corrections (each also applies to the counter's later readings)
    06:10  gate -4 (drift)
    06:20  gate -2 (drift)
    06:30  gate -2 (drift)
    06:40  gate -2 (drift)

    """
  expect_findings(log, findings)
}

test "a counter that misses trucks after the last empty time doesn't get the booth blamed"
    with scenarios {
  log = """
    time,gate,booth,bay,empty
    06:00,0,0,0,yes
    08:00,100,98,100,
    10:00,200,196,200,
    12:00,250,245,250,
    18:00,250,245,250,
    """
  findings = """
    06:00 to 18:00: 250 trucks through the gate
    Largest queue: 5 trucks, at 12:00, with 5 at the booth and 0 at the bay (may be a counter's error)
    Longest wait: at least 6 h 10 min, truck 246, through the gate at about 11:50 (may be a counter's error)
    Drift after 06:00 couldn't be measured, so a queue there may be a counter's error.

    What held things up
    06:00 to 08:00  No bottleneck seen
    08:00 to 18:00  Unclear: the queue may be a counter's error

    Corrections (each also applies to the counter's later readings)
    08:00  bay -2 (ahead, held back)
    10:00  bay -2 (ahead, held back)
    12:00  bay -1 (ahead, held back)

    """
  expect_findings(log, findings)
}

test "the allowance for drift grows from the last empty time" with scenarios {
  log = """
    time,gate,booth,bay,empty
    06:00,0,0,0,yes
    10:00,200,200,200,yes
    11:00,239,236,236,
    11:30,259,255,255,
    12:00,260,256,256,
    """
  findings = """
    06:00 to 12:00: 260 trucks through the gate
    Largest queue: 4 trucks, at 11:30, with 4 at the booth and 0 at the bay
    Longest wait: 35 min, truck 256, through the gate at about 11:25 (may be a counter's error)
    Paperwork booth as the bottleneck: 38/h on average
    Drift after 10:00 couldn't be measured, so a queue there may be a counter's error.

    What held things up
    06:00 to 11:00  No bottleneck seen
    11:00 to 11:30  Paperwork booth, averaging 38/h
    11:30 to 12:00  Unclear: the queue may be a counter's error

    Corrections (each also applies to the counter's later readings)
    None

    """
  expect_findings(log, findings)
}

test "the allowance for drift grows backward from the first empty time" with scenarios {
  log = """
    time,gate,booth,bay,empty
    06:00,4,4,0,
    07:00,44,44,40,
    07:30,64,64,60,
    08:00,84,84,84,yes
    """
  findings = """
    06:00 to 08:00: 80 trucks through the gate
    Largest queue: 4 trucks, at 06:00, with 0 at the booth and 4 at the bay (may be a counter's error)
    Longest wait: at least 6 min, truck 4, already in the yard at 06:00 (may be a counter's error)
    Inspection bay as the bottleneck: 40/h on average
    Drift before 08:00 couldn't be measured, so a queue there may be a counter's error.

    What held things up
    06:00 to 07:00  Unclear: the queue may be a counter's error
    07:00 to 07:30  Inspection bay, averaging 40/h
    07:30 to 08:00  No bottleneck seen

    Corrections (each also applies to the counter's later readings)
    None

    """
  expect_findings(log, findings)
}

test "a bottleneck's period is split where its rate changes" with scenarios {
  // A second window opens at 06:40.
  log = """
    time,gate,booth,bay,empty
    06:00,0,0,0,yes
    06:10,60,0,0,
    06:20,60,4,4,
    06:30,60,8,8,
    06:40,60,12,12,
    06:50,60,24,24,
    07:00,60,36,36,
    07:10,60,48,48,
    07:20,60,60,60,yes
    """
  findings = """
    06:00 to 07:20: 60 trucks through the gate
    Largest queue: 60 trucks, at 06:10, with 60 at the booth and 0 at the bay
    Longest wait: 1 h 10 min, truck 60, through the gate at about 06:10
    Paperwork booth as the bottleneck: 48/h on average

    What held things up
    06:00 to 06:10  No bottleneck seen
    06:10 to 06:40  Paperwork booth, averaging 24/h
    06:40 to 07:10  Paperwork booth, averaging 72/h
    07:10 to 07:20  No bottleneck seen

    Corrections (each also applies to the counter's later readings)
    None

    """
  expect_findings(log, findings)
}

test "a stuck booth counter isn't blamed, and the headlines that it makes are marked"
    with scenarios {
  log = """
    time,gate,booth,bay,empty
    06:00,0,0,0,yes
    06:10,10,10,10,
    06:20,20,10,20,
    06:30,30,10,30,
    06:40,40,10,40,
    06:50,50,50,50,yes
    """
  findings = """
    06:00 to 06:50: 50 trucks through the gate
    Largest queue: 30 trucks, at 06:40, with 30 at the booth and 0 at the bay (may be a counter's error)
    Longest wait: 29 min, truck 11, through the gate at about 06:11 (may be a counter's error)

    What held things up
    06:00 to 06:20  No bottleneck seen
    06:20 to 06:40  Unclear: the queue may be a counter's error
    06:40 to 06:50  No bottleneck seen

    Corrections (each also applies to the counter's later readings)
    06:20  bay -10 (ahead, held back)
    06:30  bay -10 (ahead, held back)
    06:40  bay -10 (ahead, held back)
    06:50  bay +30 (no longer ahead)

    """
  expect_findings(log, findings)
}

test "the same holds if the counter stays behind, after the last empty time" with scenarios {
  log = """
    time,gate,booth,bay,empty
    06:00,0,0,0,yes
    06:10,10,10,10,
    06:20,20,10,20,
    06:30,30,10,30,
    06:40,45,25,45,
    06:50,65,45,65,
    """
  findings = """
    06:00 to 06:50: 65 trucks through the gate
    Largest queue: 20 trucks, at 06:30, with 20 at the booth and 0 at the bay (may be a counter's error)
    Longest wait: 20 min, truck 11, through the gate at about 06:11 (may be a counter's error)
    Drift after 06:00 couldn't be measured, so a queue there may be a counter's error.

    What held things up
    06:00 to 06:20  No bottleneck seen
    06:20 to 06:50  Unclear: the queue may be a counter's error

    Corrections (each also applies to the counter's later readings)
    06:20  bay -10 (ahead, held back)
    06:30  bay -10 (ahead, held back)

    """
  expect_findings(log, findings)
}

test "a booth that has really stopped is named, and the headlines aren't marked" with scenarios {
  log = """
    time,gate,booth,bay,empty
    06:00,0,0,0,yes
    06:10,10,10,10,
    06:20,20,10,10,
    06:30,30,10,10,
    06:40,40,10,10,
    06:50,50,50,50,yes
    """
  findings = """
    06:00 to 06:50: 50 trucks through the gate
    Largest queue: 30 trucks, at 06:40, with 30 at the booth and 0 at the bay
    Longest wait: 29 min, truck 11, through the gate at about 06:11
    Paperwork booth as the bottleneck: 0/h on average

    What held things up
    06:00 to 06:20  No bottleneck seen
    06:20 to 06:40  Paperwork booth, averaging 0/h
    06:40 to 06:50  No bottleneck seen

    Corrections (each also applies to the counter's later readings)
    None

    """
  expect_findings(log, findings)
}

test "the booth is still named while trucks are left beyond those that the bay is held back by"
    with scenarios {
  log = """
    time,gate,booth,bay,empty
    06:00,0,0,0,yes
    06:10,30,10,12,
    06:20,40,33,35,
    06:30,50,44,46,
    """
  findings = """
    06:00 to 06:30: 50 trucks through the gate
    Largest queue: 20 trucks, at 06:10, with 20 at the booth and 0 at the bay
    Longest wait: 8 min 42 s, truck 30, through the gate at about 06:10
    Paperwork booth as the bottleneck: 138/h on average
    Drift after 06:00 couldn't be measured, so a queue there may be a counter's error.

    What held things up
    06:00 to 06:10  No bottleneck seen
    06:10 to 06:20  Paperwork booth, averaging 138/h
    06:20 to 06:30  Unclear: the queue may be a counter's error

    Corrections (each also applies to the counter's later readings)
    06:10  bay -2 (ahead, held back)

    """
  expect_findings(log, findings, "--booth-places 2")
}

test "two restarts don't get the bay blamed" with scenarios {
  log = """
    time,gate,booth,bay,empty
    06:00,1000,1000,1000,yes
    06:10,1030,1030,10,
    06:20,1045,1045,25,
    06:30,1090,1090,70,
    06:40,1120,10,100,yes
    """
  findings = """
    06:00 to 06:40: 100 trucks through the gate
    Largest queue: 15 trucks, at 06:10, with 0 at the booth and 15 at the bay (may be a counter's error)
    Longest wait: 10 min, truck 25, through the gate at about 06:10 (may be a counter's error)

    What held things up
    06:00 to 06:10  No bottleneck seen
    06:10 to 06:30  Unclear: the queue may be a counter's error
    06:30 to 06:40  No bottleneck seen

    Corrections (each also applies to the counter's later readings)
    06:00  gate -1000 (starting value)
    06:00  booth -1000 (starting value)
    06:00  bay -1000 (starting value)
    06:10  gate -5 (drift)
    06:10  booth -5 (ahead, held back)
    06:10  bay +1000 (counter restarted)
    06:20  gate -2 (drift)
    06:20  booth -2 (ahead, held back)
    06:30  gate -8 (drift)
    06:30  booth -8 (ahead, held back)
    06:40  gate -5 (drift)
    06:40  booth +1090 (counter restarted)
    06:40  booth +15 (no longer ahead)

    """
  expect_findings(log, findings)
}

test "after two restarts, a queue that outgrows the lost trucks is named" with scenarios {
  log = """
    time,gate,booth,bay,empty
    06:00,500,500,500,yes
    06:10,510,510,4,
    06:20,521,521,14,
    06:30,540,540,24,
    06:40,551,551,38,
    06:50,560,4,55,yes
    """
  findings = """
    06:00 to 06:50: 55 trucks through the gate
    Largest queue: 13 trucks, at 06:30, with 0 at the booth and 13 at the bay
    Longest wait: 9 min 17 s, truck 37, through the gate at about 06:30
    Inspection bay as the bottleneck: 72/h on average

    What held things up
    06:00 to 06:10  No bottleneck seen
    06:10 to 06:20  Unclear: the queue may be a counter's error
    06:20 to 06:40  Inspection bay, averaging 72/h
    06:40 to 06:50  No bottleneck seen

    Corrections (each also applies to the counter's later readings)
    06:00  gate -500 (starting value)
    06:00  booth -500 (starting value)
    06:00  bay -500 (starting value)
    06:10  gate -1 (drift)
    06:10  booth -1 (ahead, held back)
    06:10  bay +500 (counter restarted)
    06:20  gate -1 (drift)
    06:20  booth -1 (ahead, held back)
    06:30  gate -1 (drift)
    06:30  booth -1 (ahead, held back)
    06:40  gate -1 (drift)
    06:40  booth -1 (ahead, held back)
    06:50  gate -1 (drift)
    06:50  booth +551 (counter restarted)
    06:50  booth +4 (no longer ahead)

    """
  expect_findings(log, findings)
}

test "after just one restart, the middle total still decides" with scenarios {
  log = """
    time,gate,booth,bay,empty
    06:00,500,500,500,yes
    06:10,510,510,3,
    06:20,521,521,14,
    06:30,540,540,24,
    06:40,570,560,55,yes
    """
  findings = """
    06:00 to 06:40: 60 trucks through the gate
    Largest queue: 8 trucks, at 06:30, with 0 at the booth and 8 at the bay
    Longest wait: 6 min 40 s, truck 3, through the gate at about 06:03
    Inspection bay as the bottleneck: 69/h on average

    What held things up
    06:00 to 06:10  No bottleneck seen
    06:10 to 06:30  Inspection bay, averaging 69/h
    06:30 to 06:40  No bottleneck seen

    Corrections (each also applies to the counter's later readings)
    06:00  gate -500 (starting value)
    06:00  booth -500 (starting value)
    06:00  bay -500 (starting value)
    06:10  gate -1 (drift)
    06:10  booth -1 (ahead, held back)
    06:10  bay +500 (counter restarted)
    06:20  gate -2 (drift)
    06:20  booth -2 (ahead, held back)
    06:20  bay +1 (drift)
    06:30  gate -3 (drift)
    06:30  booth -3 (ahead, held back)
    06:30  bay +1 (drift)
    06:40  gate -4 (drift)
    06:40  booth +6 (no longer ahead)
    06:40  bay +3 (drift)

    """
  expect_findings(log, findings)
}

test "a wait that's exactly half in an unclear period isn't marked" with scenarios {
  log = """
    time,gate,booth,bay,empty
    06:00,0,0,0,yes
    06:10,60,10,10,
    06:20,60,20,20,
    06:30,999,30,30,
    06:40,60,40,40,
    06:50,60,60,60,yes
    """
  findings = """
    06:00 to 06:50: 60 trucks through the gate
    Largest queue: 50 trucks, at 06:10, with 50 at the booth and 0 at the bay
    Longest wait: 40 min, truck 60, through the gate at about 06:10
    Paperwork booth as the bottleneck: 60/h on average

    What held things up
    06:00 to 06:10  No bottleneck seen
    06:10 to 06:20  Paperwork booth, averaging 60/h
    06:20 to 06:40  Unclear: the queue may be a counter's error
    06:40 to 06:50  No bottleneck seen

    Corrections (each also applies to the counter's later readings)
    06:30  gate -939 (misread)
    06:40  gate +939 (end of misreading)

    """
  expect_findings(log, findings)
}

test "a shift keeps the whole log's counts, truck numbers and waits" with scenarios {
  log = """
    time,gate,booth,bay,empty
    06:00,500,200,0,yes
    06:10,530,210,9,
    06:20,550,220,19,
    06:30,556,230,29,
    06:40,560,242,40,
    06:50,563,258,57,
    07:00,566,266,66,yes
    """
  findings = """
    06:20 to 06:40: 10 trucks through the gate
    Largest queue: 31 trucks, at 06:20, with 30 at the booth and 1 at the bay
    Longest wait: 26 min, truck 50, through the gate at about 06:20
    Paperwork booth as the bottleneck: 66/h on average

    What held things up
    06:20 to 06:40  Paperwork booth, averaging 66/h

    Corrections (each also applies to the counter's later readings)
    06:20  gate -500 (brought forward)
    06:20  booth -200 (brought forward)

    """
  expect_findings(log, findings, "--from 06:15 --to 06:40")
  with_tool(() => {
    expect run_command("- -f text --from 06:21 --to 06:29", input: log)
      == refusal(2, "the window has fewer than two readings")
  })
}

test "a window's counts bring the earlier corrections forward" with scenarios {
  log = """
    time,gate,booth,bay,empty
    06:00,100,40,0,yes
    06:10,120,49,9,
    06:20,9999,68,28,
    06:30,150,85,44,
    06:40,160,97,60,yes
    """
  counts = """
    time,gate,booth,bay,empty,corrections
    06:30,50,47,44,,gate -9964 (brought forward); booth -39 (brought forward); gate +9864 (end of misreading); booth +1 (drift)
    06:40,60,60,60,yes,booth +1 (drift)

    """
  with_tool(() => {
    expect run_command("- -f csv --from 06:30", input: log) == CommandResult { stdout: counts }
  })
}

const three_days = """
  time,gate,booth,bay,empty
  2027-01-04 20:00,1000,500,70,yes
  2027-01-04 22:00,1060,540,108,
  2027-01-05 00:00,1130,580,148,
  2027-01-05 02:00,1140,622,186,
  2027-01-05 04:00,1144,644,214,yes
  2027-01-05 12:00,1244,743,284,
  2027-01-05 23:30,1300,800,370,yes
  2027-01-06 00:30,1310,809,380,
  2027-01-06 08:00,1400,896,470,
  2027-01-06 12:00,1401,897,471,
  2027-01-07 00:00,1401,897,471,
  """

test "one day of a longer log" with scenarios {
  findings = """
    2027-01-05 00:00 to 2027-01-06 00:30: 180 trucks through the gate
    Largest queue: 52 trucks, at 2027-01-05 00:00, with 50 at the booth and 2 at the bay
    Longest wait: 4 h 1 min, truck 244, through the gate at about 2027-01-05 12:00
    Paperwork booth as the bottleneck: 21/h on average
    Drift after 2027-01-05 23:30 couldn't be measured, so a queue there may be a counter's error.

    What held things up
    2027-01-05 00:00 to 2027-01-05 02:00  Paperwork booth, averaging 21/h
    2027-01-05 02:00 to 2027-01-06 00:30  No bottleneck seen

    Corrections (each also applies to the counter's later readings)
    2027-01-05 00:00  gate -1000 (brought forward)
    2027-01-05 00:00  booth -500 (brought forward)
    2027-01-05 00:00  bay -70 (brought forward)
    2027-01-06 00:30  bay -1 (ahead, held back)

    """
  expect_findings(three_days, findings, "--day 2027-01-05")
}

test "a window across a change of the clocks" with scenarios {
  log = """
    time,gate,booth,bay,empty
    2027-03-27T22:00:00+01:00,12,4,0,
    2027-03-27T23:00:00+01:00,30,30,30,yes
    2027-03-28T00:00:00+01:00,70,55,54,
    2027-03-28T01:00:00+01:00,100,80,79,
    2027-03-28T03:00:00+02:00,112,106,104,
    2027-03-28T04:00:00+02:00,120,119,118,
    """
  findings = """
    2027-03-28 00:00 to 2027-03-28 02:00 (UTC+01:00): 42 trucks through the gate
    Largest queue: 21 trucks, at 2027-03-28 01:00, with 20 at the booth and 1 at the bay
    Longest wait: 50 min, truck 100, through the gate at about 2027-03-28 01:00
    Paperwork booth as the bottleneck: 25.5/h on average
    Drift after 2027-03-27 23:00 couldn't be measured, so a queue there may be a counter's error.

    What held things up
    2027-03-28 00:00 to 2027-03-28 02:00  Paperwork booth, averaging 25.5/h

    Corrections (each also applies to the counter's later readings)
    None

    """
  expect_findings(log, findings, "--from '2027-03-28 00:00' --to 2027-03-28T03:00:00+02:00")
}

test "the periods outside a window still decide what's doubtful" with scenarios {
  log = """
    time,gate,booth,bay,empty
    06:00,0,0,0,yes
    06:10,60,10,10,
    06:20,62,20,20,
    06:30,999,30,30,
    06:40,64,40,40,
    06:50,65,65,65,yes
    """
  findings = """
    06:20 to 06:30: 1 truck through the gate
    Largest queue: 42 trucks, at 06:20, with 42 at the booth and 0 at the bay
    Longest wait: 38 min, truck 60, through the gate at about 06:10 (may be a counter's error)

    What held things up
    06:20 to 06:30  Unclear: the queue may be a counter's error

    Corrections (each also applies to the counter's later readings)
    06:30  gate -936 (misread)

    """
  expect_findings(log, findings, "--from 06:20 --to 06:30")
}

test "a window that makes no sense is refused" with scenarios {
  with_tool(() => {
    expect run_command("in.csv --day 2027-01-05")
      == refusal(2, "--day needs a log whose times have dates")
    expect run_command("in.csv --to noon")
      == refusal(2, "--to must be written like the log's times, or as the report shows them")
    options = each(
      "--day 2027-02-30",
      "--day 2027-01-05 --from 2027-01-05T02:00",
      "--day 2027-01-05 --to 2027-01-05T02:00",
    )
    refused = run_command("- {options}", input: three_days)
    expect refused.exit_code == 2 and refused.stdout == ""
  })
}

test "the figures by day" with scenarios {
  figures = """
    date,trucks,largest_queue,longest_wait_min,booth_held_min,bay_held_min,booth_truck_hours,bay_truck_hours,unclear_truck_hours,notes
    2027-01-04,130,52,180,120,0,87.00,3.00,0.00,
    2027-01-05,180,52,241,120,0,83.00,284.00,0.00,drift unmeasured
    2027-01-06,91,4,970,0,0,0.00,0.00,59.25,queue doubtful; wait doubtful; wait cut off; drift unmeasured

    """
  with_tool(() => {
    expect run_command("- -f days", input: three_days) == CommandResult { stdout: figures }
  })
}

test "an undated window's figures" with scenarios {
  log = """
    time,gate,booth,bay,empty
    06:00,0,0,0,yes
    06:10,20,10,6,
    06:20,40,20,12,
    06:30,999,31,20,
    06:40,55,45,30,
    06:50,60,60,60,yes
    """
  figures = """
    date,trucks,largest_queue,longest_wait_min,booth_held_min,bay_held_min,booth_truck_hours,bay_truck_hours,unclear_truck_hours,notes
    ,35,28,25,10,20,4.67,3.25,2.67,

    """
  with_tool(() => {
    expect run_command("- -f days --from 06:10 --to 06:40 --bay-places 3", input: log)
      == CommandResult { stdout: figures }
  })
}

test "a log with offsets that lies within one day takes a dated time" with scenarios {
  log = """
    time,gate,booth,bay,empty
    2027-01-08T06:00:00+02:00,0,0,0,yes
    2027-01-08T06:15:00+02:00,12,8,7,
    2027-01-08T06:30:00+02:00,22,16,15,
    2027-01-08T06:45:00+02:00,30,27,27,
    2027-01-08T07:00:00+02:00,34,33,32,
    2027-01-08T07:15:00+02:00,36,36,36,yes
    """
  findings = """
    2027-01-08, 06:30 to 07:15 (UTC+02:00): 14 trucks through the gate
    Largest queue: 7 trucks, at 06:30, with 6 at the booth and 1 at the bay
    Longest wait: 10 min, truck 16, through the gate at about 06:21
    Paperwork booth as the bottleneck: 44/h on average

    What held things up
    06:30 to 06:45  Paperwork booth, averaging 44/h
    06:45 to 07:15  No bottleneck seen

    Corrections (each also applies to the counter's later readings)
    None

    """
  expect_findings(log, findings, "{each("", "--bridge 0")} --from '2027-01-08 06:30'")
}

const blips = """
  time,gate,booth,bay,empty
  06:00,0,0,0,yes
  06:05,4,3,3,
  06:10,11,8,7,
  06:15,17,13,12,
  06:20,20,18,17,
  06:25,22,21,21,
  06:30,25,25,24,
  06:35,28,27,26,
  06:40,33,33,30,
  06:45,39,38,32,
  06:50,42,42,34,
  06:55,43,43,37,
  07:00,43,43,42,
  07:05,45,45,45,yes
  """

test "blips are bridged in the list, and still count toward the averages" with scenarios {
  findings = """
    06:00 to 07:05: 45 trucks through the gate
    Largest queue: 8 trucks, at 06:50, with 0 at the booth and 8 at the bay
    Longest wait: 12 min, truck 39, through the gate at about 06:45
    Paperwork booth as the bottleneck: 60/h on average
    Inspection bay as the bottleneck: 28/h on average

    What held things up (simplified)
    06:00 to 06:40  No bottleneck seen
    06:40 to 06:55  Inspection bay, averaging 28/h
    06:55 to 07:05  No bottleneck seen

    Corrections (each also applies to the counter's later readings)
    None

    """
  expect_findings(blips, findings, "--bridge 15")
}

test "a joined period's rate is for all the time that it covers" with scenarios {
  log = """
    time,gate,booth,bay,empty
    06:00,0,0,0,yes
    06:05,30,30,15,
    06:10,60,60,30,
    06:15,70,70,45,
    06:20,80,80,60,
    06:25,85,85,60,
    06:30,90,90,60,
    06:35,95,95,75,
    06:40,101,101,90,
    06:45,107,107,105,
    06:50,108,108,108,yes
    """
  findings = """
    06:00 to 06:50: 108 trucks through the gate
    Largest queue: 30 trucks, at 06:10, with 0 at the booth and 30 at the bay
    Longest wait: 20 min, truck 61, through the gate at about 06:10
    Inspection bay as the bottleneck: 135/h on average

    What held things up (simplified)
    06:00 to 06:05  No bottleneck seen
    06:05 to 06:45  Inspection bay, averaging 135/h
    06:45 to 06:50  No bottleneck seen

    Corrections (each also applies to the counter's later readings)
    None

    """
  expect_findings(log, findings, "--bridge 15")
}

test "a lull between two unclear periods is bridged" with scenarios {
  log = """
    time,gate,booth,bay,empty
    06:00,0,0,0,yes
    06:05,20,20,19,
    06:10,40,39,39,
    06:15,60,60,59,
    06:20,70,68,67,
    06:25,80,77,77,
    06:30,90,89,88,
    06:35,100,98,98,
    06:40,110,108,108,
    06:45,120,117,116,
    06:50,130,127,127,
    06:55,140,136,135,
    07:00,150,136,135,
    07:05,160,145,144,
    07:10,161,161,161,
    """
  findings = """
    06:00 to 07:10: 161 trucks through the gate
    Largest queue: 16 trucks, at 07:05, with 15 at the booth and 1 at the bay
    Longest wait: 8 min, truck 144, through the gate at about 06:57
    Paperwork booth as the bottleneck: 108/h on average
    Drift after 06:00 couldn't be measured, so a queue there may be a counter's error.

    What held things up (simplified)
    06:00 to 06:35  No bottleneck seen
    06:35 to 07:00  Unclear: the queue may be a counter's error
    07:00 to 07:05  Paperwork booth, averaging 108/h
    07:05 to 07:10  No bottleneck seen

    Corrections (each also applies to the counter's later readings)
    None

    """
  expect_findings(log, findings, "--bridge 15")
}

test "a checkpoint's period that's bridged still clears the headlines of doubt" with scenarios {
  log = """
    time,gate,booth,bay,empty
    06:00,0,0,0,yes
    06:05,60,60,59,
    06:10,70,68,68,
    06:15,80,77,76,
    06:20,90,87,87,
    06:25,100,98,97,
    06:30,110,107,107,
    06:35,120,120,112,
    06:40,130,130,121,
    06:45,140,138,138,
    06:50,150,147,146,
    06:55,160,158,158,
    07:00,170,168,167,
    07:05,180,177,176,
    07:10,185,185,185,
    """
  findings = """
    06:00 to 07:10: 185 trucks through the gate
    Largest queue: 9 trucks, at 06:40, with 0 at the booth and 9 at the bay
    Longest wait: 4 min 30 s, truck 121, through the gate at about 06:35
    Inspection bay as the bottleneck: 108/h on average
    Drift after 06:00 couldn't be measured, so a queue there may be a counter's error.

    What held things up (simplified)
    06:00 to 06:10  No bottleneck seen
    06:10 to 07:05  Unclear: the queue may be a counter's error
    07:05 to 07:10  No bottleneck seen

    Corrections (each also applies to the counter's later readings)
    None

    """
  expect_findings(log, findings, "--bridge 20")
}

test "the whole log is bridged before it's cut to a window" with scenarios {
  log = """
    time,gate,booth,bay,empty
    06:00,0,0,0,yes
    06:05,40,40,39,
    06:10,80,79,79,
    06:15,120,120,119,
    06:20,130,125,125,
    06:25,140,134,133,
    06:30,150,147,147,
    06:35,160,159,159,
    06:40,170,170,169,
    06:45,175,175,175,
    """
  findings = """
    06:25 to 06:45: 35 trucks through the gate
    Largest queue: 7 trucks, at 06:25, with 6 at the booth and 1 at the bay (may be a counter's error)
    Longest wait: 3 min 21 s, truck 134, through the gate at about 06:22 (may be a counter's error)
    Drift after 06:00 couldn't be measured, so a queue there may be a counter's error.

    What held things up (simplified)
    06:25 to 06:45  No bottleneck seen

    Corrections (each also applies to the counter's later readings)
    None

    """
  expect_findings(log, findings, "--bridge 15 --from 06:25")
}

test "the figures by day aren't bridged" with scenarios {
  figures = """
    date,trucks,largest_queue,longest_wait_min,booth_held_min,bay_held_min,booth_truck_hours,bay_truck_hours,unclear_truck_hours,notes
    ,45,8,12,10,15,0.50,1.58,0.00,

    """
  with_tool(() => {
    expect run_command("- -f days --bridge 60", input: blips) == CommandResult { stdout: figures }
  })
}

test "--bridge takes a whole number from 0 to 1440" with scenarios {
  with_tool(() => {
    expect run_command("- -f text --bridge 1440", input: blips).exit_code == 0
    minutes = each("1441", "-1", "1.5", "15m", "''", "", "99999999999999999999")
    refused = run_command("- -f text --bridge {minutes}", input: blips)
    expect refused.exit_code == 2 and refused.stdout == "" and refused.stderr.contains("bridge")
  })
}

// Leaves out the report's list of periods, or the chart's bars and all that's below them.
fn without_periods(output: Str, format: Format) -> Text {
  match format {
    :text => {
      sections = output.split_text("\n\n").list()
      "{sections[0]}{sections[2]}"
    }
    :svg => {
      start = output.find_bytes("<text") else panic("it has a title")
      end = output.find_bytes("<g><title>") else panic("it has a bar")
      output[start..end]
    }
    :csv | :days => output
  }
}

test "bridging changes nothing but the periods that are shown, and 0 changes nothing" (
  day: OpenDay,
  minutes: Minutes,
  format: Format,
) with scenarios {
  input = logs.csv_of(day.rows())
  command = "- -f {format.name}"
  with_tool(() => {
    plain = run_command(command, input: input)
    expect run_command("{command} --bridge 0", input: input) == plain
    bridged = run_command("{command} --bridge {minutes}", input: input)
    expect without_periods(bridged.stdout, format) == without_periods(plain.stdout, format)
  })
}

test "a digit that's dropped from the last reading doesn't erase the bottleneck" with scenarios {
  log = """
    time,gate,booth,bay,empty
    06:00,48210,7305,912,yes
    06:10,48220,7315,917,
    06:20,48231,7326,921,
    06:30,48240,7335,926,
    06:40,48244,7339,938,
    06:50,48246,7341,948,
    07:00,4824,7341,948,yes
    """
  findings = """
    06:00 to 07:00: 36 trucks through the gate
    Largest queue: 16 trucks, at 06:30, with 0 at the booth and 16 at the bay
    Longest wait: 16 min, truck 14, through the gate at about 06:13
    Inspection bay as the bottleneck: 42/h on average

    What held things up
    06:00 to 06:10  No bottleneck seen
    06:10 to 06:30  Inspection bay, averaging 27/h
    06:30 to 06:40  Inspection bay, averaging 72/h
    06:40 to 07:00  No bottleneck seen

    Corrections (each also applies to the counter's later readings)
    06:00  gate -48210 (starting value)
    06:00  booth -7305 (starting value)
    06:00  bay -912 (starting value)
    07:00  gate +43422 (counter jumped)

    """
  expect_findings(log, findings)
}

test "two wild readings in a row, and a jump for good, count no trucks" with scenarios {
  log = """
    time,gate,booth,bay,empty
    06:00,48000,7000,900,yes
    06:10,48010,7010,910,
    06:20,48020,7020,919,
    06:30,4802,7020,920,
    06:40,4802,7020,920,
    06:50,48023,7023,923,
    07:00,48033,12033,933,
    07:10,48043,12043,943,
    """
  findings = """
    06:00 to 07:10: 40 trucks through the gate
    Largest queue: 7 trucks, at 07:00, with 7 at the booth and 0 at the bay (may be a counter's error)
    Longest wait: 10 min, truck 20, through the gate at about 06:20
    Drift after 06:00 couldn't be measured, so a queue there may be a counter's error.

    What held things up
    06:00 to 07:00  No bottleneck seen
    07:00 to 07:10  Unclear: the queue may be a counter's error

    Corrections (each also applies to the counter's later readings)
    06:00  gate -48000 (starting value)
    06:00  booth -7000 (starting value)
    06:00  bay -900 (starting value)
    06:30  gate +43218 (counter jumped)
    06:50  gate -43221 (counter jumped)
    06:50  booth -3 (ahead, held back)
    06:50  bay -3 (ahead, held back)
    07:00  booth -5010 (counter jumped)
    07:00  booth +3 (no longer ahead)
    07:00  bay -7 (ahead, held back)

    """
  expect_findings(log, findings)
}

test "a jump is more than 500 trucks and more than one a second, even if the counters agree"
    with scenarios {
  log = """
    time,gate,booth,bay,empty
    06:00,9000,5000,2000,yes
    06:05,9500,5500,2500,
    06:10,10001,6001,3001,
    06:20,10601,6601,3601,
    06:30,11202,7202,4202,
    06:35,0,7202,4202,
    06:40,11194,7202,4202,
    06:45,11199,7207,4207,yes
    """
  counts = """
    time,gate,booth,bay,empty,corrections
    06:00,0,0,0,yes,gate -9000 (starting value); booth -5000 (starting value); bay -2000 (starting value)
    06:05,500,500,500,,
    06:10,500,500,500,,gate -501 (counter jumped); booth -501 (counter jumped); bay -501 (counter jumped)
    06:20,1100,1100,1100,,
    06:30,1100,1100,1100,,gate -601 (counter jumped); booth -601 (counter jumped); bay -601 (counter jumped)
    06:35,1100,1100,1100,,gate +11202 (counter restarted)
    06:40,1100,1100,1100,,gate -11194 (counter jumped)
    06:45,1105,1105,1105,yes,

    """
  with_tool(() => {
    expect run_command("- -f csv", input: log) == CommandResult { stdout: counts }
  })
}

test "a power cut at the bay, after the last empty time, is unclear until the queue grows"
    with scenarios {
  log = """
    time,gate,booth,bay,empty
    06:00,1000,1000,1000,yes
    06:10,1010,1010,1010,
    06:20,1020,1020,0,
    06:30,1030,1030,0,
    06:40,1040,1040,1018,
    06:50,1050,1050,1028,
    07:00,1060,1060,1038,
    07:10,1075,1075,1041,
    07:20,1091,1091,1045,
    """
  findings = """
    06:00 to 07:20: 91 trucks through the gate
    Largest queue: 46 trucks, at 07:20, with 0 at the booth and 46 at the bay
    Longest wait: 35 min, truck 45, through the gate at about 06:45 (may be a counter's error)
    Inspection bay as the bottleneck: 24/h on average
    Drift after 06:00 couldn't be measured, so a queue there may be a counter's error.

    What held things up
    06:00 to 06:20  No bottleneck seen
    06:20 to 07:10  Unclear: the queue may be a counter's error
    07:10 to 07:20  Inspection bay, averaging 24/h

    Corrections (each also applies to the counter's later readings)
    06:00  gate -1000 (starting value)
    06:00  booth -1000 (starting value)
    06:00  bay -1000 (starting value)
    06:20  bay +1013 (misread)
    06:30  bay +2 (misread)
    06:40  bay -1015 (end of misreading)

    """
  expect_findings(log, findings)
}

test "a power cut at the gate, before the first empty time, doesn't get the booth blamed"
    with scenarios {
  log = """
    time,gate,booth,bay,empty
    06:00,1000,1000,1000,
    06:10,1010,1010,1010,
    06:20,1021,1021,1021,
    06:30,0,1030,1030,
    06:40,0,1040,1040,
    06:50,1027,1050,1050,
    07:00,1037,1060,1060,yes
    """
  findings = """
    06:00 to 07:00: 37 trucks through the gate
    Largest queue: 23 trucks, at 06:00, with 23 at the booth and 0 at the bay (may be a counter's error)
    Longest wait: 24 min, truck 44, through the gate at about 06:20 (may be a counter's error)
    Drift before 07:00 couldn't be measured, so a queue there may be a counter's error.

    What held things up
    06:00 to 06:40  Unclear: the queue may be a counter's error
    06:40 to 07:00  No bottleneck seen

    Corrections (each also applies to the counter's later readings)
    06:00  gate -977 (starting value)
    06:00  booth -1000 (starting value)
    06:00  bay -1000 (starting value)
    06:30  gate +1023 (misread)
    06:40  gate +2 (misread)
    06:50  gate -1025 (end of misreading)

    """
  expect_findings(log, findings)
}

test "each zero of a dropout is replaced from one straight line" with scenarios {
  log = """
    time,gate,booth,bay,empty
    06:00,1000,1000,1000,yes
    06:01,1000,1000,0,
    06:02,1001,1001,0,
    06:03,1001,1001,0,
    06:04,1002,1002,0,
    06:05,1002,1002,0,
    06:06,1002,1002,0,
    06:07,1003,1003,0,
    06:08,1003,1003,0,
    06:09,1004,1004,0,
    06:10,1004,1004,1004,yes
    """
  counts = """
    time,gate,booth,bay,empty,corrections
    06:00,0,0,0,yes,gate -1000 (starting value); booth -1000 (starting value); bay -1000 (starting value)
    06:01,0,0,0,,bay +1000 (misread)
    06:02,1,1,1,,bay +1 (misread)
    06:03,1,1,1,,
    06:04,2,2,2,,bay +1 (misread)
    06:05,2,2,2,,
    06:06,2,2,2,,
    06:07,3,3,3,,bay +1 (misread)
    06:08,3,3,3,,
    06:09,4,4,4,,bay +1 (misread)
    06:10,4,4,4,yes,bay -1004 (end of misreading)

    """
  with_tool(() => {
    expect run_command("- -f csv", input: log) == CommandResult { stdout: counts }
  })
}

test "a dropout of four hours makes no queue" with scenarios {
  rows = List.filled_by(361, minute => {
    count = 1000 + minute / 6
    "{count},{count},{if 60 < minute < 300 { 0 } else { count }},{minute % 360 == 0}"
  })

  with_tool(() => {
    printed = run_command("- -f text", input: logs.csv_of(rows, List.filled(360, 60))).stdout
    expect printed.lines()[1..3] == ["No queue was seen", "No wait was seen"]
  })
}

test "a wait that lasts all night, while nobody waits for a checkpoint, is marked" with scenarios {
  log = """
    time,gate,booth,bay,empty
    2027-01-05 06:00,0,0,0,yes
    2027-01-05 13:00,420,420,419,
    2027-01-05 20:00,840,840,839,
    2027-01-06 06:00,840,840,839,
    2027-01-06 13:00,1260,1260,1259,
    2027-01-06 20:00,1700,1700,1699,yes
    """
  findings = """
    2027-01-05 06:00 to 2027-01-06 20:00: 1,700 trucks through the gate
    Largest queue: 1 truck, at 2027-01-05 13:00, with 0 at the booth and 1 at the bay
    Longest wait: 10 h 1 min, truck 840, through the gate at about 2027-01-05 20:00 (may be a counter's error)

    What held things up
    2027-01-05 06:00 to 2027-01-06 20:00  No bottleneck seen

    Corrections (each also applies to the counter's later readings)
    2027-01-06 13:00  bay +1 (drift)

    """
  expect_findings(log, findings)
  with_tool(() => {
    expect run_command("-", input: log).stdout.contains(">(may be a counter")
    expect run_command("- -f days", input: log).stdout.lines()[1].ends_with(",wait doubtful")
  })
}

test "whether anybody waits during a long wait goes by the places that are given" with scenarios {
  log = logs.csv_of(["0,0,0,yes", "2,2,0,", "2,2,0,", "2,2,2,yes"], [60, 7200, 60])
  (places, is_marked) = each((1, false), (2, true))
  (format, mark) = each(("svg", "(may be a"), ("text", "(may be a"), ("days", "wait doubtful"))
  with_tool(() => {
    printed = run_command("- -f {format} --bay-places {places}", input: log)
    expect printed.exit_code == 0 and printed.stdout.contains(mark) == is_marked
  })
}
