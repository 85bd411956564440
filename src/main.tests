// These tests run the real main on a simulated machine.
import server/scenarios { CommandResult, read_file, run_command }

const morning = """
  time,gate,booth,bay,empty
  06:00,100,200,300,yes
  06:10,106,202,301,
  06:20,110,204,303,
  06:30,110,207,307,
  06:40,110,209,310,yes
  """

fn with_tool(scene: fn()) {
  scenarios.run(main, autostart: false, files: [("in.csv", morning)], scene)
}

fn refusal(exit_code: Int, message: Str) -> CommandResult {
  CommandResult { exit_code, stderr: "border-queue: {message}\n" }
}

test "it reads a file or standard input, and prints or saves" with scenarios {
  with_tool(() => {
    printed = run_command("in.csv")
    expect printed.exit_code == 0 and printed.stdout.size > 0
    expect run_command("-", input: morning) == printed
    expect run_command("in.csv -o out") == CommandResult {}
    expect read_file("out") == printed.stdout
  })
}

test "each kind of failure has its own exit code" with scenarios {
  with_tool(() => {
    expect run_command("-", input: "{morning}\n06:40,1,1,1,")
      == refusal(1, "line 7: the time isn't later than the one before it")
    expect run_command("-", input: [0xff]) == refusal(1, "the readings aren't UTF-8 text")
    expect run_command("-", input: "") == refusal(1, "the header needs a column called time")
    expect run_command("x") == refusal(2, "\"x\": no such file or folder")
    expect run_command("in.csv -o no/out").exit_code == 3
  })
}

test "the readings are never overwritten" with scenarios {
  with_tool(() => {
    expect run_command("in.csv -o ./in.csv") == refusal(2, "--out would overwrite the readings")
    expect read_file("in.csv") == morning
  })
}

test "the corrected counts come with their corrections" with scenarios {
  with_tool(() => {
    expect run_command("in.csv -f csv").stdout.lines() == [
      "time,gate,booth,bay,empty,corrections",
      "06:00,0,0,0,yes,gate -100 (starting value); booth -200 (starting value); bay -300 (starting value)",
      "06:10,6,2,1,,",
      "06:20,10,4,3,,",
      "06:30,10,8,7,,booth +1 (drift)",
      "06:40,10,10,10,yes,",
    ]
  })
}

test "the report" with scenarios {
  with_tool(() => {
    expect run_command("in.csv -f text").stdout == """
      06:00 to 06:40: 10 trucks through the gate
      Largest queue: 7 trucks, at 06:20, with 6 at the booth and 1 at the bay
      Longest wait: 20 min, truck 10, through the gate at about 06:20
      Paperwork booth as the bottleneck: 18/h on average

      What held things up
      06:00 to 06:10  No bottleneck seen
      06:10 to 06:30  Paperwork booth, averaging 18/h
      06:30 to 06:40  No bottleneck seen

      Corrections (each also applies to the counter's later readings)
      06:00  gate -100 (starting value)
      06:00  booth -200 (starting value)
      06:00  bay -300 (starting value)
      06:30  booth +1 (drift)

      """
    expect not run_command("in.csv -f text --booth-places 4").stdout.contains("Paperwork booth")
    expect run_command("in.csv -f text --bay-places 0").stdout
      .contains("06:10 to 06:20  Inspection bay")
  })
}
