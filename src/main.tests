// These tests run the real main on a simulated machine, to check its files and exit codes. Those in
// command/ and faults/ use the same helpers to check what it prints.
import server/scenarios { CommandResult, read_file, run_command, write_file }
import ./logs { WildLog }
import ./svg { captions, flaw_in, tooltips }

const morning = """
  time,gate,booth,bay,empty
  06:00,100,200,300,yes
  06:10,106,202,301,
  06:20,110,204,303,
  06:30,110,207,307,
  06:40,110,209,310,yes
  """

pub fn with_tool(scene: fn()) {
  scenarios.run(main, autostart: false, files: [("in.csv", morning)], scene)
}

pub fn refusal(exit_code: Int, message: Str) -> CommandResult {
  CommandResult { exit_code, stderr: "border-queue: {message}\n" }
}

// Expects exactly this report, and a well-formed chart whose bars and list have the same periods.
pub fn expect_findings(log: Str, findings: Str, options: Str = "") {
  with_tool(() => {
    expect run_command("- -f text {options}", input: log) == CommandResult { stdout: findings }

    listed = findings.split_text("\n\n").list()[1].lines()
    periods = listed[1..].map(line => line.replace("  ", ": "))
    drawn = run_command("- {options}", input: log).stdout
    expect flaw_in(drawn) is none
    expect tooltips(drawn) == periods

    words = captions(drawn).map(caption => caption.words)
    start = words.find(listed[0]) else panic("the chart has the same heading")
    expect words[start..=start + 2 * periods.size].join("  ") == listed.join("  ")
  })
}

test "it reads a file or standard input, and prints or saves" with scenarios {
  with_tool(() => {
    printed = run_command("in.csv")
    expect printed.exit_code == 0 and printed.stdout.size > 0
    expect run_command("-", input: morning) == printed
    expect run_command("in.csv -o out") == CommandResult {}
    expect read_file("out") == printed.stdout
  })
}

test "each kind of failure has its own exit code" with scenarios {
  with_tool(() => {
    expect run_command("-", input: "{morning}\n06:40,1,1,1,")
      == refusal(1, "line 7: the time isn't later than the one before it")
    expect run_command("-", input: [0xff]) == refusal(1, "the readings aren't UTF-8 text")
    expect run_command("-", input: "") == refusal(1, "the header needs a column called time")
    expect run_command("x") == refusal(2, "\"x\": no such file or folder")
    expect run_command("in.csv -o no/out").exit_code == 3
  })
}

test "a run that fails prints no findings" with scenarios {
  log = "time,gate,booth,bay,empty\n06:00,0,0,0,yes\n06:10,5,3,1,\n"
  with_tool(() => {
    expect run_command("- -f text", input: "{log}06:10,6,4,2,\n")
      == refusal(1, "line 4: the time isn't later than the one before it")
    unsaved = run_command("- -o missing/day.svg", input: log)
    expect unsaved.exit_code == 3 and unsaved.stdout == ""
  })
}

test "the readings are never overwritten" with scenarios {
  with_tool(() => {
    expect run_command("in.csv -o ./in.csv") == refusal(2, "--out would overwrite the readings")
    expect read_file("in.csv") == morning
  })
}

test "however the readings come in, they're kept, and any other file can be saved over" (
  log: WildLog,
  is_named: Bool,
  format: Format,
) with scenarios {
  input = logs.csv_of(log.rows())
  command = "{if is_named { "log.csv" } else { "-" }} -f {format.name}"
  with_tool(() => {
    write_file("log.csv", input)
    expect run_command("{command} -o {each("log.csv", "./log.csv")}", input: input)
      == refusal(2, "--out would overwrite the readings")
    expect read_file("log.csv") == input

    write_file("other.csv", input.replace("time", "TIME"))
    expect run_command("{command} -o other.csv", input: input) == CommandResult {}
    expect read_file("other.csv") == run_command(command, input: input).stdout
  })
}
