// What the command prints for an ordinary log, as counts, a report or a chart.
import server/scenarios { run_command }
import ../checkpoints { Checkpoint }
import ../logs { WildLog }
import ../main { expect_findings, with_tool }

test "the corrected counts come with their corrections" with scenarios {
  with_tool(() => {
    expect run_command("in.csv -f csv").stdout.lines() == [
      "time,gate,booth,bay,empty,corrections",
      "06:00,0,0,0,yes,gate -100 (starting value); booth -200 (starting value); bay -300 (starting value)",
      "06:10,6,2,1,,",
      "06:20,10,4,3,,",
      "06:30,10,8,7,,booth +1 (drift)",
      "06:40,10,10,10,yes,",
    ]
  })
}

test "the report gives the findings and corrections, by the places that are given" with scenarios {
  with_tool(() => {
    expect run_command("in.csv -f text").stdout == """
      06:00 to 06:40: 10 trucks through the gate
      Largest queue: 7 trucks, at 06:20, with 6 at the booth and 1 at the bay
      Longest wait: 20 min, truck 10, through the gate at about 06:20
      Paperwork booth as the bottleneck: 18/h on average

      What held things up
      06:00 to 06:10  No bottleneck seen
      06:10 to 06:30  Paperwork booth, averaging 18/h
      06:30 to 06:40  No bottleneck seen

      Corrections (each also applies to the counter's later readings)
      06:00  gate -100 (starting value)
      06:00  booth -200 (starting value)
      06:00  bay -300 (starting value)
      06:30  booth +1 (drift)

      """
    expect not run_command("in.csv -f text --booth-places 4").stdout.contains("Paperwork booth")
    expect run_command("in.csv -f text --bay-places 0").stdout
      .contains("06:10 to 06:30  Paperwork booth")
    expect run_command("in.csv -f text --bay-places 0 --booth-places 4").stdout
      .contains("06:10 to 06:20  Inspection bay")
  })
}

test "the chart is tilted by the rate that's given, or else by the gate's average" with scenarios {
  with_tool(() => {
    expect run_command("in.csv").stdout.contains("subtracting 15 trucks an hour")
    expect run_command("in.csv --to 06:20").stdout.contains("subtracting 30 trucks an hour")
    expect run_command("in.csv --rate 48.5").stdout.contains("subtracting 48.5 trucks an hour")
    expect run_command(
      "in.csv {each("--rate=-1", "--booth-places=-1", "--bay-places=-1")}"
    ).exit_code == 2
  })
}

fn number(text: Str) -> Int { text.to_int() else panic("{text} isn't a whole number") }

// The claims stop at the curves, so this reads the rules back from what's printed.
test "whatever the counters do, the printed counts and corrections keep the rules" (log: WildLog)
    with scenarios {
  rows = log.rows()
  input = logs.csv_of(rows)
  with_tool(() => {
    printed = run_command("- -f csv", input: input).stdout
      .lines()[1..]
      .map(line => line.split(',').map(cell => "{cell}"))
    expect printed.size == rows.size
    var before = [0, 0, 0], added = [0, 0, 0], listed = List<Text>()
    for row, cells in printed {
      given = rows[row].split(',').list()
      counts = [number(cells[1]), number(cells[2]), number(cells[3])]
      expect counts[0] >= counts[1] >= counts[2]
      expect (cells[4] == "yes") == (given[3] == "true")
      if cells[4] == "yes" { expect counts[0] == counts[2] }

      for correction in corrections_in(cells[5..].join(",")) {
        words = correction.words().list()
        added[Int(Checkpoint.from_name(words[0]) else panic("it names one"))] += number(words[1])
        listed.push(correction)
      }

      for at in 0..3 {
        expect before[at] <= counts[at] == number(given[at]) + added[at]
      }

      before = counts
    }

    text = run_command("- -f text", input: input).stdout
    reported = text.split_text("\n\n").list()[2].lines()[1..]
    expect reported.filter_map(line => "{try line.cut_text("  ").1}") == listed
  })
}

fn corrections_in(cell: Str) -> List<Text> {
  cell.replace("\"", "").split_text("; ").filter(part => not part.is_empty()).map(part => "{part}")
}

test "a spreadsheet's export is read, with its own columns, marks and line ends" with scenarios {
  log = "\u{feff}Empty,Bay,note,BOOTH,gate,Time\r\n"
    + "y,100,\"open, dry\",200,300,06:00\r\n"
    + "0,103,,204,309,06:05:30\r\n"
    + "no,108,,210,312,06:10\r\n"
    + "true,114,,214,314,06:15\r\n"
  findings = """
    06:00 to 06:15: 14 trucks through the gate
    Largest queue: 6 trucks, at 06:05:30, with 5 at the booth and 1 at the bay
    Longest wait: 5 min 20 s, truck 9, through the gate at about 06:05
    Paperwork booth as the bottleneck: 80/h on average

    What held things up
    06:00 to 06:05:30  No bottleneck seen
    06:05:30 to 06:10  Paperwork booth, averaging 80/h
    06:10 to 06:15  No bottleneck seen

    Corrections (each also applies to the counter's later readings)
    06:00  gate -300 (starting value)
    06:00  booth -200 (starting value)
    06:00  bay -100 (starting value)

    """
  expect_findings(log, findings)
}
