// Keeps the example in README.md true.
import server/scenarios { run_command }
import ./main { with_tool }

const readme: Str = embed "../README.md"
const example: Str = embed "../examples/morning.csv"

// As README.md sets it out, between two blank lines.
fn as_block(text: Str) -> Text {
  lines = text.lines().map(line => if line.is_empty() { "" } else { "    {line}" })
  "\n\n{lines.join("\n")}\n\n"
}

test "README.md shows the example's log, and the report that it gives" with scenarios {
  expect readme.contains(as_block(example))
  with_tool(() => {
    printed = run_command("- -f text", input: example)
    expect printed.exit_code == 0 and readme.contains(as_block(printed.stdout))
  })
}
