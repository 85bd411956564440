// The command: reads a log of counter readings, and prints or saves what's made from it.
import cli
import io
import system
import time
import ./bounds
import ./bridging { Minutes }
import ./chart
import ./checkpoints { Queues }
import ./counts_csv
import ./curves { Curves }
import ./days
import ./findings
import ./readings
import ./report
import ./windows { Window }

// Charts the trucks that have passed a border yard's gate, paperwork booth and inspection bay.
// FILE is a CSV with the columns time, gate, booth, bay and empty.
data Options {
  file: cli.FileOrDash,      // the counter readings, or - for standard input
  out: cli.File?,            // save to this file in place of printing
  format: Format = :svg,     // the chart, a report, the corrected counts, or figures by day
  rate: Rate?,               // trucks an hour to tilt the chart by, in place of the gate's average
  booth_places: Places = 1,  // trucks that can be at the booth, or driving to it, with none waiting
  bay_places: Places = 1,    // the same for the bay
  from: Text?,               // show only the readings from this time on
  to: Text?,                 // show only the readings up to this time
  day: time.Date?,           // show only this day, from midnight to midnight
  bridge: Minutes = 0,       // simplify the periods, by bridging interruptions shorter than this
} where day is none or (from is none and to is none), "--day can't be used with --from or --to"

type Places = Int where it >= 0, "can't be negative"
pub type Format = svg | text | csv | days
type Rate = F64 where 0.0 <= it <= 1_000_000.0, "must be from 0 to 1,000,000"

Options is cli.Cli {
  file as "FILE",
  out as "-o --out",
  format as "-f --format",
  from as "--from TIME",
  to as "--to TIME",
  day as "--day DATE",
  bridge as "--bridge MINUTES"
}

// The ways that a run can fail. Each one holds the message for the user.
type Failure = bad_log(Text) | bad_file(Text) | bad_window(Text) | write_failed(Text)

fn read_input(file: cli.FileOrDash) -> List<u8> {
  reader = io.reader_or_stdin(file.path())
  reader.read_all()
}

// Standard input or a pipe doesn't say which file feeds it, so there the readings are known by
// their contents.
fn is_the_input(out: Path, file: cli.FileOrDash, input: [u8]) -> Bool {
  if file.path() is some(path) {
    if io.is_same_file(path, out) { return true }
    if io.stat(path)?.kind == :file { return false }
  }

  stat = io.stat(out) else return false
  stat.kind is :file and stat.size == input.size and io.read(out) == input
}

fn write_output(output: Str, options: Options, input: [u8]) {
  if options.out is some(out) and is_the_input(out.path(), options.file, input) {
    fail Failure.bad_file("--out would overwrite the readings")
  }

  io.save_or_print(options.out?.path(), add => add(output))
}

fn window_of(corrected: Curves, options: Options) -> Window {
  if options.day is some(day) { return bounds.of_day(corrected, day) }
  bounds.of_times(corrected, options.from, options.to)
}

fn make(corrected: Curves, window: Window, options: Options) -> Text {
  places = Queues { booth: options.booth_places, bay: options.bay_places }
  match options.format {
    :svg => {
      rate = options.rate else chart.average_rate(corrected, window)
      chart.draw(corrected, findings.of_window(corrected, places, window, options.bridge), rate)
    }
    :text => report.write(corrected, findings.of_window(corrected, places, window, options.bridge))
    :csv => counts_csv.write(corrected, window)
    :days => days.write(corrected, places, window)
  }
}

fn run(options: Options) {
  input = read_input(options.file) catch io.Error(e) { fail Failure.bad_file("{e}") }
  text = input.utf8() else fail Failure.bad_log("the readings aren't UTF-8 text")
  log = readings.parse(text) catch problem { fail Failure.bad_log(problem.message()) }
  corrected = curves.correct(log)
  window = window_of(corrected, options) catch problem { fail Failure.bad_window(problem.message) }
  output = make(corrected, window, options)
  write_output(output, options, input) catch io.Error(e) { fail Failure.write_failed("{e}") }
}

fn report_error(exit_code: u8, message: Str) -> u8 {
  io.report(exit_code, "border-queue: {system.unquoted_line(message)}")
}

fn main() -> u8 {
  options = cli.read<Options>("border-queue") catch e { return cli.report(e) }
  run(options) catch failure {
    return match failure {
      :bad_log(message) => report_error(1, message)
      :bad_file(message) | :bad_window(message) => report_error(2, message)
      :write_failed(message) => report_error(3, message)
    }
  }

  0
}
