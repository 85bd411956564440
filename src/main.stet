// The command: reads a log of counter readings, and prints or saves what's made from it.
import cli
import io
import system
import ./bottleneck
import ./capacity
import ./chart
import ./checkpoints { Queues }
import ./counts_csv
import ./curves { Curves }
import ./readings
import ./report

// Charts the trucks that have passed a border yard's gate, paperwork booth and inspection bay.
// FILE is a CSV with the columns time, gate, booth, bay and empty.
data Options {
  file: cli.FileOrDash,      // the counter readings, or - for standard input
  out: cli.File?,            // save to this file in place of printing
  format: Format = :svg,     // the chart, a report, or the corrected counts
  rate: Rate?,               // trucks an hour to tilt the chart by, in place of the gate's average
  booth_places: Places = 1,  // trucks that can be at the booth, or driving to it, with none waiting
  bay_places: Places = 1,    // the same for the bay
}

type Places = Int where it >= 0, "can't be negative"
type Format = svg | text | csv
type Rate = F64 where 0.0 <= it <= 1_000_000.0, "must be from 0 to 1,000,000"

Options is cli.Cli { file as "FILE", out as "-o --out", format as "-f --format" }

// The ways that a run can fail. Each one holds the message for the user.
type Failure = bad_log(Text) | bad_file(Text) | write_failed(Text)

fn read_input(options: Options) -> List<u8> {
  if options.file.path() is some(input) and options.out is some(out) {
    if io.is_same_file(input, out.path()) {
      fail Failure.bad_file("--out would overwrite the readings")
    }
  }

  reader = io.reader_or_stdin(options.file.path())
  reader.read_all()
}

fn make(corrected: Curves, options: Options) -> Text {
  places = Queues { booth: options.booth_places, bay: options.bay_places }
  cuts = capacity.changes(corrected, bottleneck.periods(corrected, places))
  periods = bottleneck.periods(corrected, places, cuts)
  match options.format {
    :svg => chart.draw(corrected, periods, options.rate else chart.average_rate(corrected))
    :text => report.write(corrected, periods)
    :csv => counts_csv.write(corrected)
  }
}

fn run(options: Options) {
  input = read_input(options) catch io.Error(e) { fail Failure.bad_file("{e}") }
  text = input.utf8() else fail Failure.bad_log("the readings aren't UTF-8 text")
  log = readings.parse(text) catch problem { fail Failure.bad_log(problem.message()) }
  output = make(curves.correct(log), options)
  io.save_or_print(options.out?.path(), add => add(output)) catch e {
    fail Failure.write_failed("{e}")
  }
}

fn report_error(exit_code: u8, message: Str) -> u8 {
  io.report(exit_code, "border-queue: {system.unquoted_line(message)}")
}

fn main() -> u8 {
  options = cli.read<Options>("border-queue") catch e { return cli.report(e) }
  run(options) catch failure {
    return match failure {
      :bad_log(message) => report_error(1, message)
      :bad_file(message) => report_error(2, message)
      :write_failed(message) => report_error(3, message)
    }
  }

  0
}
