// Reads a CSV log of counter readings, and refuses one that can't be charted.
import csv
import ./checkpoints { Checkpoint, Counts }
import ./stamps { Style, Time }

const max_reading = 9_999_999_999

pub data Reading {
  time: Time,
  time_as_written: Text,
  counts: Counts,
  is_empty: Bool,  // The yard was known to be empty.
}

pub type Log { pub readonly readings: List<Reading>, pub readonly style: Style }
  claim @readings.size >= 2
  claim every row in 1..@readings.size { @readings[row - 1].time < @readings[row].time }
  claim @readings.any(reading => reading.is_empty)

pub type Problem =
  | bad_csv(csv.ParseError)
  | missing_column(Text)
  | bad_line(line: Int, mistake: Mistake)
  | too_short
  | never_empty

pub type Mistake = bad_time | other_style | not_later | bad_count(Checkpoint) | bad_empty

pub fn Problem.message(self) -> Text {
  match self {
    :bad_csv(error) => "{error}"
    :missing_column(name) => "the header needs a column called {name}"
    :bad_line(line, mistake) => "line {line}: {mistake.message()}"
    :too_short => "at least two readings are needed"
    :never_empty => "no reading has yes under empty, so the counters can't be lined up"
  }
}

fn Mistake.message(self) -> Text {
  match self {
    :bad_time => "expected a time like 06:30, 2027-01-08 06:30 or 2027-01-08T06:30:00+02:00"
    :other_style => "the time isn't written like the first one"
    :not_later => "the time isn't later than the one before it"
    :bad_count(checkpoint) => "{checkpoint.name} must be a whole number of up to ten digits"
    :bad_empty => "empty must be yes, no or blank"
  }
}

pub fn parse(text: Str) -> Log {
  parse_rows(text) catch csv.ParseError(error) { fail Problem.bad_csv(error) }
}

fn parse_rows(text: Str) -> Log {
  var reader = csv.named_reader(text, ',')
  reader.rename_columns(name => name.trim().lower_ascii())
  for name in ["time", "gate", "booth", "bay", "empty"] {
    if not reader.names.has(name) { fail Problem.missing_column(name) }
  }

  var readings = List<Reading>(), style = Style.time_only
  while reader.next() {
    line = reader.line
    stamp = stamps.parse(cell(reader, "time")) else fail Problem.bad_line(line, :bad_time)
    if readings.is_empty() { style = stamp.style }
    time = stamp.on_clock(style) else fail Problem.bad_line(line, :other_style)
    if readings.last() is some(last) and last.time >= time {
      fail Problem.bad_line(line, :not_later)
    }

    counts = Counts {
      gate: count(reader, :gate),
      booth: count(reader, :booth),
      bay: count(reader, :bay),
    }

    is_empty = parse_mark(cell(reader, "empty")) else fail Problem.bad_line(line, :bad_empty)
    readings.push(Reading { time, time_as_written: cell(reader, "time"), counts, is_empty })
  }

  if readings.size < 2 { fail Problem.too_short }
  if not readings.any(reading => reading.is_empty) { fail Problem.never_empty }
  Log { readings, style }
}

fn cell(reader: csv.Reader, name: Str) -> Str {
  (reader.get(name) else panic("the header was checked")).trim()
}

fn count(reader: csv.Reader, checkpoint: Checkpoint) -> Int {
  if cell(reader, checkpoint.name).to_int() is some(n) and 0 <= n <= max_reading { return n }
  fail Problem.bad_line(reader.line, :bad_count(checkpoint))
}

fn parse_mark(text: Str) -> Bool? {
  match text.lower_ascii() {
    "yes" | "y" | "true" | "1" => true
    "no" | "n" | "false" | "0" | "" => false
    else => none
  }
}
