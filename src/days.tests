import ./checkpoints { Stop, zero }
import ./logs {
  Ends, Pause, Step, WildLog, curves_of, curves_of_timed, one_each, row_of, rows_as_counted,
}
import ./report
import ./wording

fn table_of(yard: Curves, window: Window, places: Queues = one_each) -> List<List<Text>> {
  written = write(yard, places, window)
  written.lines()[1..].map(line => line.split(',').map(cell => "{cell}"))
}

test "exact halves round up" {
  expect [29, 30, 89, 90].map(seconds => minutes(seconds)) == ["0", "1", "1", "2"]
  expect [35, 36, 7163, 7164].map(halves => hours(halves)) == ["0.00", "0.01", "0.99", "1.00"]
}

test "a date gets a row only if some time between two readings starts on it" {
  yard = curves_of_timed([
    "1969-12-30 06:00,0,0,0,yes",
    "1969-12-30 23:59:59,1,1,1,",
    "1969-12-31 00:00,3,3,3,",
    "1970-01-01 12:00,7,7,7,",
    "1970-01-04 00:00,15,15,15,yes",
  ])
  expect table_of(yard, windows.whole(yard)).map(cells => cells.join(",")) == [
    "1969-12-30,3,0,0,0,0,0.00,0.00,0.00,",
    "1969-12-31,4,0,0,0,0,0.00,0.00,0.00,",
    "1970-01-01,8,0,0,0,0,0.00,0.00,0.00,",
  ]
}

test "the most trucks can wait for the longest time" {
  yard = curves_of_timed([
    "0000-01-01 00:00,0,0,0,yes",
    "0317-01-01 00:00,9999999999,0,0,",
    "9999-12-31 00:00,9999999999,0,0,",
  ])
  expect table_of(yard, Window { from: 1, to: 2 })[0][6] == "848794079830241184.00"
}

// What follows is a plain model of the table, from the owner's words.

fn model_is_unclear(yard: Curves, row: Int, stop: Stop, places: Int) -> Bool {
  point = yard.points[row]
  nearest = if row < yard.first_empty { yard.first_empty } else { min(row, yard.last_empty) }
  allowance = (point.counts.gate - yard.points[nearest].counts.gate).abs() / 20
  shown = point.counts.queue(stop) - if stop is :booth { point.bay_held_back } else { 0 }
  min(shown, point.least_queues.at(stop)) - places <= allowance
}

fn model_hours(yard: Curves, day: Window, places: Queues) -> List<Text> {
  var halves = [0, 0, 0]
  for row in day.from..=day.to {
    around = yard.elapsed(min(row + 1, day.to)) - yard.elapsed(max(row - 1, day.from))
    for stop in Stop.all {
      column = if model_is_unclear(yard, row, stop, places.at(stop)) { 2 } else { Int(stop) }
      halves[column] += around * max(yard.points[row].counts.queue(stop) - places.at(stop), 0)
    }
  }

  halves.map(sum => {
    hundredths = sum.mul_div(100, 7200, :half_up) else panic("it fits")
    "{hundredths / 100}.{(hundredths % 100).zero_pad(2)}"
  })
}

fn model_held(yard: Curves, periods: [Period], day: Window, stop: Stop) -> Text {
  var seconds = 0
  for row in day.from..day.to {
    if periods.any(period => period.from <= row < period.to and period.verdict == :held_by(stop)) {
      seconds += yard.elapsed(row + 1) - yard.elapsed(row)
    }
  }

  "{(F64(seconds) / 60.0).round()}"
}

// The number that follows these words in a line of the report, or 0 if they aren't there.
fn number_after(words: Str, line: Str) -> Int {
  (_, some(rest)) = line.cut_text(words) else return 0
  rest.cut(' ').0.replace(",", "").to_int() else panic("a number follows")
}

fn model_row(yard: Curves, periods: [Period], day: Window, places: Queues) -> List<Text> {
  text = report.write(yard, findings.of_window(yard, places, day))
  lines = text.lines()
  truck = number_after(", truck ", lines[2])
  wait = if truck == 0 { 0 } else { passings.stay_of(yard, truck).rounded_seconds() }
  expect (F64(wait) - (gaps.longest_wait(yard, day)?.seconds() else 0.0)).abs() < 0.500_001
  shown = [
    ("queue doubtful", lines[1].ends_with(wording.doubt)),
    ("wait doubtful", lines[2].ends_with(wording.doubt)),
    ("wait cut off", lines[2].contains("at least")),
    ("drift unmeasured", text.contains("couldn't be measured")),
  ]
  cells: List<Text> = [
    yard.points[day.from].reading.time_as_written[..10],
    "{number_after(": ", lines[0])}",
    "{number_after("queue: ", lines[1])}",
    "{(F64(wait) / 60.0).round()}",
    model_held(yard, periods, day, :booth),
    model_held(yard, periods, day, :bay),
  ]
  cells
    + model_hours(yard, day, places)
    + [shown.filter(note => note.1).map(note => note.0).join("; ")]
}

fn expect_as_modeled(yard: Curves, window: Window, places: Queues) {
  var days = List<Window>(), date = ""
  for row in window.from..window.to {
    starts_on = yard.points[row].reading.time_as_written[..10]
    if starts_on == date {
      days[days.size - 1].to = row + 1
    } else {
      days.push(Window { from: row, to: row + 1 })
    }

    date = starts_on
  }

  periods = findings.periods_of(yard, places)
  expect table_of(yard, window, places) == days.map(day => model_row(yard, periods, day, places))
}

type Places = Int where 0 <= it <= 3

test "each row has its own report's findings and the modeled totals, whatever the counters count" (
  first: Step,
  counted: List<Step>,
  pauses: List<Pause>,
  ends: Ends,
  booth: Places,
  bay: Places,
) {
  rows = [row_of(zero, not counted.any(step => step.clears))] + rows_as_counted([first] + counted)

  // Once the drawn pauses run out, there are about four readings a day.
  yard = curves_of(rows, pauses + List.filled(rows.size, 21_630))
  expect_as_modeled(yard, each(windows.whole(yard), ends.window_in(yard)), Queues { booth, bay })
}

test "each row has its own report's findings and the modeled totals, however the counters jump" (
  log: WildLog,
  pauses: List<Pause>,
  ends: Ends,
) {
  yard = curves_of(log.rows(), pauses)
  expect_as_modeled(yard, each(windows.whole(yard), ends.window_in(yard)), one_each)
}
