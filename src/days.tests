import ./capacity
import ./logs { curves_of }
import ./readings

const one_each = Queues { booth: 1, bay: 1 }

fn periods_of(yard: Curves, places: Queues) -> List<Period> {
  bottleneck.periods(yard, places, capacity.changes(yard, bottleneck.periods(yard, places)))
}

fn table_of(yard: Curves, window: Window, places: Queues = one_each) -> List<List<Text>> {
  written = write(yard, periods_of(yard, places), places, window)
  written.lines()[1..].map(line => line.split(',').map(cell => "{cell}"))
}

test "exact halves round up" {
  expect [29, 30, 89, 90].map(seconds => minutes(seconds)) == ["0", "1", "1", "2"]
  expect [35, 36, 7163, 7164].map(halves => hours(halves)) == ["0.00", "0.01", "0.99", "1.00"]
}

fn log_of(rows: [Str]) -> Curves {
  curves.correct(readings.parse("{logs.header}\n{rows.join("\n")}\n"))
}

test "a date gets a row only if some time between two readings starts on it" {
  yard = log_of([
    "1969-12-30 06:00,0,0,0,yes",
    "1969-12-30 23:59:59,1,1,1,",
    "1969-12-31 00:00,3,3,3,",
    "1970-01-01 12:00,7,7,7,",
    "1970-01-04 00:00,15,15,15,yes",
  ])
  expect table_of(yard, windows.whole(yard)).map(cells => cells.join(",")) == [
    "1969-12-30,3,0,0,0,0,0.00,0.00,0.00,",
    "1969-12-31,4,0,0,0,0,0.00,0.00,0.00,",
    "1970-01-01,8,0,0,0,0,0.00,0.00,0.00,",
  ]
}

test "the most trucks can wait for the longest time" {
  yard = log_of([
    "0000-01-01 00:00,0,0,0,yes",
    "0000-01-01 01:00,9999999999,0,0,",
    "9999-12-31 00:00,9999999999,0,0,",
  ])
  expect table_of(yard, Window { from: 1, to: 2 })[0][6] == "876581749824683650.00"
}
