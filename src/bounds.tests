import ./logs { curves_of_timed }

fn empty_at(times: [Str]) -> Curves { curves_of_timed(times.map(at => "{at},0,0,0,yes")) }

fn undated() -> Curves { empty_at(["06:00", "06:10", "06:20", "06:30"]) }

test "each end moves to the first reading at or after it, or else to the last" {
  expect of_times(undated(), none, none) == Window { from: 0, to: 3 }
  expect of_times(undated(), each("06:00:01", "06:10"), none) == Window { from: 1, to: 3 }
  expect of_times(undated(), none, each("06:10:01", "06:20")) == Window { from: 0, to: 2 }
  expect of_times(undated(), "00:00", "23:59") == Window { from: 0, to: 3 }
}

test "a window needs two readings" {
  (from, to) = each(
    ("06:10", "06:10"),
    ("06:01", "06:09"),
    ("06:20", "06:10"),
    ("05:00", "06:00"),
    ("06:21", "09:00"),
  )
  expect of_times(undated(), from, to) fails :too_short
}

// Each log's second reading is at 06:10, by the report's clock.
table Sample | first: Str                  | second: Str                 | last: Str {
  undated    | "06:00"                     | "06:10"                     | "07:00"
  one_day    | "1969-01-08 06:00"          | "1969-01-08 06:10"          | "1969-01-08 07:00"
  two_days   | "1969-01-08 06:00"          | "1969-01-08 06:10"          | "1969-01-09 07:00"
  zoned_day  | "1969-01-08T06:00:00+09:00" | "1969-01-08T07:10:00+10:00" | "1969-01-08T01:00:00Z"
  zoned_days | "1969-01-08T06:00:00+09:00" | "1969-01-08T07:10:00+10:00" | "1969-01-08T15:00:00Z"
}

type Form = time_alone | dated | zoned | date_alone | nonsense

table Form.written(self) -> Str {
  :time_alone => "06:10"
  :dated      => "1969-01-08 06:10"
  :zoned      => "1969-01-07T21:10:00Z"
  :date_alone => "1969-01-08"
  :nonsense   => "noon"
}

table is_taken(sample: Sample, form: Form) -> Bool {
  :undated or :one_day or :zoned_day | :time_alone => true
  :one_day or :two_days              | :dated      => true
  :zoned_day or :zoned_days          | :dated      => true
  :zoned_day or :zoned_days          | :zoned      => true
  _                                  | _           => false
}

test "a time is taken as the log writes it, or on the report's clock, and in no other form" {
  (sample, form) = (each(Sample.all), each(Form.all))
  yard = empty_at([sample.first, sample.second, sample.last])
  if is_taken(sample, form) {
    expect of_times(yard, form.written(), none) == Window { from: 1, to: 2 }
    expect of_times(yard, none, form.written()) == Window { from: 0, to: 1 }
  } else {
    expect of_times(yard, form.written(), none) fails :bad_from
    expect of_times(yard, none, form.written()) fails :bad_to
  }
}

fn date(text: Str) -> time.Date { time.Date.parse(text) else panic("that's a date") }

test "a day runs from midnight to midnight on the report's clock" {
  yard = empty_at([
    "2027-03-27T23:30:00+01:00",
    "2027-03-28T00:00:00+01:00",
    "2027-03-29T00:00:00+02:00",
    "2027-03-29T01:00:00+02:00",
    "2027-03-29T02:00:00+02:00",
  ])
  expect of_day(yard, date("2027-03-28")) == Window { from: 1, to: 3 }
  expect of_day(yard, date(each("2027-03-26", "2027-03-30", "9999-12-31"))) fails :too_short
  expect of_day(undated(), date("1970-01-01")) fails :undated
}
