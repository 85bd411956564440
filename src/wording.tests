import ./logs { curves_of, curves_of_timed, one_each }
import ./windows

expect [0, 59, 60, 90, 629, 630, 3570, 4320].map(seconds => duration(seconds))
  == ["0 s", "59 s", "1 min", "1 min 30 s", "10 min", "11 min", "1 h 0 min", "1 h 12 min"]

fn overview_of(first: Str, last: Str) -> Text {
  yard = curves_of_timed(["{first},0,0,0,yes", "{last},1,1,1,yes"])
  overview(yard, windows.whole(yard))
}

test "times show a date, seconds and an offset where the log needs them" {
  expect overview_of("2027-01-08 06:00", "2027-01-08 07:00:30")
    == "2027-01-08, 06:00 to 07:00:30: 1 truck through the gate"
  expect overview_of("2027-01-08T23:00:00-03:30", "2027-01-09T04:30:00Z")
    == "2027-01-08 23:00 to 2027-01-09 01:00 (UTC-03:30): 1 truck through the gate"
}

test "a log that doesn't start and end empty gets a warning" {
  expect unchecked(curves_of(["0,0,0,yes", "1,1,1,yes"]), Window { from: 0, to: 1 }) is none
  expect unchecked(curves_of(["0,0,0,", "1,1,1,yes", "1,1,1,yes", "2,1,1,"]), Window {
    from: 0,
    to: 3,
  })
    == "Drift before 06:10 and after 06:20 couldn't be measured, so a queue there may be a counter's error."
}

test "the warning names only the stretches that the window reaches into" {
  yard = curves_of(["0,0,0,", "0,0,0,", "1,1,1,yes", "1,1,1,yes", "2,1,1,"])
  rest = "couldn't be measured, so a queue there may be a counter's error."
  expect unchecked(yard, Window { from: 0, to: each(1, 3) }) == "Drift before 06:20 {rest}"
  expect unchecked(yard, Window { from: 2, to: 3 }) is none
  expect unchecked(yard, Window { from: 2, to: 4 }) == "Drift after 06:30 {rest}"
}

test "a window's times are written as the whole log's are" {
  yard = curves_of(["0,0,0,yes", "5,5,5,", "9,9,9,yes"], [600, 86_400])
  expect overview(yard, Window { from: 0, to: 1 })
    == "2027-01-08 06:00 to 2027-01-08 06:10: 5 trucks through the gate"
}

test "a wait that the log cuts off is only a lower bound" {
  early = curves_of(["5,5,5,", "5,6,6,yes"])
  found = findings.of_window(early, one_each, windows.whole(early))
  expect longest_wait(early, found.headlines.longest else panic("a truck waits")) == Label {
    headline: "Longest wait: at least 10 min",
    detail: "truck 1, already in the yard at 06:00",
    is_doubtful: false,
  }
}
