// Puts the findings into words, so that the report and the chart say the same.
import ./bottleneck { Period }
import ./calendar { date_of, time_of_day }
import ./capacity
import ./curves { Curves }
import ./findings { Findings, LargestQueue, LongestWait }
import ./gaps { Wait }
import ./windows { Window }

// A headline, and the detail that goes with it.
pub data Label { headline: Text, detail: Text, is_doubtful: Bool }

// What a doubtful label ends with.
pub const doubt = "(may be a counter's error)"

pub fn largest_queue(curves: Curves, queue: LargestQueue) -> Label {
  counts = curves.points[queue.row].counts
  Label {
    headline: "Largest queue: {trucks(queue.trucks)}",
    detail: "at {time_of_row(curves, queue.row)}, with {counts.queue(:booth)} at the booth and {counts.queue(:bay)} at the bay",
    is_doubtful: queue.is_doubtful,
  }
}

pub fn longest_wait(curves: Curves, longest: LongestWait) -> Label {
  wait = longest.wait
  entered = curves.first().reading.time + nearest_second(wait.entered)
  when = if wait.truck <= curves.first().counts.gate {
    "already in the yard at {time_of_row(curves, 0)}"
  } else {
    "through the gate at about {time_in(curves, entered - entered.floor_mod(60))}"
  }

  Label {
    headline: "Longest wait: {length_of(wait)}",
    detail: "truck {wait.truck}, {when}",
    is_doubtful: longest.is_doubtful,
  }
}

fn length_of(wait: Wait) -> Text {
  "{if wait.is_cut_off { "at least " } else { "" }}{duration(nearest_second(wait.seconds()))}"
}

pub const no_queue = "No queue was seen"
pub const no_wait = "No wait was seen"
pub const corrections_heading = "Corrections (each also applies to the counter's later readings)"

pub fn periods_heading(found: Findings) -> Str {
  if found.is_simplified { "What held things up (simplified)" } else { "What held things up" }
}

// One line of a list.
pub data Entry { when: Text, what: Text }

pub fn corrections(curves: Curves, window: Window) -> List<Entry> {
  var entries = List<Entry>()
  for row in window.from..=window.to {
    for correction in window.corrections(curves, row) {
      entries.push(Entry { when: time_of_row(curves, row), what: correction.text() })
    }
  }

  entries
}

pub fn period_entry(curves: Curves, period: Period) -> Entry {
  what: Text = match period.verdict {
    :held_by(stop) => "{stop.checkpoint.title}, averaging {pace(curves, period)}"
    :unclear => "Unclear: the queue may be a counter's error"
    :flowing => "No bottleneck seen"
  }

  Entry { when: "{time_of_row(curves, period.from)} to {time_of_row(curves, period.to)}", what }
}

// How fast the bottleneck worked in a period that has one.
pub fn pace(curves: Curves, period: Period) -> Text {
  :held_by(stop) = period.verdict else panic("the period has a bottleneck")
  rate(capacity.average(curves, [period], stop) else panic("a period takes time"))
}

pub fn rate(per_hour: F64) -> Text { "{per_hour.to_fixed(1).trim_suffix(".0")}/h" }

pub fn overview(curves: Curves, window: Window) -> Text {
  day = if curves.style is :time_only or curves.spans_days() {
    ""
  } else {
    "{curves.date(0).text()}, "
  }

  zone = if curves.style is :zoned(offset) { " (UTC{offset_text(offset)})" } else { "" }
  span = "{time_of_row(curves, window.from)} to {time_of_row(curves, window.to)}"
  "{day}{span}{zone}: {trucks(window.through_gate(curves))} through the gate"
}

// Warns of the parts of the log that don't lie between two empty times, if the window shows any.
pub fn unchecked(curves: Curves, window: Window) -> Text? {
  if not window.has_unmeasured(curves) { return none }
  (first, last) = (curves.first_empty, curves.last_empty)
  var parts = List<Text>()
  if window.starts_unmeasured(curves) { parts.push("before {time_of_row(curves, first)}") }
  if window.ends_unmeasured(curves) { parts.push("after {time_of_row(curves, last)}") }
  "Drift {parts.join(" and ")} couldn't be measured, so a queue there may be a counter's error."
}

pub fn trucks(count: Int) -> Text {
  "{count.with_commas()} {if count == 1 { "truck" } else { "trucks" }}"
}

pub fn time_of_row(curves: Curves, row: Int) -> Text {
  time_in(curves, curves.points[row].reading.time)
}

// The date is left out if the whole log is on one day.
fn time_in(curves: Curves, at: Int) -> Text {
  if curves.spans_days() { "{date_of(at).text()} {time_of_day(at)}" } else { time_of_day(at) }
}

fn offset_text(minutes: Int) -> Text {
  "{if minutes < 0 { "-" } else { "+" }}{(minutes.abs() / 60).zero_pad(2)}:{(minutes.abs() % 60).zero_pad(2)}"
}

// From ten minutes up, this rounds to the minute.
fn duration(seconds: Int) -> Text {
  minutes = (seconds + 30) / 60
  if seconds < 60 {
    "{seconds} s"
  } else if seconds < 600 and seconds % 60 != 0 {
    "{seconds / 60} min {seconds % 60} s"
  } else if minutes < 60 {
    "{minutes} min"
  } else {
    "{minutes / 60} h {minutes % 60} min"
  }
}

// A float can fall just short of an exact half, so this may give a wait a second less than
// `Stay.rounded_seconds` gives it in the days.
fn nearest_second(seconds: F64) -> Int {
  seconds.round().to_int() else panic("it's within the log")
}
