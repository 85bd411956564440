// Turns the times that the user gives into a window, or refuses them.
import time
import ./calendar
import ./curves { Curves }
import ./stamps
import ./windows { Window }

pub table Problem | message: Str {
  bad_from        | "--from must be written like the log's times, or as the report shows them"
  bad_to          | "--to must be written like the log's times, or as the report shows them"
  undated         | "--day needs a log whose times have dates"
  too_short       | "the window has fewer than two readings"
}

pub fn of_times(curves: Curves, from: Text?, to: Text?) -> Window {
  var start = curves.first().reading.time, end = curves.last().reading.time
  if from is some(text) { start = time_of(curves, text) else fail Problem.bad_from }
  if to is some(text) { end = time_of(curves, text) else fail Problem.bad_to }
  windows.between(curves, start, end) else fail Problem.too_short
}

pub fn of_day(curves: Curves, day: time.Date) -> Window {
  if curves.style is :time_only { fail Problem.undated }
  midnight = day.start_of_day().seconds()
  windows.between(curves, midnight, midnight + calendar.seconds_per_day) else fail Problem.too_short
}

// Reads a time onto the log's clock. The report leaves out offsets, and dates too if there's just
// one.
fn time_of(curves: Curves, text: Str) -> stamps.Time? {
  stamp = try stamps.parse(text)
  if stamp.on_clock(curves.style) is some(as_logged) { return as_logged }
  match stamp.style {
    :dated if curves.style is :zoned(_) => stamp.time
    :time_only if not curves.spans_days() => stamps.Time.of(curves.date(0).midnight() + stamp.time)
    else => none
  }
}
