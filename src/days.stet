// Writes a CSV with a row of figures for each date.
import csv
import ./bottleneck { Period }
import ./checkpoints { Queues, Stop }
import ./curves { Curves }
import ./findings { Headlines }
import ./gaps { Wait }
import ./passings
import ./totals
import ./windows { Window }

const header: List<Text> = [
  "date", "trucks", "largest_queue", "longest_wait_min", "booth_held_min", "bay_held_min",
  "booth_truck_hours", "bay_truck_hours", "unclear_truck_hours", "notes",
]

pub fn write(curves: Curves, places: Queues, window: Window) -> Text {
  var writer = csv.Writer.for_programs(',', line_ending: :lf)
  writer.write_row(header)
  days = split(curves, window)
  periods = findings.periods_of(curves, places)
  for index, headlines in findings.headlines_of(curves, periods, places, days) {
    day = days[index]
    waiting = totals.waiting(curves, places, day)
    writer.write_row([
      if curves.style is :time_only { "" } else { curves.date(day.from).text() },
      "{day.through_gate(curves)}",
      "{headlines.queue?.trucks else 0}",
      minutes(headlines.longest.map(longest => seconds_of(curves, longest.wait)) else 0),
      minutes(totals.held(curves, periods, day, :booth)),
      minutes(totals.held(curves, periods, day, :bay)),
      hours(waiting.booth),
      hours(waiting.bay),
      hours(waiting.unclear),
      notes(curves, day, headlines).join("; "),
    ])
  }

  writer.take_text()
}

// The days run from one row to another, with no gap or overlap.
spec fn covers(days: [Window], from: Int, to: Int) -> Bool {
  days.size > 0
    and days[0].from == from
    and days[days.size - 1].to == to
    and every at in 1..days.size { days[at - 1].to == days[at].from }
}

spec fn date_at(curves: Curves, row: Int) -> Int {
  if 0 <= row < curves.points.size { curves.points[row].reading.time.floor_div(86_400) } else { 0 }
}

spec fn is_one_date(curves: Curves, from: Int, to: Int) -> Bool {
  every row in from..to { date_at(curves, row) == date_at(curves, from) }
}

// The days' trucks, held seconds and waiting add up to the window's. Each is claimed, where it's
// worked out, to be the growth of one of these running totals.
pub proof fn days_add_up(
  curves: Curves,
  periods: [Period],
  places: Queues,
  window: Window,
  stop: Stop,
  column: totals.Column,
) {
  require window.to < curves.points.size

  claim if split(curves, window) returns days {
    adds_up(days, window, row => windows.gate_at(curves, row))
      and adds_up(days, window, row => totals.held_until(curves, periods, stop, row))
      and adds_up(days, window, row => totals.waited_until(column, curves, places, row))
  }

  if split(curves, window) returns days {
    growth_adds_up(days, window.from, window.to, row => windows.gate_at(curves, row))
    growth_adds_up(
      days,
      window.from,
      window.to,
      row => totals.held_until(curves, periods, stop, row),
    )
    growth_adds_up(
      days,
      window.from,
      window.to,
      row => totals.waited_until(column, curves, places, row),
    )
  }
}

spec fn adds_up(days: [Window], window: Window, running: fn(Int) -> Int) -> Bool {
  days.sum(day => running(day.to) - running(day.from)) == running(window.to) - running(window.from)
}

proof fn growth_adds_up(days: [Window], from: Int, to: Int, running: fn(Int) -> Int) {
  require covers(days, from, to)
  claim days.sum(day => running(day.to) - running(day.from)) == running(to) - running(from)

  if days.size > 1 {
    growth_adds_up(days[..days.size - 1], from, days[days.size - 1].from, running)
  }
}

// The time between two readings belongs to the date on which it starts.
fn split(curves: Curves, window: Window) -> List<Window> {
  require window.to < curves.points.size
  claim covers(result, window.from, window.to)

  // Each date has one window, with all the steps that start on it.
  claim every day in result { is_one_date(curves, day.from, day.to) }
  claim every at in 1..result.size {
    date_at(curves, result[at - 1].from) < date_at(curves, result[at].from)
  }

  var days = List<Window>(), from = window.from
  for row in window.from + 1..window.to {
    if curves.date(row) != curves.date(from) {
      days.push(Window { from, to: row })
      from = row
    }
  }

  days.push(Window { from, to: window.to })
  days
}

fn notes(curves: Curves, day: Window, headlines: Headlines) -> List<Text> {
  var found = List<Text>()
  if headlines.queue is some(queue) and queue.is_doubtful { found.push("queue doubtful") }
  if headlines.longest is some(longest) {
    if longest.is_doubtful { found.push("wait doubtful") }
    if longest.wait.is_cut_off { found.push("wait cut off") }
  }

  if day.has_unmeasured(curves) { found.push("drift unmeasured") }
  found
}

// This rounds the wait's exact length. The report rounds a float, so at an exact half it can give a
// second less.
fn seconds_of(curves: Curves, wait: Wait) -> Int {
  passings.stay_of(curves, wait.truck).rounded_seconds()
}

fn minutes(seconds: Int) -> Text { "{(seconds + 30) / 60}" }

fn hours(half_seconds: i128) -> Text {
  hundredths = (half_seconds + 36) / 72
  "{hundredths / 100}.{Int(hundredths % 100).zero_pad(2)}"
}
