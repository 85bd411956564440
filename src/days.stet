// Writes a CSV with a row of figures for each date.
import csv
import ./bottleneck { Period }
import ./checkpoints { Queues }
import ./curves { Curves }
import ./doubts
import ./gaps { Wait }
import ./plot
import ./totals
import ./windows { Window }
import ./wording

const header: List<Text> = [
  "date", "trucks", "largest_queue", "longest_wait_min", "booth_held_min", "bay_held_min",
  "booth_truck_hours", "bay_truck_hours", "unclear_truck_hours", "notes",
]

// `periods` are the whole log's, since those decide what's doubtful.
pub fn write(curves: Curves, periods: [Period], places: Queues, window: Window) -> Text {
  var writer = csv.Writer.for_programs(',', line_ending: :lf)
  writer.write_row(header)
  days = split(curves, window)
  waits = gaps.longest_waits(curves, days)
  unclear = doubts.unclear_seconds(curves, periods)
  for index, day in days {
    queue = gaps.largest_queue(curves, day)
    wait = waits[index]
    waiting = totals.waiting(curves, places, day)
    start = curves.points[day.from].reading.time
    writer.write_row([
      if curves.style is :time_only { "" } else { "{wording.date_of(start)}" },
      "{day.through_gate(curves)}",
      "{queue.map(row => gaps.trucks_in_yard(curves.points[row])) else 0}",
      minutes(wait.map(longest => gaps.whole_seconds(curves, longest.truck)) else 0),
      minutes(totals.held(curves, periods, day, :booth)),
      minutes(totals.held(curves, periods, day, :bay)),
      hours(waiting.booth),
      hours(waiting.bay),
      hours(waiting.unclear),
      notes(curves, periods, unclear, day, queue, wait).join("; "),
    ])
  }

  writer.take_text()
}

// The time between two readings belongs to the date on which it starts.
fn split(curves: Curves, window: Window) -> List<Window> {
  var days = List<Window>(), from = window.from
  for row in window.from + 1..window.to {
    if day_number(curves, row) != day_number(curves, from) {
      days.push(Window { from, to: row })
      from = row
    }
  }

  days.push(Window { from, to: window.to })
  days
}

fn day_number(curves: Curves, row: Int) -> Int {
  curves.points[row].reading.time.floor_div(plot.day)
}

fn notes(
  curves: Curves,
  periods: [Period],
  unclear: [Int],
  day: Window,
  queue: Size?,
  wait: Wait?,
) -> List<Text> {
  var found = List<Text>()
  if queue is some(row) and doubts.is_queue_doubtful(periods, row) { found.push("queue doubtful") }
  if wait is some(longest) {
    if doubts.is_wait_doubtful(curves, unclear, longest.truck) { found.push("wait doubtful") }
    if longest.is_cut_off { found.push("wait cut off") }
  }

  if wording.unchecked(curves, day) is not none { found.push("drift unmeasured") }
  found
}

fn minutes(seconds: Int) -> Text { "{(seconds + 30) / 60}" }

fn hours(half_seconds: i128) -> Text {
  hundredths = (half_seconds + 36) / 72
  "{hundredths / 100}.{Int(hundredths % 100).zero_pad(2)}"
}
