// Writes the findings as plain text.
import ./bottleneck { Period }
import ./capacity
import ./checkpoints { Queues, Stop }
import ./curves { Curves }
import ./gaps
import ./windows { Window }
import ./wording { Label }

// `periods` are the whole log's, since those decide what's doubtful. So are any `simplified` ones,
// which stand in for them in the list alone.
pub fn write(
  curves: Curves,
  periods: [Period],
  places: Queues,
  window: Window,
  simplified: [Period]? = none,
) -> Text {
  unbridged = window.cut(periods)
  queue = gaps.largest_queue(curves, window)
    .map(row => sentence(wording.largest_queue(curves, periods, row)))
  wait = gaps.longest_wait(curves, window)
    .map(longest => sentence(wording.longest_wait(curves, periods, places, longest)))
  var lines: List<Text> = [
    wording.overview(curves, window),
    queue else wording.no_queue,
    wait else wording.no_wait,
  ]
  for stop in Stop.all {
    if capacity.average(curves, unbridged, stop) is some(rate) {
      lines.push("{stop.checkpoint.title} as the bottleneck: {wording.rate(rate)} on average")
    }
  }

  if wording.unchecked(curves, window) is some(warning) { lines.push(warning) }
  entries = window.cut(simplified else periods).map(period => wording.period_entry(curves, period))
  lines.append(section(wording.periods_heading(simplified is not none), entries))
  lines.append(section(wording.corrections_heading, wording.corrections(curves, window)))
  lines.join("\n") + "\n"
}

fn sentence(label: Label) -> Text {
  plain = "{label.headline}, {label.detail}"
  if label.is_doubtful { "{plain} {wording.doubt}" } else { plain }
}

fn section(heading: Str, entries: [wording.Entry]) -> List<Text> {
  var lines: List<Text> = ["", heading]
  for entry in entries { lines.push("{entry.when}  {entry.what}") }
  if entries.is_empty() { lines.push("None") }
  lines
}
