// Writes the findings as plain text.
import ./curves { Curves }
import ./findings { Findings }
import ./wording { Label }

pub fn write(curves: Curves, found: Findings) -> Text {
  window = found.window
  var lines: List<Text> = [
    wording.overview(curves, window),
    found.headlines.queue.map(queue => sentence(wording.largest_queue(curves, queue)))
      else wording.no_queue,
    found.headlines.longest.map(longest => sentence(wording.longest_wait(curves, longest)))
      else wording.no_wait,
  ]
  for average in found.averages {
    title = average.stop.checkpoint.title
    lines.push("{title} as the bottleneck: {wording.rate(average.per_hour)} on average")
  }

  if wording.unchecked(curves, window) is some(warning) { lines.push(warning) }
  entries = found.periods.map(period => wording.period_entry(curves, period))
  lines.append(section(wording.periods_heading(found), entries))
  lines.append(section(wording.corrections_heading, wording.corrections(curves, window)))
  lines.join("\n") + "\n"
}

fn sentence(label: Label) -> Text {
  plain = "{label.headline}, {label.detail}"
  if label.is_doubtful { "{plain} {wording.doubt}" } else { plain }
}

fn section(heading: Str, entries: [wording.Entry]) -> List<Text> {
  var lines: List<Text> = ["", heading]
  for entry in entries { lines.push("{entry.when}  {entry.what}") }
  if entries.is_empty() { lines.push("None") }
  lines
}
