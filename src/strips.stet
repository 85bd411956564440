// Draws the rows under the tilted panel, which share its time axis.
import markup
import ./bottleneck { Period, Verdict }
import ./checkpoints { Checkpoint }
import ./curves { Curves }
import ./panel { Panel, right }
import ./plot { Spot, label, rectangle, segment }
import ./wording

const bar_height = 40.0
const row_height = 16.0
pub const height = bar_height + 8.0 + 4.0 * row_height

pub fn draw(curves: Curves, periods: [Period], above: Panel, top: F64) -> Html {
  var parts = periods.map(period => bar(curves, period, above, top))
  parts.push(label("key", Spot { x: right + 20.0, y: top + 24.0 }, "Bottleneck"))

  var y = top + bar_height + 8.0
  parts.push(
    marks(curves, above, y, "empty", "Yard known empty", row => curves.points[row].reading.is_empty)
  )
  for checkpoint in Checkpoint.all {
    y += row_height
    parts.push(
      marks(curves, above, y, checkpoint.name, "Corrected at the {checkpoint.name}", row => {
        above.window.corrections(curves, row).any(correction => correction.checkpoint == checkpoint)
      })
    )
  }

  Html.join(parts)
}

// A bar that's too narrow for its words still has its color, its tooltip and its line in the list.
fn bar(curves: Curves, period: Period, above: Panel, top: F64) -> Html {
  start = above.x.pixel(F64(curves.elapsed(period.from)))
  end = above.x.pixel(F64(curves.elapsed(period.to)))
  (names, pace): (List<Text>, Text) = match period.verdict {
    :held_by(stop) => ([stop.checkpoint.title, stop.short_title], wording.pace(curves, period))
    :unclear => (["Unclear", "?"], "")
    :flowing => (["No bottleneck seen", "None"], "")
  }

  class = class_of(period.verdict)
  var parts: List<Html> = [
    rectangle("bar {class}", Spot { x: start, y: top }, Spot { x: end, y: top + bar_height }),
  ]
  if end - start >= 8.0 {
    parts.push(
      segment("divider", Spot { x: start, y: top }, Spot { x: start, y: top + bar_height })
    )
  }

  if names.first_where(name => plot.text_width(name, 13.0) <= end - start) is some(name) {
    x = (start + end) / 2.0
    if pace.is_empty() or plot.text_width(pace, 13.0) > end - start {
      parts.push(label("middle on-{class}", Spot { x, y: top + 24.0 }, name))
    } else {
      parts.push(label("middle on-{class}", Spot { x, y: top + 17.0 }, name))
      parts.push(label("middle on-{class}", Spot { x, y: top + 32.0 }, pace))
    }
  }

  entry = wording.period_entry(curves, period)
  "<g><title>{entry.when}: {entry.what}</title>\n{parts}</g>\n"
}

fn class_of(verdict: Verdict) -> Text {
  match verdict {
    :held_by(stop) => stop.name
    :unclear => "unclear"
    :flowing => "flowing"
  }
}

// One row of ticks, with at most one in each column of pixels.
fn marks(
  curves: Curves,
  above: Panel,
  top: F64,
  class: Str,
  name: Str,
  is_marked: fn(Int) -> Bool,
) -> Html {
  middle = top + row_height / 2.0
  var parts: List<Html> = [
    segment("grid", Spot { x: above.x.start, y: middle }, Spot { x: right, y: middle }),
    label("tick", Spot { x: right + 20.0, y: middle + 4.0 }, name),
  ]
  var last_x: F64? = none
  for row in above.window.from..=above.window.to {
    x = above.x.pixel(F64(curves.elapsed(row))).round()
    if not is_marked(row) or last_x == x { continue }
    parts.push(segment("event {class}", Spot { x, y: middle - 5.0 }, Spot { x, y: middle + 5.0 }))
    last_x = x
  }

  Html.join(parts)
}
