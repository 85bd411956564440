// Lays out the whole SVG.
import markup
import ./callouts
import ./checkpoints { Checkpoint, Stop }
import ./curves { Curves }
import ./findings { Findings }
import ./panel { Panel, left, right }
import ./plot { Spot, label, rectangle, segment }
import ./strips
import ./windows { Window }
import ./wording { Entry }

const style: Html = embed "style.html"
const width = 1200
const line_height = 17.0
const key_left = right + 20.0

// The gate's trucks an hour, to one decimal place. Subtracting it levels the curves.
pub fn average_rate(curves: Curves, window: Window) -> F64 {
  seconds = curves.elapsed(window.to) - curves.elapsed(window.from)
  (F64(window.through_gate(curves)) * 36_000.0 / F64(seconds)).round() / 10.0
}

pub fn draw(curves: Curves, found: Findings, rate: F64) -> Text {
  window = found.window
  headlines = callouts.of_headlines(curves, found.headlines, window)
  plain = Panel(curves, window, 0.0, 116.0, 366.0)
  tilted = Panel(curves, window, rate, 430.0, 830.0, headroom: callouts.band_height(headlines))
  var parts: List<Html> = [
    label("title", Spot { x: left, y: 44.0 }, "Border queue curves"),
    label("quiet", Spot { x: left, y: 66.0 }, wording.overview(curves, window)),
    plain.draw(
      curves,
      "Trucks past each checkpoint",
      "The gap up is the queue, and the gap across is the wait.",
    ),
    legend(plain.top),
    tilted.draw(
      curves,
      "The same, tilted by subtracting {rate} trucks an hour",
      "A curve rises while its checkpoint is faster than that. A wait slants down.",
    ),
    slope_key(tilted),
    callouts.draw(headlines, plain, tilted),
    strips.draw(curves, found.periods, tilted, tilted.bottom() + 28.0),
  ]

  var y = tilted.bottom() + 28.0 + strips.height
  if wording.unchecked(curves, window) is some(warning) {
    y += 26.0
    parts.push(label("warning", Spot { x: left, y }, warning))
  }

  entries = found.periods.map(period => wording.period_entry(curves, period))
  parts.push(list(wording.periods_heading(found), entries, edit y))
  parts.push(list(wording.corrections_heading, wording.corrections(curves, window), edit y))
  height = plot.nearest_int(y) + 36
  page: Html = """
    <svg xmlns='http://www.w3.org/2000/svg' width='{width}' height='{height}' viewBox='0 0 {width} {height}'>
    <title>Border queue curves</title>
    {style}<rect class='paper' width='{width}' height='{height}'/>
    {parts}</svg>

    """
  page.xml()
}

// Sets out every entry below `y`, in as many columns as fit, and moves `y` to the end.
fn list(heading: Str, entries: [Entry], edit y: F64) -> Html {
  y += 38.0
  var parts: List<Html> = [label("heading", Spot { x: left, y }, heading)]
  y += 22.0
  if entries.is_empty() {
    return Html.join(parts + [label("quiet", Spot { x: left, y }, "None")])
  }

  when_width = widest(entries.map(entry => entry.when)) + 10.0
  entry_width = when_width + widest(entries.map(entry => entry.what)) + 20.0
  room = F64(width) - left - 20.0
  columns = max(plot.nearest_int((room / entry_width).floor()), 1)
  rows = entries.size.ceil_div(columns)
  for index, entry in entries {
    at = Spot {
      x: left + F64(index / rows) * room / F64(columns),
      y: y + F64(index % rows) * line_height,
    }

    parts.push(label("entry quiet", at, entry.when))
    parts.push(label("entry", Spot { ..at, x: at.x + when_width }, entry.what))
  }

  y += F64(rows - 1) * line_height
  Html.join(parts)
}

fn widest(texts: [Text]) -> F64 {
  plot.text_width(texts.max_by(text => text.size) else panic("there's an entry"), 12.0)
}

// A fan of lines that shows what each rate looks like in the tilted panel.
fn slope_key(tilted: Panel) -> Html {
  length = 84.0
  hub = Spot { x: key_left, y: (tilted.top + tilted.bottom()) / 2.0 }
  slope_per_rate = tilted.y.pixels_per_unit() / tilted.x.pixels_per_unit() / 3600.0
  step = plot.round_step(max(0.4 / slope_per_rate.abs(), 0.1))
  middle = (tilted.rate / step).round()

  var parts: List<Html> = [
    label("key", Spot { ..hub, y: hub.y - length - 20.0 }, "Slope, trucks an hour"),
  ]
  var last_y = F64.infinity()
  for notch in -3..=3 {
    rate = (middle + F64(notch)) * step
    slope = (rate - tilted.rate) * slope_per_rate
    run = length / (1.0 + slope * slope).sqrt()
    tip = Spot { x: hub.x + run, y: hub.y + run * slope }
    if rate < 0.0 or last_y - tip.y < 13.0 { continue }  // Steep lines crowd their labels.
    parts.push(segment("slope", hub, tip))
    parts.push(label("tick rate", Spot { x: tip.x + 5.0, y: tip.y + 4.0 }, wording.rate(rate)))
    last_y = tip.y
  }

  Html.join(parts)
}

fn legend(top: F64) -> Html {
  var parts = List<Html>(), y = top + 10.0
  for checkpoint in Checkpoint.all {
    parts.push(
      segment("curve {checkpoint.name}", Spot { x: key_left, y }, Spot { x: key_left + 20.0, y })
    )
    parts.push(label("key", Spot { x: key_left + 28.0, y: y + 4.0 }, checkpoint.title))
    y += 22.0
  }

  for stop in Stop.all {
    y += 4.0
    parts.push(
      rectangle(
        "gap {stop.name}",
        Spot { x: key_left, y: y - 7.0 },
        Spot { x: key_left + 20.0, y: y + 7.0 },
      )
    )
    parts.push(label("key", Spot { x: key_left + 28.0, y: y + 4.0 }, "Queue at the {stop.name}"))
    y += 18.0
  }

  Html.join(parts)
}
