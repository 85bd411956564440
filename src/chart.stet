// Lays out the whole SVG.
import markup
import ./callouts
import ./checkpoints { Checkpoint, Stop }
import ./curves { Curves }
import ./panel { Panel, left, right }
import ./plot { Spot, label, rectangle, segment }
import ./wording

const style: Html = embed "style.html"
const width = 1200
const key_left = right + 20.0

// The gate's trucks an hour, to one decimal place. Subtracting it levels the curves.
pub fn average_rate(curves: Curves) -> F64 {
  trucks = curves.last().counts.gate - curves.first().counts.gate
  (F64(trucks) * 36_000.0 / F64(curves.seconds())).round() / 10.0
}

pub fn draw(curves: Curves, rate: F64) -> Text {
  plain = Panel(curves, 0.0, 116.0, 366.0)
  tilted = Panel(curves, rate, 430.0, 830.0, headroom: callouts.band_height)
  parts: List<Html> = [
    label("title", Spot { x: left, y: 44.0 }, "Border queue curves"),
    label("quiet", Spot { x: left, y: 66.0 }, wording.overview(curves)),
    plain.draw(
      curves,
      "Trucks past each checkpoint",
      "The gap up is the queue, and the gap across is the wait.",
    ),
    legend(plain.top),
    tilted.draw(
      curves,
      "The same, less {wording.rate(rate)}",
      "A curve rises while its checkpoint is faster than that. A wait slants down.",
    ),
    callouts.draw(curves, plain, tilted),
  ]
  height = plot.whole(tilted.bottom()) + 50
  page: Html = """
    <svg xmlns='http://www.w3.org/2000/svg' width='{width}' height='{height}' viewBox='0 0 {width} {height}'>
    <title>Border queue curves</title>
    {style}<rect class='paper' width='{width}' height='{height}'/>
    {parts}</svg>

    """
  page.xml()
}

fn legend(top: F64) -> Html {
  var parts = List<Html>(), y = top + 10.0
  for checkpoint in Checkpoint.all {
    parts.push(
      segment("curve {checkpoint.name}", Spot { x: key_left, y }, Spot { x: key_left + 20.0, y })
    )
    parts.push(label("key", Spot { x: key_left + 28.0, y: y + 4.0 }, checkpoint.title))
    y += 22.0
  }

  for stop in Stop.all {
    y += 4.0
    parts.push(
      rectangle(
        "gap {stop.name}",
        Spot { x: key_left, y: y - 7.0 },
        Spot { x: key_left + 20.0, y: y + 7.0 },
      )
    )
    parts.push(label("key", Spot { x: key_left + 28.0, y: y + 4.0 }, "Queue at the {stop.name}"))
    y += 18.0
  }

  Html.join(parts)
}
