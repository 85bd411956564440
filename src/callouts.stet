// Marks the largest queue and the longest wait on the panels, and labels them.
import markup
import ./curves { Curves }
import ./findings { Headlines }
import ./panel { Panel, left, right }
import ./plot { Spot, label, px, rectangle, segment }
import ./windows { Window }
import ./wording { Label }

const spacing = 10.0
const plain_box_height = 46.0
const line_height = 16.0

// One end of a gap, before a panel places it.
data End { seconds: F64, count: Int }

// `from` is the end on the gate's curve.
pub type Callout { class: Text, words: Label, from: End, to: End }

// The labels have a band of their own above the curves, so that they never hide one.
pub fn band_height(found: [Callout]) -> F64 {
  spacing + box_height(found.any(callout => callout.words.is_doubtful))
}

// Marks both panels, and puts the labels at the top of the tilted one.
pub fn draw(found: [Callout], plain: Panel, tilted: Panel) -> Html {
  if found.is_empty() {
    return label(
      "quiet",
      Spot { x: left + 14.0, y: tilted.top + 26.0 },
      "{wording.no_queue}. {wording.no_wait}.",
    )
  }

  targets = found.map(callout => tilted.spot(callout.from.seconds, callout.from.count))
  widths = found.map(callout => box_width(callout.words))
  lefts = place(targets.map(target => target.x), widths)
  var parts = List<Html>()
  for index, callout in found {
    // Both boxes stand on the foot of the band, so that neither's leader can cross the other.
    far = Spot { x: lefts[index] + widths[index], y: tilted.top + band_height(found) }
    corner = Spot { x: lefts[index], y: far.y - box_height(callout.words.is_doubtful) }
    target = targets[index]
    parts.append([
      mark(plain, callout),
      mark(tilted, callout),
      segment(
        "leader {callout.class}",
        Spot { x: target.x.clamp(corner.x, far.x), y: far.y },
        target,
      ),
      rectangle("box {callout.class}", corner, far),
      label(
        "heading {callout.class}",
        Spot { x: corner.x + 10.0, y: corner.y + 20.0 },
        callout.words.headline,
      ),
      label("tick", Spot { x: corner.x + 10.0, y: corner.y + 37.0 }, callout.words.detail),
    ])
    if callout.words.is_doubtful {
      at = Spot { x: corner.x + 10.0, y: corner.y + 37.0 + line_height }
      parts.push(label("tick warning", at, wording.doubt))
    }
  }

  Html.join(parts)
}

// Returns them from left to right.
pub fn of_headlines(curves: Curves, headlines: Headlines, window: Window) -> List<Callout> {
  var found = List<Callout>()
  if headlines.queue is some(queue) {
    seconds = F64(curves.elapsed(queue.row))
    found.push(Callout {
      class: "queue",
      words: wording.largest_queue(curves, queue),
      from: End { seconds, count: curves.points[queue.row].counts.gate },
      to: End { seconds, count: curves.points[queue.row].counts.bay },
    })
  }

  if headlines.longest is some(longest) {
    wait = longest.wait

    // A wait that runs past the window is drawn up to its edge.
    (start, end) = (F64(curves.elapsed(window.from)), F64(curves.elapsed(window.to)))
    found.push(Callout {
      class: "wait",
      words: wording.longest_wait(curves, longest),
      from: End { seconds: max(wait.entered, start), count: wait.truck },
      to: End { seconds: min(wait.left, end), count: wait.truck },
    })
  }

  found.sorted_by(callout => callout.from.seconds)
}

fn mark(on: Panel, callout: Callout) -> Html {
  from = on.spot(callout.from.seconds, callout.from.count)
  to = on.spot(callout.to.seconds, callout.to.count)
  dots: List<Html> = [from, to].map(
    at => "<circle class='{callout.class}' cx='{px(at.x)}' cy='{px(at.y)}' r='2.5'/>\n"
  )
  "{segment("mark {callout.class}", from, to)}{dots}"
}

// A doubt takes a line of its own, since two longer labels might not fit side by side.
fn box_height(is_doubtful: Bool) -> F64 {
  plain_box_height + if is_doubtful { line_height } else { 0.0 }
}

// The detail is always longer than a doubt.
fn box_width(words: Label) -> F64 {
  20.0 + max(plot.text_width(words.headline, 15.0), plot.text_width(words.detail, 11.0))
}

// Returns each box's left edge, with the box as nearly above its target as the others allow. The
// targets are in order.
fn place(targets: [F64], widths: [F64]) -> List<F64> {
  var lefts = List<F64>(), edge = left
  for index, target in targets {
    // All but the last lean left of their targets, and the last leans right, to leave room between.
    wanted = if index < targets.size - 1 { target - widths[index] + 20.0 } else { target - 20.0 }
    lefts.push(max(wanted, edge + spacing))
    edge = lefts[index] + widths[index]
  }

  edge = right
  for index in reverse 0..lefts.size {
    lefts[index] = min(lefts[index], edge - spacing - widths[index])
    edge = lefts[index]
  }

  lefts
}

test "the labels never overlap or leave the panel" {
  targets = [each(left, 500.0, right), each(left, 510.0, right)].sorted_by(x => x)
  lefts = place(targets, [400.0, 450.0])
  expect left < lefts[0] and lefts[0] + 400.0 < lefts[1] and lefts[1] + 450.0 < right
}
