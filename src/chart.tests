import ./logs { Ends, Pause, Step, WildLog, curves_of, curves_of_timed, one_each, true_counts }
import ./svg { attributes, captions_in_box, flaw_in, texts }

fn chart_in(corrected: Curves, window: Window, rate: F64) -> Text {
  draw(corrected, findings.of_window(corrected, one_each, window), rate)
}

fn chart_of(corrected: Curves, rate: F64) -> Text {
  chart_in(corrected, windows.whole(corrected), rate)
}

fn whole_rate(corrected: Curves) -> F64 { average_rate(corrected, windows.whole(corrected)) }

// The heights of a curve in the plain panel, and then in the tilted one.
fn heights(svg: Str, checkpoint: Checkpoint) -> List<List<F64>> {
  attributes(svg, "curve {checkpoint.name}", "points").map(points => {
    points.words().map(point => point.split(',').last()?.to_float() else panic("that's a point"))
  })
}

test "the tilt flattens a steady flow, and magnifies a small queue" {
  steady = curves_of(["0,0,0,yes", "100,100,98,", "200,200,200,yes"])
  expect whole_rate(steady) == 600.0
  svg = chart_of(steady, 600.0)
  gate = heights(svg, :gate)
  bay = heights(svg, :bay)
  expect gate[0][0] > gate[0][1] > gate[0][2]
  expect gate[1][0] == gate[1][1] and gate[1][1] == gate[1][2]
  expect bay[1][1] - gate[1][1] > 50.0 * (bay[0][1] - gate[0][1]) > 0.0
}

test "any log is drawn inside the panels" (log: WildLog, rate: u16?) {
  wild = curves_of(log.rows())
  svg = chart_of(wild, rate.map(given => F64(given)) else whole_rate(wild))
  expect not svg.contains("NaN") and not svg.contains("inf")
  tops = numbers(svg, "frame", "y")
  sizes = numbers(svg, "frame", "height")
  for checkpoint in Checkpoint.all {
    for index, curve in heights(svg, checkpoint) {
      expect curve.all(y => tops[index] <= y <= tops[index] + sizes[index])
    }
  }
}

fn numbers(svg: Str, class: Str, name: Str) -> List<F64> {
  attributes(svg, class, name).map(value => value.to_float() else panic("that's a number"))
}

test "the largest queue and the longest wait are labeled, and span their gaps in both panels" {
  svg = chart_of(curves_of(["0,0,0,yes", "4,0,0,", "4,4,1,", "4,4,4,yes"]), 8.0)
  expect svg.contains(">Largest queue: 4 trucks<") and svg.contains(">Longest wait: 20 min<")

  gate = heights(svg, :gate)
  bay = heights(svg, :bay)
  expect numbers(svg, "mark queue", "x1") == numbers(svg, "mark queue", "x2")
  expect numbers(svg, "mark queue", "y1") == [gate[0][1], gate[1][1]]
  expect numbers(svg, "mark queue", "y2") == [bay[0][1], bay[1][1]]
  expect numbers(svg, "mark wait", "y1") == [gate[0][1], gate[1][1]]
  expect numbers(svg, "mark wait", "y2") == [bay[0][3], bay[1][3]]
  expect numbers(svg, "mark wait", "x2") == [right, right]
}

test "a yard that stays empty says so" {
  expect chart_of(curves_of(["0,0,0,yes", "0,0,0,yes"]), 0.0).contains("No queue was seen")
}

test "a bottleneck's bar is labeled, and covers just its period" {
  svg = chart_of(curves_of(["0,0,0,yes", "9,3,3,", "12,6,5,", "12,12,8,", "12,12,10,"]), 0.0)
  quarter = (right - left) / 4.0
  expect numbers(svg, "bar booth", "x") == [left + quarter]
  expect numbers(svg, "bar booth", "width") == [quarter]
  expect numbers(svg, "bar bay", "x") == [left + 3.0 * quarter]
  expect texts(svg, "middle on-booth") == ["Paperwork booth", "18/h"]
  expect texts(svg, "middle on-bay") == ["Inspection bay", "12/h"]
  expect texts(svg, "warning").size == 1
}

test "the chart lists every correction, inside the page" (log: WildLog) {
  wild = curves_of(log.rows())
  svg = chart_of(wild, 0.0)
  expected = wild.points.flat_map(point => point.corrections.map(correction => correction.text()))
  expect texts(svg, "entry").last_items(expected.size) == expected
  bottom = numbers(svg, "paper", "height")[0]
  expect numbers(svg, "entry", "y").all(y => y < bottom)
}

test "the slope key's lines are parallel to curves of those rates" {
  svg = chart_of(curves_of(["0,0,0,yes", "17,15,15,", "33,30,30,", "50,45,45,"]), 90.0)
  line = texts(svg, "tick rate").find("100/h") else panic("the key has 100/h")
  rise = numbers(svg, "slope", "y2")[line] - numbers(svg, "slope", "y1")[line]
  run = numbers(svg, "slope", "x2")[line] - numbers(svg, "slope", "x1")[line]
  gate = heights(svg, :gate)[1]
  expect (rise / run - (gate[3] - gate[0]) / (right - left)).abs() < 0.005
}

test "the SVG is well formed, whatever the counters do" (
  log: WildLog,
  pauses: List<Pause>,
  rate: u16,
) {
  expect flaw_in(chart_of(curves_of(log.rows(), pauses), F64(rate))) is none
}

test "the SVG of an ordinary yard is well formed" (steps: List<Step>, pauses: List<Pause>) {
  rows = true_counts(steps).map(at => "{at.gate},{at.booth},{at.bay},{at.gate == at.bay}")
  yard = curves_of(rows, pauses)
  expect flaw_in(chart_of(yard, whole_rate(yard))) is none
}

test "the SVG is well formed at the limits of the times, the counts and the tilt" {
  (first, last) = each(
    ("06:00:00", "06:00:01"),
    ("0000-01-01 00:00", "9999-12-31 23:59:59"),
    ("2027-01-08T23:00:00-03:30", "2027-01-09T04:30:00Z"),
  )
  counts =
    each("0,0,0", "500,0,0", "500,500,500", "9999999999,0,0", "9999999999,9999999999,9999999999")
  extreme = curves_of_timed(["{first},0,0,0,yes", "{last},{counts},"])
  expect flaw_in(chart_of(extreme, each(0.0, 1_000_000.0, whole_rate(extreme)))) is none
}

// A curve's or a gap's corners in the plain panel.
fn corners(svg: Str, class: Str) -> List<Text> {
  attributes(svg, class, "points")[0].words().map(corner => "{corner}")
}

fn chart_at_uneven_times() -> Text {
  rows: List<Text> = ["0,100,0,yes", "30,120,10,", "40,0,20,", "50,150,50,yes"]
  chart_of(curves_of(rows, [600, 1200, 1800]), 0.0)
}

// Where the grid line lies that has this label, in the plain panel.
fn across(svg: Str, time: Str) -> F64 {
  numbers(svg, "tick middle", "x")[texts(svg, "tick middle").find(time) else panic("it has a tick")]
}

fn up(svg: Str, count: Int) -> F64 {
  numbers(svg, "grid", "y1")[texts(svg, "tick end").find("{count}") else panic("it has a tick")]
}

test "the curves pass through the times and counts that the axes show" {
  svg = chart_at_uneven_times()
  times = ["06:00", "06:10", "06:30", "07:00"]
  (name, counts) = each(("gate", [0, 30, 40, 50]), ("bay", [0, 10, 20, 50]))
  expect corners(svg, "curve {name}") == List.filled_by(times.size, row => {
    "{plot.px(across(svg, times[row]))},{plot.px(up(svg, counts[row]))}"
  })
}

test "each queue is shaded between the curves on each side of it" {
  svg = chart_at_uneven_times()
  (stop, before) = each(("booth", "gate"), ("bay", "booth"))
  expect corners(svg, "gap {stop}")
    == corners(svg, "curve {before}") + corners(svg, "curve {stop}").reversed()
}

test "the empty times and each counter's corrections are marked where they happened" {
  svg = chart_at_uneven_times()
  expect numbers(svg, "event empty", "x1") == [left, right]
  expect numbers(svg, "event booth", "x1") == [left, across(svg, "06:30"), right]
  expect numbers(svg, "event {each("gate", "bay")}", "x1").is_empty()
}

test "the average rate leaves out the trucks that were in the yard already" {
  expect whole_rate(curves_of(["0,0,0,", "5,9,9,yes"])) == 30.0
}

data Area { left: F64, top: F64, right: F64, bottom: F64 }

// Checks the lines of text that follow a label's box, and returns the box.
fn checked_box(svg: Str, name: Str) -> Area? {
  class = "box {name}"
  (x, y) = (try numbers(svg, class, "x").first(), numbers(svg, class, "y")[0])
  box = Area {
    left: x,
    top: y,
    right: x + numbers(svg, class, "width")[0],
    bottom: y + numbers(svg, class, "height")[0],
  }

  lines = captions_in_box(svg, name)
  expect lines.first()?.class == "heading {name}"
  var above = box.top
  for line in lines {
    size = if line.class.starts_with("heading") { 15.0 } else { 11.0 }
    expect box.left < line.x and line.x + plot.text_width(line.words, size) < box.right
    expect above < line.y - size
    above = line.y + 3.0  // The tails of letters hang below the baseline.
  }

  expect above < box.bottom
  box
}

fn expect_clear_labels(svg: Str) {
  boxes = ["queue", "wait"].filter_map(name => checked_box(svg, name))
  if boxes is [one, other] { expect one.right < other.left or other.right < one.left }
  for box in boxes {
    expect left < box.left and box.right < right and numbers(svg, "frame", "y")[1] < box.top
    for checkpoint in Checkpoint.all { expect heights(svg, checkpoint)[1].all(y => y > box.bottom) }
  }
}

test "the labels stay inside their boxes, clear of each other and of the curves" (
  log: WildLog,
  pauses: List<Pause>,
  rate: u16,
) {
  expect_clear_labels(chart_of(curves_of(log.rows(), pauses), F64(rate)))
}

test "the longest labels stay inside their boxes and clear, with both of them marked" {
  rows: List<Text> = [
    "1627-01-08 06:00:01,0,0,0,yes",
    "2027-01-09 06:00:01,9999999999,5000000000,0,",
    "2027-01-10 06:00:01,0,0,0,",
    "2927-01-11 06:00:01,0,0,0,",
    "3327-01-12 06:00:01,9999999999,9999999999,9999999999,yes",
  ]
  svg = chart_of(curves_of_timed(rows), 0.0)
  expect texts(svg, "tick warning").size == 2
  expect_clear_labels(svg)
}

// Truck 40 waits longest, from 06:10 to 06:50.
fn slow_booth() -> Curves {
  curves_of(
    ["7,0,0,yes", "47,0,0,", "47,10,10,", "49,20,20,", "57,30,30,", "57,40,40,", "57,50,50,yes"],
    [600, 600, 600, 600, 600, 60],
  )
}

test "a window's axes and tilt fit its own readings" {
  window = Window { from: 2, to: 4 }
  expect average_rate(slow_booth(), window) == 30.0
  svg = chart_in(slow_booth(), window, 30.0)
  expect (across(svg, "06:20"), across(svg, "06:40")) == (left, right)
  expect corners(svg, "curve bay")
    == [("06:20", 10), ("06:30", 20), ("06:40", 30)].map(((time, count)) => {
      "{plot.px(across(svg, time))},{plot.px(up(svg, count))}"
    })

  // The tilted panel's ticks follow the plain one's. Its curves run from 10 to 40.
  expect texts(svg, "tick end")
    == ["10", "20", "30", "40", "50", "10", "15", "20", "25", "30", "35", "40"]
  expect heights(svg, :gate)[1][0] == heights(svg, :gate)[1][2]
  expect numbers(svg, "bar booth", "x") == [left]
    and numbers(svg, "bar booth", "width") == [right - left]
  expect numbers(svg, "event empty", "x1").is_empty() and numbers(svg, "event gate", "x1") == [left]
  expect texts(svg, "entry") == ["Paperwork booth, averaging 60/h", "gate -7 (brought forward)"]
}

test "a wait that runs past the window is drawn up to the edge, and labeled in full" {
  (from, to, start, end) =
    each((2, 4, "06:20", "06:40"), (0, 3, "06:10", "06:30"), (3, 6, "06:30", "06:50"))
  svg = chart_in(slow_booth(), Window { from, to }, 0.0)
  expect numbers(svg, "mark wait", "x1") == [across(svg, start), across(svg, start)]
  expect numbers(svg, "mark wait", "x2") == [across(svg, end), across(svg, end)]
  expect texts(svg, "heading wait") == ["Longest wait: 40 min"]
  expect texts(svg, "tick").has("truck 40, through the gate at about 06:10")
}

test "any window's chart is well formed, with its curves and marks inside the panels" (
  log: WildLog,
  pauses: List<Pause>,
  ends: Ends,
  rate: u16?,
) {
  wild = curves_of(log.rows(), pauses)
  window = ends.window_in(wild)
  svg = chart_in(wild, window, rate.map(given => F64(given)) else average_rate(wild, window))
  expect flaw_in(svg) is none
  expect_clear_labels(svg)
  (tops, sizes) = (numbers(svg, "frame", "y"), numbers(svg, "frame", "height"))
  for checkpoint in Checkpoint.all {
    for index, curve in heights(svg, checkpoint) {
      expect curve.all(y => tops[index] <= y <= tops[index] + sizes[index])
    }
  }

  for class in ["mark queue", "mark wait"] {
    for end in [1, 2] {
      expect numbers(svg, class, "x{end}").all(x => left <= x <= right)
      for index, y in numbers(svg, class, "y{end}") {
        expect tops[index] <= y <= tops[index] + sizes[index]
      }
    }
  }
}
