// Draws the three curves against time, less a steady rate.
import markup
import ./calendar
import ./checkpoints { Checkpoint, Stop }
import ./curves { Curves }
import ./plot { Scale, Spot, label, px, rectangle, segment }
import ./windows { Window }

pub const left = 80.0
pub const right = 1020.0

pub data Panel {
  window: Window,
  x: Scale,  // From seconds since the log's first reading.
  y: Scale,
  top: F64,
  rate: F64,  // The trucks an hour that are subtracted, from the window's start on.
}

// The curves leave `headroom` pixels free below the top.
pub fn Panel.new(
  curves: Curves,
  window: Window,
  rate: F64,
  top: F64,
  bottom: F64,
  headroom: F64 = 0.0,
) -> Panel {
  var low = F64.infinity(), high = -F64.infinity()
  (start, end) = (F64(curves.elapsed(window.from)), F64(curves.elapsed(window.to)))
  for row in window.from..=window.to {
    point = curves.points[row]
    seconds = F64(curves.elapsed(row)) - start
    low = min(low, tilted(point.counts.bay, seconds, rate))
    high = max(high, tilted(point.counts.gate, seconds, rate))
  }

  Panel {
    window,
    x: Scale { low: start, high: end, start: left, end: right },
    y: plot.padded_scale(low, high, bottom, top + headroom),
    top,
    rate,
  }
}

fn tilted(count: Int, seconds: F64, rate: F64) -> F64 { F64(count) - rate * seconds / 3600.0 }

pub fn Panel.bottom(self) -> F64 { @y.start }

pub fn Panel.spot(self, seconds: F64, count: Int) -> Spot {
  Spot { x: @x.pixel(seconds), y: @y.pixel(tilted(count, seconds - @x.low, @rate)) }
}

pub fn Panel.draw(self, curves: Curves, title: Str, caption: Str) -> Html {
  lines = Checkpoint.all.map(checkpoint => @line(curves, checkpoint))
  var shapes = List<Html>()
  for stop in Stop.all {
    outline = lines[Int(stop.before)] + lines[Int(stop.checkpoint)].reversed()
    shapes.push("<polygon class='gap {stop.name}' points='{plot.points(outline)}'/>\n")
  }

  for checkpoint in reverse Checkpoint.all {
    shapes.push(
      "<polyline class='curve {checkpoint.name}' points='{plot.points(lines[Int(checkpoint)])}'/>\n"
    )
  }

  """
    <text x='{px(left)}' y='{px(@top - 10.0)}'><tspan class='heading'>{title}</tspan><tspan class='quiet' dx='12'>{caption}</tspan></text>
    {@grid(curves)}{shapes}
    """
}

fn Panel.line(self, curves: Curves, checkpoint: Checkpoint) -> List<Spot> {
  plot.thinned(List.filled_by(@window.to - @window.from + 1, index => {
    row = @window.from + index
    @spot(F64(curves.elapsed(row)), curves.points[row].counts.at(checkpoint))
  }))
}

fn Panel.grid(self, curves: Curves) -> List<Html> {
  var parts = List<Html>()
  for tick in @y.ticks(8) {
    y = @y.pixel(F64(tick))
    parts.push(segment("grid", Spot { x: left, y }, Spot { x: right, y }))
    parts.push(label("tick end", Spot { x: left - 8.0, y: y + 4.0 }, tick_text(tick)))
  }

  (first, last) = (curves.points[@window.from], curves.points[@window.to])
  for tick in plot.time_ticks(first.reading.time, last.reading.time, 12) {
    x = @x.pixel(F64(tick - curves.first().reading.time))
    date = calendar.date_of(tick)
    is_new_day = tick == date.midnight() and curves.spans_days()
    text = if is_new_day { date.text() } else { calendar.time_of_day(tick) }
    parts.push(segment("grid", Spot { x, y: @top }, Spot { x, y: @bottom() }))
    parts.push(label("tick middle", Spot { x, y: @bottom() + 17.0 }, text))
  }

  parts.push(rectangle("frame", Spot { x: left, y: @top }, Spot { x: right, y: @bottom() }))
  parts
}

// Millions are shortened to fit the margin.
fn tick_text(tick: Int) -> Text {
  if tick != 0 and tick % 1_000_000 == 0 {
    "{(tick / 1_000_000).with_commas()}M"
  } else {
    tick.with_commas()
  }
}
