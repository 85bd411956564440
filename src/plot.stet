// Scales, ticks and SVG shapes, with no knowledge of trucks.
import markup
import ./calendar { seconds_per_day }

pub data Spot { x: F64, y: F64 }

// Maps the values from `low` to `high` onto the pixels from `start` to `end`.
pub data Scale { low: F64, high: F64, start: F64, end: F64 }

pub fn Scale.pixel(self, value: F64) -> F64 { @start + (value - @low) * @pixels_per_unit() }
pub fn Scale.pixels_per_unit(self) -> F64 { (@end - @start) / (@high - @low) }

// Returns a scale that covers these values, with a little room above and below.
pub fn padded_scale(low: F64, high: F64, start: F64, end: F64) -> Scale {
  room = max((high - low) * 0.06, 1.0)
  Scale { low: low - room, high: high + room, start, end }
}

// The least of 1, 2 or 5 times a power of ten that's at least `wanted`.
pub fn round_step(wanted: F64) -> F64 {
  power = F64(10).pow(wanted.log10().floor())
  power * ([1.0, 2.0, 5.0].first_where(factor => factor * power >= wanted) else 10.0)
}

// Returns round, whole numbers on the scale, with at most `most` steps between them.
pub fn Scale.ticks(self, most: Int) -> List<Int> {
  step = nearest_int(round_step(max((@high - @low) / F64(most), 1.0)))
  multiples(step, nearest_int(@low.ceil()), nearest_int(@high.floor()))
}

const clock_steps = [
  1, 5, 10, 15, 30, 60, 120, 300, 600, 900, 1800, 3600, 7200, 10_800, 21_600, 43_200,
]

// The same for a span of time in seconds.
pub fn time_ticks(first: Int, last: Int, most: Int) -> List<Int> {
  wanted = (last - first).ceil_div(most)
  step = clock_steps.first_where(step => step >= wanted)
    else seconds_per_day * nearest_int(round_step(F64(wanted.ceil_div(seconds_per_day))))
  multiples(step, first, last)
}

fn multiples(step: Int, low: Int, high: Int) -> List<Int> {
  var found = List<Int>()
  for n in low.ceil_div(step)..=high.floor_div(step) { found.push(n * step) }
  found
}

pub fn nearest_int(value: F64) -> Int {
  value.round().to_int() else panic("a chart's numbers fit an Int")
}

// Keeps the first, lowest, highest and last spot in each column of pixels, which looks the same.
pub fn thinned(line: [Spot]) -> List<Spot> {
  var kept = List<Spot>()
  for column in line.chunks_by(spot => nearest_int(spot.x)) {
    lowest = column.find_min_by(spot => spot.y) else panic("a column has a spot")
    highest = column.find_max_by(spot => spot.y) else panic("a column has a spot")
    var indexes: List<Int> = [0, min(lowest, highest), max(lowest, highest), column.size - 1]
    indexes.dedup()
    for index in indexes { kept.push(column[index]) }
  }

  kept
}

// An estimate that errs on the wide side, since the viewer chooses the font.
pub fn text_width(text: Str, font_size: F64) -> F64 { 0.56 * font_size * F64(text.size) }

pub fn px(value: F64) -> Text { value.to_fixed(1) }

// The value of an SVG `points` attribute.
pub fn points(line: [Spot]) -> Text { line.map(spot => "{px(spot.x)},{px(spot.y)}").join(" ") }

pub fn segment(class: Str, from: Spot, to: Spot) -> Html {
  "<line class='{class}' x1='{px(from.x)}' y1='{px(from.y)}' x2='{px(to.x)}' y2='{px(to.y)}'/>\n"
}

pub fn rectangle(class: Str, from: Spot, to: Spot) -> Html {
  "<rect class='{class}' x='{px(from.x)}' y='{px(from.y)}' width='{px(to.x - from.x)}' height='{px(to.y - from.y)}'/>\n"
}

pub fn label(class: Str, at: Spot, text: Str) -> Html {
  "<text class='{class}' x='{px(at.x)}' y='{px(at.y)}'>{text}</text>\n"
}
