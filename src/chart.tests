import ./logs { WildLog, curves_of }

// Returns an attribute's value from each element of this class.
fn attributes(svg: Str, class: Str, name: Str) -> List<Text> {
  svg.replace("\"", "'")
    .lines()
    .filter(line => line.contains("class='{class}'"))
    .filter_map(line => {
      (_, rest) = line.cut_text(" {name}='")
      (value, _) = (try rest).cut('\'')
      "{value}"
    })
}

// The heights of a curve in the plain panel, and then in the tilted one.
fn heights(svg: Str, checkpoint: Checkpoint) -> List<List<F64>> {
  attributes(svg, "curve {checkpoint.name}", "points").map(points => {
    points.words().map(point => point.split(',').last()?.to_float() else panic("that's a point"))
  })
}

test "the tilt flattens a steady flow, and magnifies a small queue" {
  steady = curves_of(["0,0,0,yes", "100,100,98,", "200,200,200,yes"])
  expect average_rate(steady) == 600.0
  svg = draw(steady, 600.0)
  gate = heights(svg, :gate)
  bay = heights(svg, :bay)
  expect gate[0][0] > gate[0][1] > gate[0][2]
  expect gate[1][0] == gate[1][1] and gate[1][1] == gate[1][2]
  expect bay[1][1] - gate[1][1] > 50.0 * (bay[0][1] - gate[0][1]) > 0.0
}

test "any log is drawn inside the panels" (log: WildLog, rate: u16?) {
  wild = curves_of(log.rows())
  svg = draw(wild, rate.map(given => F64(given)) else average_rate(wild))
  expect not svg.contains("NaN") and not svg.contains("inf")
  tops = attributes(svg, "frame", "y").filter_map(y => y.to_float())
  sizes = attributes(svg, "frame", "height").filter_map(height => height.to_float())
  for checkpoint in Checkpoint.all {
    for index, curve in heights(svg, checkpoint) {
      expect curve.all(y => tops[index] <= y <= tops[index] + sizes[index])
    }
  }
}
