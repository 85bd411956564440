// Writes the corrected counts in the form of the input, with each row's corrections beside them.
import csv
import ./curves { Curves }
import ./windows { Window }

pub fn write(curves: Curves, window: Window) -> Text {
  var writer = csv.Writer.for_programs(',', line_ending: :lf)
  writer.write_row(["time", "gate", "booth", "bay", "empty", "corrections"])
  for row in window.from..=window.to {
    point = curves.points[row]
    writer.write_row([
      point.reading.time_as_written,
      "{point.counts.gate}",
      "{point.counts.booth}",
      "{point.counts.bay}",
      if point.reading.is_empty { "yes" } else { "" },
      window.corrections(curves, row).map(correction => correction.text()).join("; "),
    ])
  }

  writer.take_text()
}
