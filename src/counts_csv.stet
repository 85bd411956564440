// Writes the corrected counts in the form of the input, with each row's corrections beside them.
import csv
import ./curves { Curves }

pub fn write(curves: Curves) -> Text {
  var writer = csv.Writer.for_programs(',', line_ending: :lf)
  writer.write_row(["time", "gate", "booth", "bay", "empty", "corrections"])
  for point in curves.points {
    writer.write_row([
      point.reading.time_as_written,
      "{point.counts.gate}",
      "{point.counts.booth}",
      "{point.counts.bay}",
      if point.reading.is_empty { "yes" } else { "" },
      point.corrections.map(correction => correction.text()).join("; "),
    ])
  }

  writer.take_text()
}
