// Builds logs for other tests.
import ./readings { Log }

pub const header = "time,gate,booth,bay,empty"

// Returns a CSV with a reading every ten minutes. Each row is "gate,booth,bay,empty".
pub fn csv_of(rows: [Text]) -> Text {
  var text = "{header}\n"
  for index, row in rows {
    moment = Moment.from_seconds(1_799_388_000 + index * 600)  // From 2027-01-08 06:00.
    text.add("{"{moment}"[..16]},{row}\n")
  }

  text
}

pub fn log_of(rows: [Text]) -> Log {
  readings.parse(csv_of(rows)) catch problem { panic("{problem.message()}") }
}
