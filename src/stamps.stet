// Reads the times in a log.
import time

// Seconds since the start of 1970. A time with no date falls on that first day.
pub type Time = Int where -62_167_219_200 <= it <= 253_402_300_799

pub type Style = time_only | dated | zoned(time.Offset)

pub data Stamp { time: Time, style: Style }

// Reads "06:30", "2027-01-08 06:30" or "2027-01-08T06:30:00+02:00". Fractions of a second are
// dropped.
pub fn parse(text: Str) -> Stamp? {
  if time.TimeOfDay.parse(text) is some(of_day) {
    return Stamp { time: try Time.of(of_day.ms_since_midnight() / 1000), style: :time_only }
  }

  if parse_dated(text) is some(moment) {
    return Stamp { time: try Time.of(moment.seconds()), style: :dated }
  }

  (timestamp, offset) = time.Timestamp.parse_zoned(text) catch _ { return none }
  Stamp { time: try Time.of(timestamp.moment().seconds()), style: :zoned(offset) }
}

fn parse_dated(text: Str) -> Moment? {
  (date, rest) = text.cut(if text.has('T') { 'T' } else { ' ' })
  day = try time.Date.parse(date)
  day.at(try time.TimeOfDay.parse(try rest))
}

// Returns the time as the clock of a log in this style shows it, so that a change of UTC offset
// leaves no gap or overlap. Returns none if the stamp is written in another style.
pub fn Stamp.on_clock(self, style: Style) -> Time? {
  match (@style, style) {
    (:zoned(_), :zoned(offset)) => Time.of(@time + offset * 60)
    (:time_only, :time_only) | (:dated, :dated) => @time
    else => none
  }
}

expect parse("06:30") == Stamp { time: 23_400, style: :time_only }
expect parse("1970-01-02 00:00:05") == Stamp { time: 86_405, style: :dated }
expect parse("1970-01-02T00:01") == Stamp { time: 86_460, style: :dated }
expect parse("1970-01-01T03:00:00+02:00") == Stamp { time: 3600, style: :zoned(120) }
expect parse(each("", "25:00", "2027-02-30 06:00", "2027-01-08", "noon")) is none
