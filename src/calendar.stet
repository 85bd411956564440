// Dates and times of day. A time is in seconds since the start of 1970 on the report's clock, which
// never changes its offset, so every day is as long as the next.
import time

pub const seconds_per_day = 86_400

pub data Date { days_since_1970: Int }

pub fn date_of(at: Int) -> Date { Date { days_since_1970: at.floor_div(seconds_per_day) } }

// The time at which this date begins.
pub fn Date.midnight(self) -> Int { @days_since_1970 * seconds_per_day }

// As in "2027-01-08".
pub fn Date.text(self) -> Text { "{time.date(Moment.from_seconds(@midnight()))}" }

// As in "06:30", or "06:30:15" if there are seconds.
pub fn time_of_day(at: Int) -> Text {
  of_day = time.time_of_day(Moment.from_seconds(at))
  seconds = if of_day.second == 0 { "" } else { ":{of_day.second.zero_pad(2)}" }
  "{of_day.hour.zero_pad(2)}:{of_day.minute.zero_pad(2)}{seconds}"
}

expect [-1, 0, 86_399, 86_400].map(at => date_of(at).text())
  == ["1969-12-31", "1970-01-01", "1970-01-01", "1970-01-02"]

expect date_of(-1).midnight() == -86_400
expect [-1, 23_400].map(at => time_of_day(at)) == ["23:59:59", "06:30"]
