// Times in UTC, and how the protocol writes them.
import time

const last_hour = 70_389_527  // at the end of the year 9999

// Both count from the start of 1970.
pub type Hour = Int where 0 <= it <= last_hour
pub type Minute = u32 where it <= last_hour * 60

// Hours since a run was issued.
pub type Lead = Int where 0 <= it <= 9_999

// Reads a time such as 2027-01-07T06Z.
pub fn parse(text: Str) -> Hour? {
  moment = try time.parse("{try text.strip_suffix("Z")}:00:00Z")
  Hour.of(moment.seconds().floor_div(3600))
}

// Reads a time such as 2027-01-07T06:30Z, or a whole hour.
pub fn parse_minute(text: Str) -> Minute? {
  if parse(text) is some(hour) { return Minute(hour * 60) }
  moment = try time.parse("{try text.strip_suffix("Z")}:00Z")
  Minute.of(moment.seconds().floor_div(60))
}

pub fn format(hour: Hour) -> Text {
  timestamp = time.format(Moment.from_seconds(hour * 3600))
  "{timestamp.cut(':').0}Z"
}

expect parse("1970-01-02T01Z") == 25
expect parse("9999-12-31T23Z") == 70_389_527

expect parse(each("1969-12-31T23Z", "2027-02-29T00Z", "2027-01-07T24Z", "2027-01-07T06", "Z"))
  is none

test "an hour reads back as it was written" (hour: Hour) { expect parse(format(hour)) == hour }
