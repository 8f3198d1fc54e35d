// A time as the operator wrote it. Messages show it by the same clock, since a passenger can't be
// expected to convert from UTC.
import zone

pub data Stamp { at: Moment, utc_offset: zone.OffsetSeconds = 0 }

// Reads a time such as 2027-01-09T05:30+01:00. One with no offset is refused, and not guessed at.
pub fn Stamp.parse(text: Str) -> Stamp? {
  parsed = try zone.parse_iso8601(text)
  Stamp { at: try parsed.moment(), utc_offset: try zone.OffsetSeconds.of(try parsed.offset) }
}

pub fn Stamp.local(self) -> Text {
  zone.format("%Y-%m-%d %H:%M", @at + Duration.from_seconds(@utc_offset))
}

test "a time is shown by the clock that it was written in" {
  paris = Stamp.parse("2027-01-09T00:30+01:00") else panic("that's a time")
  expect paris.local() == "2027-01-09 00:30"
  expect Stamp.parse("2027-01-08T23:30:00Z")?.at == paris.at
  expect Stamp.parse("2027-01-09T00:30") is none
}
