// A time as records are ordered by it: to the nanosecond, and with leap seconds in their place.
import time

// A Timestamp can't be in a leap second. So in one, `time` is the last nanosecond before it, and
// `leap_nanos` is how much later the instant is.
pub data Instant { time: time.Timestamp, leap_nanos: Int = 0 }

pub Instant is Ordered

// The instant that was parsed from this RFC 3339 text, or none for a leap second before the year 0.
pub fn Instant.of(parsed: time.Timestamp, text: Str) -> Instant? {
  if not text.contains(":60") { return Instant { time: parsed } }  // Only the seconds can be 60.

  // The parser has taken it for the next second.
  (next_second, nanos) = parsed.to_parts()
  before = try time.Timestamp.from_stand_in((next_second - 1, 999_999_999))
  Instant { time: before, leap_nanos: nanos + 1 }
}

// Reads a time that a record may have, or a date, which means midnight UTC.
pub fn Instant.parse(text: Str) -> Instant? {
  if time.Date.parse(text) is some(date) {
    return Instant { time: time.Timestamp.of(date.start_of_day()) }
  }

  parsed = time.Timestamp.parse(text) catch _ { return none }
  Instant.of(parsed, text)
}
