// The times that a delivery covers, which --from and --before give.
import time
import ./instant { Instant }
import ./record { RecordKey }

// An end that's none is open.
pub data Range { from: Instant? = none, before: Instant? = none }

// Each message names just the options that are at fault.
pub table BadRange | message: LogLine {
  from             | "--from has to be an RFC 3339 time or a date, such as 2027-01-01"
  before           | "--before has to be an RFC 3339 time or a date, such as 2027-01-01"
  both             | "--from and --before each have to be an RFC 3339 time or a date, such as 2027-01-01"
  backward         | "--from has to be earlier than --before"
}

pub fn Range.parse(from: Text?, before: Text?) -> Range {
  range = Range {
    from: if from is some(text) { Instant.parse(text) } else { none },
    before: if before is some(text) { Instant.parse(text) } else { none },
  }

  match (from is not none and range.from is none, before is not none and range.before is none) {
    (true, true) => fail BadRange.both
    (true, false) => fail BadRange.from
    (false, true) => fail BadRange.before
    (false, false) => {}
  }

  if range.from is some(start) and range.before is some(end) and start >= end {
    fail BadRange.backward
  }

  range
}

pub fn Range.has(self, key: RecordKey) -> Bool {
  claim result == @covers(key)

  if @from is some(start) and key.instant() < start { return false }
  not @is_over_by(key)
}

// Whether the range has an end, and the key is at or after it.
pub fn Range.is_over_by(self, key: RecordKey) -> Bool {
  @before is some(end) and key.instant() >= end
}

// Whether the range has an end, and it's later than this time.
pub fn Range.ends_after(self, when: time.Timestamp) -> Bool {
  @before is some(end) and Instant { time: when } < end
}

// The rule for `has`, which doesn't rest on how an Instant is made or ordered.
pub spec fn Range.covers(self, key: RecordKey) -> Bool {
  (if @from is some(start) { not is_earlier(key, start) })
    and (if @before is some(end) { is_earlier(key, end) })
}

spec fn is_earlier(key: RecordKey, bound: Instant) -> Bool {
  key.time < bound.time or (key.time == bound.time and key.leap_nanos < bound.leap_nanos)
}
