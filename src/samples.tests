// Records for tests. A sample is known by its number, and a higher number has a higher key. Use one
// of those unless the test needs a certain time or spelling, which an Entry has.
import json
import time
import ./record { Record, RecordKey }

// Three numbers in a row share a time, so that ids often decide the order.
fn sample_time(number: Int) -> time.Timestamp {
  time.Timestamp.of(Moment.from_seconds(1_800_000_000 + number / 3))
}

pub fn sample_key(number: Int) -> RecordKey {
  RecordKey { time: sample_time(number), id: "r{number % 3}" }
}

// The lines have different lengths.
pub fn sample_line(number: Int) -> Text {
  key = sample_key(number)
  note = "é".repeat(number * 7 % 11)
  json.object().put("time", key.time).put("id", key.id).put("n", number).put("note", note).finish()
}

pub fn sample_records(numbers: [Int]) -> List<Record> {
  numbers.map(number => Record { key: sample_key(number), line: sample_line(number) })
}

// The body that the service sends for a page.
pub fn sample_page(numbers: [Int], next_cursor: Text?) -> Text {
  lines = numbers.map(number => sample_line(number))
  cursor = if next_cursor is some(text) { json.quote(text) } else { "null" }
  json.object().raw_list("records", lines).raw("next_cursor", cursor).finish()
}

// What a file holds once these records have been written to it.
pub fn sample_file(numbers: [Int]) -> Text {
  numbers.map(number => sample_line(number) + "\n").join("")
}

// Records whose exact time or spelling matters, in order of key. The tests' hashes are of these
// very bytes.
pub table Entry | line: Str {
  jan_2026      | `{"time":"2026-01-10T08:00:00Z","id":"jan"}`
  feb_2026      | `{"time":"2026-02-10T08:00:00Z","id":"feb"}`
  mar_2026      | `{"time":"2026-03-10T08:00:00Z","id":"mar"}`
  apr_2026      | `{"time":"2026-04-10T08:00:00Z","id":"apr"}`
  may_2026      | `{"time":"2026-05-10T08:00:00Z","id":"may"}`
  dec_2026      | `{"time":"2026-12-30T08:00:00Z","id":"dec","action":"sign-in"}`
  before_leap   | `{"time":"2026-12-31T23:59:59.5Z","id":"old","action":"sign-in"}`
  leap          | `{"time":"2026-12-31T23:59:60.5Z","id":"leap","action":"sign-in"}`
  new_year      | `{"time":"2026-12-31T19:00:00-05:00","id":"new-year","action":"sign-in"}`
  jan_2027      | `{"time":"2027-01-05T09:00:00Z","id":"jan","action":"sign-in"}`
  capital_b     | `{"time":"2027-02-01T12:00:00.000Z","id":"B","action":"sign-in"}`
  a             | `{"time":"2027-02-01T14:00:00+02:00","id":"a","action":"sign-in"}`
  b             | `{"time":"2027-02-01T12:00:00Z","id":"b","action":"sign-in"}`
  accented      | `{"id":"é","amount":1.50,"time":"2027-02-01T06:30:00-05:30"}`
  feb_2027      | `{"time":"2027-02-10T10:00:00+01:00","id":"feb","action":"sign-in"}`
  mar_2027      | `{"time":"2027-03-20T11:00:00Z","id":"mar","action":"sign-in"}`
  march_end     | `{"time":"2027-04-01T01:59:59.999999999+02:00","id":"last","action":"sign-in"}`
  april_start   | `{"time":"2027-04-01T00:00:00Z","id":"april","action":"sign-in"}`
  apr_2027      | `{"time":"2027-04-02T12:00:00Z","id":"apr","action":"sign-in"}`
  may_2027      | `{"time":"2027-05-01T00:00:00Z","id":"may","action":"sign-in"}`
  jun_2027      | `{"time":"2027-06-01T00:00:00Z","id":"unsaved","action":"sign-in"}`
  far_ahead     | `{"time":"2099-01-01T00:00:00Z","id":"odd"}`
}

// As `sample_file`, for entries.
pub fn entry_file(entries: [Entry]) -> Text { entries.map(entry => "{entry.line}\n").join("") }
