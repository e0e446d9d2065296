// Records for tests. A sample is known by its number, and a higher number has a higher key.
import json
import time
import ./record { Record, RecordKey }

// Three numbers in a row share a time, so that ids often decide the order.
fn sample_time(number: Int) -> time.Timestamp {
  time.Timestamp.of(Moment.from_seconds(1_800_000_000 + number / 3))
}

pub fn sample_key(number: Int) -> RecordKey {
  RecordKey { time: sample_time(number), id: "r{number % 3}" }
}

// The lines have different lengths.
pub fn sample_line(number: Int) -> Text {
  key = sample_key(number)
  note = "é".repeat(number * 7 % 11)
  json.object().put("time", key.time).put("id", key.id).put("n", number).put("note", note).finish()
}

pub fn sample_records(numbers: [Int]) -> List<Record> {
  numbers.map(number => Record { key: sample_key(number), line: sample_line(number) })
}

// The body that the service sends for a page.
pub fn sample_page(numbers: [Int], next_cursor: Text?) -> Text {
  lines = numbers.map(number => sample_line(number))
  cursor = if next_cursor is some(text) { json.quote(text) } else { "null" }
  json.object().raw_list("records", lines).raw("next_cursor", cursor).finish()
}

// What a file holds once these records have been written to it.
pub fn sample_file(numbers: [Int]) -> Text {
  numbers.map(number => sample_line(number) + "\n").join("")
}
