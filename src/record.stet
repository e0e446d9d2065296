// An audit record, and the key that puts records in order.
import json { Json }
import time
import ./instant { Instant }

// Keys are ordered by time, and then by the bytes of the id.
pub data RecordKey is Json {
  time: time.Timestamp,
  leap_nanos: Int = 0,  // as in an Instant
  id: Text,

  // Half a surrogate pair is U+FFFD in `id`. So an id that has one is here too, as JSON, which
  // tells it from the others that read the same.
  escaped_id: Text = "",
}

pub RecordKey is Ordered

pub fn RecordKey.instant(self) -> Instant { Instant { time: @time, leap_nanos: @leap_nanos } }

// `line` is the whole record, as JSON on one line.
pub data Record { key: RecordKey, line: Text }

// Whether the record can be found again once it's in a file: it's one line, which gives its key.
// The proofs take this as a condition. That it's true of every record in a page is only tested.
pub spec fn Record.reads_back(self) -> Bool { not @line.bytes.has('\n') and key_of(@line) == @key }

// `RecordKey.of_line`, for a proof's lists, which may be longer than any that code can hold.
pub spec fn key_of(line: [u8]) -> RecordKey? {
  if line.size <= 1 << 48 { RecordKey.of_line(line) } else { none }
}

pub spec fn has_key(records: [Record], key: RecordKey) -> Bool {
  any each in records { each.key == key }
}

// Apart from its key, a record is only passed on. So it may repeat a name, or nest to any depth.
pub fn parse_json(source: [u8]) -> json.Doc {
  json.parse_with(source, json.Options { allow_duplicates: true, keep_deeper_raw: true })
}

pub fn Record.from_json(node: json.Node) -> Record {
  Record { key: RecordKey.from_json(node), line: node.json() }
}

// Returns the key of a line that an export wrote, or none if it isn't a record.
pub fn RecordKey.of_line(line: [u8]) -> RecordKey? {
  RecordKey.from_json(parse_json(line).root()) catch _ { none }
}

fn RecordKey.from_json(node: json.Node) -> RecordKey {
  when = read_time(node.at("time"))
  escaped_id = node.at("id").json()
  RecordKey {
    time: when.time,
    leap_nanos: when.leap_nanos,
    id: node.at("id").text(),
    escaped_id: if json.has_lone_surrogate(escaped_id) { escaped_id } else { "" },
  }
}

fn read_time(node: json.Node) -> Instant {
  // Decoding comes first, since its failure says what's wrong with a time.
  Instant.of(node.decode<time.Timestamp>(), node.text())
    else fail node.error("is before the year 0")
}
