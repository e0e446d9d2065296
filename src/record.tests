fn key_at(time: Str, id: Str) -> RecordKey {
  line = json.object().put("time", Text(time)).put("id", Text(id)).finish()
  RecordKey.of_line(line) else panic("the test's time is valid")
}

fn read_record(source: Str) -> Record { Record.from_json(parse_json(source).root()) }

test "keys are in order of time, and then of id" {
  expect key_at("2027-01-01T00:00:00Z", "z") < key_at("2027-01-01T00:00:00.000000001Z", "a")
  expect key_at("2027-01-01T00:00:00Z", "10") < key_at("2027-01-01T00:00:00Z", "9")
  expect key_at("1969-12-31T23:59:59.5Z", "a") < key_at("9999-12-31T23:59:59Z", "a")
}

test "times are compared as instants, however they're spelled" {
  expect key_at("2027-01-01T02:00:00.000+02:00", "a") == key_at("2027-01-01T00:00:00Z", "a")
  expect key_at("2027-01-01T01:00:00+02:00", "a") < key_at("2027-01-01T00:00:00Z", "a")
}

// The seconds around the leap second that ended 2016, in order, each in two time zones.
const seconds: List<(Text, Text)> = [
  ("2016-12-31T23:59:58", "2017-01-01T05:29:58"),
  ("2016-12-31T23:59:59", "2017-01-01T05:29:59"),
  ("2016-12-31T23:59:60", "2017-01-01T05:29:60"),
  ("2017-01-01T00:00:00", "2017-01-01T05:30:00"),
  ("2017-01-01T00:00:01", "2017-01-01T05:30:01"),
]

type Nanos = Int where 0 <= it < 1_000_000_000

test "any times give keys in their own order, whatever the ids" (drawn: Nanos) {
  var keys = List<RecordKey>()
  for (utc, local) in seconds {
    for nanos in Set.of([0, Int(drawn), 999_999_999]).keys().sorted() {
      for id in ["a", "b"] {
        key = key_at("{utc}.{nanos.zero_pad(9)}Z", id)
        expect key == key_at("{local}.{nanos.zero_pad(9)}+05:30", id)
        expect keys.all(earlier => earlier < key)
        keys.push(key)
      }
    }
  }
}

// A JSON string is a list of UTF-16 units, and each can be spelled in more than one way.
table Piece      | spelling: Str | units: Str {
  letter         | `a`           | "0061"
  escaped_letter | `\u0061`      | "0061"
  backslash      | `\\`          | "005c"
  high_half      | `\ud83d`      | "d83d"
  capital_high   | `\uD83D`      | "d83d"
  other_high     | `\ud83e`      | "d83e"
  low_half       | `\ude00`      | "de00"
  emoji          | `😀`          | "d83dde00"
  replacement    | `\ufffd`      | "fffd"
}

fn key_with_id(id: [Piece]) -> RecordKey {
  spelled = id.map(piece => piece.spelling).join("")
  read_record(`{"time":"2027-01-01T00:00:00Z","id":"` + spelled + `"}`).key
}

fn units_of(id: [Piece]) -> Text { id.map(piece => piece.units).join("") }

// If two ids shared a key, a record would be lost. If one id had two, it would be written twice.
test "two ids give one key only if they're the same, however they're spelled" (
  start: List<Piece>,
  end: List<Piece>,
) {
  ids = Piece.all.map(piece => start + [piece] + end) + [start + [:high_half, :low_half] + end]
  keyed = ids.map(id => (key_with_id(id), units_of(id)))
  for (key, units) in keyed {
    expect keyed.all(other => (other.0 == key) == (other.1 == units))
  }
}

test "a record is put on one line, with nothing lost" {
  source = "\{\n  "
    + `"id": "a", "time": "2027-01-01T02:00:00+02:00", "note": "one\ntwo",`
    + "\n"
    + `"n": 12345678901234567890.10, "n": null}`
  expect read_record(source).line
    == `{"id":"a","time":"2027-01-01T02:00:00+02:00","note":"one\ntwo",`
      + `"n":12345678901234567890.10,"n":null}`
}

test "a deeply nested record is put on one line too" {
  start = `{"id":"a","time":"2027-01-01T00:00:00Z","deep":`
  record = read_record(start + "[\n".repeat(500) + "]".repeat(500) + "}")
  expect record.line == start + "[".repeat(500) + "]".repeat(500) + "}"
}

test "a record's line gives its key back" (id: Text, detail: json.Sample) {
  source = json.object().put("time", "2027-01-01T00:00:00Z").put("id", id)
  record = read_record(source.put("detail", detail.tree()).finish())
  expect record.key.id == id and not record.line.has('\n')
  expect RecordKey.of_line(record.line) == record.key
}

test "a record needs a time and an id" {
  source = each(
    `{"id":"a"}`,
    `{"time":"2027-01-01T00:00:00Z"}`,
    `{"time":"yesterday","id":"a"}`,
    `{"time":"0000-01-01T00:59:60+01:00","id":"a"}`,  // a leap second just before the year 0
    `{"time":"2027-01-01T00:00:00Z","id":7}`,
    `null`,
  )
  expect read_record(source) fails json.Error { .. }
  expect RecordKey.of_line(source) is none
}
