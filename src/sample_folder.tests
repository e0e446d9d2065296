// An export's folder that's written by hand, so that it can be one which no export would leave.
import io
import json
import ./samples { Entry, entry_file }

// The checkpoint covers `output` and `late`, and has the keys of `last_line` and `furthest_line`.
pub data SampleFolder {
  output: Text,
  late: Text,
  last_line: Text?,
  furthest_line: Text? = none,
  next_cursor: Text? = none,
  has_shifted: Bool = false,
  ended_at: Text? = none,          // An earlier version didn't save this.
  has_unsaved_ends: Bool = false,  // whether each file goes on past what the checkpoint covers
}

// A folder whose scan has finished, and got as far as the last of `output`.
pub fn folder_of(output: [Entry], late: [Entry] = []) -> SampleFolder {
  last_line = output.last().map(entry => Text(entry.line))
  SampleFolder {
    output: entry_file(output),
    late: entry_file(late),
    last_line,
    furthest_line: last_line,
  }
}

pub fn SampleFolder.write(self, path: Path) {
  (unsaved_record, torn_line): (Text, Text) = if @has_unsaved_ends {
    (entry_file([:jun_2027]), `{"time":"2027-03-01T00:00:00Z","id":"to`)
  } else {
    ("", "")
  }

  io.make_folders(path)
  io.save("{path}/records.ndjson", @output + unsaved_record)
  io.save("{path}/late.ndjson", @late + torn_line)
  io.save("{path}/checkpoint.json", @checkpoint_json())
}

// The names are spelled out, so that a test fails if the program stops reading the saved format.
fn SampleFolder.checkpoint_json(self) -> Text {
  scan = object_of([
    ("next_cursor", @next_cursor.map(cursor => json.quote(cursor))),
    ("furthest_key", @furthest_line.map(line => key_json(line))),
    ("has_shifted", "{@has_shifted}"),
    ("counts", `{"kept":0,"dropped":10,"late":2}`),
    ("ended_at", @ended_at.map(when => json.quote(when))),
  ])

  object_of([
    ("source", `"fingerprint"`),
    ("last_key", @last_line.map(line => key_json(line))),
    ("records_size", "{@output.size}"),
    ("late_size", "{@late.size}"),
    ("scan", scan),
  ])
}

fn key_json(line: Str) -> Text {
  record = json.parse(line) catch _ { panic("a sample's line is JSON") }
  object_of([
    ("time", record.at("time").json()),
    ("leap_nanos", "0"),
    ("id", record.at("id").json()),
    ("escaped_id", `""`),
  ])
}

// Each value is JSON already, and a field that has none is left out.
fn object_of(fields: [(Str, Text?)]) -> Text {
  "\{" + fields.filter_map(((name, value)) => "\"{name}\":{try value}").join(",") + "}"
}
