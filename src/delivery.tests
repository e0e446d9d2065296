import sha256
import system { FakeDisk }
import time
import ./archive { Archive }
import ./receipt { Warning }
import ./sample_folder { SampleFolder }
import ./samples { sample_file, sample_key, sample_line, sample_records }
import ./service { Page }

with Fs, Disk, FileInfo, FileControl = FakeDisk.new()

fn folder_files() -> List<List<u8>> { io.list_names("data").map(name => io.read("data/{name}")) }

// Returns the message, once it has made sure that the refusal changed nothing.
fn refusal(range: Range) -> Text {
  had = folder_files()
  _ = deliver("data", range, "out") catch e {
    expect folder_files() == had and io.list_names(".") == ["data"]
    return "{e}"
  }

  "it was delivered"
}

// Three samples share each second.
type Number = Int where 0 <= it < 24
type Second = Int where 0 <= it <= 9

fn range_of(from: Second?, before: Second?) -> Range {
  Range {
    from: from.map(second => sample_key(3 * second).instant()),
    before: before.map(second => sample_key(3 * second).instant()),
  }
}

test "whatever pages an export got, a delivery matches a simple model" (
  pages: List<List<Number>>,
  from: Second?,
  before: Second?,
) {
  var all = Set<Int>()
  {
    var archive = Archive.open("data", "")
    for page in pages + [[12]] {
      numbers = page.map(number => Int(number))
      archive.add_page(Page { records: sample_records(numbers), next_cursor: none })
      all.extend(numbers)
    }
  }

  had = folder_files()
  receipt = deliver("data", range_of(from, before), "out")
  wanted = all.keys().sorted().filter(number => (from else 0) <= number / 3 < (before else 99))
  late = io.read_text("data/late.ndjson")
  expect io.read_text("out") == sample_file(wanted) and folder_files() == had

  // Each page was a scan, and the last had only 12.
  var warnings = List<Warning>()
  if all.any(number => number > 12) { warnings.push(:short) }
  if before is some(end) {
    if all.all(number => number / 3 < end) {
      warnings.push(:no_later_record)
    } else if Clock.now() < sample_key(3 * end).time.moment() {
      warnings.push(:scan_ended_early)
    }
  }

  expect receipt == Receipt {
    tally: Tally {
      delivered: wanted.size,
      late: wanted.count(number => late.contains(sample_line(number))),
      outside: all.size - wanted.size,
    },
    sha256: sha256.sha256(sample_file(wanted)),
    warnings,
  }
}

type FewNumbers = List<Number> where it.size <= 6

test "any lines are delivered in order, or else a wrong one is named" (
  drawn_output: FewNumbers,
  drawn_late: FewNumbers,
  before: Second?,
) {
  var output = drawn_output.map(number => Int(number))
  if each(true, false) { output.sort() }
  late = drawn_late.map(number => Int(number)) + [24]
  SampleFolder {
    output: sample_file(output),
    late: sample_file(late),
    last_line: output.last().map(number => sample_line(number)),
    has_unsaved_ends: true,
  }.write("data")

  var wrong = List<Text>()
  for at in 1..output.size {
    if output[at] <= output[at - 1] { wrong.push("data/records.ndjson line {at + 1} ") }
  }

  for at, number in late {
    if (output + late[..at]).has(number) { wrong.push("data/late.ndjson line {at + 1} ") }
  }

  if wrong.is_empty() {
    _ = deliver("data", range_of(none, before), "out")
    wanted = (output + late).sorted().filter(number => number / 3 < (before else 99))
    expect io.read_text("out") == sample_file(wanted)
  } else {
    message = refusal(range_of(none, before))
    expect wrong.any(place => message.starts_with(place))
  }
}

fn four_records() -> SampleFolder {
  SampleFolder {
    output: sample_file([3, 4]),
    late: sample_file([2, 1]),
    last_line: sample_line(4),
    has_unsaved_ends: true,
  }
}

test "a line that isn't a record is named, even outside the range" {
  wrong = each("\n", "not a record\n", `{"id":"a"}` + "\n")
  range = range_of(none, 0)
  folder = SampleFolder { ..four_records(), last_line: sample_line(5) }
  SampleFolder { ..folder, output: sample_file([1]) + wrong + sample_file([5]), late: "" }.write(
    "data"
  )
  expect refusal(range) == "data/records.ndjson line 2 isn't a whole record"

  SampleFolder { ..folder, output: sample_file([5]), late: sample_file([2, 1]) + wrong }.write(
    "data"
  )
  expect refusal(range) == "data/late.ndjson line 3 isn't a whole record"
}

test "a file that's shorter than its checkpoint says is refused" {
  name = each("records.ndjson", "late.ndjson")
  four_records().write("data")
  io.open_to_write("data/{name}").resize(each(0, 10, sample_file([3]).size))
  expect refusal(Range {}).contains("{name} line")
}

test "an output file that doesn't end with the checkpoint's key is refused" {
  (output, last_line) = each<(Text, Text?)>(
    (sample_file([3, 4]), sample_line(3)),
    (sample_file([3, 4]), sample_line(5)),
    (sample_file([3, 4]), none),
    ("", sample_line(5)),
  )
  SampleFolder { ..four_records(), output, late: sample_file([5]), last_line }.write("data")
  expect refusal(Range {}).contains("doesn't match the checkpoint")
}

test "a full disk leaves nothing behind" {
  four_records().write("data")
  Fs.free_bytes = each(0, 100)
  expect refusal(Range {}).contains("the disk is full")
}

test "a scan that ended at --before covers the range, and one a nanosecond earlier doesn't" {
  {
    var archive = Archive.open("data", "")
    Clock.now.answer_next(time.Timestamp.parse("2027-01-07T12:00:00Z").moment())
    archive.add_page(Page { records: sample_records([1]), next_cursor: none })
  }

  (before, warning_count) = each(
    ("2027-01-07T12:00:00Z", 0),
    ("2027-01-07T14:00:00+02:00", 0),
    ("2027-01-07T11:59:59.999999999Z", 0),
    ("2027-01-07T12:00:00.000000001Z", 1),
  )
  expect deliver("data", Range.parse(none, before), "out").lines().size == 2 + warning_count
}
