// Merges a finished export's two files into one, for a range of times.
import codec
import io
import ./archive { mismatch }
import ./finished { Finished }
import ./new_file { NewFile }
import ./range { Range }
import ./record { Record, RecordKey }
import ./record_reader { RecordReader, WrongLine }

// The late records are among the delivered ones.
pub data Tally { delivered: Int = 0, late: Int = 0, outside: Int = 0 }

pub data Receipt { tally: Tally, sha256: [u8; 32], has_shifted: Bool, may_not_be_over: Bool }

// It's offered each of the folder's records, in order, and writes those that are in the range.
type Selection { range: Range, file: NewFile, tally: Tally = Tally {}, last_key: RecordKey? = none }

data LateLine { record: Record, number: Int }

// Writes the folder's records that are in the range to a new file at `target`.
pub fn deliver(folder: Path, range: Range, target: Path) -> Receipt {
  finished = Finished.open(folder)
  var selection = Selection { range, file: NewFile.create(target) }
  sha256 = {
    merge_files(finished, edit selection)
    selection.file.publish()
  } catch e {
    selection.file.discard()
    fail e
  }

  has_ended = selection.last_key is some(highest) and range.is_over_by(highest)
  Receipt {
    tally: selection.tally,
    sha256,
    has_shifted: finished.checkpoint.scan.has_shifted,
    may_not_be_over: range.before is not none and not has_ended,
  }
}

// The late records are held in memory, and the output file is read once, a line at a time.
fn merge_files(finished: Finished, edit selection: Selection) {
  late = sorted_lines(finished.late, finished.checkpoint.late_size)
  var output = RecordReader.new(finished.output, finished.checkpoint.records_size)
  var late_count = 0, last_key: RecordKey? = none
  loop {
    next = output.next()

    // In a tie the late line goes second, so it's the one that's blamed.
    while late.get(late_count) is some(line) and goes_first(line.record, next) {
      if not selection.offer(line.record, is_late: true) {
        fault: LogLine = "has a key that's in records.ndjson or on an earlier line"
        fail WrongLine { file: finished.late.name, number: line.number, fault }
      }

      late_count += 1
    }

    record = next else break
    if not selection.offer(record, is_late: false) {
      fault: LogLine = "has a key that isn't above the one before it"
      fail WrongLine { file: finished.output.name, number: output.count, fault }
    }

    last_key = record.key
  }

  if last_key != finished.checkpoint.last_key { fail mismatch(finished.output) }
}

fn goes_first(record: Record, other: Record?) -> Bool {
  if other is some(rival) { record.key < rival.key } else { true }
}

// Lines with the same key stay in the file's order.
fn sorted_lines(file: io.File, size: Size) -> List<LateLine> {
  var reader = RecordReader.new(file, size), lines = List<LateLine>()
  while reader.next() is some(record) { lines.push(LateLine { record, number: reader.count }) }
  lines.sort_with((a, b) => a.record.key < b.record.key)
  lines
}

// Returns false, and does nothing, unless the key is above all that came before.
fn Selection.offer(edit self, record: Record, is_late: Bool) -> Bool {
  if @last_key is some(last) and record.key <= last { return false }
  @last_key = record.key

  if @range.has(record.key) {
    @file.add_line(record.line)
    @tally.delivered += 1
    if is_late { @tally.late += 1 }
  } else {
    @tally.outside += 1
  }

  true
}

pub fn Receipt.lines(self) -> List<Text> {
  var lines: List<Text> = [
    "delivered {@tally.delivered}, late {@tally.late}, outside {@tally.outside}",
    "sha256 {codec.hex(@sha256)}",
  ]

  if @has_shifted {
    lines.push("warning: pages shifted in the last scan, so records may be missing")
  }

  if @may_not_be_over {
    lines.push("warning: no record is at or after --before, so the range may not be over")
  }

  lines
}
