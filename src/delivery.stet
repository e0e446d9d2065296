// Merges a finished export's two files into one, for a range of times.
import error
import io
import ./finished { Finished }
import ./folders { sync_folder }
import ./layout { Found, is_own_file, mismatch }
import ./lines { file_of }
import ./merge { is_increasing }
import ./model { Files }
import ./new_file { NewFile }
import ./range { Range }
import ./receipt { Receipt, Tally, warnings_for }
import ./record { Record, RecordKey }
import ./record_reader { RecordReader, WrongLine, begins_with }

// It's offered each of the folder's records, in order, and writes those that are in the range.
type Selection {
  range: Range,
  file: NewFile,
  tally: Tally = Tally {},
  last_key: RecordKey? = none,
  chosen: ProofOnly<List<Record>> = proof_only([]),
}

data LateLine { record: Record, number: Int }

// Writes the folder's records that are in the range to a new file at `target`. With `may_replace`,
// it takes the place of a regular file that's there, unless that's one of the folder's.
pub fn deliver(folder: Path, range: Range, target: Path, may_replace: Bool = false) -> Receipt {
  // It only reads and locks the folder, and all that it writes is one new file at `target`.
  claim never uses files except [
    files.read,
    Finished.open,
    NewFile.create,
    NewFile.add_line,
    NewFile.publish,
    NewFile.discard,
  ]
  claim before NewFile.create(path) { path == target and Finished.open returned _ }
  claim NewFile.create.calls.size <= 1
  claim before NewFile.add_line { NewFile.publish never called }

  // It may only replace a file if it's asked to, and has found that the file isn't the folder's.
  claim before NewFile.create(_, is_allowed) {
    if is_allowed { may_replace and is_own_file(folder, target) returned false }
  }

  // The file that's published has each checkpointed record in the range, once and in order, and
  // nothing else. The files needn't be sound for that.
  claim before NewFile.publish(file) {
    any Finished.open(opened) returned finished {
      opened == folder and every found: Found {
        every files: Files {
          if finished.holds(found, files) { is_delivery_of(file.contents(), files, range) }
        }
      }
    }
  }

  // The receipt is for that file, and no failure to put it on the disk is passed over.
  claim if succeeds { io.File.sync never failed and sync_folder never failed }
  claim if succeeds {
    last NewFile.publish returned digest and result.sha256 == digest
  }

  claim every found: Found {
    every files: Files {
      every Finished.open(_) returned finished {
        if succeeds and finished.holds(found, files) { result.tally.counts(files, range) }
      }
    }
  }

  // It only lacks a warning if the last scan reached the folder's newest record, and isn't known to
  // have ended before the range did.
  claim if succeeds and result.is_clean() {
    any Finished.open(opened) returned finished {
      opened == folder
        and finished.checkpoint.has_reached_newest()
        and if finished.checkpoint.scan.ended_at is some(ended) and range.before is some(end) {
          end.time <= ended
        }
    }
  }

  finished = Finished.open(folder)
  if may_replace and is_own_file(folder, target) {
    fail error.other("{target} already exists as one of the export's own files")
  }

  var selection = Selection { range, file: NewFile.create(target, may_replace) }
  sha256 = {
    merge_files(finished, edit selection)
    selection.file.publish()
  } catch e {
    selection.file.discard()
    fail e
  }

  warnings = warnings_for(finished.checkpoint, range, selection.last_key)
  Receipt { tally: selection.tally, sha256, warnings }
}

// The late records are held in memory, and the output file is read once, a line at a time.
fn merge_files(finished: Finished, edit selection: Selection) {
  proved require selection.is_sound()
    and selection.chosen.is_empty()
    and selection.tally == Tally {}
  claim every found: Found {
    every files: Files {
      if succeeds and finished.holds(found, files) {
        is_delivery_of(selection.file.contents(), files, old selection.range)
          and selection.tally.counts(files, old selection.range)
      }
    }
  }

  late = sorted_lines(finished.late, finished.checkpoint.late_size)
  var output = RecordReader.new(finished.output, finished.checkpoint.records_size)
  var late_count = 0, last_key: RecordKey? = none
  loop {
    invariant output.input.name == finished.output.name
      and output.input.end == finished.checkpoint.records_size
    invariant 0 <= late_count <= late.size and selection.range == old selection.range
    invariant selection.is_sound()
    invariant every found: Found {
      every files: Files {
        if finished.holds(found, files) {
          output.is_in_step(files.output) and selection.has_taken(Files {
            output: files.output[..output.count],
            late: records_of(late)[..late_count],
          })
        }
      }
    }

    spec output_count = output.count
    next = output.next()

    // In a tie the late line goes second, so it's the one that's blamed.
    while late.get(late_count) is some(line) and goes_first(line.record, next) {
      invariant 0 <= late_count <= late.size and selection.range == old selection.range
      invariant selection.is_sound()
      invariant every found: Found {
        every files: Files {
          if finished.holds(found, files) {
            selection.has_taken(Files {
              output: files.output[..output_count],
              late: records_of(late)[..late_count],
            })
          }
        }
      }

      if not selection.offer(line.record, is_late: true) {
        fault: LogLine = "has a key that's in records.ndjson or on an earlier line"
        fail WrongLine { file: finished.late.name, number: line.number, fault }
      }

      late_count += 1
    }

    record = next else break
    if not selection.offer(record, is_late: false) {
      fault: LogLine = "has a key that isn't above the one before it"
      fail WrongLine { file: finished.output.name, number: output.count, fault }
    }

    last_key = record.key
  }

  if last_key != finished.checkpoint.last_key { fail mismatch(finished.output) }
  prove every found: Found {
    every files: Files {
      if finished.holds(found, files) {
        is_delivery_of(selection.file.contents(), files, selection.range)
          and selection.tally.counts(files, selection.range)
      }
    }
  } by {
    gives_delivery(selection, files, records_of(late))
  }
}

fn goes_first(record: Record, other: Record?) -> Bool {
  if other is some(rival) { record.key < rival.key } else { true }
}

// Lines with the same key stay in the file's order.
fn sorted_lines(file: io.File, size: Size) -> List<LateLine> {
  claim every found: List<u8> {
    every written: List<Record> {
      if succeeds and begins_with(file.name, found, size, written) {
        is_permutation(records_of(result), written)
      }
    }
  }

  var reader = RecordReader.new(file, size), lines = List<LateLine>()
  while reader.next() is some(record) {
    invariant reader.input.name == file.name and reader.input.end == size
    invariant every found: List<u8> {
      every written: List<Record> {
        if begins_with(file.name, found, size, written) {
          reader.is_in_step(written) and records_of(lines) == written[..reader.count]
        }
      }
    }

    lines.push(LateLine { record, number: reader.count })
  }

  lines.sort_with((a, b) => a.record.key < b.record.key)
  lines
}

// Returns false, and does nothing, unless the key is above all that came before.
fn Selection.offer(edit self, record: Record, is_late: Bool) -> Bool {
  claim @range == old @range
  claim if succeeds and (old self).is_sound() { @is_sound() }
  claim every was: Files {
    if succeeds and result and (old self).has_taken(was) {
      @has_taken(
        if is_late {
          Files { ..was, late: was.late + [record] }
        } else {
          Files { ..was, output: was.output + [record] }
        }
      )
    }
  }

  if @last_key is some(last) and record.key <= last { return false }
  @last_key = record.key

  if @range.has(record.key) {
    @file.add_line(record.line)
    @chosen = proof_only(@chosen + [record])
    @tally.delivered += 1
    if is_late { @tally.late += 1 }
  } else {
    @tally.outside += 1
  }

  true
}

// ## Terms for the claims

// A claim can only range over lists of any length if they're in a spec type.
spec data Delivered { records: [Record] }

// Whether these bytes are the lines of the files' records that are in the range, once and in order.
spec fn is_delivery_of(contents: [u8], files: Files, range: Range) -> Bool {
  any delivered: Delivered { delivered.is_right(contents, files, range) }
}

spec fn Delivered.is_right(self, contents: [u8], files: Files, range: Range) -> Bool {
  contents == file_of(@records) and is_increasing(@records) and are_those_in(@records, files, range)
}

// Whether these are the files' records that are in the range, and no others.
spec fn are_those_in(records: [Record], files: Files, range: Range) -> Bool {
  every each: Record {
    records.has(each)
      == ((files.output.has(each) or files.late.has(each)) and range.covers(each.key))
  }
}

// Whether the file has the chosen records, which are in order, and the next one will follow them.
spec fn Selection.is_sound(self) -> Bool {
  @file.contents() == file_of(@chosen)
    and is_increasing(@chosen)
    and if @chosen.last() is some(newest) { @last_key is some(last) and newest.key <= last }
}

// Whether it has been offered just these records.
spec fn Selection.has_taken(self, files: Files) -> Bool {
  are_those_in(@chosen, files, @range) and @tally.counts(files, @range)
}

spec fn records_of(lines: [LateLine]) -> [Record] { lines.map(line => line.record) }

// It makes no difference that the late records were sorted before they were offered.
proof fn gives_delivery(selection: Selection, files: Files, sorted: [Record]) {
  require selection.is_sound(), is_permutation(sorted, files.late)
  require selection.has_taken(Files { ..files, late: sorted })
  claim is_delivery_of(selection.file.contents(), files, selection.range)
  claim selection.tally.counts(files, selection.range)

  prove Delivered { records: selection.chosen }.is_right(
    selection.file.contents(),
    files,
    selection.range,
  )
}
