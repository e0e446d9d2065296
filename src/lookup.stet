// Finds keys in the output file. Its lines are in order of key, so it's searched where it is, and
// an export of any length needs no index in memory. Each function looks at just the first `size`
// bytes, which are the part that the checkpoint covers.
import io
import ./lines { all_read_back, file_of, is_line, is_line_with, start_of }
import ./merge { is_increasing }
import ./record { Record, RecordKey, has_key }

const chunk_size = 512

// The line that holds the byte at `offset` isn't a whole record.
pub data DamagedLine { file: Text, offset: Int }

pub DamagedLine is Shown {
  fn text(self) -> LogLine { "{@file} is damaged near byte {@offset}" }
}

// `end` is just past the line's newline.
data Line { start: Int, end: Int, key: RecordKey }

// Whether every read of the file has agreed with `contents`. The limit of 256 TB is the longest
// list that a claim can range over.
pub spec fn reads_as(file: io.File, contents: [u8]) -> Bool {
  io.holds(file.name, contents) and contents.size <= 1 << 48
}

// Whether the file is these records, in order of key.
pub spec fn has_sorted(file: io.File, size: Size, written: [Record]) -> Bool {
  reads_as(file, file_of(written))
    and size == file_of(written).size
    and all_read_back(written)
    and is_increasing(written)
}

pub fn last_key(file: io.File, size: Size) -> RecordKey? {
  if size == 0 { none } else { line_around(file, size, size - 1).key }
}

// Returns the records whose keys aren't in the file.
pub fn missing(file: io.File, size: Size, records: [Record]) -> List<Record> {
  claim never uses files except [io.File.read_exact]
  claim every written: List<Record> {
    if succeeds and has_sorted(file, size, written) {
      result == records.filter(wanted => not has_key(written, wanted.key))
    }
  }

  var seen = Set<RecordKey>()
  search(file, size, 0, size, records.map(wanted => wanted.key), edit seen)
  prove every written: List<Record> {
    if has_sorted(file, size, written) {
      every wanted in records {
        is_between(written, wanted.key, 0, size)
          and seen.has(wanted.key) == has_key(written, wanted.key)
      }
    }
  }

  records.filter(wanted => not seen.has(wanted.key))
}

// A binary search between two offsets, which adds the key of each line that it reads to `seen`. It
// looks for all the keys together, so that no line is read twice, however long it is.
fn search(
  file: io.File,
  size: Size,
  low: Int,
  high: Int,
  wanted: [RecordKey],
  edit seen: Set<RecordKey>,
) {
  proved require 0 <= low and high <= size
  claim every key: RecordKey {
    if (old seen).has(key) { seen.has(key) }
  }

  // It only sees keys that are in the file, and it sees each wanted one that's between the offsets.
  claim every written: List<Record> {
    if succeeds and has_sorted(file, size, written) {
      every key: RecordKey {
        if seen.has(key) { (old seen).has(key) or has_key(written, key) }
      }
    }
  }

  claim every written: List<Record> {
    if succeeds and has_sorted(file, size, written) {
      every key in wanted {
        if has_key(written, key) and is_between(written, key, low, high) { seen.has(key) }
      }
    }
  }

  if wanted.is_empty() or low >= high { return }

  line = line_around(file, size, low + (high - low) / 2)
  prove every written: List<Record> {
    every key: RecordKey {
      if has_sorted(file, size, written) { splits(written, line, key) }
    }
  } by {
    line_splits(written, line, key)
  }

  _ = seen.add(line.key)
  search(file, size, low, line.start, wanted.filter(key => key < line.key), edit seen)
  search(file, size, line.end, high, wanted.filter(key => key > line.key), edit seen)
}

fn line_around(file: io.File, size: Size, offset: Int) -> Line {
  proved require 0 <= offset < size
  claim every contents: List<u8> {
    if succeeds and io.holds(file.name, contents) {
      is_line_with(contents, result.start, result.end, result.key)
        and result.start <= offset < result.end <= size
    }
  }

  start = line_start(file, offset)
  text = read_line(file, size, start) else fail DamagedLine { file: file.name, offset }
  key = RecordKey.of_line(text) else fail DamagedLine { file: file.name, offset }
  Line { start, end: start + text.size + 1, key }
}

// Returns the line without its newline, or none if it has none.
fn read_line(file: io.File, size: Size, start: Int) -> List<u8>? {
  proved require start >= 0
  claim every contents: List<u8> {
    if succeeds and result is some(line) and io.holds(file.name, contents) {
      end = start + line.size
      end < size
        and end < contents.size
        and line == contents[start..end]
        and contents[end] == '\n'
        and not line.has('\n')
    }
  }

  var text = List<u8>()
  for at in start..size by chunk_size {
    invariant not text.has('\n') and (at >= size or text.size == at - start)
    invariant every contents: List<u8> {
      if io.holds(file.name, contents) and start < at < size {
        at <= contents.size and text == contents[start..at]
      }
    }

    chunk = read_range(file, at, min(at + chunk_size, size))
    (before, after) = chunk.cut('\n')
    text.extend(before)
    if after is not none { return text }
  }

  none
}

fn line_start(file: io.File, offset: Int) -> Int {
  proved require offset >= 0
  claim if succeeds { 0 <= result <= offset }
  claim every contents: List<u8> {
    if succeeds and io.holds(file.name, contents) {
      offset <= contents.size
        and (result == 0 or contents[result - 1] == '\n')
        and every at in result..offset { contents[at] != '\n' }
    }
  }

  var end = offset
  while end > 0 {
    invariant every contents: List<u8> {
      if io.holds(file.name, contents) and end < offset {
        offset <= contents.size and every at in end..offset { contents[at] != '\n' }
      }
    }

    start = max(end - chunk_size, 0)
    if read_range(file, start, end).find_last('\n') is some(newline) { return start + newline + 1 }
    end = start
  }

  0
}

fn read_range(file: io.File, start: Int, end: Int) -> List<u8> {
  proved require 0 <= start < end
  claim if succeeds { result.size == end - start }
  claim every contents: List<u8> {
    if succeeds and io.holds(file.name, contents) {
      end <= contents.size and result == contents[start..end]
    }
  }

  file.read_exact(start, end - start) else fail file.error(:changed)
}

// ## Why the search is right

// Whether any record with this key has its line between the two offsets.
spec fn is_between(written: [Record], key: RecordKey, low: Int, high: Int) -> Bool {
  every i in 0..written.size {
    if written[i].key == key { low <= start_of(written, i) < high }
  }
}

// Whether the line's key is in the file, and comparing with it tells which side `key` is on.
spec fn splits(written: [Record], line: Line, key: RecordKey) -> Bool {
  has_key(written, line.key) and every i in 0..written.size {
    if written[i].key == key {
      (key <= line.key or start_of(written, i) >= line.end)
        and (key >= line.key or start_of(written, i) < line.start)
    }
  }
}

proof fn line_splits(written: [Record], line: Line, key: RecordKey) {
  require all_read_back(written),
    is_increasing(written),
    is_line_with(file_of(written), line.start, line.end, line.key)
  claim splits(written, line, key)

  lines.line_is_record(written, line.start, line.end, line.key)
  prove every i in 0..written.size {
    every j in i + 1..written.size { written[i].key < written[j].key }
  }
}
