// Finds keys in the output file. Its lines are in order of key, so it's searched where it is, and
// an export of any length needs no index in memory. Each function looks at just the first `size`
// bytes, which are the part that the checkpoint covers.
import io
import ./record { Record, RecordKey }

const chunk_size = 512

// The line that holds the byte at `offset` isn't a whole record.
pub data DamagedLine { file: Text, offset: Int }

pub DamagedLine is Shown {
  fn text(self) -> LogLine { "{@file} is damaged near byte {@offset}" }
}

// `end` is just past the line's newline.
data Line { start: Int, end: Int, key: RecordKey }

pub fn last_key(file: io.File, size: Size) -> RecordKey? {
  if size == 0 { none } else { line_around(file, size, size - 1).key }
}

// Returns the records whose keys aren't in the file.
pub fn missing(file: io.File, size: Size, records: [Record]) -> List<Record> {
  var absent = List<Record>(), guess = 0
  for wanted in records {
    // Repeats come in runs, so the next one is usually on the next line.
    match find(file, size, wanted.key, guess) {
      some(line) => guess = line.end
      none => absent.push(wanted)
    }
  }

  absent
}

// A binary search, which looks first at the offset `guess`.
fn find(file: io.File, size: Size, key: RecordKey, guess: Int) -> Line? {
  var low = 0, high: Int = size, probe = if guess < size { guess } else { size / 2 }
  while low < high {
    line = line_around(file, size, probe)
    if line.key == key { return line }
    if line.key < key { low = line.end } else { high = line.start }
    probe = low + (high - low) / 2
  }

  none
}

fn line_around(file: io.File, size: Size, offset: Int) -> Line {
  start = line_start(file, offset)
  text = read_line(file, size, start) else fail DamagedLine { file: file.name, offset }
  key = RecordKey.of_line(text) else fail DamagedLine { file: file.name, offset }
  Line { start, end: start + text.size + 1, key }
}

// Returns the line without its newline, or none if it has none.
fn read_line(file: io.File, size: Size, start: Int) -> List<u8>? {
  var text = List<u8>()
  for at in start..size by chunk_size {
    chunk = read_range(file, at, min(at + chunk_size, size))
    (before, after) = chunk.cut('\n')
    text.extend(before)
    if after is not none { return text }
  }

  none
}

fn line_start(file: io.File, offset: Int) -> Int {
  var end = offset
  while end > 0 {
    start = max(end - chunk_size, 0)
    if read_range(file, start, end).find_last('\n') is some(newline) { return start + newline + 1 }
    end = start
  }

  0
}

fn read_range(file: io.File, start: Int, end: Int) -> List<u8> {
  file.read_exact(start, end - start) else fail file.error(:changed)
}
