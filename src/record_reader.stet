// Reads the checkpointed part of the output file or the late file, a record at a time.
import io
import system
import ./lines { all_read_back, file_of, start_of }
import ./record { Record, RecordKey }

// `count` is how many records have been read, so it's also the number of the latest one's line.
pub type RecordReader { pub readonly input: io.Reader, pub readonly count: Int = 0 }

// Lines are numbered from 1.
pub data WrongLine { file: Text, number: Int, fault: LogLine }

pub WrongLine is Shown {
  fn text(self) -> LogLine { "{system.unquoted_line(@file)} line {@number} {@fault}" }
}

// Reads the file's first `size` bytes.
pub fn RecordReader.new(file: io.File, size: Size) -> RecordReader {
  RecordReader { input: file.reader(max_bytes: size) }
}

// Returns none at the end. A record's line is just as it is in the file, without its newline.
pub fn RecordReader.next(edit self) -> Record? {
  claim @input.name == old @input.name and @input.end == old @input.end
  claim if succeeds {
    @count == old @count + if result is none { 0 } else { 1 }
  }

  claim every found: List<u8> {
    every written: List<Record> {
      if succeeds
          and begins_with(@input.name, found, @input.end, written)
          and (old self).is_in_step(written) {
        @is_in_step(written) and result == written.get(old @count)
      }
    }
  }

  // When a line isn't all in the buffer, twice as much is asked for, so a long one takes few
  // passes.
  var searched = 0
  while @input.fill(2 * searched + 1) > searched {
    invariant @input.name == old @input.name and @input.end == old @input.end
    invariant @input.position() == (old self).input.position() and @count == old @count
    invariant searched >= 0

    (line, rest) = @input.buffered().cut('\n')
    searched = line.size
    if rest is none { continue }

    key = RecordKey.of_line(line) else fail @not_a_record()
    record = Record { key, line: line.utf8() else fail @not_a_record() }
    prove every found: List<u8> {
      every written: List<Record> {
        if begins_with(@input.name, found, @input.end, written) and @is_in_step(written) {
          @count < written.size
            and written[@count] == record
            and start_of(written, @count + 1) == @input.position() + line.size + 1
        }
      }
    } by {
      lines.next_line(written, @count, line)
    }

    @input.skip(searched + 1)
    @count += 1
    return record
  }

  if @input.position() != @input.end { fail @not_a_record() }
  none
}

fn RecordReader.not_a_record(self) -> WrongLine {
  WrongLine { file: @input.name, number: @count + 1, fault: "isn't a whole record" }
}

// Whether the named file holds `found`, whose first `size` bytes are these records.
pub spec fn begins_with(name: Str, found: [u8], size: Size, written: [Record]) -> Bool {
  io.holds(name, found)
    and file_of(written).is_prefix_of(found)
    and size == file_of(written).size
    and all_read_back(written)
}

// Whether it's at the start of the line that follows the first `count` of these records.
pub spec fn RecordReader.is_in_step(self, written: [Record]) -> Bool {
  0 <= @count <= written.size and @input.position() == start_of(written, @count)
}
