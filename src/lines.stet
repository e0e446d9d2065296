// The format of the output file and the late file, which have a record on each line.
import ./record { Record, RecordKey, key_of }

// What a file holds once these records have been written to it.
pub spec fn file_of(records: [Record]) -> [u8] {
  records.flat_map(each => each.line.bytes + ['\n'])
}

pub fn as_lines(records: [Record]) -> Text {
  claim result.bytes == file_of(records)

  records.map(each => "{each.line}\n").join("")
}

// Where the line of the record at this index begins.
pub spec fn start_of(records: [Record], index: Int) -> Int {
  file_of(records[..index.clamp(0, records.size)]).size
}

// Whether these bytes are one whole line, with its newline.
pub spec fn is_line(contents: [u8], start: Int, end: Int) -> Bool {
  0 <= start < end <= contents.size
    and (start == 0 or contents[start - 1] == '\n')
    and contents[end - 1] == '\n'
    and every at in start..end - 1 { contents[at] != '\n' }
}

pub spec fn is_line_with(contents: [u8], start: Int, end: Int, key: RecordKey) -> Bool {
  is_line(contents, start, end) and key_of(contents[start..end - 1]) == key
}

pub spec fn all_read_back(records: [Record]) -> Bool {
  every each in records { each.reads_back() }
}

// A file is the lines of all but its last record, and then that one's.
proof fn last_line(records: [Record]) {
  require records.size > 0
  claim file_of(records)
    == file_of(records[..records.size - 1]) + records[records.size - 1].line.bytes + ['\n']
}

proof fn ends_with_newline(records: [Record]) {
  claim if records.size > 0 { file_of(records).last() == '\n' } else { file_of(records).size == 0 }

  if records.size > 0 { last_line(records) }
}

// Each record's line comes after those of the records before it.
pub proof fn starts_increase(records: [Record], i: Int, j: Int) {
  require 0 <= i < j <= records.size
  claim start_of(records, i) < start_of(records, j)
  decreases j

  last_line(records[..j])
  prove records[..j][..j - 1] == records[..j - 1]
  if i < j - 1 { starts_increase(records, i, j - 1) }
}

// However a line was found in the file, it's one of the records that were written there.
pub proof fn line_is_record(records: [Record], start: Int, end: Int, key: RecordKey) {
  require all_read_back(records), is_line_with(file_of(records), start, end, key)
  claim any i in 0..records.size {
    records[i].key == key and start_of(records, i) == start and start_of(records, i + 1) == end
  }

  decreases records.size

  last = records.size - 1
  earlier = records[..last]
  last_line(records)
  ends_with_newline(earlier)
  if end <= file_of(earlier).size {
    prove file_of(earlier)[start..end - 1] == file_of(records)[start..end - 1]
    line_is_record(earlier, start, end, key)
    prove every i in 0..=last { start_of(earlier, i) == start_of(records, i) } by {
      prove earlier[..i] == records[..i]
    }
  } else {
    prove records[last].reads_back()
    prove start == file_of(earlier).size
    prove end == file_of(records).size
    prove file_of(records)[start..end - 1] == records[last].line.bytes
    prove records[last].key == key
      and start_of(records, last) == start
      and start_of(records, last + 1) == end
  }
}
