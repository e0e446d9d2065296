// The format of the output file and the late file, which have a record on each line.
import ./record { Record, RecordKey, key_of }

// What a file holds once these records have been written to it.
pub spec fn file_of(records: [Record]) -> [u8] {
  records.flat_map(each => each.line.bytes + ['\n'])
}

pub fn as_lines(records: [Record]) -> Text {
  claim result.bytes == file_of(records)

  records.map(each => "{each.line}\n").join("")
}

// Where the line of the record at this index begins.
pub spec fn start_of(records: [Record], index: Int) -> Int {
  file_of(records[..index.clamp(0, records.size)]).size
}

// Whether these bytes are one whole line, with its newline.
pub spec fn is_line(contents: [u8], start: Int, end: Int) -> Bool {
  0 <= start < end <= contents.size
    and (start == 0 or contents[start - 1] == '\n')
    and contents[end - 1] == '\n'
    and every at in start..end - 1 { contents[at] != '\n' }
}

pub spec fn is_line_with(contents: [u8], start: Int, end: Int, key: RecordKey) -> Bool {
  is_line(contents, start, end) and key_of(contents[start..end - 1]) == key
}

pub spec fn all_read_back(records: [Record]) -> Bool {
  every each in records { each.reads_back() }
}

// So a limit on a file's size is also one on its number of records.
pub proof fn each_takes_a_byte(records: [Record]) {
  about file_of
  claim file_of(records).size >= records.size

  decreases records.size

  if records.size > 0 { each_takes_a_byte(records[..records.size - 1]) }
}

// However a line was found in the file, it's one of the records that were written there.
pub proof fn line_is_record(records: [Record], start: Int, end: Int, key: RecordKey) {
  require all_read_back(records), is_line_with(file_of(records), start, end, key)
  claim any i in 0..records.size {
    records[i].key == key and start_of(records, i) == start and start_of(records, i + 1) == end
  }

  decreases records.size

  earlier = records[..records.size - 1]
  if end <= file_of(earlier).size { line_is_record(earlier, start, end, key) }
}

// Reading on from the start of a record's line to the next newline gives that record.
pub proof fn next_line(records: [Record], index: Int, line: [u8]) {
  require all_read_back(records), 0 <= index <= records.size, not line.has('\n')
  require appears_at(file_of(records), line + ['\n'], start_of(records, index))
  claim index < records.size
    and records[index].line.bytes == line
    and start_of(records, index + 1) == start_of(records, index) + line.size + 1

  own = records[index].line.bytes
  prove file_of(records[..index + 1]) == file_of(records[..index]) + own + ['\n']
  prove file_of(records) == file_of(records[..index + 1]) + file_of(records[index + 1..])
}
