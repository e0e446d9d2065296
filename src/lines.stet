// The format of the output file and the late file, which have a record on each line.
import ./record { Record }

// What a file holds once these records have been written to it.
pub spec fn file_of(records: [Record]) -> [u8] {
  records.flat_map(each => each.line.bytes + ['\n'])
}

pub fn as_lines(records: [Record]) -> Text {
  claim result.bytes == file_of(records)

  records.map(each => "{each.line}\n").join("")
}
