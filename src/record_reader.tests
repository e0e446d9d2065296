import system { FakeDisk }
import ./samples { sample_file, sample_key, sample_line, sample_records }

with Fs, Disk, FileInfo, FileControl = FakeDisk.new()

fn read_all(contents: [u8], size: Size) -> List<Record> {
  io.make_folders("my folder")
  io.save("my folder/late.ndjson", contents)
  file = io.open("my folder/late.ndjson")
  var reader = RecordReader.new(file, size), records = List<Record>()
  while reader.next() is some(record) { records.push(record) }
  records
}

test "a reader gives the checkpointed records, and nothing after them" {
  checkpointed = sample_file(each([], [3, 1, 2]))
  contents = checkpointed + each("", sample_file([4]), `{"ti`)
  expect lines.as_lines(read_all(contents, checkpointed.size)) == checkpointed
}

test "a line is kept byte for byte, however long it is" {
  line = " " + sample_line(1) + " ".repeat(each(0, 4000, 4096, 70_000, 300_000)) + each("", "\r")
  contents = line + "\n" + sample_file([2])
  expect read_all(contents, contents.size)
    == [Record { key: sample_key(1), line }] + sample_records([2])
}

test "a line that isn't a whole record is named" {
  not_utf8 = concat([`{"time":"2027-01-01T00:00:00Z","id":"`, [u8(255)], "\"}\n"])
  wrong = each(concat(["\n"]), concat(["\{}\n"]), concat([sample_line(3)]), not_utf8)
  contents = concat([sample_file([1, 2]), wrong])
  expect read_all(contents, contents.size) fails WrongLine(e)
    and "{e}" == "my folder/late.ndjson line 3 isn't a whole record"
}

test "a line is named if the checkpoint covers only part of it, or if it isn't there" {
  contents = sample_file([1, 2])
  expect read_all(contents, contents.size - 1) fails WrongLine { number: 2, .. }
  expect read_all(contents, contents.size + 1) fails WrongLine { number: 3, .. }
}
