import file_details
import system { FakeDisk }
import ./archive { Archive }
import ./samples { sample_key, sample_records }
import ./service { Page }

with Fs, Disk, FileInfo, FileControl = FakeDisk.new()

fn export_page(numbers: [Int], next_cursor: Text?) {
  var archive = Archive.open("out", "fingerprint")
  archive.add_page(Page { records: sample_records(numbers), next_cursor })
}

fn is_refused_with(words: Str) -> Bool {
  _ = Finished.open("out") catch e { return "{e}".contains(words) }
  false
}

test "a folder only opens between scans" {
  for _ in ["a scan", "a rescan"] {
    export_page([1, 2], "a")
    expect is_refused_with("unfinished") and is_refused_with("run the export again")
    export_page([3], none)
    expect Finished.open("out").checkpoint.last_key == sample_key(3)
  }
}

test "a folder with no records is refused, whether or not its scan got a page" {
  _ = Archive.open("out", "fingerprint")
  expect is_refused_with("no records")
  export_page([], none)
  expect is_refused_with("no records")
}

test "a missing folder is refused, and isn't created" {
  expect is_refused_with("no such file") and not io.exists("out")
}

test "a folder is refused if one of its files is missing, or is itself a folder" {
  export_page([1], none)
  name = each("records.ndjson", "late.ndjson", "checkpoint.json")
  io.remove("out/{name}")
  expect is_refused_with(name.cut('.').0) and not io.exists("out/{name}")

  io.make_folders("out/{name}")
  expect is_refused_with(name)
}

test "a damaged checkpoint is refused" {
  export_page([1], none)
  io.save("out/checkpoint.json", each("", "\{}"))
  expect is_refused_with("damaged")
}

test "a reader keeps an export out, but not another reader" {
  export_page([1], none)
  _first = Finished.open("out")
  _second = Finished.open("out")
  expect export_page([2], none) fails error.Error(e) and "{e}".contains("a delivery")
}

test "an export keeps a reader out" {
  export_page([1], none)
  _export = Archive.open("out", "fingerprint")
  expect is_refused_with("an export is using")
}

test "a read-only folder can be opened for reading" {
  export_page([1], none)
  for name in io.list_names("out") { file_details.chmod("out/{name}", 0o400) }
  file_details.chmod("out", 0o500)
  expect Finished.open("out").checkpoint.last_key == sample_key(1)
}
