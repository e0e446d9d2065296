import system { FakeDisk }
import ./record { RecordKey }
import ./samples { sample_file, sample_key, sample_records }

with Fs, Disk, FileInfo, FileControl = FakeDisk.new()

fn page_of(numbers: [Int], next_cursor: Text?) -> Page {
  Page { records: sample_records(numbers), next_cursor }
}

// Opens the folder, adds the pages and closes it, as one run does.
fn add_pages(pages: [Page]) -> Checkpoint {
  var archive = Archive.open("out")
  for page in pages { archive.add_page(page) }
  archive.checkpoint
}

fn output_text() -> Text { io.read_text("out/records.ndjson") }

test "a later run carries on from the checkpoint" {
  _ = add_pages([page_of([1, 2, 3], "a")])
  expect add_pages([]).scan.next_cursor == "a"

  checkpoint = add_pages([page_of([2, 3], "b"), page_of([], "c"), page_of([3, 4], none)])
  expect output_text() == sample_file([1, 2, 3, 4])
  expect checkpoint.last_key == sample_key(4)
  expect checkpoint.scan.counts.summary() == "kept 4, dropped 3"
}

test "the counts start again with each scan" {
  checkpoint = add_pages([page_of([1, 2], none), page_of([1, 2, 3], none)])
  expect checkpoint.scan.counts.summary() == "kept 1, dropped 2"
}

test "what a crash left after the checkpoint is cut off" {
  _ = add_pages([page_of([1], "a")])
  io.open_to_write("out/records.ndjson").add(sample_file([2, 3]) + `{"time":"20`)
  _ = add_pages([page_of([2], none)])
  expect output_text() == sample_file([1, 2])
}

test "after a power cut at any point, the checkpoint's key is in the file" {
  Disk.power_loss_after = each(0..30)
  _ = add_pages([page_of([1, 2], "a"), page_of([2, 3, 4], none)]) catch _ { Checkpoint.empty() }
  Disk.restart(each(0..10))

  if load_checkpoint("out")?.last_key is some(key) {
    expect io.read("out/records.ndjson").split('\n').any(line => RecordKey.of_line(line) == key)
  }

  _ = add_pages([page_of([1, 2, 3, 4], none)])
  expect output_text() == sample_file([1, 2, 3, 4])
}

test "an output file that doesn't match the checkpoint is refused, and left alone" {
  _ = add_pages([page_of([1, 2], "a")])
  contents = each("", sample_file([1]), sample_file([1, 2]).replace("r2", "r9") + "more")
  io.save("out/records.ndjson", contents)
  expect add_pages([]) fails error.Error(e) and "{e}".contains("doesn't match the checkpoint")
  expect output_text() == contents
}

test "records aren't cut because the checkpoint is missing or damaged" {
  _ = add_pages([page_of([1, 2], "a")])
  damage: Str? = each(none, "", "\{}")
  path = checkpoint_path("out")
  if damage is some(text) { io.save(path, text) } else { io.remove(path) }
  expect add_pages([]) fails error.Error(e) and "{e}".contains("checkpoint")
  expect output_text() == sample_file([1, 2])
}

test "only one run has the folder at a time" {
  _first = Archive.open("out")
  expect add_pages([]) fails error.Error(e) and "{e}".contains("another export is using")
}
