import file_details
import system { FakeDisk }
import ./lines { as_lines }
import ./samples { sample_file, sample_key, sample_records }

with Fs, Disk, FileInfo, FileControl = FakeDisk.new()

const source = "fingerprint"

fn page_of(numbers: [Int], next_cursor: Text?) -> Page {
  Page { records: sample_records(numbers), next_cursor }
}

// Opens the folder, adds the pages and closes it, as one run does.
fn add_pages(pages: [Page]) -> Checkpoint {
  var archive = Archive.open("out", source)
  for page in pages { archive.add_page(page) }
  archive.checkpoint
}

fn output_text() -> Text { io.read_text("out/records.ndjson") }

fn late_text() -> Text { io.read_text("out/late.ndjson") }

test "a later run carries on from the checkpoint" {
  _ = add_pages([page_of([1, 2, 3], "a")])
  expect add_pages([]).scan.next_cursor == "a"

  checkpoint = add_pages([page_of([2, 3], "b"), page_of([], "c"), page_of([3, 4], none)])
  expect output_text() == sample_file([1, 2, 3, 4])
  expect checkpoint.last_key == sample_key(4)
  expect checkpoint.scan.counts.summary() == "kept 4, dropped 3, late 0"
}

test "a folder that an earlier version left is taken up where it stopped" {
  io.make_private_folders("out")
  io.save("out/records.ndjson", sample_file([2, 4, 5]))
  io.save("out/late.ndjson", sample_file([1]))
  key = `{"time":"2027-01-15T08:00:01Z","id":"r1"}`
  io.save(
    "out/checkpoint.json",
    """
      \{"source":"fingerprint","last_key":{key},
      "records_size":{sample_file([2, 4]).size},"late_size":{sample_file([1]).size},
      "scan":\{"next_cursor":"b","furthest_key":{key},"has_shifted":true,
      "counts":\{"kept":2,"dropped":1,"late":1}}}
      """,
  )

  expect add_pages([page_of([1, 6], none)]).scan.counts == Counts { kept: 3, dropped: 2, late: 1 }
  expect output_text() == sample_file([2, 4, 6]) and late_text() == sample_file([1])
}

test "a shift is remembered until its scan is over, even across runs" {
  expect not add_pages([page_of([1, 2], "a"), page_of([], "b")]).scan.has_shifted
  expect add_pages([page_of([2, 3], "c")]).scan.has_shifted
  expect add_pages([page_of([4], none)]).scan.has_shifted

  // A rescan's repeats aren't a shift, unless its own pages overlap.
  expect not add_pages([page_of([1, 2], "a"), page_of([3], "b")]).scan.has_shifted
  expect add_pages([page_of([3, 4], none)]).scan.has_shifted
}

test "the counts start again with each scan" {
  checkpoint = add_pages([page_of([1, 2], none), page_of([1, 2, 3], none)])
  expect checkpoint.scan.counts.summary() == "kept 1, dropped 2, late 0"
}

test "an earlier key that isn't in the file is late, but only once" {
  checkpoint = add_pages([page_of([2, 4, 6], "a"), page_of([3, 3, 4, 5, 7, 7], "b")])
  expect checkpoint.scan.counts == Counts { kept: 4, dropped: 5, late: 2 }

  expect add_pages([page_of([1, 2, 3], none)]).scan.counts
    == Counts { kept: 4, dropped: 8, late: 3 }
  expect output_text() == sample_file([2, 4, 6, 7]) and late_text() == sample_file([3, 5, 1])
}

test "a late record of any length is remembered by the next run" {
  padding = " ".repeat(each(0, 4000, 4096, 70_000, 300_000))
  long = sample_records([1, 2, 3]).map(each => Record { ..each, line: each.line + padding })
  _ = add_pages([page_of([4], "a"), Page { records: long, next_cursor: "b" }])

  expect add_pages([page_of([0, 1, 2, 3], none)]).scan.counts.late == 4
  expect late_text() == as_lines(long) + sample_file([0])
}

type Number = Int where 0 <= it < 16
data DrawnPage { numbers: List<Number>, restarts_first: Bool }

test "any pages, with any restarts, match a simple model" (pages: List<DrawnPage>) {
  var runs: List<List<Page>> = [[]], kept = List<Int>(), late = List<Int>(), total = 0
  for page in pages {
    numbers = page.numbers.map(number => Int(number))
    if page.restarts_first { runs.push([]) }
    runs[runs.size - 1].push(page_of(numbers, "more"))

    total += numbers.size
    for number in numbers.sorted() {
      if kept.has(number) or late.has(number) { continue }
      if kept.all(other => other < number) { kept.push(number) } else { late.push(number) }
    }
  }

  for run in runs { _ = add_pages(run) }
  expect output_text() == sample_file(kept) and late_text() == sample_file(late)
  expect add_pages([]).scan.counts
    == Counts { kept: kept.size, dropped: total - kept.size, late: late.size }
}

test "what a crash left after the checkpoint is cut off" {
  _ = add_pages([page_of([1], "a")])
  io.open_to_write("out/records.ndjson").add(sample_file([2, 3]) + `{"time":"20`)
  io.open_to_write("out/late.ndjson").add(sample_file([0]) + `{"ti`)
  _ = add_pages([page_of([0, 2], none)])
  expect late_text() == sample_file([0])
  expect output_text() == sample_file([1, 2])
}

test "what was cut off stays off after a power cut, even if nothing is added in its place" {
  _ = add_pages([page_of([2], "a"), page_of([1], "b")])
  for name in ["records", "late"] {
    file = io.open_to_write("out/{name}.ndjson")
    file.add(sample_file([3]) + `{"time":"20`)
    file.sync()
  }

  _ = add_pages([page_of([], none)])
  Disk.restart(each(0..10))
  expect output_text() == sample_file([2]) and late_text() == sample_file([1])
}

test "after a power cut at any point, the checkpoint's key is in the file" {
  Disk.power_loss_after = each(0..32)
  _ = add_pages([page_of([1, 2], "a"), page_of([2, 3, 4], none)]) catch _ {
    Checkpoint.empty(source)
  }

  Disk.restart(each(0..10))

  if load_checkpoint("out")?.last_key is some(key) {
    expect io.read("out/records.ndjson").split('\n').any(line => RecordKey.of_line(line) == key)
  }

  _ = add_pages([page_of([1, 2, 3, 4], none)])
  expect output_text() == sample_file([1, 2, 3, 4])
}

test "an output file that doesn't match the checkpoint is refused, and left alone" {
  _ = add_pages([page_of([1, 2], "a")])
  contents = each("", sample_file([1]), sample_file([1, 2]).replace("r2", "r9") + "more")
  io.save("out/records.ndjson", contents)
  expect add_pages([]) fails error.Error(e) and "{e}".contains("doesn't match the checkpoint")
  expect output_text() == contents
}

test "a late file that doesn't match the checkpoint is refused, and left alone" {
  _ = add_pages([page_of([3], "a"), page_of([1, 2], "b")])
  whole = late_text()
  contents = each("", sample_file([1]), Text(whole.trim_end()), "x" + whole, " " + whole)
  io.save("out/late.ndjson", contents)
  expect add_pages([]) fails error.Error(e) and "{e}".contains(`late.ndjson" doesn't match`)
  expect late_text() == contents
}

test "records aren't cut because the checkpoint is missing or damaged" {
  _ = add_pages([page_of([1, 2], "a")])
  damage: Str? = each(none, "", "\{}")
  path = checkpoint_path("out")
  if damage is some(text) { io.save(path, text) } else { io.remove(path) }
  expect add_pages([]) fails error.Error(e) and "{e}".contains("checkpoint")
  expect output_text() == sample_file([1, 2])
}

test "another service's late records aren't cut, even if its checkpoint has no last key" {
  saved = add_pages([page_of([2], "a"), page_of([1], "b")])
  save_checkpoint("out", Checkpoint { ..saved, last_key: none, records_size: 0 })
  expect Archive.open("out", "elsewhere") fails error.Error(e) and "{e}".contains("another service")
  expect late_text() == sample_file([1]) and output_text() == sample_file([2])
}

test "a rescan whose folder is moved away doesn't save its checkpoint over the next export's" {
  _ = add_pages([page_of([1, 2, 3], none)])
  var rescan = Archive.open("out", source)
  io.rename("out", "last-month")
  saved = add_pages([page_of([1], "a")])

  expect rescan.add_page(page_of([1, 2], "b")) fails io.Error { reason: :changed, .. }
  expect load_checkpoint("out") == saved
}

type Meddling = removed | moved | replaced | emptied | added_to

fn meddle(path: Path, meddling: Meddling) {
  match meddling {
    :removed => io.remove(path)
    :moved => io.rename(path, "elsewhere")
    :replaced => io.save(path, io.read(path).reversed())
    :emptied => io.open_to_write(path).resize(0)
    :added_to => io.open_to_write(path).add(sample_file([20]))
  }
}

test "no page is committed once either file has been meddled with" (numbers: List<Number>) {
  var archive = Archive.open("out", source)
  for page in [page_of([5, 8], "a"), page_of([3], "b")] { archive.add_page(page) }
  saved = load_checkpoint("out")

  meddle(if each(true, false) { output_path("out") } else { late_path("out") }, each(Meddling.all))
  page = page_of(numbers.map(number => Int(number)), none)
  expect archive.add_page(page) fails io.Error { reason: :changed, .. }
  expect load_checkpoint("out") == saved
}

test "only one run has the folder at a time" {
  _first = Archive.open("out", source)
  expect add_pages([]) fails error.Error(e) and "{e}".contains("another export is using")
}

test "a new folder is private to its owner, and so are any new ones above it" {
  _ = Archive.open("exports/out", source)
  expect file_details.metadata("exports", follow: false)?.mode == 0o700
  expect file_details.metadata("exports/out", follow: false)?.mode == 0o700
}

test "a disk that can't sync folders is refused, and nothing is made on it" {
  io.make_folders("old")
  Fs.can_sync_folders = false
  folder: Path = each<Path>("old", "new", "old/new/deeper")
  expect Archive.open(folder, source) fails error.Error(e) and "{e}".contains("can't be synced")
  expect io.list_names(".") == ["old"] and io.list_names("old").is_empty()
}
