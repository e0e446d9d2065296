import system { FakeDisk }

with Fs, Disk, FileInfo, FileControl = FakeDisk.new()

fn save_lines(path: Path, lines: [Text], may_replace: Bool = false) -> [u8; 32] {
  var file = NewFile.create(path, may_replace)
  {
    for line in lines { file.add_line(line) }
    file.publish()
  } catch e {
    file.discard()
    fail e
  }
}

test "a new file has its lines and their hash, and is private" {
  lines: List<Text> =
    each([], [""], ["a", "b".repeat(buffer_size - 3), "c"], ["d".repeat(3 * buffer_size)])
  digest = save_lines("out", lines)
  expect io.read_text("out") == lines.map(line => line + "\n").join("")
  expect digest == sha256.sha256(io.read("out"))
  expect file_details.metadata("out", follow: false)?.mode == 0o600
  expect io.list_names(".") == ["out"]
}

type Occupant = file | folder | dangling_link

fn occupy(occupant: Occupant) {
  match occupant {
    :file => {
      file = io.create_new("out", none)
      file.add("theirs")
    }
    :folder => io.make_folders("out")
    :dangling_link => file_details.make_symlink("nowhere", "out")
  }
}

test "nothing is replaced, whether it had the name first or took it meanwhile" {
  var file = NewFile.create("out")
  file.add_line("ours")
  occupy(each(Occupant.all))
  had = file_details.metadata("out", follow: false)

  expect file.publish() fails io.Error { reason: :exists, .. }
  file.discard()
  expect NewFile.create("out") fails io.Error { reason: :exists, .. }
  expect file_details.metadata("out", follow: false) == had and io.list_names(".") == ["out"]
}

test "a name that another run is writing is taken" {
  var first = NewFile.create("out")
  expect NewFile.create("out") fails error.Error(e) and "{e}".contains("already exists")
  _ = first.publish()
}

test "a full disk, a missing folder or a name that ends in a slash leaves nothing" {
  expect save_lines("missing/out", ["a"]) fails io.Error { reason: :missing, .. }
  expect save_lines("out/", ["a"]) fails io.Error { reason: :invalid, .. }

  Fs.free_bytes = each(0, 10, buffer_size + 10)
  expect save_lines("out", ["a".repeat(buffer_size), "b".repeat(100)]) fails io.Error {
    reason: :full,
    ..,
  }

  expect io.list_names(".").is_empty()
}

test "after a power cut, the file is whole or missing, and it's there if it was published" {
  Disk.power_loss_after = each(0..11)
  digest: [u8; 32]? = save_lines("out", ["a", "b"]) catch _ { none }
  Disk.restart(each(0..10))

  if digest is none and not io.exists("out") { _ = save_lines("out", ["a", "b"]) }
  expect io.read_text("out") == "a\nb\n"
}

test "a disk that can't sync folders is refused at the start, and so is one that's failing" {
  if each(true, false) { Fs.can_sync_folders = false } else { Fs.syncs_before_failure = 0 }
  expect NewFile.create("out") fails error.Error(e) and "{e}".contains("can't be synced")
  expect io.list_names(".").is_empty()
}

test "publishing fails if the draft can't be synced" {
  var file = NewFile.create("out")
  Fs.syncs_before_failure = 0
  expect file.publish() fails io.Error { .. }
}

test "publishing fails if the folder can't be synced, whatever the reason" {
  var file = NewFile.create("out")
  if each(true, false) { Fs.can_sync_folders = false } else { Fs.syncs_before_failure = 1 }
  expect file.publish() fails error.Error(e) and "{e}".contains("can't be synced")
}

// ## Replacing

test "a regular file is replaced whatever its mode, and nothing of it is carried over" {
  io.save("out", "a longer old line\n")
  file_details.chmod("out", each(0o666, 0o444, 0o755, 0o000))
  file_details.make_hard_link("out", "other")
  lines: List<Text> = each([], ["a", "b"])

  digest = save_lines("out", lines, may_replace: true)
  expect io.read_text("out") == lines.map(line => line + "\n").join("")
  expect digest == sha256.sha256(io.read("out"))
  expect file_details.metadata("out", follow: false)?.mode == 0o600
  expect io.list_names(".") == ["other", "out"]

  file_details.chmod("other", 0o600)
  expect io.read_text("other") == "a longer old line\n"
}

test "anything but a regular file is left alone" {
  io.save("theirs", "old")
  match each("folder", "pipe", "link", "dangling link", "looping link") {
    "folder" => io.make_folders("out")
    "pipe" => file_details.make_pipe("out", 0o600)
    "link" => file_details.make_symlink("theirs", "out")
    "dangling link" => file_details.make_symlink("nowhere", "out")
    else => file_details.make_symlink("out", "out")
  }

  had = file_details.metadata("out", follow: false)
  expect save_lines("out", ["a"], may_replace: true) fails io.Error { reason: :exists, .. }
  expect file_details.metadata("out", follow: false) == had
  expect io.read_text("theirs") == "old" and io.list_names(".") == ["out", "theirs"]
}

test "if the name was free, whatever takes it meanwhile still isn't replaced" {
  var file = NewFile.create("out", may_replace: true)
  occupy(each(Occupant.all))
  had = file_details.metadata("out", follow: false)

  expect file.publish() fails io.Error { reason: :exists, .. }
  file.discard()
  expect file_details.metadata("out", follow: false) == had and io.list_names(".") == ["out"]
}

test "a link that takes the old file's place meanwhile is replaced, and not followed" {
  io.save("out", "old\n")
  io.save("theirs", "theirs\n")
  var file = NewFile.create("out", may_replace: true)
  file.add_line("ours")
  io.remove("out")
  file_details.make_symlink("theirs", "out")

  _ = file.publish()
  expect io.read_text("out") == "ours\n" and io.read_text("theirs") == "theirs\n"
}

test "a file that another run is replacing is taken" {
  io.save("out", "old\n")
  var first = NewFile.create("out", may_replace: true)
  first.add_line("first")
  expect NewFile.create("out", may_replace: true) fails error.Error(e)
    and "{e}".contains("already exists")

  expect io.read_text("out") == "old\n"
  _ = first.publish()
  expect io.read_text("out") == "first\n"
}

test "a full disk or a name that ends in a slash leaves the old file" {
  io.save("out", "old\n")
  expect save_lines("out/", ["a"], may_replace: true) fails io.Error { reason: :invalid, .. }

  Fs.free_bytes = each(0, 10, buffer_size + 10)
  lines: List<Text> = ["a".repeat(buffer_size), "b".repeat(100)]
  expect save_lines("out", lines, may_replace: true) fails io.Error { reason: :full, .. }
  expect io.read_text("out") == "old\n" and io.list_names(".") == ["out"]
}

test "after a power cut, the file is old or new, and it's new if it was published" {
  io.save("out", "old\n")
  Disk.power_loss_after = each(0..11)
  digest: [u8; 32]? = save_lines("out", ["a", "b"], may_replace: true) catch _ { none }
  Disk.restart(each(0..10))

  expect io.read_text("out") == "a\nb\n" or (digest is none and io.read_text("out") == "old\n")
}

test "discarding a file whose name couldn't be synced doesn't remove it" {
  io.save("out", "old\n")
  Fs.syncs_before_failure = 2
  expect save_lines("out", ["a"], may_replace: true) fails error.Error(_)
  expect io.read_text("out") == "a\n"
}
