import system { FakeDisk }
import ./sample_folder { folder_of }

with Fs, Disk, FileInfo, FileControl = FakeDisk.new()

test "a folder's own files are known however they're spelled, and links to them aren't its own" {
  folder_of([:a]).write("out")
  name = each("records.ndjson", "late.ndjson", "checkpoint.json")
  io.make_folders("backup")
  file_details.make_symlink("out", "alias")
  file_details.make_symlink_below(io.Folder.open_to_edit("."), "symbolic", "out/{name}")
  io.copy_file("out/{name}", "./{name}")

  var others: List<Path> = ["symbolic", "./{name}", "out/missing", "out"]
  if each(false, true) {
    hard_links: List<Path> = ["hard", "out/hard", "backup/{name}"]
    for link in hard_links { file_details.make_hard_link("out/{name}", link) }
    others.append(hard_links)
  }

  Fs.ignores_case = true
  own: List<Path> = [
    "out/{name}",
    "alias/{name}",
    "backup/../out/./{name}",
    "OUT/{name.upper_ascii()}",
  ]
  folders: List<Path> = ["out", "alias", "/here/out/"]
  for folder in folders {
    expect own.all(path => is_own_file(folder, path))
    expect not others.any(path => is_own_file(folder, path))
  }
}

test "if a folder's file is a symbolic link, the file that it leads to is the folder's own" {
  folder_of([:a]).write("out")
  io.rename("out/records.ndjson", "out/moved")
  file_details.make_symlink("moved", "out/records.ndjson")
  if each(false, true) { file_details.make_hard_link("out/moved", "hard") }
  expect is_own_file("out", "out/moved") and not is_own_file("out", "hard")
}
