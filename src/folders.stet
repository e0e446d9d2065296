// A name only outlasts a power cut once its folder has been synced. That can't be done on some
// disks, or to a folder that may be written but not listed, and std/io passes over it.
import error
import io

// Unlike `io.File.sync`, this fails on a disk that can't sync folders.
pub fn sync_folder(folder: io.File) {
  claim never uses files except [Disk.sync]
  claim if succeeds {
    any Disk.sync(handle, _) returned :done { identical(handle, folder.handle) }
  }

  if Disk.sync(folder.handle, whole: true) is :failed(reason) {
    fail error.other("the folder for {folder.name} can't be synced: {reason}")
  }
}

// Makes an export's folder if it's missing, but not in a folder that can't be synced. It fails
// unless the export's own can be.
pub fn prepare_folder(path: Path) {
  claim never uses files except [files.read, io.make_private_folders, sync_folder]

  if not io.exists(path) and nearest_above(path) is some(above) { sync_folder(above) }
  io.make_private_folders(path)
  sync_folder(io.open(path))
}

// Opens the folder that will get the first new name on the way to `path`. It's none only where no
// folder can be made, since the attempt to make one gives a better reason.
fn nearest_above(path: Path) -> io.File? {
  text = path.display()
  for end in reverse 0..text.size {
    if end > 0 and text[end - 1] != '/' { continue }
    match Disk.open_above(:path(path), end) {
      :ok(handle) => return io.File.of(handle, text)
      :failed(:missing) => {}
      :failed(:denied) => return none
      :failed(reason) => fail io.error(path, reason)
    }
  }

  none
}
