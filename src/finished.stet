// An export's folder, opened only to be read, between one scan and the next.
import error
import file_details
import io
import ./archive { Found, checkpoint_path, late_path, load_checkpoint, output_path }
import ./checkpoint { Checkpoint }
import ./model { Files }
import ./record_reader { begins_with }

// Its lock on the output file keeps exports out until it's dropped, but lets other readers in.
pub type Finished {
  pub readonly output: io.File,
  pub readonly late: io.File,
  pub readonly checkpoint: Checkpoint,
}

// This doesn't compare the files with the checkpoint, which is left to whoever reads them.
pub fn Finished.open(folder: Path) -> Finished {
  // It changes nothing, and has the lock before it reads the checkpoint.
  claim never uses files except [files.read, io.File.lock]
  claim before load_checkpoint {
    any io.File.lock(file, _, _) returned _ { file.name == output_path(folder).display() }
  }

  claim if succeeds {
    result.output.name == output_path(folder).display()
      and result.late.name == late_path(folder).display()
      and last load_checkpoint(folder) returned saved
      and saved == result.checkpoint
      and result.checkpoint.scan.next_cursor is none
  }

  output = open_regular(output_path(folder))
  output.lock(wait: 0s, shared: true) catch io.Error { reason: :busy, .. } {
    fail error.other("an export is using {folder}")
  }

  late = open_regular(late_path(folder))
  checkpoint = load_checkpoint(folder) else fail error.other("{folder} has no checkpoint")
  if checkpoint.scan.next_cursor is not none {
    fail error.other("{folder} has an unfinished scan, so run the export again first")
  }

  if checkpoint.is_empty() { fail error.other("{folder} has no records") }
  Finished { output, late, checkpoint }
}

// An export takes nothing but a regular file, and reading a pipe could wait forever. Unlike
// `file_details.open_regular_file`, this tells a proof which file it has opened.
fn open_regular(path: Path) -> io.File {
  file = io.open(path)
  if file.stat().kind is not :file { fail file.error(:not_file) }
  file
}

// Whether replacing the file at `path` would replace one of the folder's three, however the path is
// spelled. A link to one of them, hard or symbolic, is a name of its own.
pub fn is_own_file(folder: Path, path: Path) -> Bool {
  claim never uses files except [files.read]

  found = file_details.metadata(path, follow: false) else return false
  [output_path(folder), late_path(folder), checkpoint_path(folder)].any(own => {
    file_details.metadata(own, follow: true) is some(file)
      and file.is_same_file(found)
      and (file.links == 1 or io.is_within(path, own) or has_name_in(folder, path, own))
  })
}

// Comparing paths isn't enough, since a folder may be mounted twice, and a disk may ignore case.
fn has_name_in(folder: Path, path: Path, own: Path) -> Bool {
  (some(name), some(own_name)) = (path.name(), own.name()) else return false
  if not name.bytes.equals_no_case_ascii(own_name.bytes) { return false }

  parent = match FileInfo.open_parent(path, :read) {
    :ok(handle) => io.File.of(handle, path.display())
    :failed(reason) => fail io.error(path, reason)
  }

  io.stat(folder)?.is_same_file(parent.stat()) == true
}

// Whether the checkpointed parts of the two files are these records, in any order.
pub spec fn Finished.holds(self, found: Found, files: Files) -> Bool {
  begins_with(@output.name, found.output, @checkpoint.records_size, files.output)
    and begins_with(@late.name, found.late, @checkpoint.late_size, files.late)
}
