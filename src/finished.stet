// An export's folder, opened only to be read, between one scan and the next.
import error
import io
import ./checkpoint { Checkpoint }
import ./layout { Found, late_path, load_checkpoint, output_path }
import ./model { Files }
import ./record_reader { begins_with }

// Its lock on the output file keeps exports out until it's dropped, but lets other readers in.
pub type Finished {
  pub readonly output: io.File,
  pub readonly late: io.File,
  pub readonly checkpoint: Checkpoint,
}

// This doesn't compare the files with the checkpoint, which is left to whoever reads them.
pub fn Finished.open(folder: Path) -> Finished {
  // It changes nothing, and has the lock before it reads the checkpoint.
  claim never uses files except [files.read, io.File.lock]
  claim before load_checkpoint {
    any io.File.lock(file, _, _) returned _ { file.name == output_path(folder).display() }
  }

  claim if succeeds {
    result.output.name == output_path(folder).display()
      and result.late.name == late_path(folder).display()
      and last load_checkpoint(folder) returned saved
      and saved == result.checkpoint
      and result.checkpoint.scan.next_cursor is none
  }

  output = open_regular(output_path(folder))
  output.lock(wait: 0s, shared: true) catch io.Error { reason: :busy, .. } {
    fail error.other("an export is using {folder}")
  }

  late = open_regular(late_path(folder))
  checkpoint = load_checkpoint(folder) else fail error.other("{folder} has no checkpoint")
  if checkpoint.scan.is_under_way() {
    fail error.other("{folder} has an unfinished scan, so run the export again first")
  }

  if checkpoint.is_empty() { fail error.other("{folder} has no records") }
  Finished { output, late, checkpoint }
}

// An export takes nothing but a regular file, and reading a pipe could wait forever. Unlike
// `file_details.open_regular_file`, this tells a proof which file it has opened.
fn open_regular(path: Path) -> io.File {
  file = io.open(path)
  if file.stat().kind is not :file { fail file.error(:not_file) }
  file
}

// Whether the checkpointed parts of the two files are these records, in any order.
pub spec fn Finished.holds(self, found: Found, files: Files) -> Bool {
  begins_with(@output.name, found.output, @checkpoint.records_size, files.output)
    and begins_with(@late.name, found.late, @checkpoint.late_size, files.late)
}
