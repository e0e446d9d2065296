// An export's folder, which has the output file and the checkpoint. Saving the checkpoint is what
// commits a page: whatever was written after it is cut off when the folder is next opened.
import error
import io
import json
import ./checkpoint { Checkpoint, Counts }
import ./lookup
import ./merge { merge }
import ./record { Record }
import ./service { Page }

pub type Archive { folder: Path, output: io.Appender, pub readonly checkpoint: Checkpoint }

fn checkpoint_path(folder: Path) -> Path { "{folder}/checkpoint.json" }

// Starts an export in the folder, or takes up the one that's there. The lock on the output file
// keeps other runs out until the Archive is dropped.
pub fn Archive.open(folder: Path) -> Archive {
  io.make_private_folders(folder)
  var output = open_log("{folder}/records.ndjson")
  saved = load_checkpoint(folder)
  if saved is none and output.size > 0 {
    fail error.other("{folder} has records but no checkpoint")
  }

  checkpoint = saved else Checkpoint.empty()
  if not is_in_file(checkpoint, output) {
    fail error.other("{output.file.name} doesn't match the checkpoint")
  }

  // This comes before any record is written, so records with no checkpoint are never ours to cut.
  if saved is none { save_checkpoint(folder, checkpoint) }
  output.cut_to(checkpoint.records_size)
  Archive { folder, output, checkpoint }
}

fn open_log(path: Path) -> io.Appender {
  io.open_appender(path, wait: 0s) catch io.Error { reason: :busy, .. } {
    fail error.other("another export is using {path}")
  }
}

fn is_in_file(checkpoint: Checkpoint, output: io.Appender) -> Bool {
  checkpoint.records_size <= output.size
    and lookup.last_key(output.file, checkpoint.records_size) == checkpoint.last_key
}

// If this fails, the folder has to be opened again before another page is added.
pub fn Archive.add_page(edit self, page: Page) {
  merged = merge(@checkpoint.last_key, page.records)
  append(edit @output, merged.kept)

  counts = Counts { kept: merged.kept.size, dropped: merged.dropped.size }
  next = Checkpoint {
    last_key: merged.kept.last()?.key else @checkpoint.last_key,
    records_size: @output.size,
    scan: @checkpoint.scan.after_page(page.next_cursor, counts),
  }

  save_checkpoint(@folder, next)
  @checkpoint = next
}

// The records are on the disk when this returns.
fn append(edit log: io.Appender, records: [Record]) {
  if records.is_empty() { return }
  log.add(as_lines(records))
  log.sync()
}

fn as_lines(records: [Record]) -> Text { records.map(each => "{each.line}\n").join("") }

fn load_checkpoint(folder: Path) -> Checkpoint? {
  path = checkpoint_path(folder)
  saved = io.read(path) catch io.Error { reason: :missing, .. } { return none }
  json.decode_saved<Checkpoint>(saved) catch e { fail error.other("{path} is damaged: {e}") }
}

fn save_checkpoint(folder: Path, checkpoint: Checkpoint) {
  io.save(checkpoint_path(folder), "{json.encode(checkpoint)}\n")
}
