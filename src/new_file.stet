// A file that appears whole or not at all, only under a name that's free, and only for its owner.
// `io.save_new_private` does that too, but needs all of the bytes in memory. These steps also need
// no access to the rest of the file's folder.
import error
import io
import sha256 { Sha256 }
import system { OpenFile }

const buffer_size = 64 * 1024

// Until it's published, the bytes go to a hidden draft beside the name.
pub type NewFile { folder: io.File, draft: io.File, buffer: List<u8>, hash: Sha256 }

// Follow this with `publish`, or after any failure with `discard`.
pub fn NewFile.create(path: Path) -> NewFile {
  // Publishing finds this out too, but only once all the work has been done.
  if io.exists(path) { fail io.error(path, :exists) }
  if path.display().ends_with("/") { fail io.error(path, :invalid) }
  name = path.name() else fail io.error(path, :invalid)

  folder = match Disk.open_to_change(:path(path)) {
    :ok(handle) => io.File.of(handle, path.display())
    :failed(reason) => fail io.error(path, reason)
  }

  draft = match Disk.draft(folder.handle, name.bytes, :nothing, 0o600) {
    :ok(handle) => io.File.of(handle, path.display())
    :failed(:busy) => fail error.other("{path} already exists as another run's draft")
    :failed(reason) => fail io.error(path, reason)
  }

  NewFile { folder, draft, buffer: [], hash: Sha256.new() }
}

pub fn NewFile.add_line(edit self, line: Str) {
  @buffer.extend(line)
  @buffer.push('\n')
  if @buffer.size >= buffer_size { @flush() }
}

fn NewFile.flush(edit self) {
  @draft.add(@buffer)
  @hash.add(@buffer)
  @buffer.clear()
}

// Gives the file its name, and returns its SHA-256 once both are on the disk.
pub fn NewFile.publish(edit self) -> [u8; 32] {
  @flush()
  @draft.sync()
  match Disk.publish(@draft.handle, even_if_canceled: false, stays_open: false) {
    :done => {}
    :failed(reason) => fail @draft.error(reason)
    :timed_out | :canceled | :malformed => fail @draft.error(:other)
  }

  // Some folders can't be synced at all, and `io.save` passes over those too.
  @folder.sync() catch io.Error { reason: :invalid | :unsupported, .. } {}
  @hash.digest()
}

// Removes the draft, unless it's been published. If that can't be done, the next one removes it.
pub fn NewFile.discard(self) { _ = Disk.unlink(@draft.handle) }
