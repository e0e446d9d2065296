// A file that appears whole or not at all, and only for its owner. `io.save_new_private` and
// `io.save_private` do that too, but need all of the bytes in memory. These steps also need no
// access to the rest of the file's folder.
import error
import file_details
import io
import sha256 { Sha256 }
import system
import ./folders { sync_folder }

const buffer_size = 64 * 1024

// Until it's published, the bytes go to a hidden draft beside the name.
pub type NewFile {
  folder: io.File,
  draft: io.File,
  buffer: List<u8>,
  hash: Sha256,
  written: ProofOnly<List<u8>>,  // all that the draft has been given
}
  claim if @written.size < 1 << 60 { @hash.has_input(@written) }

// What the file will hold once it's published.
pub spec fn NewFile.contents(self) -> [u8] { @written + @buffer }

// Follow this with `publish`, or after any failure with `discard`. The name has to be free, unless
// `may_replace` is set and a regular file has it now.
pub fn NewFile.create(path: Path, may_replace: Bool = false) -> NewFile {
  // All that it makes is a private draft for this name.
  claim never uses files except [files.read, Disk.open_to_change, sync_folder, Disk.draft_in_turn]
  claim before Disk.open_to_change(at) { at is :path(opened) and opened == path }
  claim before Disk.draft_in_turn(_, name, _, mode) {
    path.name() is some(own) and name == own.bytes and mode == 0o600
  }

  // It's only made in a folder that can be synced.
  claim before Disk.draft_in_turn(handle, _, _, _) {
    any sync_folder(folder) returned _ { identical(folder.handle, handle) }
  }

  // The draft can't replace anything, unless that's allowed and the name itself is a regular file.
  // Even then it inherits nothing.
  claim before Disk.draft_in_turn(_, _, overwrite, _) {
    overwrite is :nothing or (may_replace and overwrite is :any_file and was_regular_file(path))
  }

  claim if succeeds { result.contents().is_empty() }

  is_replacing = may_replace and file_details.metadata(path, follow: false)?.kind == :file

  // Publishing finds this out too, but only once all the work has been done.
  if not is_replacing and io.exists(path) { fail io.error(path, :exists) }
  if path.display().ends_with("/") { fail io.error(path, :invalid) }
  name = path.name() else fail io.error(path, :invalid)

  folder = match Disk.open_to_change(:path(path)) {
    :ok(handle) => io.File.of(handle, path.display())
    :failed(reason) => fail io.error(path, reason)
  }

  // Publishing would only find this out once the name had changed.
  sync_folder(folder)

  overwrite: system.Overwrite = if is_replacing { :any_file } else { :nothing }
  draft = match Disk.draft_in_turn(folder.handle, name.bytes, overwrite, 0o600) {
    :ok(handle) => io.File.of(handle, path.display())
    :failed(:busy) => fail error.other("{path} already exists as another run's draft")
    :failed(reason) => fail io.error(path, reason)
  }

  NewFile { folder, draft, buffer: [], hash: Sha256.new(), written: proof_only([]) }
}

spec fn was_regular_file(path: Path) -> Bool {
  any file_details.metadata(looked_at, follow) returned some(found) {
    looked_at == path and not follow and found.kind is :file
  }
}

pub fn NewFile.add_line(edit self, line: Str) {
  claim never uses files except [NewFile.flush]
  claim if succeeds { @contents() == (old self).contents() + line.bytes + ['\n'] }

  @buffer.extend(line)
  @buffer.push('\n')
  if @buffer.size >= buffer_size { @flush() }
}

fn NewFile.flush(edit self) {
  // Its one write adds the buffer to the draft.
  claim never uses files except [io.File.add]
  claim io.File.add.calls.size <= 1
  claim before io.File.add(file, bytes) { identical(file, old @draft) and bytes == old @buffer }
  claim if succeeds {
    io.File.add returned _ and @written == (old self).contents() and @buffer.is_empty()
  }

  @draft.add(@buffer)
  @hash.add(@buffer)
  @written = proof_only(@written + @buffer)
  @buffer.clear()
}

// Gives the file its name, and returns its SHA-256 once both are on the disk.
pub fn NewFile.publish(edit self) -> [u8; 32] {
  // The draft only gets its name once all of it has been written and then synced.
  claim never uses files except [NewFile.flush, io.File.sync, Disk.publish, sync_folder]
  claim before NewFile.flush { io.File.sync never called }
  claim before Disk.publish {
    NewFile.flush returned _ and any io.File.sync(file) returned _ { identical(file, old @draft) }
  }

  claim if succeeds {
    Disk.publish returned :done and @contents() == (old self).contents()
  }

  // It only succeeds once the folder has been synced with that name in it.
  claim if succeeds {
    after Disk.publish returned _ {
      any sync_folder(folder) returned _ { identical(folder, old @folder) }
    }
  }

  claim if succeeds and @contents().size < 1 << 60 { result == sha256.sha256_of(@contents()) }

  @flush()
  @draft.sync()
  match Disk.publish(@draft.handle, even_if_canceled: false, stays_open: false) {
    :done => {}
    :failed(reason) => fail @draft.error(reason)
    :timed_out | :canceled | :malformed => fail @draft.error(:other)
  }

  sync_folder(@folder)
  @hash.digest()
}

// Removes the draft, unless it's been published. If that can't be done, the next one removes it.
pub fn NewFile.discard(self) {
  claim never uses files except [Disk.unlink]
  claim before Disk.unlink(handle) { identical(handle, @draft.handle) }

  _ = Disk.unlink(@draft.handle)
}
