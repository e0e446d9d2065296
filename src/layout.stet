// Where an export's folder has its output file, its late file and its checkpoint. This module only
// reads. An export writes the folder through an Archive, and a delivery opens it as a Finished.
import error
import file_details
import io
import json
import ./checkpoint { Checkpoint }

pub fn output_path(folder: Path) -> Path { "{folder}/records.ndjson" }
pub fn late_path(folder: Path) -> Path { "{folder}/late.ndjson" }
pub fn checkpoint_path(folder: Path) -> Path { "{folder}/checkpoint.json" }

pub fn load_checkpoint(folder: Path) -> Checkpoint? {
  // It returns what the file says, and none only if there's no file.
  claim before io.read(path, _) { path == checkpoint_path(folder) }
  claim every saved: Checkpoint {
    every io.read(_, _) returned text {
      if json.means_as_saved(json.unmarked(text), saved) and is_utf8(json.unmarked(text)) {
        succeeds and result == saved
      }
    }
  }

  claim if succeeds {
    match result {
      some(checkpoint) => any io.read(_, _) returned text {
        json.means_as_saved(json.unmarked(text), checkpoint)
      }
      none => io.read failed io.Error { reason: :missing, .. }
    }
  }

  path = checkpoint_path(folder)
  saved = io.read(path) catch io.Error { reason: :missing, .. } { return none }
  json.decode_saved<Checkpoint>(saved) catch e { fail error.other("{path} is damaged: {e}") }
}

pub fn mismatch(file: io.File) -> error.Error {
  error.other("{file.name} doesn't match the checkpoint")
}

// Whether replacing the file at `path` would replace one of the folder's three, however the path is
// spelled. A link to one of them, hard or symbolic, is a name of its own.
pub fn is_own_file(folder: Path, path: Path) -> Bool {
  claim never uses files except [files.read]

  found = file_details.metadata(path, follow: false) else return false
  [output_path(folder), late_path(folder), checkpoint_path(folder)].any(own => {
    // A hard link is the same file too, so one of three signs has to show that it's the same name.
    // - If the file has just one link, it has no other name. Only this sign holds for every way of
    //   spelling one, such as a short name on FAT.
    // - `is_within` compares the paths with their symbolic links resolved. So it knows the file
    //   that `own` leads to, whatever that's called and wherever it is, which `has_name_in`
    //   doesn't.
    // - `has_name_in` compares the folders and the last names. So it sees through a folder that's
    //   mounted twice, and a disk that ignores case, which `is_within` doesn't.
    file_details.metadata(own, follow: true) is some(file)
      and file.is_same_file(found)
      and (file.links == 1 or io.is_within(path, own) or has_name_in(folder, path, own))
  })
}

// Whether `path` is directly in the folder and ends in `own`'s name, in any case.
fn has_name_in(folder: Path, path: Path, own: Path) -> Bool {
  (some(name), some(own_name)) = (path.name(), own.name()) else return false
  if not name.bytes.equals_no_case_ascii(own_name.bytes) { return false }

  parent = match FileInfo.open_parent(path, :read) {
    :ok(handle) => io.File.of(handle, path.display())
    :failed(reason) => fail io.error(path, reason)
  }

  io.stat(folder)?.is_same_file(parent.stat()) == true
}

// ## Terms for the claims

// What the two files held when they were opened.
pub data Found { output: List<u8>, late: List<u8> }
