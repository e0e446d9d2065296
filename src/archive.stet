// Writes an export's folder. Saving the checkpoint commits a page: whatever was written after it is
// cut off by the next run.
import error
import io
import json
import time
import ./checkpoint { Checkpoint, Counts }
import ./folders { prepare_folder, sync_folder }
import ./key_set { are_keys_of, first_sightings, read_keys }
import ./layout { Found, checkpoint_path, late_path, load_checkpoint, mismatch, output_path }
import ./lines { all_read_back, file_of }
import ./lookup
import ./merge { is_increasing, merge }
import ./model { Files }
import ./record { Record, RecordKey, has_key }
import ./record_log { append, cut_back, has_lines, is_synced_at, open_log }
import ./service { Page }

pub type Archive {
  folder: Path,
  output: io.Appender,
  late: io.Appender,
  late_keys: Set<RecordKey>,  // The late file is in order of discovery, so it can't be searched.
  pub readonly checkpoint: Checkpoint,
}
  // Only adding a page changes what it knows of the files, the counts, or whether the scan is over.
  claim every method except [add_page] {
    identical(@late_keys, old @late_keys)
      and @checkpoint == Checkpoint { ..old @checkpoint, scan: @checkpoint.scan }
      and @checkpoint.scan.counts == old @checkpoint.scan.counts
      and @checkpoint.scan.next_cursor == old @checkpoint.scan.next_cursor
  }

// Starts an export in the folder, or takes up the one that's there. The lock on the output file
// keeps other runs out until the Archive is dropped.
pub fn Archive.open(folder: Path, source: Str) -> Archive {
  claim if succeeds { result.is_committed() and result.folder == folder }
  claim if succeeds {
    result.output.file.name == output_path(folder).display()
      and result.late.file.name == late_path(folder).display()
  }

  // It only succeeds in a folder that can be synced, since `io.save` and an Appender pass over one
  // that can't.
  claim if succeeds {
    any sync_folder(opened) returned _ { opened.name == folder.display() }
  }

  // It carries on from the checkpoint that was saved, unless that covers no records.
  claim if succeeds {
    last load_checkpoint(folder) returned saved and result.checkpoint.resumes(saved, source)
  }

  claim if succeeds {
    not load_checkpoint returned none or save_checkpoint(folder, result.checkpoint) returned _
  }

  // Even if it goes on to fail, it only cuts off what follows the checkpoint, and never replaces
  // one.
  claim never uses files except [
    files.read,
    prepare_folder,
    io.open_appender,
    save_checkpoint,
    cut_back,
  ]
  claim before save_checkpoint { last load_checkpoint returned none }
  claim before cut_back(log, size) {
    last load_checkpoint returned saved and match saved {
      some(was) => (log.file.name == output_path(folder).display() and size == was.records_size)
        or (log.file.name == late_path(folder).display() and size == was.late_size)
      none => log.size == 0
    }
  }

  // So whatever a crash left after the records that the checkpoint covers, the files are now just
  // those records, as they were when it was saved.
  claim every found: Found {
    every was: Files {
      if succeeds
          and result.checkpoint.covers(was)
          and was.is_sound()
          and file_of(was.output).is_prefix_of(found.output)
          and file_of(was.late).is_prefix_of(found.late)
          and io.holds(result.late.file.name, found.late) {
        result.has_files(found, was)
      }
    }
  }

  prepare_folder(folder)
  var output = open_log(output_path(folder)), late = open_log(late_path(folder))
  saved = load_checkpoint(folder)
  if saved is none and (output.size > 0 or late.size > 0) {
    fail error.other("{folder} has records but no checkpoint")
  }

  var checkpoint = copy saved else Checkpoint.empty(source)
  if not is_in_file(checkpoint, output) { fail mismatch(output.file) }
  late_keys = read_keys(late.file, checkpoint.late_size) else fail mismatch(late.file)

  if checkpoint.source != source {
    if not checkpoint.is_empty() { fail error.other("{folder} holds another service's records") }
    checkpoint = Checkpoint.empty(source)  // The first try may have had a mistyped address.
  }

  // This comes before any record is written, so records with no checkpoint are never ours to cut.
  if saved is none { save_checkpoint(folder, checkpoint) }
  cut_back(edit output, checkpoint.records_size)
  cut_back(edit late, checkpoint.late_size)
  Archive { folder, output, late, late_keys, checkpoint }
}

fn is_in_file(checkpoint: Checkpoint, output: io.Appender) -> Bool {
  checkpoint.records_size <= output.size
    and lookup.last_key(output.file, checkpoint.records_size) == checkpoint.last_key
}

// How many records the late file has, from this scan and earlier ones.
pub fn Archive.late_total(self) -> Size { @late_keys.size }

// Readies the scan to go back to its first page. The last key stays, so nothing is written twice.
pub fn Archive.restart_scan(edit self) { @checkpoint.scan = @checkpoint.scan.restarted() }

// If this fails, the folder has to be opened again before another page is added.
pub fn Archive.add_page(edit self, page: Page) {
  proved require @is_committed()
  claim if succeeds { @is_committed() }

  // It only adds to the two files, and its last write is the checkpoint, which has their synced
  // sizes.
  claim never uses files except [lookup.missing, append, save_checkpoint]
  claim before append { save_checkpoint never called }
  claim save_checkpoint.calls.size <= 1
  claim before save_checkpoint(folder, next) {
    folder == old @folder
      and has_appended(old @output.file.name, next.records_size)
      and has_appended(old @late.file.name, next.late_size)
  }

  // The checkpoint only moves to a key whose record has been written to the output file and synced.
  claim before save_checkpoint(_, next) {
    (next.last_key == old @checkpoint.last_key
        and next.records_size == old @checkpoint.records_size)
      or any append(log, records) returned _ {
        log.file.name == old @output.file.name
          and next.records_size == log.size
          and records.last() is some(newest)
          and next.last_key == newest.key
      }
  }

  // It never moves back, and a page that has been added has had its checkpoint saved.
  claim if old @checkpoint.last_key is some(was) {
    @checkpoint.last_key is some(now) and was <= now
  }

  claim if succeeds { save_checkpoint(checkpoint: @checkpoint) returned _ }
  claim @folder == old @folder and @checkpoint.source == old @checkpoint.source
  claim @output.file.name == old @output.file.name and @late.file.name == old @late.file.name
  claim if succeeds { @checkpoint.scan.next_cursor == page.next_cursor }

  // A scan only gets credit for a key that one of its own pages had.
  claim if succeeds and @checkpoint.scan.furthest_key is some(key) {
    earlier = old @checkpoint.scan
    has_key(page.records, key) or (earlier.next_cursor is not none and earlier.furthest_key == key)
  }

  // A scan's last page is saved with the time.
  claim if succeeds and page.next_cursor is none {
    any Clock.now() returned now { @checkpoint.scan.ended_at == time.Timestamp.of(now) }
  }

  // The whole output file stays in order. It gains the records that the merge kept, and no others.
  claim every found: List<u8> {
    every written: List<Record> {
      if succeeds and (old self).has_output(found, written) {
        @has_output(found, written + merge(old @checkpoint.last_key, page.records).kept)
      }
    }
  }

  // Each of the page's keys ends up in just one of the files, once, and nothing that was there is
  // lost. The counts go up by what the files gain. That's if the output file reads back as it was
  // written, and so do the page's records.
  claim every found: Found {
    every was: Files {
      now = was.after(merge(old @checkpoint.last_key, page.records))
      if succeeds
          and (old self).has_files(found, was)
          and was.is_sound()
          and all_read_back(page.records)
          and lookup.reads_as(@output.file, file_of(now.output)) {
        @has_files(found, now)
          and now.has_taken(was, page.records)
          and @checkpoint.scan.has_counted(old @checkpoint.scan, page, was, now)
      }
    }
  }

  merged = merge(@checkpoint.last_key, page.records)
  prove every was: Files {
    if was.is_sound() and all_read_back(page.records) and was.last_key() == @checkpoint.last_key {
      was.after(merged).has_taken(was, page.records)
    }
  } by {
    model.takes_any_page(was, page.records)
  }

  append(edit @output, merged.kept)

  // This comes second, so that a key which the page has twice is found in the output file.
  unwritten = lookup.missing(@output.file, @output.size, merged.dropped)

  spec old_keys = @late_keys
  late = first_sightings(edit @late_keys, unwritten)
  append(edit @late, late)
  prove every was: Files {
    now = was.after(merged)
    if are_keys_of(old_keys, was.late)
        and lookup.has_sorted(@output.file, @output.size, now.output) {
      now.late == was.late + late and are_keys_of(@late_keys, now.late)
    }
  }

  counts = Counts { kept: merged.kept.size, dropped: merged.dropped.size, late: late.size }
  next = Checkpoint {
    source: @checkpoint.source,
    last_key: merged.kept.last()?.key else @checkpoint.last_key,
    records_size: @output.size,
    late_size: @late.size,
    scan: @checkpoint.scan.after_page(page, counts, Clock.now()),
  }

  save_checkpoint(@folder, next)
  @checkpoint = next
}

fn save_checkpoint(folder: Path, checkpoint: Checkpoint) {
  // All that it writes is the checkpoint, durably and where `load_checkpoint` looks for it.
  claim never uses files except [io.save]
  claim before io.save(path, text, durable) {
    path == checkpoint_path(folder) and json.means_as_saved(text, checkpoint) and durable
  }

  claim if succeeds { io.save returned _ }

  io.save(checkpoint_path(folder), "{json.encode(checkpoint)}\n")
}

// ## Terms for the claims

// Whether the checkpoint covers all of both files, and they're on the disk. It's false of an
// Archive whose `add_page` has failed.
pub spec fn Archive.is_committed(self) -> Bool {
  is_synced_at(@output, @checkpoint.records_size) and is_synced_at(@late, @checkpoint.late_size)
}

// Whether a call of `append` has left the named file at this size, with all of it on the disk.
spec fn has_appended(name: Str, size: Int) -> Bool {
  any append(log, _) returned _ { log.file.name == name and is_synced_at(log, size) }
}

// Whether the output file is these records, in order, and the checkpoint is at the end of them.
spec fn Archive.has_output(self, found: [u8], records: [Record]) -> Bool {
  has_lines(@output, found, records)
    and is_increasing(records)
    and @checkpoint.last_key == records.last()?.key
    and @checkpoint.records_size == @output.size
}

// Whether the two files are exactly these records, and the checkpoint and `late_keys` agree.
spec fn Archive.has_files(self, found: Found, files: Files) -> Bool {
  @checkpoint.covers(files)
    and @has_output(found.output, files.output)
    and has_lines(@late, found.late, files.late)
    and are_keys_of(@late_keys, files.late)
}
