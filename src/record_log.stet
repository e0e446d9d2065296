// Changes to the output file or the late file. Each is on the disk before it returns.
import error
import io
import ./lines { as_lines, file_of }
import ./record { Record }

pub spec fn is_synced_at(log: io.Appender, size: Int) -> Bool {
  log.size == size and log.synced_size == size
}

// Whether the file now holds exactly these records, if it held `found` when it was opened.
pub spec fn has_lines(log: io.Appender, found: [u8], records: [Record]) -> Bool {
  log.contents(found) == file_of(records) and log.size == file_of(records).size
}

pub fn open_log(path: Path) -> io.Appender {
  io.open_appender(path, wait: 0s) catch io.Error { reason: :busy, .. } {
    fail error.other("a delivery or another export is using {path}")
  }
}

// Without the sync, a power cut could bring a torn end back after the export has finished. It's
// needed even if there's nothing to cut, since an earlier run may have been killed just before it.
pub fn cut_back(edit log: io.Appender, size: Size) {
  claim never uses files except [io.Appender.cut_to, io.Appender.sync]
  claim before io.Appender.cut_to(_, to) { to == size }
  claim if succeeds {
    is_synced_at(log, size) and log.file.name == old log.file.name
  }

  claim if succeeds and (old log.added).is_empty() { log.added.is_empty() }

  log.cut_to(size)
  log.sync()
}

pub fn append(edit log: io.Appender, records: [Record]) {
  // It adds the records and nothing else, and they're on the disk when it returns.
  claim never uses files except [io.Appender.add, io.Appender.sync]
  claim log.file.name == old log.file.name
  claim if succeeds {
    log.added == old log.added + file_of(records)
      and log.size == old log.size + file_of(records).size
  }

  claim if succeeds { log.synced_size == log.size }

  // Even with no records, these fail if the file has been moved or changed since it was opened.
  log.add(as_lines(records))
  log.sync()
}
