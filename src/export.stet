// An export, which follows the service's cursors from the checkpoint to the last page.
import error
import ./archive { Archive }
import ./service { BadCursor, Service }
import ./stderr

pub fn export_to(folder: Path, service: Service) -> Archive {
  var archive = Archive.open(folder, service.fingerprint)

  // The client only counts this run's requests, and the folder's last run may have just made one.
  service.wait_one_gap()
  finish_scan(service, edit archive)
  archive
}

// Each reason that the output file of a finished scan may not have every record.
pub fn closing_notes(archive: Archive) -> List<Text> {
  var notes = List<Text>()
  if archive.late_total() > 0 {
    notes.push("late.ndjson has {archive.late_total().with_noun("record", "records")}")
  }

  if archive.checkpoint.scan.has_shifted {
    notes.push("pages shifted, so records may have been skipped; run again to rescan")
  }

  if archive.checkpoint.is_scan_short() {
    notes.push("the scan stopped short of the newest record; run again to rescan")
  }

  notes
}

fn finish_scan(service: Service, edit archive: Archive) {
  proved require archive.is_committed()

  // Each page is added, which saves its checkpoint, before the next is requested.
  claim before Service.fetch_page {
    after Service.fetch_page returned fetched { Archive.add_page(page: fetched) returned _ }
  }

  // No page is passed over. A run begins at the saved cursor, goes on from each page to the next or
  // back to the first, and only succeeds once it has added the last.
  claim before Service.fetch_page(_, cursor) {
    cursor is none
      or (Service.fetch_page never called and cursor == old archive.checkpoint.scan.next_cursor)
      or (last Service.fetch_page returned page and cursor == page.next_cursor)
  }

  claim before Archive.add_page(_, added) {
    last Service.fetch_page returned page and added == page
  }

  claim if succeeds {
    last Service.fetch_page returned page
      and page.next_cursor is none
      and Archive.add_page(page: page) returned _
  }

  // A run only starts over once, or cursors that are always refused would keep it going forever.
  saved_cursor = archive.checkpoint.scan.next_cursor
  follow_cursors(service, edit archive, saved_cursor) catch BadCursor(bad) {
    stderr.note("{bad.restart_reason()}, so the scan starts again")
    archive.restart_scan()
    follow_cursors(service, edit archive, none)
  }
}

fn follow_cursors(service: Service, edit archive: Archive, start: Text?) {
  proved require archive.is_committed()
  claim if fails BadCursor(_) { archive.is_committed() }

  var followed = Set<Text>(), cursor = start
  loop {
    if cursor is some(text) { _ = followed.add(text) }

    page = service.fetch_page(cursor)
    if page.next_cursor is some(next) and followed.has(next) {
      fail error.other("the service's cursors go round in a circle")
    }

    archive.add_page(page)
    if page.next_cursor is none { return }
    cursor = page.next_cursor
  }
}
