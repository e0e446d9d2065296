// Follows the service's cursors from the checkpoint to the last page.
import error
import ./archive { Archive }
import ./service { Service }

pub fn finish_scan(service: Service, edit archive: Archive) {
  var followed = Set<Text>()
  loop {
    cursor = archive.checkpoint.scan.next_cursor
    if cursor is some(text) { _ = followed.add(text) }

    page = service.fetch_page(cursor)
    if page.next_cursor is some(next) and followed.has(next) {
      fail error.other("the service's cursors go round in a circle")
    }

    archive.add_page(page)
    if page.next_cursor is none { return }
  }
}
