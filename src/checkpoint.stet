// All that an export needs in order to carry on after its latest page.
import json { Json }
import time
import ./model { Files }
import ./lines { file_of }
import ./record { RecordKey }
import ./service { Page }

// The last line of the output file's first `records_size` bytes has the key `last_key`. Any bytes
// after those, or after the late file's first `late_size`, were left by a page that never finished.
pub data Checkpoint {
  source: Text,  // the service's fingerprint
  last_key: RecordKey?,
  records_size: Size,
  late_size: Size,
  scan: Scan,
}

// One pass to the service's last page, which may take several runs, and may have to start again.
pub data Scan {
  next_cursor: Text?,        // none before the first page and after the last
  furthest_key: RecordKey?,  // the highest that its pages have had, since it last started
  has_shifted: Bool,         // whether one of those went back over an earlier one
  counts: Counts,
  ended_at: time.Timestamp?,  // when its last page was saved, unless an earlier version saved it
}

// The late records are among the dropped ones.
pub data Counts { kept: Size, dropped: Size, late: Size }

pub Checkpoint is Json { is_saved = true }

pub fn Checkpoint.empty(source: Str) -> Checkpoint {
  Checkpoint { source, last_key: none, records_size: 0, late_size: 0, scan: Scan.new() }
}

pub fn Checkpoint.is_empty(self) -> Bool {
  @last_key is none and @records_size == 0 and @late_size == 0
}

// Whether a finished scan never came to the last key, which the service should still have had.
pub fn Checkpoint.is_scan_short(self) -> Bool {
  newest = @last_key else return false
  furthest = @scan.furthest_key else return true
  furthest < newest
}

// Whether a run on this service may start here. It only starts afresh if nothing would be lost.
pub spec fn Checkpoint.resumes(self, saved: Checkpoint?, source: Str) -> Bool {
  match saved {
    some(was) if was.source == source => self == was
    some(was) => was.is_empty() and self == Checkpoint.empty(source)
    none => self == Checkpoint.empty(source)
  }
}

// Whether this is the checkpoint for files that have exactly these records.
pub spec fn Checkpoint.covers(self, files: Files) -> Bool {
  @last_key == files.last_key()
    and @records_size == file_of(files.output).size
    and @late_size == file_of(files.late).size
}

// Whether the scan has had the last key or a higher one, since it last started.
pub spec fn Checkpoint.has_reached_newest(self) -> Bool {
  if @last_key is some(newest) { @scan.furthest_key is some(furthest) and newest <= furthest }
}

// Whether these counts follow from `earlier` and a page that took the files from `was` to `now`.
// They only begin at zero if no scan was under way.
pub spec fn Scan.has_counted(self, earlier: Scan, page: Page, was: Files, now: Files) -> Bool {
  had = if earlier.next_cursor is none {
    Counts { kept: 0, dropped: 0, late: 0 }
  } else {
    earlier.counts
  }

  gained = now.output.size - was.output.size
  @counts.kept == had.kept + gained
    and @counts.dropped == had.dropped + page.records.size - gained
    and @counts.late == had.late + now.late.size - was.late.size
}

fn Scan.new() -> Scan {
  counts = Counts { kept: 0, dropped: 0, late: 0 }
  Scan { next_cursor: none, furthest_key: none, has_shifted: false, counts, ended_at: none }
}

// Whether its first page has been saved, and its last hasn't.
pub fn Scan.is_under_way(self) -> Bool { @next_cursor is not none }

// The scan as it goes back to its first page, which then isn't taken for a shift. Every field is
// named, so that a new one won't compile until it's decided whether a restart keeps it.
pub fn Scan.restarted(self) -> Scan {
  Scan {
    next_cursor: @next_cursor,  // The scan is still under way, so its counts carry on.
    furthest_key: none,
    has_shifted: false,
    counts: @counts,
    ended_at: @ended_at,
  }
}

pub fn Scan.after_page(self, page: Page, counts: Counts, now: Moment) -> Scan {
  // The page that follows a scan's last begins a new one.
  so_far = if @is_under_way() { self } else { Scan.new() }
  var keys = page.records.map(sent => sent.key)
  if so_far.furthest_key is some(key) { keys.push(key) }

  Scan {
    next_cursor: page.next_cursor,
    furthest_key: keys.max(),
    has_shifted: so_far.has_shifted or so_far.is_overlapped_by(page),
    counts: so_far.counts.plus(counts),
    ended_at: if page.next_cursor is none { time.Timestamp.of(now) } else { none },
  }
}

// An insertion behind the reader pushes records that it has passed into the next page. That's
// often the only sign of the skip, since the new record itself may be many pages back.
fn Scan.is_overlapped_by(self, page: Page) -> Bool {
  @furthest_key is some(furthest) and page.records.any(sent => sent.key <= furthest)
}

fn Counts.plus(self, more: Counts) -> Counts {
  Counts { kept: @kept + more.kept, dropped: @dropped + more.dropped, late: @late + more.late }
}

pub fn Counts.summary(self) -> Text { "kept {@kept}, dropped {@dropped}, late {@late}" }
