// All that an export needs in order to carry on after its latest page.
import json { Json }
import ./record { RecordKey }

// The last line of the output file's first `records_size` bytes has the key `last_key`. Any bytes
// after those, or after the late file's first `late_size`, were left by a page that never finished.
pub data Checkpoint { last_key: RecordKey?, records_size: Size, late_size: Size, scan: Scan }

// One pass through the service's pages, which may take several runs. `next_cursor` is none before
// the first page and after the last.
pub data Scan { next_cursor: Text?, counts: Counts }

// The late records are among the dropped ones.
pub data Counts { kept: Size, dropped: Size, late: Size }

pub Checkpoint is Json { is_saved = true }

pub fn Checkpoint.empty() -> Checkpoint {
  Checkpoint { last_key: none, records_size: 0, late_size: 0, scan: Scan.new() }
}

pub fn Scan.new() -> Scan {
  Scan { next_cursor: none, counts: Counts { kept: 0, dropped: 0, late: 0 } }
}

pub fn Scan.after_page(self, next_cursor: Text?, page: Counts) -> Scan {
  // The page that follows a scan's last begins a new one.
  so_far = if @next_cursor is none { Scan.new() } else { self }
  Scan { next_cursor, counts: so_far.counts.plus(page) }
}

fn Counts.plus(self, more: Counts) -> Counts {
  Counts { kept: @kept + more.kept, dropped: @dropped + more.dropped, late: @late + more.late }
}

pub fn Counts.summary(self) -> Text { "kept {@kept}, dropped {@dropped}, late {@late}" }
