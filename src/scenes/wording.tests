// The messages that scenes expect word for word. They're typed out here, and not imported from the
// program, so that a slip there fails a test.

// ## What an export says on standard error

pub const shift_note =
  "audit-export: pages shifted, so records may have been skipped; run again to rescan\n"

pub const short_note =
  "audit-export: the scan stopped short of the newest record; run again to rescan\n"

pub const one_late_note = "audit-export: late.ndjson has 1 record\n"
pub const expiry_note = "audit-export: the cursor has expired, so the scan starts again\n"

pub fn refusal_note(status: Int) -> Text {
  "audit-export: the service refused the cursor ({status}), so the scan starts again\n"
}

// ## A receipt's warnings

pub const shift_warning = "warning: pages shifted in the last scan, so records may be missing"

pub const short_warning =
  "warning: the last scan stopped short of the newest record, so records may be missing"

pub const no_record_warning =
  "warning: no record is at or after --before, so the range may not be over"

pub const early_warning =
  "warning: the last scan ended earlier than --before, so the range may not be over"

// What a delivery prints. `hash` is in hex.
pub fn receipt(counts: Str, hash: Str, warnings: [Str] = []) -> Text {
  "{counts}\nsha256 {hash}\n" + warnings.map(warning => "{warning}\n").join("")
}
