// What a delivery prints, and which warnings it gives.
import codec
import ./checkpoint { Checkpoint }
import ./model { Files }
import ./range { Range }
import ./record { RecordKey }

// The late records are among the delivered ones.
pub data Tally { delivered: Int = 0, late: Int = 0, outside: Int = 0 }

pub data Receipt { tally: Tally, sha256: [u8; 32], warnings: List<Warning> }

pub table Warning  | message: Str {
  shifted          | "pages shifted in the last scan, so records may be missing"
  short            | "the last scan stopped short of the newest record, so records may be missing"
  no_later_record  | "no record is at or after --before, so the range may not be over"
  scan_ended_early | "the last scan ended earlier than --before, so the range may not be over"
}

// They're in the order that they're printed. `highest` is the highest key in either file.
pub fn warnings_for(checkpoint: Checkpoint, range: Range, highest: RecordKey?) -> List<Warning> {
  var warnings = List<Warning>()
  if checkpoint.scan.has_shifted { warnings.push(:shifted) }
  if checkpoint.is_scan_short() { warnings.push(:short) }
  if range_warning(checkpoint, range, highest) is some(warning) { warnings.push(warning) }
  warnings
}

// The records and the clock can each show that the range may not be over, and one reason is enough.
fn range_warning(checkpoint: Checkpoint, range: Range, highest: RecordKey?) -> Warning? {
  if range.before is none { return none }

  has_later_record = highest is some(key) and range.is_over_by(key)
  if not has_later_record { return :no_later_record }

  // That record may only be dated far ahead.
  if checkpoint.scan.ended_at is some(when) and range.ends_after(when) { return :scan_ended_early }
  none
}

pub fn Receipt.lines(self) -> List<Text> {
  var lines: List<Text> = [
    "delivered {@tally.delivered}, late {@tally.late}, outside {@tally.outside}",
    "sha256 {codec.hex(@sha256)}",
  ]

  lines.append(@warnings.map(warning => "warning: {warning.message}"))
  lines
}

// ## Terms for the claims

// Whether all that it prints is the counts and the hash.
pub spec fn Receipt.is_clean(self) -> Bool { @lines().size == 2 }

// Whether these are the counts for a delivery of the range from these files.
pub spec fn Tally.counts(self, files: Files, range: Range) -> Bool {
  @late == files.late.count(each => range.covers(each.key))
    and @delivered == @late + files.output.count(each => range.covers(each.key))
    and @delivered + @outside == files.output.size + files.late.size
}
