// Decides which of a page's records go in the output file.
import ./record { Record, RecordKey }

pub data Merged { kept: List<Record>, dropped: List<Record> }

pub spec fn is_above(key: RecordKey, last: RecordKey?) -> Bool {
  if last is some(bound) { bound < key } else { true }
}

pub spec fn is_increasing(records: [Record]) -> Bool {
  every i in 1..records.size { records[i - 1].key < records[i].key }
}

// Splits a page at `last`, the last key written. The service promises to send each page in order,
// but the file's order doesn't rest on that. If a page has a key twice, only the first is kept.
pub fn merge(last: RecordKey?, page: [Record]) -> Merged {
  // Exactly the records above the last key are kept, and the rest are dropped.
  claim every kept in result.kept { page.has(kept) and is_above(kept.key, last) }
  claim every sent in page {
    if is_above(sent.key, last) {
      any kept in result.kept { kept.key == sent.key }
    }
  }

  claim result.dropped.size == page.size - result.kept.size

  // The file's keys go on increasing, and no record vanishes.
  claim is_increasing(result.kept)
  claim every sent in page { result.kept.has(sent) or result.dropped.has(sent) }
  claim every dropped in result.dropped { page.has(dropped) }

  var kept = List<Record>(), dropped = List<Record>()
  sorted = page.sorted_by(sent => sent.key)
  for at, sent in sorted {
    // The page is sorted, so a record above the last key is only dropped if its key was just kept.
    invariant if kept.last() is some(newest) { at > 0 and newest.key <= sorted[at - 1].key }

    // So each key that's above it has been kept, as far as the loop has come.
    invariant every done in sorted[..at] {
      if is_above(done.key, last) {
        any each in kept { each.key == done.key }
      }
    }

    highest = kept.last()?.key else last
    if highest is some(key) and sent.key <= key { dropped.push(sent) } else { kept.push(sent) }
  }

  Merged { kept, dropped }
}
