// The keys of the late file, which are held in memory.
import io
import ./lines { all_read_back, file_of, start_of }
import ./model { Files, with_new_keys }
import ./record { Record, RecordKey, has_key }

pub spec fn are_keys_of(keys: Set<RecordKey>, records: [Record]) -> Bool {
  every key: RecordKey { keys.has(key) == has_key(records, key) }
}

// Whether the file holds `found`, whose first `size` bytes are these records.
pub spec fn begins_with(file: io.File, found: [u8], size: Size, written: [Record]) -> Bool {
  io.holds(file.name, found)
    and file_of(written).is_prefix_of(found)
    and size == file_of(written).size
    and all_read_back(written)
}

// Returns the keys in the file's first `size` bytes, or none unless those are whole records.
pub fn read_keys(file: io.File, size: Size) -> Set<RecordKey>? {
  claim every found: List<u8> {
    every written: List<Record> {
      if succeeds and result is some(keys) and begins_with(file, found, size, written) {
        are_keys_of(keys, written)
      }
    }
  }

  var keys = Set<RecordKey>(), reader = file.reader(max_bytes: size), searched = 0
  spec var count = 0

  // When a line isn't all in the buffer, twice as much is asked for, so a long one takes few
  // passes.
  while reader.fill(2 * searched + 1) > searched {
    invariant reader.name == file.name and reader.end == size and count >= 0 and searched >= 0
    invariant every found: List<u8> {
      every written: List<Record> {
        if begins_with(file, found, size, written) {
          count <= written.size
            and reader.position() == start_of(written, count)
            and are_keys_of(keys, written[..count])
        }
      }
    }

    (line, rest) = reader.buffered().cut('\n')
    searched = line.size
    if rest is none { continue }

    key = try RecordKey.of_line(line)
    prove every found: List<u8> {
      every written: List<Record> {
        if begins_with(file, found, size, written) {
          count < written.size
            and written[count].key == key
            and start_of(written, count + 1) == reader.position() + line.size + 1
        }
      }
    } by {
      lines.next_line(written, count, line)
    }

    _ = keys.add(key)
    reader.skip(searched + 1)
    searched = 0
    spec count += 1
  }

  if reader.position() == size { keys } else { none }
}

// Returns the records whose keys haven't been seen, and marks those keys as seen.
pub fn first_sightings(edit seen: Set<RecordKey>, records: [Record]) -> List<Record> {
  claim every was: Files {
    if are_keys_of(old seen, was.late) {
      was.late + result == with_new_keys(was.late, records) and are_keys_of(seen, was.late + result)
    }
  }

  var fresh = List<Record>()
  for at, sighted in records {
    invariant every was: Files {
      if are_keys_of(old seen, was.late) {
        was.late + fresh == with_new_keys(was.late, records[..at])
          and are_keys_of(seen, was.late + fresh)
      }
    }

    if seen.add(sighted.key) { fresh.push(sighted) }
  }

  fresh
}
