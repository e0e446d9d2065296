// The keys of the late file, which are held in memory.
import io
import ./model { Files, with_new_keys }
import ./record { Record, RecordKey, has_key }
import ./record_reader { RecordReader, WrongLine, begins_with }

pub spec fn are_keys_of(keys: Set<RecordKey>, records: [Record]) -> Bool {
  every key: RecordKey { keys.has(key) == has_key(records, key) }
}

// Returns the keys in the file's first `size` bytes, or none unless those are whole records.
pub fn read_keys(file: io.File, size: Size) -> Set<RecordKey>? {
  claim every found: List<u8> {
    every written: List<Record> {
      if succeeds and result is some(keys) and begins_with(file.name, found, size, written) {
        are_keys_of(keys, written)
      }
    }
  }

  var keys = Set<RecordKey>(), reader = RecordReader.new(file, size)
  loop {
    invariant reader.input.name == file.name and reader.input.end == size
    invariant every found: List<u8> {
      every written: List<Record> {
        if begins_with(file.name, found, size, written) {
          reader.is_in_step(written) and are_keys_of(keys, written[..reader.count])
        }
      }
    }

    next = reader.next() catch WrongLine(_) { return none }
    record = next else return keys
    _ = keys.add(record.key)
  }
}

// Returns the records whose keys haven't been seen, and marks those keys as seen.
pub fn first_sightings(edit seen: Set<RecordKey>, records: [Record]) -> List<Record> {
  claim every was: Files {
    if are_keys_of(old seen, was.late) {
      was.late + result == with_new_keys(was.late, records) and are_keys_of(seen, was.late + result)
    }
  }

  var fresh = List<Record>()
  for at, sighted in records {
    invariant every was: Files {
      if are_keys_of(old seen, was.late) {
        was.late + fresh == with_new_keys(was.late, records[..at])
          and are_keys_of(seen, was.late + fresh)
      }
    }

    if seen.add(sighted.key) { fresh.push(sighted) }
  }

  fresh
}
