// A model of the records in an export's two files, for claims. src/archive.stet proves that the
// real files follow it, and the lemmas here prove that it keeps the rules.
import ./lines { all_read_back }
import ./merge { Merged, is_above, is_increasing, merge }
import ./record { Record, RecordKey, has_key }

pub spec data Files { output: [Record], late: [Record] }

pub spec fn Files.last_key(self) -> RecordKey? { @output.last()?.key }

// The output is in order, and no key is in the two files twice.
pub spec fn Files.is_sound(self) -> Bool {
  is_increasing(@output)
    and has_distinct_keys(@late)
    and (every each in @late {
      not has_key(@output, each.key) and not is_above(each.key, @last_key())
    })
    and all_read_back(@output)
    and all_read_back(@late)
}

spec fn has_distinct_keys(records: [Record]) -> Bool {
  every i in 0..records.size {
    every j in 0..i { records[i].key != records[j].key }
  }
}

// The files once a page has been added.
pub spec fn Files.after(self, merged: Merged) -> Files {
  output = @output + merged.kept
  Files {
    output,
    late: with_new_keys(@late, merged.dropped.filter(each => not has_key(output, each.key))),
  }
}

// `known`, and then the first record of `more` for each key that's new.
pub spec fn with_new_keys(known: [Record], more: [Record]) -> [Record] {
  claim known.is_prefix_of(result)
  claim every each in more { has_key(result, each.key) }
  claim every each in result { known.has(each) or more.has(each) }
  claim if has_distinct_keys(known) { has_distinct_keys(result) }

  newest = more.last() else return known
  earlier = with_new_keys(known, more[..more.size - 1])
  if has_key(earlier, newest.key) { earlier } else { earlier + [newest] }
}

// Whether these are the files `was` with a page added, and no record lost, repeated or made up.
pub spec fn Files.has_taken(self, was: Files, page: [Record]) -> Bool {
  @is_sound()
    and was.output.is_prefix_of(@output)
    and was.late.is_prefix_of(@late)
    and (every sent in page { has_key(@output, sent.key) != has_key(@late, sent.key) })
    and every each in @output + @late { (was.output + was.late + page).has(each) }
}

// The model keeps that rule, whatever the page has and in whatever order.
pub proof fn takes_any_page(was: Files, page: [Record]) {
  require was.is_sound(), all_read_back(page)
  claim if merge(was.last_key(), page) returns merged { was.after(merged).has_taken(was, page) }

  if merge(was.last_key(), page) returns merged { stays_sound(was, merged) }
}

// The late keys are all behind the last key, so no record that's kept later can have one of them.
proof fn stays_sound(was: Files, merged: Merged) {
  require was.is_sound(),
    is_increasing(merged.kept),
    all_read_back(merged.kept),
    all_read_back(merged.dropped)
  require every kept in merged.kept { is_above(kept.key, was.last_key()) }
  require every dropped in merged.dropped {
    not is_above(dropped.key, was.last_key()) or has_key(merged.kept, dropped.key)
  }

  claim was.after(merged).is_sound()

  now = was.after(merged)
  prove every each in now.late {
    not is_above(each.key, was.last_key()) and not has_key(was.output, each.key)
  }
}

// Say that the service has the records `all`, and the output has the first `count` of them. Any
// page of them that leaves no gap gives a longer start of `all`, and nothing late. So it makes no
// difference where a run was stopped, or how much the next one repeats: the last page gives `all`.
pub proof fn pages_give_one_file(all: [Record], count: Int, start: Int, end: Int) {
  require is_increasing(all), 0 <= start <= count <= all.size, start <= end <= all.size
  claim if merge(all[..count].last()?.key, all[start..end]) returns merged {
    now = Files { output: all[..count], late: [] }.after(merged)
    now.output == all[..max(count, end)] and now.late.is_empty()
  }

  if merge(all[..count].last()?.key, all[start..end]) returns merged {
    prove every i in 0..all.size {
      every j in i + 1..all.size { all[i].key < all[j].key }
    }

    one_order(merged.kept, all[count..max(count, end)])
    prove every each in merged.dropped { has_key(all[..count] + merged.kept, each.key) }
  }
}

// There's only one way to put the same records in strictly increasing order.
proof fn one_order(a: [Record], b: [Record]) {
  require is_increasing(a), is_increasing(b)
  require every each in a { b.has(each) }, every each in b { a.has(each) }
  claim a == b
  decreases a.size

  if a.size > 0 {
    // Each list ends with its highest key, so they end with the same record.
    prove every i in 0..a.size - 1 { a[i].key < a[a.size - 1].key }
      and every i in 0..b.size - 1 { b[i].key < b[b.size - 1].key }
    one_order(a[..a.size - 1], b[..b.size - 1])
  }
}
