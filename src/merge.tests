import ./samples { sample_key, sample_records }

fn split(kept: [Int], dropped: [Int]) -> Merged {
  Merged { kept: sample_records(kept), dropped: sample_records(dropped) }
}

test "the first page is kept whole" {
  expect merge(none, sample_records([1, 2, 3])) == split([1, 2, 3], [])
}

test "a page that starts at or before the last key loses its repeats" {
  expect merge(sample_key(4), sample_records([4, 5])) == split([5], [4])
  expect merge(sample_key(4), sample_records([2, 3, 4, 5, 6])) == split([5, 6], [2, 3, 4])
  expect merge(sample_key(9), sample_records([2, 3])) == split([], [2, 3])
  expect merge(sample_key(9), []) == split([], [])
}

test "of two records with one key, the first is kept" {
  first = Record { key: sample_key(1), line: "b" }
  second = Record { key: sample_key(1), line: "a" }
  expect merge(none, [first, second]) == Merged { kept: [first], dropped: [second] }
}

type Number = Int where 0 <= it < 12

test "any page, even out of order, matches a simple model" (last: Number, numbers: List<Number>) {
  page = numbers.map(number => Int(number))
  var expected = List<Int>()
  for number in last + 1..12 {
    if page.has(number) { expected.push(number) }
  }

  merged = merge(sample_key(last), sample_records(page))
  expect merged.kept == sample_records(expected)
  expect merged.dropped.size == page.size - expected.size
}
