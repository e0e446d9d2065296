fn key_at(time: Str, id: Str) -> RecordKey {
  RecordKey.of_line(`{"time":"` + time + `","id":"` + id + `"}`)
    else panic("the test's time is valid")
}

// Each row is one instant, in its different spellings, and the rows are in order.
const instants: List<List<Text>> = [
  ["0000-01-01T00:00:00Z", "0000-01-01"],
  ["2016-12-31T23:59:59.999999999Z", "2016-12-31T23:59:59.9999999999Z"],
  ["2016-12-31T23:59:60Z", "2017-01-01T05:29:60+05:30"],
  ["2016-12-31T23:59:60.999999999Z", "2016-12-31t18:59:60.999999999-05:00"],
  ["2017-01-01T00:00:00Z", "2017-01-01", "2016-12-31T19:00:00.000-05:00"],
  ["2017-01-01T00:00:00.000000001Z", "2017-01-01T02:00:00.000000001+0200"],
  ["9999-12-31T00:00:00Z", "9999-12-31"],
]

test "a range has the times from its start up to its end, however they're spelled" {
  (start, end) = (each(0..instants.size), each(0..instants.size))
  for from in instants[start] {
    for before in instants[end] {
      if start >= end {
        expect Range.parse(from, before) fails BadRange.backward
        continue
      }

      for at, spellings in instants {
        for key in ["", "z"].map(id => key_at(spellings[0], id)) {
          expect Range.parse(from, before).has(key) == (start <= at < end)
          expect Range.parse(from, none).has(key) == (start <= at)
          expect Range.parse(none, before).has(key) == (at < end)
          expect Range.parse(none, none).has(key)
        }
      }
    }
  }
}

test "a wrong time is blamed on each option that has one" {
  wrong: Text = each(
    "",
    "yesterday",
    "2027",
    "2027-1-1",
    "2027-02-29",
    "2027-01-01 ",
    "2027-01-01T00:00:00",
    "2027-01-01T00:00Z",
    "2027-01-01T00:00:60Z",
    "2027-01-01T00:00:00+01:60",
    "0000-01-01T00:59:60+01:00",
  )
  expect Range.parse(wrong, each(none, "2027-01-01")) fails BadRange.from
  expect Range.parse(each(none, "2027-01-01"), wrong) fails BadRange.before
  expect Range.parse(wrong, wrong) fails BadRange.both
}
