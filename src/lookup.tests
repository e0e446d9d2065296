import system { FakeDisk }
import ./samples { sample_file, sample_key, sample_line, sample_records }

with Fs, Disk, FileInfo, FileControl = FakeDisk.new()

fn file_with(contents: Str) -> io.File {
  io.save("records", contents)
  io.open("records")
}

type Number = Int where 0 <= it < 40

test "a lookup finds what a plain search finds" (written: List<Number>, asked: List<Number>) {
  var numbers = written.map(number => Int(number)).sorted()
  numbers.dedup()
  contents = sample_file(numbers)
  file = file_with(contents + sample_file([40]))

  wanted = asked.map(number => Int(number)) + [40]
  expect missing(file, contents.size, sample_records(wanted))
    == sample_records(wanted.filter(number => not numbers.has(number)))
  expect last_key(file, contents.size) == numbers.last().map(number => sample_key(number))
}

test "a line may be any length, and end anywhere in a chunk" {
  padding = " ".repeat(each(0..2 * chunk_size + 10))
  contents = [1, 3, 5].map(number => "{sample_line(number)}{padding}\n").join("")
  file = file_with(contents)
  expect missing(file, contents.size, sample_records([5, 0, 1, 2, 3, 4, 6]))
    == sample_records([0, 2, 4, 6])
  expect last_key(file, contents.size) == sample_key(5)
}

// Looks up these samples in a file of those, and counts the reads. A sample's line is padded by the
// second of its pair.
fn reads_to_find(wanted: [Int], written: [(Int, Int)]) -> Int {
  contents =
    written.map(((number, extra)) => sample_line(number) + " ".repeat(extra) + "\n").join("")
  file = file_with(contents)
  earlier_reads = Disk.read_at.calls.size
  _ = missing(file, contents.size, sample_records(wanted))
  Disk.read_at.calls.size - earlier_reads
}

test "a long record isn't read again for each late one" {
  written = [(1000, 100 * chunk_size), (1001, 0)]
  expect 100 <= reads_to_find(List.filled_by(50, number => number), written) <= 300
}

type Padding = Int where 0 <= it <= 8 * chunk_size
type Paddings = List<Padding> where it.size <= 20

test "whatever a page asks for, it costs no more than reading each line once" (
  paddings: Paddings,
  asked: List<Number>,
) {
  written = List.filled_by(paddings.size, at => (2 * at + 1, Int(paddings[at])))

  // A line is read in chunks, back to its start and then on to its end.
  most = paddings.sum(padding => 2 * (padding / chunk_size + 2))
  expect reads_to_find(asked.map(number => Int(number)), written) <= most
}

test "a page only reads a few lines of a long file, beyond its own" {
  first = each(0, 700, 2040)
  written = List.filled_by(2048, number => (number, 0))
  expect reads_to_find(List.filled_by(8, at => first + at), written) <= 2 * (8 + 2 * 12)
}

test "a line that isn't a whole record is reported" {
  contents = sample_file([1]) + each("\n", "not a record\n", sample_line(2))
  file = file_with(contents)
  expect last_key(file, contents.size) fails DamagedLine { .. }
  expect missing(file, contents.size, sample_records([2])) fails DamagedLine { .. }
}
