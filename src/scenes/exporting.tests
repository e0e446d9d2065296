// What an export and a rescan write, and which folders they take.
import tasks
import server/scenarios { CommandResult, Peers, peer_address, run_command, set_peer }
import ../samples { sample_file, sample_line }
import ./fake_audit { FakeAudit, Turn }
import ./helpers {
  expect_refusal, is_refusal, late_text, output_text, run_export, serve_lines, with_service,
}
import ./wording { one_late_note, shift_note }

with scenarios
with Peers = FakeAudit {}

test "every record is written, in order" {
  with_service([1, 2, 3, 4, 5, 6, 7], () => {
    expect run_export() == CommandResult { stdout: "kept 7, dropped 0, late 0\n" }
    expect output_text() == sample_file([1, 2, 3, 4, 5, 6, 7])
    expect Peers.positions == [0, 3, 6]
  })
}

test "a page has 500 records unless --page-size is given" {
  with_service(List.filled_by(501, number => number), () => {
    expect run_command("out").exit_code == 0 and Peers.positions == [0, 500]
  })
}

test "a service with no records gives an empty file" {
  with_service([], () => {
    expect run_export() == CommandResult { stdout: "kept 0, dropped 0, late 0\n" }
    expect output_text() == ""
  })
}

test "records that arrive ahead of the export are kept, and repeats are dropped" {
  with_service([10, 20, 30, 40, 50], () => {
    Peers.script = [:page_then([5, 35, 60])]
    expect run_export()
      == CommandResult { stdout: "kept 7, dropped 1, late 0\n", stderr: shift_note }
    expect output_text() == sample_file([10, 20, 30, 35, 40, 50, 60])
  })
}

test "a record that turns up behind the checkpoint goes to the late file" {
  with_service([10, 20, 30, 40], () => {
    Peers.script = [:page_then([5, 25])]
    expect run_export()
      == CommandResult { stdout: "kept 4, dropped 2, late 1\n", stderr: one_late_note + shift_note }

    expect output_text() == sample_file([10, 20, 30, 40]) and late_text() == sample_file([25])

    // No page had 5 in it, so it takes a rescan to find that.
    expect run_export() == CommandResult {
      stdout: "kept 0, dropped 6, late 1\n",
      stderr: "audit-export: late.ndjson has 2 records\n",
    }

    expect output_text() == sample_file([10, 20, 30, 40]) and late_text() == sample_file([25, 5])
  })
}

test "running a finished export again adds the new records" {
  with_service([1, 2, 3, 4], () => {
    _ = run_export()
    Peers.numbers.push(5)
    expect run_export() == CommandResult { stdout: "kept 1, dropped 4, late 0\n" }
    expect output_text() == sample_file([1, 2, 3, 4, 5])
  })
}

// Exports these lines as one page and then rescans them, and expects to get just those lines.
fn expect_all_kept(lines: [Text]) {
  with_service([], () => {
    serve_lines(lines)
    expect run_export() == CommandResult { stdout: "kept {lines.size}, dropped 0, late 0\n" }
    expect run_export() == CommandResult { stdout: "kept 0, dropped {lines.size}, late 0\n" }
    expect output_text() == lines.join("\n") + "\n"
  })
}

test "ids that differ only in half a surrogate pair are different records" {
  expect_all_kept([
    `{"time":"2027-01-07T00:00:00Z","id":"a\ud83d"}`,
    `{"time":"2027-01-07T00:00:00Z","id":"a\ud83e"}`,
  ])
}

test "a leap second's records come before those of the next second" {
  expect_all_kept([
    `{"time":"2016-12-31T23:59:60.5Z","id":"a"}`,
    `{"time":"2017-01-01T00:00:00.2Z","id":"b"}`,
    `{"time":"2017-01-01T00:00:00.5Z","id":"a"}`,
  ])
}

test "a page of 500 records of 10,000 bytes each is accepted" {
  lines = List.filled_by(500, number => {
    start = `{"time":"2027-01-07T00:00:00Z","id":"` + number.zero_pad(3) + `","note":"`
    start.pad_end(9_998, 'x') + `"}`
  })

  with_service([], () => {
    serve_lines(lines)
    expect run_command("out") == CommandResult { stdout: "kept 500, dropped 0, late 0\n" }
    expect output_text() == lines.join("\n") + "\n"
  })
}

type Number = Int where 0 <= it < 30
type Batches = List<List<Number>> where it.size <= 6

test "a skip is always reported, and a rescan finds it" (batches: Batches) {
  with_service([4, 8, 12, 16, 20, 24, 28], () => {
    Peers.script = batches.map(batch => Turn.page_then(batch.map(number => Int(number))))
    run = run_export()
    written = (output_text() else "") + (late_text() else "")
    is_complete = Peers.last_seen.all(number => written.contains(sample_line(number)))
    expect run.exit_code == 0 and is_complete == not run.stderr.contains(shift_note)

    Peers.script = []
    expect not run_export().stderr.contains(shift_note)
    both_files = (output_text() else "") + (late_text() else "")
    expect both_files.lines().sorted() == sample_file(Peers.numbers).lines().sorted()
  })
}

test "of two exports to one folder at once, one is refused" {
  with_service([1, 2, 3, 4], () => {
    set_peer("audit", :slow(20s))  // So the first is still going when the second starts.
    runs = simulate(only: [], () => tasks.map_index(2, _ => run_export()))
    expect runs.count(run => run == CommandResult { stdout: "kept 4, dropped 0, late 0\n" }) == 1
    expect runs.count(run => is_refusal(run, "another export")) == 1
    expect output_text() == sample_file([1, 2, 3, 4])
  })
}

test "a folder with records in it isn't used for another service" {
  with_service([1, 2], () => {
    elsewhere = "AUDIT_URL={peer_address("elsewhere")} out"
    set_peer("elsewhere", :status(404))
    expect run_command(elsewhere).stderr.contains("404")
    expect run_export().exit_code == 0

    expect_refusal(elsewhere, "another service's records")
    expect run_command("AUDIT_URL={peer_address("audit")}/ out").exit_code == 0
  })
}
