// A delivery to a name that's free: its file, its receipt and its refusals.
import tasks
import server/scenarios { CommandResult, Peers, read_file, run_command, start_command, write_file }
import ../sample_folder { SampleFolder, folder_of }
import ../samples { Entry, entry_file, sample_file }
import ./fake_audit { FakeAudit }
import ./helpers {
  expect_refusal, folder_files, is_refusal, receipt_for_ten, run_export, run_reader, run_with_pause,
  ten_records, with_service, without_service, write_folder, write_ten_records,
}
import ./wording { receipt, shift_note, shift_warning }

with scenarios
with Peers = FakeAudit {}

test "a delivery has both files' records in order, and isn't replaced by the next" {
  without_service(() => {
    write_ten_records()
    expect run_reader("--deliver all.ndjson out") == CommandResult { stdout: receipt_for_ten }
    expect read_file("all.ndjson") == entry_file(ten_records)

    expect_refusal("--deliver all.ndjson --from 2027-05-01 out", "already exists")
    expect read_file("all.ndjson") == entry_file(ten_records)
  })
}

test "a quarter has the records from its first instant to its last" {
  without_service(() => {
    write_ten_records()
    run = run_reader("--deliver q1.ndjson --from 2027-01-01 --before 2027-04-01T02:00:00+02:00 out")
    expect run == CommandResult {
      stdout: receipt(
        "delivered 6, late 2, outside 4",
        "e81a43c22ef79b9ea59b22437620d9877b64cc07acabce748ccdd39e67d1c5d2",
      ),
    }

    expect read_file("q1.ndjson")
      == entry_file([:new_year, :capital_b, :a, :b, :accented, :march_end])
  })
}

test "an unfinished scan or a wrong line stops a delivery" {
  without_service(() => {
    folder = folder_of([:capital_b, :b, :may_2027])
    write_folder(SampleFolder { ..folder, next_cursor: "2" })
    expect_refusal("--deliver q.ndjson out", "unfinished")

    write_folder(folder_of([:before_leap, :b, :capital_b, :april_start, :may_2027]))
    expect_refusal("--deliver q.ndjson --before 2027-01-01 out", "records.ndjson line 3")

    b_again = `{"time":"2027-02-01T14:00:00+02:00","id":"b","action":"sign-in"}`
    write_folder(SampleFolder { ..folder, late: "{Entry.before_leap.line}\n{b_again}\n" })
    expect_refusal("--deliver q.ndjson out", "late.ndjson line 2")
  })
}

test "a folder with no records, or whose last record was edited, stops a delivery" {
  without_service(() => {
    write_folder(SampleFolder { ..folder_of([]), ended_at: "2027-01-07T17:03:34.344758Z" })
    expect_refusal("--deliver q.ndjson out", "has no records")

    folder = folder_of([:feb_2026, :mar_2026, :far_ahead], late: [:jan_2026])
    write_folder(SampleFolder { ..folder, output: folder.output.replace("odd", "odo") })
    expect_refusal("--deliver q.ndjson out", "doesn't match the checkpoint")
  })
}

test "a delivery makes no request, and doesn't wait for --rate" {
  with_service([10, 20, 30, 40], () => {
    Peers.script = [:page_then([5, 25])]
    expect run_export().stderr.contains(shift_note)

    (began, requests) = (Clock.now(), Peers.times.size)
    run = run_reader("--deliver q.ndjson --rate 1 --page-size 1 out")
    expect Clock.now() - began < 1s and Peers.times.size == requests
    expect run.stdout.starts_with("delivered 5, late 1, outside 0\n")
    expect run.stdout.contains(shift_warning)
    expect read_file("q.ndjson") == sample_file([10, 20, 25, 30, 40])

    // A rescan finds the record that was skipped, and clears the warning.
    expect run_export().exit_code == 0
    expect not run_reader("--deliver out/q.ndjson out").stdout.contains("warning")
    expect read_file("out/q.ndjson") == sample_file([5, 10, 20, 25, 30, 40])
  })
}

test "whatever interrupts a delivery, its file is whole or missing, and the folder is as it was" {
  without_service(() => {
    write_ten_records()
    had = folder_files()
    run = simulate(() => run_command("--deliver all.ndjson out"))
    scenarios.power_loss()

    if read_file("all.ndjson") is none {
      expect run.exit_code != 0 and run.stdout == ""
      expect run_command("--deliver all.ndjson out").stdout == receipt_for_ten
    }

    expect run.exit_code != 0 or run.stdout == receipt_for_ten
    expect read_file("all.ndjson") == entry_file(ten_records) and folder_files() == had
    expect scenarios.count_files_containing(Entry.before_leap.line) == 2  // No draft is left.
  })
}

test "whenever something takes the file's name, it isn't replaced" {
  without_service(() => {
    write_ten_records()
    (run, was_taken) = run_with_pause("--deliver all.ndjson out", () => {
      is_free = read_file("all.ndjson") is none
      if is_free { write_file("all.ndjson", "theirs") }
      is_free
    })

    if was_taken == true {
      expect is_refusal(run, "already exists")
      expect read_file("all.ndjson") == "theirs"
      expect scenarios.count_files_containing(Entry.before_leap.line) == 1
    } else {
      expect run == CommandResult { stdout: receipt_for_ten }
    }
  })
}

test "of two deliveries at once, both succeed unless they're to the same file" {
  other_name = each("all.ndjson", "other.ndjson")
  without_service(() => {
    write_ten_records()
    runs = simulate(only: [], () => {
      tasks.map(["all.ndjson", other_name], name => run_command("--deliver {name} out"))
    })

    refused = runs.count(run => is_refusal(run, "already exists"))
    expect refused == if other_name == "all.ndjson" { 1 } else { 0 }
    expect runs.count(run => run == CommandResult { stdout: receipt_for_ten }) == 2 - refused
    expect ["all.ndjson", other_name].all(name => read_file(name) == entry_file(ten_records))
  })
}

test "a delivery is refused at once during an export, even before its first page" {
  with_service([1, 2], () => {
    expect run_export().exit_code == 0
    rescan = start_command("--rate 6 out")
    _ = tasks.sleep(5s)

    began = Clock.now()
    expect_refusal("--deliver q.ndjson out", "an export is using")
    expect Clock.now() - began < 100ms and rescan.wait_for_exit(1m) == 0
  })
}

test "of a rescan and a delivery at once, one is refused, or else they take turns" {
  with_service([2, 4, 6, 8], () => {
    expect run_export().exit_code == 0
    Peers.numbers = [1, 2, 4, 6, 8, 9]
    (rescan, run) = simulate(only: [], () => {
      tasks.all(() => run_export(), () => run_command("--deliver q.ndjson out"))
    })

    expect rescan.exit_code == 0 or (run.exit_code == 0 and rescan.stderr.contains("a delivery"))
    match read_file("q.ndjson") {
      some(text) => expect run.exit_code == 0
        and (text == sample_file([2, 4, 6, 8]) or text == sample_file(Peers.numbers))
      none => expect is_refusal(run, "an export is using")
    }
  })
}
