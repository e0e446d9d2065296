// A delivery with --replace.
import tasks
import server/scenarios { CommandResult, Peers, read_file, run_command, write_file }
import ../sample_folder { SampleFolder, folder_of }
import ../samples { Entry, entry_file }
import ./fake_audit { FakeAudit }
import ./helpers {
  expect_refusal, folder_files, is_refusal, receipt_for_ten, run_reader, run_with_pause,
  ten_records, without_service, write_folder, write_ten_records,
}
import ./wording { no_record_warning, receipt, shift_warning }

with scenarios
with Peers = FakeAudit {}

// January came late, so the old file that these tests replace only has February and March.
fn five_months() -> SampleFolder {
  folder_of([:dec_2026, :feb_2027, :mar_2027, :apr_2027], late: [:jan_2027])
}

const replace_q1 = "--deliver q1.ndjson --replace --from 2027-01-01 --before 2027-04-01 out"

test "a file is replaced only with --replace, and even by an empty one" {
  without_service(() => {
    write_folder(five_months())
    write_file("q1.ndjson", entry_file([:feb_2027, :mar_2027]))
    expect run_reader(replace_q1) == CommandResult {
      stdout: receipt(
        "delivered 3, late 1, outside 2",
        "a63adf0474f4f297c36634cc1540b43e8ff4521e8fbcc95cca0352c504f30f44",
      ),
    }

    expect read_file("q1.ndjson") == entry_file([:jan_2027, :feb_2027, :mar_2027])

    expect_refusal(
      "--deliver q1.ndjson --from 2027-01-01 --before 2027-04-01 out",
      "already exists",
    )
    expect read_file("q1.ndjson") == entry_file([:jan_2027, :feb_2027, :mar_2027])

    run = run_reader("--deliver q1.ndjson --replace --from 2027-07-01 --before 2027-10-01 out")
    expect run == CommandResult {
      stdout: receipt(
        "delivered 0, late 0, outside 5",
        "e3b0c44298fc1c149afbf4c8996fb92427ae41e4649b934ca495991b7852b855",
        [no_record_warning],
      ),
    }

    expect read_file("q1.ndjson") == ""
  })
}

test "--replace needs no old file" {
  without_service(() => {
    write_folder(SampleFolder { ..five_months(), late: "", has_shifted: true })
    expect run_reader(replace_q1) == CommandResult {
      stdout: receipt(
        "delivered 2, late 0, outside 2",
        "62ffac9ea29813ac0229d7985da6dae275628ff0d641500ac9763e991f466bd7",
        [shift_warning],
      ),
    }

    expect read_file("q1.ndjson") == entry_file([:feb_2027, :mar_2027])
  })
}

test "a refusal leaves the old file as it was" {
  without_service(() => {
    write_file("q1.ndjson", entry_file([:feb_2027, :mar_2027]))
    expect_refusal(replace_q1, "no such file")

    write_folder(SampleFolder { ..five_months(), next_cursor: "2" })
    expect_refusal(replace_q1, "unfinished")

    write_folder(folder_of([:dec_2026, :mar_2027, :feb_2027, :apr_2027], late: [:jan_2027]))
    expect_refusal(replace_q1, "records.ndjson line 3")

    write_folder(SampleFolder {
      ..five_months(),
      output: entry_file([:dec_2026, :feb_2027, :mar_2027]),
    })

    expect_refusal(replace_q1, "doesn't match the checkpoint")
    expect_refusal("--deliver q1.ndjson --replace --from soon out", "--from", exit_code: 2)
  })
}

test "--replace leaves a folder alone" {
  without_service(() => {
    write_folder(five_months())
    write_file("reports/q1.ndjson", entry_file([:feb_2027, :mar_2027]))
    expect_refusal("--deliver {each("reports", "reports/")} --replace out", "already exists")
    expect read_file("reports/q1.ndjson") == entry_file([:feb_2027, :mar_2027])
  })
}

test "--replace leaves the export's own files alone, but not others in its folder" {
  without_service(() => {
    write_ten_records()
    for folder in ["out", "out/../out", "./out/../out", "/here/out"] {
      for name in ["records.ndjson", "late.ndjson", "checkpoint.json"] {
        words = "already exists as one of the export's own files"
        expect_refusal("--deliver {folder}/{name} --replace out", words)
      }
    }

    write_file("out/all.ndjson", "old")
    expect run_reader("--deliver out/all.ndjson --replace out").stdout == receipt_for_ten
    expect read_file("out/all.ndjson") == entry_file(ten_records)
  })
}

test "whatever interrupts a replacement, the file is the whole old one or the whole new one" {
  without_service(() => {
    write_ten_records()
    write_file("all.ndjson", "old\n")
    had = folder_files()
    run = simulate(() => run_command("--deliver all.ndjson --replace out"))
    is_new = read_file("all.ndjson") == entry_file(ten_records)
    expect is_new or read_file("all.ndjson") == "old\n"
    expect run.exit_code != 0 or run.stdout == receipt_for_ten
    scenarios.power_loss()

    if read_file("all.ndjson") == "old\n" {
      expect run.exit_code != 0 and run.stdout == ""
      expect run_command("--deliver all.ndjson --replace out").stdout == receipt_for_ten
    }

    expect read_file("all.ndjson") == entry_file(ten_records) and folder_files() == had
    expect scenarios.count_files_containing(Entry.before_leap.line) == 2  // No draft is left.
  })
}

test "at each step of a replacement, a reader sees the old file or the new one" {
  without_service(() => {
    write_ten_records()
    write_file("all.ndjson", "old\n")
    (run, _) = run_with_pause("--deliver all.ndjson --replace out", () => {
      seen = read_file("all.ndjson")
      expect seen == "old\n" or seen == entry_file(ten_records)
      true
    })

    expect run == CommandResult { stdout: receipt_for_ten }
  })
}

test "two replacements at once leave the whole file of one that succeeded" {
  has_old_file = each(true, false)
  without_service(() => {
    write_ten_records()
    if has_old_file { write_file("q.ndjson", "old\n") }
    (early, late) = simulate(only: [], () => {
      tasks.all(
        () => run_command("--deliver q.ndjson --replace --before 2027-04-01 out"),
        () => run_command("--deliver q.ndjson --replace --from 2027-04-01 out"),
      )
    })

    expect [early, late].all(run => run.exit_code == 0 or is_refusal(run, "already exists"))
    expect (early.exit_code == 0 and read_file("q.ndjson") == entry_file(ten_records[..8]))
      or (late.exit_code == 0 and read_file("q.ndjson") == entry_file([:april_start, :may_2027]))
  })
}
