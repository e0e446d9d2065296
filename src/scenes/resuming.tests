// An export that was killed, lost power or was stopped, and the run that follows it.
import server/scenarios { CommandResult, Peers, write_file }
import ../record { RecordKey }
import ../samples { sample_file }
import ./fake_audit { FakeAudit }
import ./helpers { late_text, output_text, run_export, saved_checkpoint, with_service }

with scenarios
with Peers = FakeAudit {}

fn expect_checkpoint_is_in_file() {
  key = saved_checkpoint()?.last_key else return
  contents = scenarios.read_file_bytes("out/records.ndjson") else []
  expect contents.split('\n').any(line => RecordKey.of_line(line) == key)
}

test "whatever interrupts an export, resuming it gives the same file" {
  with_service([1, 2, 3, 4, 5, 6, 7], () => {
    _ = simulate(() => run_export())
    expect_checkpoint_is_in_file()

    expect run_export().exit_code == 0
    scenarios.power_loss()
    expect output_text() == sample_file([1, 2, 3, 4, 5, 6, 7])
  })
}

test "whatever interrupts an export of shifting pages, each record ends up in one file, once" {
  with_service([10, 20, 30, 40, 50], () => {
    Peers.script = [:page_then([5, 25, 60])]
    _ = simulate(() => run_export())
    expect_checkpoint_is_in_file()

    for _ in 0..2 { expect run_export().exit_code == 0 }  // a resumption, and then a rescan
    scenarios.power_loss()

    // If the first page was lost, the arrivals were in time to be kept.
    files = (output_text(), late_text())
    expect files == (sample_file([10, 20, 30, 40, 50, 60]), sample_file([25, 5]))
      or files == (sample_file([5, 10, 20, 25, 30, 40, 50, 60]), "")
  })
}

test "whatever interrupts the recovery from a crash, the next run gives the same files" {
  with_service([10, 20, 30, 40, 50], () => {
    Peers.script = [:page_then([5, 25]), :page, :status(403)]
    expect run_export().exit_code == 1 and Peers.refused_at == [6]

    // The crash left a record that no checkpoint covers, and a torn end in each file.
    write_file("out/records.ndjson", sample_file([10, 20, 30, 40, 50]) + `{"time":"20`)
    write_file("out/late.ndjson", sample_file([25]) + `{"ti`)
    recovery = simulate(() => run_export())
    expect_checkpoint_is_in_file()

    // If that run saved its last page, the next one is a rescan, which finds 5.
    has_finished = saved_checkpoint()?.scan.next_cursor is none
    expect has_finished or recovery.exit_code != 0
    expect run_export().exit_code == 0
    scenarios.power_loss()
    expect output_text() == sample_file([10, 20, 30, 40, 50])
    expect late_text() == sample_file(if has_finished { [25, 5] } else { [25] })
  })
}

test "a resumed export asks for no page twice, and counts the whole scan" {
  with_service([1, 2, 3, 4, 5, 6, 7], () => {
    Peers.script = [:page, :page, :status(403)]
    expect run_export().exit_code == 1
    expect run_export() == CommandResult { stdout: "kept 7, dropped 0, late 0\n" }
    expect Peers.positions == [0, 3, 6] and Peers.refused_at == [6]
  })
}
