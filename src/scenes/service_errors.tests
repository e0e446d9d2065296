// What an export does when the service refuses a request or sends a bad page.
import sim
import server/scenarios { Behavior, CommandResult, Peers, run_command, set_peer_behavior }
import ../samples { sample_file }
import ./fake_audit { FakeAudit, Turn, TurnCount }
import ./helpers {
  folder_files, is_refusal, late_text, output_text, run_export, saved_checkpoint, with_service,
}
import ./wording { expiry_note, one_late_note, refusal_note }

with scenarios
with Peers = FakeAudit {}

// ## Trying again, or stopping

test "a service that fails every other request doesn't stop a long export" {
  numbers = List.filled_by(100, number => number)
  with_service(numbers, () => {
    for _ in numbers { Peers.script.append([:status(503), :page]) }
    expect run_command("--page-size 1 out").stdout == "kept 100, dropped 0, late 0\n"
    expect Peers.refused_at == numbers
  })
}

test "a refusal, a malformed page or a circle of cursors ends the run with 1" {
  (behavior, message) = each(
    (Behavior { response: :status(401) }, "401"),
    (Behavior { body: `{"records":[{"id":"a"}],"next_cursor":null}` }, "records[0].time"),
    (Behavior { body: `{"records":[],"next_cursor":"0"}` }, "circle"),
  )
  with_service([], () => {
    set_peer_behavior("audit", behavior)
    run = run_export()
    expect is_refusal(run, message)
    expect not run.stderr.contains("placeholder-token")
    expect output_text() == ""
  })
}

test "a refused token ends the run, and the next run begins at the same cursor" {
  with_service([1, 2, 3, 4, 5, 6, 7], () => {
    Peers.script = [:page, :status(401)]
    expect run_export().exit_code == 1 and Peers.times.size == 2
    expect run_export() == CommandResult { stdout: "kept 7, dropped 0, late 0\n" }
    expect Peers.positions == [0, 3, 6] and Peers.refused_at == [3]
  })
}

test "a 410 on the first page is a refusal, since there's no cursor to expire" {
  with_service([1, 2], () => {
    Peers.script = [:status(410)]
    run = run_export()
    expect is_refusal(run, "410") and not run.stderr.contains("expired")
    expect Peers.times.size == 1 and Peers.refused_at == [0]
  })
}

// ## Starting the scan again

test "if the saved cursor has expired, the last key is enough to resume" {
  with_service([1, 2, 3, 4, 5, 6, 7], () => {
    Peers.script = [:page, :page, :status(403), :status(410)]
    expect run_export().exit_code == 1
    expect run_export()
      == CommandResult { stdout: "kept 7, dropped 6, late 0\n", stderr: expiry_note }

    expect output_text() == sample_file([1, 2, 3, 4, 5, 6, 7]) and Peers.refused_at == [6, 6]
  })
}

test "a run gives up when a second cursor expires" {
  with_service([1, 2, 3, 4], () => {
    Peers.script = [:page, :status(410), :page, :status(410)]
    expect run_export() == CommandResult {
      exit_code: 1,
      stderr: expiry_note + "audit-export: the service says that the cursor has expired\n",
    }

    expect Peers.positions == [0, 0] and Peers.refused_at == [3, 3]
  })
}

test "the counts carry on when a scan starts again, and that isn't a shift" {
  with_service([1, 2, 3, 4, 5, 6, 7], () => {
    Peers.script = [:page, :page, :status(410)]
    expect run_export()
      == CommandResult { stdout: "kept 7, dropped 6, late 0\n", stderr: expiry_note }
    expect Peers.refused_at == [6]
  })
}

test "a late record is still counted after the scan starts again, but not by the next scan" {
  with_service([1, 2, 3, 4, 5, 6, 7], () => {
    Peers.script = [:more([1, 3, 4]), :more([2, 5, 6]), :status(410)]
    expect run_export() == CommandResult {
      stdout: "kept 6, dropped 7, late 1\n",
      stderr: expiry_note + one_late_note,
    }

    expect output_text() == sample_file([1, 3, 4, 5, 6, 7]) and late_text() == sample_file([2])
    expect Peers.refused_at == [6]

    expect run_export()
      == CommandResult { stdout: "kept 0, dropped 7, late 0\n", stderr: one_late_note }
  })
}

test "if the saved cursor is refused, the scan starts again" {
  status = each(400, 404, 422)
  with_service([1, 2, 3, 4, 5, 6, 7], () => {
    Peers.script = [:page, :status(403), :status(status)]
    expect run_export().exit_code == 1
    expect run_export()
      == CommandResult { stdout: "kept 7, dropped 3, late 0\n", stderr: refusal_note(status) }
    expect output_text() == sample_file([1, 2, 3, 4, 5, 6, 7]) and Peers.refused_at == [3, 3]
  })
}

test "if the first page is refused too, the folder stays as it was" {
  with_service([1, 2, 3, 4, 5, 6, 7], () => {
    Peers.script = [:page, :status(403), :status(400), :status(400)]
    expect run_export().exit_code == 1

    had = folder_files()
    expect run_export().exit_code == 1 and Peers.refused_at == [3, 3, 0] and folder_files() == had
    expect run_export() == CommandResult { stdout: "kept 7, dropped 0, late 0\n" }
    expect Peers.positions == [0, 3, 6]
  })
}

test "a second refused cursor ends the run, and the next run begins there" {
  with_service([1, 2, 3, 4, 5, 6, 7], () => {
    Peers.script = [:page, :page, :status(410), :page, :status(422)]
    expect run_export() == CommandResult {
      exit_code: 1,
      stderr: expiry_note + "audit-export: the service refused the cursor (422)\n",
    }

    expect run_export() == CommandResult { stdout: "kept 7, dropped 6, late 0\n" }
    expect Peers.positions == [0, 3, 0, 3, 6] and Peers.refused_at == [6, 3]
  })
}

test "of all the refusals of a cursor, only a 400, 404, 410 or 422 starts the scan again" {
  status = each(400..600)
  with_service([1, 2, 3, 4], () => {
    Peers.script = [:page, :status(status)]
    outcome = (run_export().exit_code, Peers.positions)
    expect Peers.refused_at == [3]
      and outcome == match status {
        400 | 404 | 410 | 422 => (0, [0, 0, 3])
        429 | 500 | 502 | 503 | 504 => (0, [0, 3])
        else => (1, [0])
      }
  })
}

test "whatever the service refuses, each run goes where a simple model does" (count: TurnCount) {
  // Three of the choices are pages, so that runs often get somewhere.
  choices = List.filled(3, Turn.page) + [400, 401, 403, 404, 410, 422].map(n => Turn.status(n))
  script = List.filled_by(count, _ => sim.one_of(choices))
  with_service([1, 2, 3, 4, 5, 6, 7], () => {
    Peers.script = script
    var requests = 0, saved = 0, positions = List<Int>()
    while saved < 7 {
      var next = saved, notes = List<Text>()
      while next < 7 {
        turn = script.get(requests) else Turn.page
        requests += 1
        match turn {
          :page => {
            positions.push(next)
            next += 3
            saved = next
          }
          :status(status) if status is 400 | 404 | 410 | 422 and next > 0 and notes.is_empty() => {
            notes.push(if status == 410 { expiry_note } else { refusal_note(status) })
            next = 0
          }
          else => break
        }
      }

      run = run_export()
      expect run.exit_code == if saved < 7 { 1 } else { 0 }
      expect run.stderr.starts_with(notes.join(""))
      expect run.stderr.lines().size == notes.size + run.exit_code
      expect Peers.times.size == requests and Peers.positions == positions
    }

    expect output_text() == sample_file([1, 2, 3, 4, 5, 6, 7]) and late_text() == ""
  })
}

fn line_count(text: Text?) -> Int { (text else "").count("\n") }

test "however a scan is stopped or started again, it counts what the files gained" (
  count: TurnCount,
) {
  script = List.filled_by(count, _ => {
    sim.one_of([Turn.page_then([Sim.below(30)]), :status(410), :status(403)])
  })

  with_service([4, 8, 12, 16, 20, 24, 28], () => {
    Peers.script = script

    // Each time round is one scan, and the last of them is a rescan that nothing disturbs.
    loop {
      is_last = Peers.script.is_empty()
      (had_kept, had_late) = (line_count(output_text()), line_count(late_text()))
      Peers.records_sent = 0
      var run = run_export()
      for _ in script {
        if run.exit_code == 1 { run = run_export() }
      }

      (kept, late) = (line_count(output_text()) - had_kept, line_count(late_text()) - had_late)
      expect run.stdout == "kept {kept}, dropped {Peers.records_sent - kept}, late {late}\n"
      if is_last { break }
    }

    both_files = (output_text() else "") + (late_text() else "")
    expect both_files.lines().sorted() == sample_file(Peers.numbers).lines().sorted()
  })
}

test "whatever interrupts a scan that starts again, it counts what the files gained" {
  with_service([1, 2, 3, 4, 5, 6, 7], () => {
    Peers.script = [:more([1, 3, 4]), :more([2, 5, 6]), :status(403), :status(410)]
    expect run_export().exit_code == 1

    // If this run saves its last page, another would be a new scan.
    _ = simulate(() => run_export())
    if saved_checkpoint()?.scan.next_cursor is not none { expect run_export().exit_code == 0 }

    counts = saved_checkpoint()?.scan.counts else panic("the scan has saved its pages")
    expect counts.kept == 6 and output_text() == sample_file([1, 3, 4, 5, 6, 7])
    expect counts.late == 1 and late_text() == sample_file([2]) and Peers.refused_at == [6, 6]
  })
}
