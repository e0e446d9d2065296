// When a receipt warns, and when an export says that its scan was short.
import sim
import tasks
import time
import server/scenarios { CommandResult, Peers, read_file, start_command, write_file }
import ../sample_folder { SampleFolder, folder_of }
import ../samples { Entry, entry_file, sample_file }
import ./fake_audit { FakeAudit, Turn, TurnCount }
import ./helpers {
  run_export, run_reader, saved_checkpoint, serve_lines, with_service, without_service,
  write_folder,
}
import ./wording {
  early_warning, expiry_note, no_record_warning, one_late_note, receipt, shift_note, shift_warning,
  short_note, short_warning,
}

with scenarios
with Peers = FakeAudit {}

// Delivers the folder, and returns the lines that follow the receipt's counts and hash.
fn warnings(options: Str = "") -> List<Text> {
  run = run_reader("--deliver q.ndjson --replace {options} out")
  expect run.exit_code == 0 and run.stderr == ""
  run.stdout.lines()[2..].map(line => Text(line))
}

fn expect_delivery(options: Str, delivered: [Entry], printed: Text) {
  expect run_reader("--deliver q.ndjson {options} out") == CommandResult { stdout: printed }
  expect read_file("q.ndjson") == entry_file(delivered)
  scenarios.remove_file("q.ndjson")
}

fn run_script(script: [Turn]) -> CommandResult {
  Peers.script = copy script
  run = run_export()
  expect Peers.script.is_empty()
  run
}

// ## Shifted pages and short scans

test "an empty rescan leaves a warning, and a full one clears it" {
  with_service([10, 20, 30, 40], () => {
    Peers.script = [:page_then([5])]
    expect run_export().stderr == shift_note and warnings() == [shift_warning]

    expect run_script([:last([])])
      == CommandResult { stdout: "kept 0, dropped 0, late 0\n", stderr: short_note }
    expect warnings() == [short_warning] and read_file("q.ndjson") == sample_file([10, 20, 30, 40])

    expect run_export().stderr == one_late_note
    expect warnings().is_empty() and read_file("q.ndjson") == sample_file([5, 10, 20, 30, 40])
  })
}

test "a rescan is short if it had the last key only before it started again" {
  with_service([1, 2], () => {
    expect run_export().exit_code == 0
    expect run_script([:more([1, 2]), :status(410), :last([])])
      == CommandResult { stdout: "kept 0, dropped 2, late 0\n", stderr: expiry_note + short_note }
    expect warnings() == [short_warning]
  })
}

test "a rescan isn't short if it had the last key before it was killed" {
  with_service([1, 2], () => {
    expect run_export().exit_code == 0
    Peers.script = [:more([1, 2])]
    rescan = start_command("--rate 6 --page-size 3 out")
    _ = tasks.sleep(15s)
    rescan.signal(:kill)
    expect rescan.wait_for_exit(1s) != 0 and Peers.script.is_empty()

    expect run_script([:last([])]) == CommandResult { stdout: "kept 0, dropped 2, late 0\n" }
    expect Peers.positions == [0, 0, 3] and warnings().is_empty()
  })
}

fn few_numbers() -> List<Int> { List.filled_by(Sim.below(4), _ => Sim.below(30)) }

test "whatever is sent, a scan is short unless it has had the newest record since its first page" (
  count: TurnCount,
) {
  drawn = List.filled_by(count, _ => {
    sim.one_of([Turn.more(few_numbers()), :last(few_numbers()), :status(410), :status(403)])
  })

  with_service([], () => {
    Peers.script = [Turn.last([15])] + drawn + [Turn.last([])]
    var pages = List<List<Int>>()
    for turn in Peers.script {
      if turn is :more(numbers) | :last(numbers) { pages.push(numbers) }
    }

    while not Peers.script.is_empty() {
      run = run_export()
      sent = pages[..Peers.positions.size]
      first_page = Peers.positions.find_last_where(position => position == 0) else panic("it began")
      newest = sent.flat_map(page => copy page).max() else panic("the first page has a record")
      is_short = not sent[first_page..].any(page => page.has(newest))

      expect run.stderr.contains(short_note) == (run.exit_code == 0 and is_short)
      if saved_checkpoint()?.scan.next_cursor is none {
        expect warnings().has(short_warning) == is_short
      }
    }
  })
}

const feb_to_may: List<Entry> = [:feb_2026, :mar_2026, :apr_2026, :may_2026]
const all_four = "delivered 4, late 0, outside 0"
const feb_to_may_hash = "61785229295fbc7f49f8c69b7a6e88ab8cf366995537a12e2004ab9b58a6188d"

test "a short scan's warning is on every receipt, between those on shifts and on the range" {
  without_service(() => {
    write_folder(SampleFolder { ..folder_of(feb_to_may), furthest_line: none })
    expect_delivery("", feb_to_may, receipt(all_four, feb_to_may_hash, [short_warning]))

    write_folder(SampleFolder {
      ..folder_of(feb_to_may, late: [:jan_2026]),
      furthest_line: Entry.mar_2026.line,
    })

    hash = "0c0eacd911169a0c755c6c704138c66bd03cb2a2fd4fe8eb53b0fbf0765e3744"
    expect_delivery(
      "--before 2026-03-01",
      [:jan_2026, :feb_2026],
      receipt("delivered 2, late 1, outside 3", hash, [short_warning]),
    )

    write_folder(SampleFolder {
      ..folder_of(feb_to_may),
      furthest_line: Entry.apr_2026.line,
      has_shifted: true,
    })

    expect_delivery("--before 2026-07-01", feb_to_may, receipt(all_four, feb_to_may_hash, [
      shift_warning,
      short_warning,
      no_record_warning,
    ]))
  })
}

test "a scan that reached the last key gives no warning" {
  without_service(() => {
    write_folder(folder_of(feb_to_may, late: [:jan_2026]))
    hash = "77c2aca4a02944ea8f6e8fa4d168a332241dd4be275b80a7ba44f9b32cb3eb70"
    expect_delivery(
      "",
      [:jan_2026, :feb_2026, :mar_2026, :apr_2026, :may_2026],
      receipt("delivered 5, late 1, outside 0", hash),
    )

    write_folder(folder_of(feb_to_may))
    expect_delivery("", feb_to_may, receipt(all_four, feb_to_may_hash))
  })
}

// ## Ranges that may not be over

test "an empty range gives an empty file, and the receipt ends with its warnings" {
  without_service(() => {
    write_folder(SampleFolder { ..folder_of([:capital_b, :b, :may_2027]), has_shifted: true })
    run = run_reader("--deliver q3.ndjson --from 2027-07-01 --before 2027-10-01 out")
    expect run == CommandResult {
      stdout: receipt(
        "delivered 0, late 0, outside 3",
        "e3b0c44298fc1c149afbf4c8996fb92427ae41e4649b934ca495991b7852b855",
        [shift_warning, no_record_warning],
      ),
    }

    expect read_file("q3.ndjson") == ""
  })
}

fn machine_time() -> Moment { scenarios.main_host().run_function(() => Clock.now()) }

fn set_clock(to: Moment) { scenarios.move_clock(to - machine_time()) }

test "a record that's dated far ahead doesn't hide that the range isn't over" {
  with_service([], () => {
    lines = [Text(`{"time":"2027-01-07T09:00:00Z","id":"a1"}`), Text(Entry.far_ahead.line)]
    serve_lines(lines)
    set_clock(time.Timestamp.parse("2027-01-07T12:00:00Z").moment())
    expect run_export() == CommandResult { stdout: "kept 2, dropped 0, late 0\n" }

    for today in ["2027-01-07T13:00:00Z", "2027-05-01T00:00:00Z"] {
      set_clock(time.Timestamp.parse(today).moment())
      expect warnings("--before 2027-04-01") == [early_warning]
      expect warnings("--before 2027-01-07T12:00:00Z").is_empty() and warnings().is_empty()
      expect warnings("--before 2100-01-01") == [no_record_warning]
    }

    set_clock(time.Timestamp.parse("2027-04-02T00:00:00Z").moment())
    expect run_export().exit_code == 0 and warnings("--before 2027-04-01").is_empty()
  })
}

test "a folder from an earlier version doesn't say when its scan ended, so it gets no warning" {
  without_service(() => {
    write_folder(folder_of([:feb_2026, :mar_2026, :far_ahead]))

    // The first version's keys had only a time and an id.
    saved = read_file("out/checkpoint.json") else panic("the folder has a checkpoint")
    if each(false, true) {
      write_file(
        "out/checkpoint.json",
        saved.replace(`"leap_nanos":0,`, "").replace(`,"escaped_id":""`, ""),
      )
    }

    hash = "061382e43539d5ef40f805e399f40befbab0be2d37db460d20ad8df4b1e069be"
    expect_delivery(
      "--before 2098-01-01",
      [:feb_2026, :mar_2026],
      receipt("delivered 2, late 0, outside 1", hash),
    )
  })
}

// The scan ended before the record that's dated far ahead, and after the others.
fn folder_with_end() -> SampleFolder {
  folder = folder_of([:feb_2026, :mar_2026, :far_ahead], late: [:jan_2026])
  SampleFolder { ..folder, ended_at: "2027-01-07T17:03:34.329249Z" }
}

const jan_to_mar: List<Entry> = [:jan_2026, :feb_2026, :mar_2026]

fn receipt_for_jan_to_mar(expected: [Str]) -> Text {
  hash = "dcf47b780e9905210dbf99b8b63ece5fb45b1602520b798a126958b72e38a9fd"
  receipt("delivered 3, late 1, outside 1", hash, expected)
}

test "a saved scan's end is compared with --before" {
  without_service(() => {
    write_folder(folder_with_end())
    expect_delivery("--before 2027-04-01", jan_to_mar, receipt_for_jan_to_mar([early_warning]))
    expect_delivery("--before 2027-01-07T17:03:34.329249Z", jan_to_mar, receipt_for_jan_to_mar([]))
  })
}

test "if both warnings about the range apply, only the one about the records is printed" {
  without_service(() => {
    write_folder(folder_with_end())
    hash = "a7f12af2a86bafb2023c0e4321f305d5236c8627c5d48e51dc3d6de1c8db49fa"
    printed = receipt("delivered 4, late 1, outside 0", hash, [no_record_warning])
    expect_delivery("--before 2100-01-01", jan_to_mar + [:far_ahead], printed)
  })
}

test "the warning that a scan ended early follows those on shifts and short scans" {
  without_service(() => {
    write_folder(SampleFolder {
      ..folder_with_end(),
      furthest_line: Entry.mar_2026.line,
      has_shifted: true,
    })

    printed = receipt_for_jan_to_mar([shift_warning, short_warning, early_warning])
    expect_delivery("--before 2027-04-01", jan_to_mar, printed)
  })
}

type Hour = Int where 0 <= it <= 9
type Reach = nowhere | first_page | last_page
data TimedRun { at: Hour, reach: Reach }
type TimedRuns = List<TimedRun> where it.size <= 4

fn hour(number: Int) -> Moment { Moment.from_seconds(1_800_000_000) + 1h * number }

test "whatever the dates and the clock, a receipt is only clean if a scan ended after its range" (
  first_at: Hour,
  runs: TimedRuns,
  newest_at: Hour,
  before: Hour,
  delivered_at: Hour,
) {
  with_service([], () => {
    newest = 3 * 3600 * newest_at  // Three samples share each second.
    var ended_at = first_at, is_under_way = false
    for run in [TimedRun { at: first_at, reach: :last_page }] + runs {
      set_clock(hour(run.at))
      _ = run_script(match run.reach {
        :nowhere => [:status(403)]
        :first_page => [:more([]), :status(403)]
        :last_page => [:more([]), :last([newest])]
      })

      if run.reach is not :nowhere { is_under_way = run.reach is :first_page }
      if run.reach is :last_page { ended_at = run.at }
      if is_under_way { continue }

      set_clock(hour(delivered_at))
      printed = warnings("--before {hour(before)}")
      if newest_at < before {
        expect printed == [no_record_warning]
      } else if ended_at < before {
        expect printed == [early_warning]
      } else {
        expect printed.is_empty()
      }
    }
  })
}
