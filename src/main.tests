// These tests run the real main against a fake service, on a simulated disk, network and clock.
import file_details
import io
import sim
import tasks
import time
import server/scenarios { CommandResult, Peers, read_file, run_command, start_command, write_file }
import ./sample_folder { SampleFolder, folder_of }
import ./samples { Entry, entry_file, sample_file }
import ./scenes/fake_audit { FakeAudit, Turn, TurnCount }
import ./scenes/helpers {
  expect_refusal, folder_files, is_refusal, output_text, receipt_for_ten, run_export, run_reader,
  run_with_pause, saved_checkpoint, serve_lines, ten_records, with_service, without_service,
  write_folder, write_ten_records,
}
import ./scenes/wording {
  early_warning, expiry_note, no_record_warning, one_late_note, receipt, shift_note, shift_warning,
  short_note, short_warning,
}

with scenarios
with Peers = FakeAudit {}

// `main` is private, so the scenes in other files run it through this.
pub fn run_scene(settings: [Str], scene: fn()) {
  scenarios.run(main, autostart: false, settings: settings, scene)
}

test "a wrong option or setting ends the run with 2" {
  with_service([], () => {
    for (arguments, name) in [
      ("", "FOLDER"),
      ("--rate 0 out", "--rate"),
      ("--page-size 0 out", "--page-size"),
      ("AUDIT_URL= out", "AUDIT_URL"),
      ("AUDIT_TOKEN= out", "AUDIT_TOKEN"),
    ] {
      expect_refusal(arguments, name, exit_code: 2)
    }

    expect output_text() is none
  })
}

test "the token isn't sent over plain http to another machine" {
  host =
    each("audit.example", "10.0.0.7", "[2001:db8::7]", "127.0.0.1.example", "localhost.example")
  with_service([1], () => {
    run = run_command("AUDIT_URL=http://{host} out")
    expect is_refusal(run, "https", exit_code: 2)
    expect not run.stderr.contains("placeholder-token")

    // The address is refused for its scheme alone. Over https, the run tries to reach it.
    expect run_command("AUDIT_URL=https://{host} out").stderr.contains("can't fetch a page")
  })
}

// ## Delivering

test "a delivery has both files' records in order, and isn't replaced by the next" {
  without_service(() => {
    write_ten_records()
    expect run_reader("--deliver all.ndjson out") == CommandResult { stdout: receipt_for_ten }
    expect read_file("all.ndjson") == entry_file(ten_records)

    expect_refusal("--deliver all.ndjson --from 2027-05-01 out", "already exists")
    expect read_file("all.ndjson") == entry_file(ten_records)
  })
}

test "a quarter has the records from its first instant to its last" {
  without_service(() => {
    write_ten_records()
    run = run_reader("--deliver q1.ndjson --from 2027-01-01 --before 2027-04-01T02:00:00+02:00 out")
    expect run == CommandResult {
      stdout: receipt(
        "delivered 6, late 2, outside 4",
        "e81a43c22ef79b9ea59b22437620d9877b64cc07acabce748ccdd39e67d1c5d2",
      ),
    }

    expect read_file("q1.ndjson")
      == entry_file([:new_year, :capital_b, :a, :b, :accented, :march_end])
  })
}

test "an empty range gives an empty file, and the receipt ends with its warnings" {
  without_service(() => {
    write_folder(SampleFolder { ..folder_of([:capital_b, :b, :may_2027]), has_shifted: true })
    run = run_reader("--deliver q3.ndjson --from 2027-07-01 --before 2027-10-01 out")
    expect run == CommandResult {
      stdout: receipt(
        "delivered 0, late 0, outside 3",
        "e3b0c44298fc1c149afbf4c8996fb92427ae41e4649b934ca495991b7852b855",
        [shift_warning, no_record_warning],
      ),
    }

    expect read_file("q3.ndjson") == ""
  })
}

test "an unfinished scan or a wrong line stops a delivery" {
  without_service(() => {
    folder = folder_of([:capital_b, :b, :may_2027])
    write_folder(SampleFolder { ..folder, next_cursor: "2" })
    expect_refusal("--deliver q.ndjson out", "unfinished")

    write_folder(folder_of([:before_leap, :b, :capital_b, :april_start, :may_2027]))
    expect_refusal("--deliver q.ndjson --before 2027-01-01 out", "records.ndjson line 3")

    b_again = `{"time":"2027-02-01T14:00:00+02:00","id":"b","action":"sign-in"}`
    write_folder(SampleFolder { ..folder, late: "{Entry.before_leap.line}\n{b_again}\n" })
    expect_refusal("--deliver q.ndjson out", "late.ndjson line 2")
  })
}

test "a wrong range ends the run with 2, and names just the options at fault" {
  without_service(() => {
    write_ten_records()
    for (arguments, names_from, names_before) in [
      ("--deliver q --from 2027-01-01 --before 2026-12-31T19:00:00-05:00", true, true),
      ("--deliver q --from 2027-04-01 --before 2027-01-01", true, true),
      ("--deliver q --from soon --before 2027-01-01", true, false),
      ("--deliver q --from 2027-01-01 --before 2027-02-29", false, true),
      ("--deliver q --from soon --before later", true, true),
      ("--from 2027-01-01", true, false),
      ("--before 2027-01-01", false, true),
      ("--from soon --before 2027-01-01", true, true),
    ] {
      run = run_reader("{arguments} out")
      expect run.exit_code == 2 and run.stdout == "" and read_file("q") is none
      expect run.stderr.contains("--from") == names_from
      expect run.stderr.contains("--before") == names_before
      expect not run.stderr.contains("--replace")
    }
  })
}

test "a delivery makes no request, and doesn't wait for --rate" {
  with_service([10, 20, 30, 40], () => {
    Peers.script = [:page_then([5, 25])]
    expect run_export().stderr.contains(shift_note)

    (began, requests) = (Clock.now(), Peers.times.size)
    run = run_reader("--deliver q.ndjson --rate 1 --page-size 1 out")
    expect Clock.now() - began < 1s and Peers.times.size == requests
    expect run.stdout.starts_with("delivered 5, late 1, outside 0\n")
    expect run.stdout.contains(shift_warning)
    expect read_file("q.ndjson") == sample_file([10, 20, 25, 30, 40])

    // A rescan finds the record that was skipped, and clears the warning.
    expect run_export().exit_code == 0
    expect not run_reader("--deliver out/q.ndjson out").stdout.contains("warning")
    expect read_file("out/q.ndjson") == sample_file([5, 10, 20, 25, 30, 40])
  })
}

test "whatever interrupts a delivery, its file is whole or missing, and the folder is as it was" {
  without_service(() => {
    write_ten_records()
    had = folder_files()
    run = simulate(() => run_command("--deliver all.ndjson out"))
    scenarios.power_loss()

    if read_file("all.ndjson") is none {
      expect run.exit_code != 0 and run.stdout == ""
      expect run_command("--deliver all.ndjson out").stdout == receipt_for_ten
    }

    expect run.exit_code != 0 or run.stdout == receipt_for_ten
    expect read_file("all.ndjson") == entry_file(ten_records) and folder_files() == had
    expect scenarios.count_files_containing(Entry.before_leap.line) == 2  // No draft is left.
  })
}

test "whenever something takes the file's name, it isn't replaced" {
  without_service(() => {
    write_ten_records()
    (run, was_taken) = run_with_pause("--deliver all.ndjson out", () => {
      is_free = read_file("all.ndjson") is none
      if is_free { write_file("all.ndjson", "theirs") }
      is_free
    })

    if was_taken == true {
      expect is_refusal(run, "already exists")
      expect read_file("all.ndjson") == "theirs"
      expect scenarios.count_files_containing(Entry.before_leap.line) == 1
    } else {
      expect run == CommandResult { stdout: receipt_for_ten }
    }
  })
}

test "of two deliveries at once, both succeed unless they're to the same file" {
  other_name = each("all.ndjson", "other.ndjson")
  without_service(() => {
    write_ten_records()
    runs = simulate(only: [], () => {
      tasks.map(["all.ndjson", other_name], name => run_command("--deliver {name} out"))
    })

    refused = runs.count(run => is_refusal(run, "already exists"))
    expect refused == if other_name == "all.ndjson" { 1 } else { 0 }
    expect runs.count(run => run == CommandResult { stdout: receipt_for_ten }) == 2 - refused
    expect ["all.ndjson", other_name].all(name => read_file(name) == entry_file(ten_records))
  })
}

test "a delivery is refused at once during an export, even before its first page" {
  with_service([1, 2], () => {
    expect run_export().exit_code == 0
    rescan = start_command("--rate 6 out")
    _ = tasks.sleep(5s)

    began = Clock.now()
    expect_refusal("--deliver q.ndjson out", "an export is using")
    expect Clock.now() - began < 100ms and rescan.wait_for_exit(1m) == 0
  })
}

test "of a rescan and a delivery at once, one is refused, or else they take turns" {
  with_service([2, 4, 6, 8], () => {
    expect run_export().exit_code == 0
    Peers.numbers = [1, 2, 4, 6, 8, 9]
    (rescan, run) = simulate(only: [], () => {
      tasks.all(() => run_export(), () => run_command("--deliver q.ndjson out"))
    })

    expect rescan.exit_code == 0 or (run.exit_code == 0 and rescan.stderr.contains("a delivery"))
    match read_file("q.ndjson") {
      some(text) => expect run.exit_code == 0
        and (text == sample_file([2, 4, 6, 8]) or text == sample_file(Peers.numbers))
      none => expect is_refusal(run, "an export is using")
    }
  })
}

// ## Delivering again

// January came late, so the old file that these tests replace only has February and March.
fn five_months() -> SampleFolder {
  folder_of([:dec_2026, :feb_2027, :mar_2027, :apr_2027], late: [:jan_2027])
}

const replace_q1 = "--deliver q1.ndjson --replace --from 2027-01-01 --before 2027-04-01 out"

test "a file is replaced only with --replace, and even by an empty one" {
  without_service(() => {
    write_folder(five_months())
    write_file("q1.ndjson", entry_file([:feb_2027, :mar_2027]))
    expect run_reader(replace_q1) == CommandResult {
      stdout: receipt(
        "delivered 3, late 1, outside 2",
        "a63adf0474f4f297c36634cc1540b43e8ff4521e8fbcc95cca0352c504f30f44",
      ),
    }

    expect read_file("q1.ndjson") == entry_file([:jan_2027, :feb_2027, :mar_2027])

    expect_refusal(
      "--deliver q1.ndjson --from 2027-01-01 --before 2027-04-01 out",
      "already exists",
    )
    expect read_file("q1.ndjson") == entry_file([:jan_2027, :feb_2027, :mar_2027])

    run = run_reader("--deliver q1.ndjson --replace --from 2027-07-01 --before 2027-10-01 out")
    expect run == CommandResult {
      stdout: receipt(
        "delivered 0, late 0, outside 5",
        "e3b0c44298fc1c149afbf4c8996fb92427ae41e4649b934ca495991b7852b855",
        [no_record_warning],
      ),
    }

    expect read_file("q1.ndjson") == ""
  })
}

test "--replace needs no old file" {
  without_service(() => {
    write_folder(SampleFolder { ..five_months(), late: "", has_shifted: true })
    expect run_reader(replace_q1) == CommandResult {
      stdout: receipt(
        "delivered 2, late 0, outside 2",
        "62ffac9ea29813ac0229d7985da6dae275628ff0d641500ac9763e991f466bd7",
        [shift_warning],
      ),
    }

    expect read_file("q1.ndjson") == entry_file([:feb_2027, :mar_2027])
  })
}

test "a refusal leaves the old file as it was" {
  without_service(() => {
    write_file("q1.ndjson", entry_file([:feb_2027, :mar_2027]))
    expect_refusal(replace_q1, "no such file")

    write_folder(SampleFolder { ..five_months(), next_cursor: "2" })
    expect_refusal(replace_q1, "unfinished")

    write_folder(folder_of([:dec_2026, :mar_2027, :feb_2027, :apr_2027], late: [:jan_2027]))
    expect_refusal(replace_q1, "records.ndjson line 3")

    write_folder(SampleFolder {
      ..five_months(),
      output: entry_file([:dec_2026, :feb_2027, :mar_2027]),
    })

    expect_refusal(replace_q1, "doesn't match the checkpoint")
    expect_refusal("--deliver q1.ndjson --replace --from soon out", "--from", exit_code: 2)
  })
}

test "--replace leaves a folder alone" {
  without_service(() => {
    write_folder(five_months())
    write_file("reports/q1.ndjson", entry_file([:feb_2027, :mar_2027]))
    expect_refusal("--deliver {each("reports", "reports/")} --replace out", "already exists")
    expect read_file("reports/q1.ndjson") == entry_file([:feb_2027, :mar_2027])
  })
}

test "--replace leaves the export's own files alone, but not others in its folder" {
  without_service(() => {
    write_ten_records()
    for folder in ["out", "./out/../out", "/here/out"] {
      for name in ["records.ndjson", "late.ndjson", "checkpoint.json"] {
        expect_refusal("--deliver {folder}/{name} --replace out", "already exists")
      }
    }

    write_file("out/all.ndjson", "old")
    expect run_reader("--deliver out/all.ndjson --replace out").stdout == receipt_for_ten
    expect read_file("out/all.ndjson") == entry_file(ten_records)
  })
}

test "--replace without --deliver ends the run with 2, and names just the options at fault" {
  (from, before) = (each("", "--from 2027-01-01 "), each("", "--before 2027-04-01 "))
  with_service([1], () => {
    run = run_reader("--replace {from}{before}out")
    expect run.exit_code == 2 and run.stdout == "" and Peers.times.is_empty()
    expect run.stderr.contains("--replace")
    expect run.stderr.contains("--from") == (from != "")
    expect run.stderr.contains("--before") == (before != "")
  })
}

test "--help lists --replace" {
  without_service(() => {
    expect run_command("--help").stdout.contains("\n  --replace ")
  })
}

test "whatever interrupts a replacement, the file is the whole old one or the whole new one" {
  without_service(() => {
    write_ten_records()
    write_file("all.ndjson", "old\n")
    had = folder_files()
    run = simulate(() => run_command("--deliver all.ndjson --replace out"))
    is_new = read_file("all.ndjson") == entry_file(ten_records)
    expect is_new or read_file("all.ndjson") == "old\n"
    expect run.exit_code != 0 or run.stdout == receipt_for_ten
    scenarios.power_loss()

    if read_file("all.ndjson") == "old\n" {
      expect run.exit_code != 0 and run.stdout == ""
      expect run_command("--deliver all.ndjson --replace out").stdout == receipt_for_ten
    }

    expect read_file("all.ndjson") == entry_file(ten_records) and folder_files() == had
    expect scenarios.count_files_containing(Entry.before_leap.line) == 2  // No draft is left.
  })
}

test "at each step of a replacement, a reader sees the old file or the new one" {
  without_service(() => {
    write_ten_records()
    write_file("all.ndjson", "old\n")
    (run, _) = run_with_pause("--deliver all.ndjson --replace out", () => {
      seen = read_file("all.ndjson")
      expect seen == "old\n" or seen == entry_file(ten_records)
      true
    })

    expect run == CommandResult { stdout: receipt_for_ten }
  })
}

test "two replacements at once leave the whole file of one that succeeded" {
  has_old_file = each(true, false)
  without_service(() => {
    write_ten_records()
    if has_old_file { write_file("q.ndjson", "old\n") }
    (early, late) = simulate(only: [], () => {
      tasks.all(
        () => run_command("--deliver q.ndjson --replace --before 2027-04-01 out"),
        () => run_command("--deliver q.ndjson --replace --from 2027-04-01 out"),
      )
    })

    expect [early, late].all(run => run.exit_code == 0 or is_refusal(run, "already exists"))
    expect (early.exit_code == 0 and read_file("q.ndjson") == entry_file(ten_records[..8]))
      or (late.exit_code == 0 and read_file("q.ndjson") == entry_file([:april_start, :may_2027]))
  })
}

// ## Scans that stop short

// Delivers the folder, and returns the lines that follow the receipt's counts and hash.
fn warnings(options: Str = "") -> List<Text> {
  run = run_reader("--deliver q.ndjson --replace {options} out")
  expect run.exit_code == 0 and run.stderr == ""
  run.stdout.lines()[2..].map(line => Text(line))
}

fn run_script(script: [Turn]) -> CommandResult {
  Peers.script = copy script
  run = run_export()
  expect Peers.script.is_empty()
  run
}

test "an empty rescan leaves a warning, and a full one clears it" {
  with_service([10, 20, 30, 40], () => {
    Peers.script = [:page_then([5])]
    expect run_export().stderr == shift_note and warnings() == [shift_warning]

    expect run_script([:last([])])
      == CommandResult { stdout: "kept 0, dropped 0, late 0\n", stderr: short_note }
    expect warnings() == [short_warning] and read_file("q.ndjson") == sample_file([10, 20, 30, 40])

    expect run_export().stderr == one_late_note
    expect warnings().is_empty() and read_file("q.ndjson") == sample_file([5, 10, 20, 30, 40])
  })
}

test "a rescan is short if it had the last key only before it started again" {
  with_service([1, 2], () => {
    expect run_export().exit_code == 0
    expect run_script([:more([1, 2]), :status(410), :last([])])
      == CommandResult { stdout: "kept 0, dropped 2, late 0\n", stderr: expiry_note + short_note }
    expect warnings() == [short_warning]
  })
}

test "a rescan isn't short if it had the last key before it was killed" {
  with_service([1, 2], () => {
    expect run_export().exit_code == 0
    Peers.script = [:more([1, 2])]
    rescan = start_command("--rate 6 --page-size 3 out")
    _ = tasks.sleep(15s)
    rescan.signal(:kill)
    expect rescan.wait_for_exit(1s) != 0 and Peers.script.is_empty()

    expect run_script([:last([])]) == CommandResult { stdout: "kept 0, dropped 2, late 0\n" }
    expect Peers.positions == [0, 0, 3] and warnings().is_empty()
  })
}

fn few_numbers() -> List<Int> { List.filled_by(Sim.below(4), _ => Sim.below(30)) }

test "whatever is sent, a scan is short unless it has had the newest record since its first page" (
  count: TurnCount,
) {
  drawn = List.filled_by(count, _ => {
    sim.one_of([Turn.more(few_numbers()), :last(few_numbers()), :status(410), :status(403)])
  })

  with_service([], () => {
    Peers.script = [Turn.last([15])] + drawn + [Turn.last([])]
    var pages = List<List<Int>>()
    for turn in Peers.script {
      if turn is :more(numbers) | :last(numbers) { pages.push(numbers) }
    }

    while not Peers.script.is_empty() {
      run = run_export()
      sent = pages[..Peers.positions.size]
      first_page = Peers.positions.find_last_where(position => position == 0) else panic("it began")
      newest = sent.flat_map(page => copy page).max() else panic("the first page has a record")
      is_short = not sent[first_page..].any(page => page.has(newest))

      expect run.stderr.contains(short_note) == (run.exit_code == 0 and is_short)
      if saved_checkpoint()?.scan.next_cursor is none {
        expect warnings().has(short_warning) == is_short
      }
    }
  })
}

fn expect_delivery(options: Str, delivered: [Entry], printed: Text) {
  expect run_reader("--deliver q.ndjson {options} out") == CommandResult { stdout: printed }
  expect read_file("q.ndjson") == entry_file(delivered)
  scenarios.remove_file("q.ndjson")
}

const feb_to_may: List<Entry> = [:feb_2026, :mar_2026, :apr_2026, :may_2026]
const all_four = "delivered 4, late 0, outside 0"
const feb_to_may_hash = "61785229295fbc7f49f8c69b7a6e88ab8cf366995537a12e2004ab9b58a6188d"

test "a short scan's warning is on every receipt, between those on shifts and on the range" {
  without_service(() => {
    write_folder(SampleFolder { ..folder_of(feb_to_may), furthest_line: none })
    expect_delivery("", feb_to_may, receipt(all_four, feb_to_may_hash, [short_warning]))

    write_folder(SampleFolder {
      ..folder_of(feb_to_may, late: [:jan_2026]),
      furthest_line: Entry.mar_2026.line,
    })

    hash = "0c0eacd911169a0c755c6c704138c66bd03cb2a2fd4fe8eb53b0fbf0765e3744"
    expect_delivery(
      "--before 2026-03-01",
      [:jan_2026, :feb_2026],
      receipt("delivered 2, late 1, outside 3", hash, [short_warning]),
    )

    write_folder(SampleFolder {
      ..folder_of(feb_to_may),
      furthest_line: Entry.apr_2026.line,
      has_shifted: true,
    })

    expect_delivery("--before 2026-07-01", feb_to_may, receipt(all_four, feb_to_may_hash, [
      shift_warning,
      short_warning,
      no_record_warning,
    ]))
  })
}

test "a scan that reached the last key gives no warning" {
  without_service(() => {
    write_folder(folder_of(feb_to_may, late: [:jan_2026]))
    hash = "77c2aca4a02944ea8f6e8fa4d168a332241dd4be275b80a7ba44f9b32cb3eb70"
    expect_delivery(
      "",
      [:jan_2026, :feb_2026, :mar_2026, :apr_2026, :may_2026],
      receipt("delivered 5, late 1, outside 0", hash),
    )

    write_folder(folder_of(feb_to_may))
    expect_delivery("", feb_to_may, receipt(all_four, feb_to_may_hash))
  })
}

// ## Ranges that may not be over

fn machine_time() -> Moment { scenarios.main_host().run_function(() => Clock.now()) }

fn set_clock(to: Moment) { scenarios.move_clock(to - machine_time()) }

test "a record that's dated far ahead doesn't hide that the range isn't over" {
  with_service([], () => {
    lines = [Text(`{"time":"2027-01-07T09:00:00Z","id":"a1"}`), Text(Entry.far_ahead.line)]
    serve_lines(lines)
    set_clock(time.Timestamp.parse("2027-01-07T12:00:00Z").moment())
    expect run_export() == CommandResult { stdout: "kept 2, dropped 0, late 0\n" }

    for today in ["2027-01-07T13:00:00Z", "2027-05-01T00:00:00Z"] {
      set_clock(time.Timestamp.parse(today).moment())
      expect warnings("--before 2027-04-01") == [early_warning]
      expect warnings("--before 2027-01-07T12:00:00Z").is_empty() and warnings().is_empty()
      expect warnings("--before 2100-01-01") == [no_record_warning]
    }

    set_clock(time.Timestamp.parse("2027-04-02T00:00:00Z").moment())
    expect run_export().exit_code == 0 and warnings("--before 2027-04-01").is_empty()
  })
}

test "a folder from an earlier version doesn't say when its scan ended, so it gets no warning" {
  without_service(() => {
    write_folder(folder_of([:feb_2026, :mar_2026, :far_ahead]))

    // The first version's keys had only a time and an id.
    saved = read_file("out/checkpoint.json") else panic("the folder has a checkpoint")
    if each(false, true) {
      write_file(
        "out/checkpoint.json",
        saved.replace(`"leap_nanos":0,`, "").replace(`,"escaped_id":""`, ""),
      )
    }

    hash = "061382e43539d5ef40f805e399f40befbab0be2d37db460d20ad8df4b1e069be"
    expect_delivery(
      "--before 2098-01-01",
      [:feb_2026, :mar_2026],
      receipt("delivered 2, late 0, outside 1", hash),
    )
  })
}

type Hour = Int where 0 <= it <= 9
type Reach = nowhere | first_page | last_page
data TimedRun { at: Hour, reach: Reach }
type TimedRuns = List<TimedRun> where it.size <= 4

fn hour(number: Int) -> Moment { Moment.from_seconds(1_800_000_000) + 1h * number }

test "whatever the dates and the clock, a receipt is only clean if a scan ended after its range" (
  first_at: Hour,
  runs: TimedRuns,
  newest_at: Hour,
  before: Hour,
  delivered_at: Hour,
) {
  with_service([], () => {
    newest = 3 * 3600 * newest_at  // Three samples share each second.
    var ended_at = first_at, is_under_way = false
    for run in [TimedRun { at: first_at, reach: :last_page }] + runs {
      set_clock(hour(run.at))
      _ = run_script(match run.reach {
        :nowhere => [:status(403)]
        :first_page => [:more([]), :status(403)]
        :last_page => [:more([]), :last([newest])]
      })

      if run.reach is not :nowhere { is_under_way = run.reach is :first_page }
      if run.reach is :last_page { ended_at = run.at }
      if is_under_way { continue }

      set_clock(hour(delivered_at))
      printed = warnings("--before {hour(before)}")
      if newest_at < before {
        expect printed == [no_record_warning]
      } else if ended_at < before {
        expect printed == [early_warning]
      } else {
        expect printed.is_empty()
      }
    }
  })
}

// ## Permissions

fn make_folder(path: Path, mode: Int) {
  scenarios.main_host().run_function(() => {
    io.make_folders(path)
    file_details.chmod(path, mode)
  })
}

fn set_mode(path: Path, mode: Int) {
  scenarios.main_host().run_function(() => file_details.chmod(path, mode))
}

fn mode_of(path: Path) -> Int? {
  scenarios.main_host().run_function(() => file_details.metadata(path, follow: false)?.mode)
}

fn names_in(folder: Path) -> List<Text> {
  scenarios.main_host().run_function(() => io.list_names(folder))
}

fn modes_in(folder: Path) -> List<Int?> { names_in(folder).map(name => mode_of("{folder}/{name}")) }

fn set_umask(umask: Int) {
  scenarios.main_host().edit_disk(disk => { disk.default_umask = umask })
}

test "an export's files are private in any folder, until their owner shares them" {
  umask = each(0o022, 0o000)
  with_service([1, 2, 3, 4, 5, 6, 7], () => {
    set_umask(umask)
    make_folder("out", 0o755)
    expect run_export().exit_code == 0
    expect mode_of("out") == 0o755 and modes_in("out") == [0o600, 0o600, 0o600]

    for name in names_in("out") { set_mode("out/{name}", 0o640) }
    Peers.numbers = [0, 1, 2, 3, 4, 5, 6, 7, 8]
    expect run_export().stdout == "kept 1, dropped 8, late 1\n"
    expect mode_of("out") == 0o755 and modes_in("out") == [0o640, 0o640, 0o640]
  })
}

test "wherever an export is killed, all that it has made is private, drafts included" {
  with_service([1, 2, 3, 4], () => {
    set_umask(0o000)
    make_folder("out", 0o755)
    _ = simulate(() => run_export())
    expect modes_in("out").all(mode => mode == 0o600)
  })
}

// ## Folders that can't be synced

test "a delivery to a folder that can't be synced is refused, and leaves it as it was" {
  (option, old_file) = each<(Str, Text?)>(("", none), ("--replace", none), ("--replace", "old\n"))
  without_service(() => {
    write_ten_records()
    if old_file is some(text) { write_file("inbox/q", text) }
    make_folder("inbox", 0o300)
    expect_refusal("--deliver inbox/q {option} out", "can't be synced")

    set_mode("inbox", 0o700)
    expect read_file("inbox/q") == old_file and names_in("inbox").all(name => name == "q")
    expect run_reader("--deliver inbox/q {option} out") == CommandResult { stdout: receipt_for_ten }
    expect read_file("inbox/q") == entry_file(ten_records)
  })
}

test "so is an export that would add a name to one, before its first request" {
  folder = each("inbox", "inbox/", "inbox/new", "inbox/new/", "/here/inbox/new/deeper")
  with_service([1, 2], () => {
    make_folder("inbox", 0o300)
    expect_refusal(folder, "can't be synced")
    expect Peers.times.is_empty()

    set_mode("inbox", 0o700)
    expect names_in("inbox").is_empty()
    expect run_command(folder) == CommandResult { stdout: "kept 2, dropped 0, late 0\n" }
  })
}

test "an export's folder may be inside one, if it's there already" {
  with_service([1, 2], () => {
    make_folder("inbox/out", 0o700)
    set_mode("inbox", 0o300)
    expect run_command("inbox/out") == CommandResult { stdout: "kept 2, dropped 0, late 0\n" }
  })
}
