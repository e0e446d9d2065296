// A scene runs the real main against a fake service, on a simulated disk, network and clock. Those
// here are about the command line and its settings. The rest are in src/scenes/, a file to a
// subject, and a test of one module goes in that module's own .tests file. The scenes share:
// - scenes/helpers.tests, to set a scene, run the command and check a refusal.
// - scenes/fake_audit.tests, to script the service.
// - scenes/wording.tests, for the messages that they expect.
// - samples.tests and sample_folder.tests, for records and folders, which any test may use.
import server/scenarios { Peers, read_file, run_command }
import ./scenes/fake_audit { FakeAudit }
import ./scenes/helpers {
  expect_refusal, is_refusal, output_text, run_reader, with_service, without_service,
  write_ten_records,
}

with scenarios
with Peers = FakeAudit {}

// `main` is private, so the scenes in other files run it through this.
pub fn run_scene(settings: [Str], scene: fn()) {
  scenarios.run(main, autostart: false, settings: settings, scene)
}

test "a wrong option or setting ends the run with 2" {
  with_service([], () => {
    for (arguments, name) in [
      ("", "FOLDER"),
      ("--rate 0 out", "--rate"),
      ("--page-size 0 out", "--page-size"),
      ("AUDIT_URL= out", "AUDIT_URL"),
      ("AUDIT_TOKEN= out", "AUDIT_TOKEN"),
    ] {
      expect_refusal(arguments, name, exit_code: 2)
    }

    expect output_text() is none
  })
}

test "the token isn't sent over plain http to another machine" {
  host =
    each("audit.example", "10.0.0.7", "[2001:db8::7]", "127.0.0.1.example", "localhost.example")
  with_service([1], () => {
    run = run_command("AUDIT_URL=http://{host} out")
    expect is_refusal(run, "https", exit_code: 2)
    expect not run.stderr.contains("placeholder-token")

    // The address is refused for its scheme alone. Over https, the run tries to reach it.
    expect run_command("AUDIT_URL=https://{host} out").stderr.contains("can't fetch a page")
  })
}

test "a wrong range ends the run with 2, and names just the options at fault" {
  without_service(() => {
    write_ten_records()
    for (arguments, names_from, names_before) in [
      ("--deliver q --from 2027-01-01 --before 2026-12-31T19:00:00-05:00", true, true),
      ("--deliver q --from 2027-04-01 --before 2027-01-01", true, true),
      ("--deliver q --from soon --before 2027-01-01", true, false),
      ("--deliver q --from 2027-01-01 --before 2027-02-29", false, true),
      ("--deliver q --from soon --before later", true, true),
      ("--from 2027-01-01", true, false),
      ("--before 2027-01-01", false, true),
      ("--from soon --before 2027-01-01", true, true),
    ] {
      run = run_reader("{arguments} out")
      expect run.exit_code == 2 and run.stdout == "" and read_file("q") is none
      expect run.stderr.contains("--from") == names_from
      expect run.stderr.contains("--before") == names_before
      expect not run.stderr.contains("--replace")
    }
  })
}

test "--replace without --deliver ends the run with 2, and names just the options at fault" {
  (from, before) = (each("", "--from 2027-01-01 "), each("", "--before 2027-04-01 "))
  with_service([1], () => {
    run = run_reader("--replace {from}{before}out")
    expect run.exit_code == 2 and run.stdout == "" and Peers.times.is_empty()
    expect run.stderr.contains("--replace")
    expect run.stderr.contains("--from") == (from != "")
    expect run.stderr.contains("--before") == (before != "")
  })
}

test "a delivery's options without --deliver are listed in one order" {
  with_service([1], () => {
    for (options, message) in [
      ("--replace", "--replace needs"),
      ("--from 2027-01-01", "--from needs"),
      ("--before 2027-04-01", "--before needs"),
      ("--from 2027-01-01 --replace", "--replace and --from need"),
      ("--before 2027-04-01 --replace", "--replace and --before need"),
      ("--before 2027-04-01 --from 2027-01-01", "--from and --before need"),
      ("--before 2027-04-01 --from 2027-01-01 --replace", "--replace, --from and --before need"),
    ] {
      expect_refusal("{options} out", "audit-export: {message} --deliver", exit_code: 2)
    }
  })
}

test "--help lists --replace" {
  without_service(() => {
    expect run_command("--help").stdout.contains("\n  --replace ")
  })
}
