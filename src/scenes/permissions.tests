// Who can read what a run makes, and the folders that a run refuses because it can't sync them.
import file_details
import io
import server/scenarios { CommandResult, Peers, read_file, run_command, write_file }
import ../samples { entry_file }
import ./fake_audit { FakeAudit }
import ./helpers {
  expect_refusal, receipt_for_ten, run_export, run_reader, ten_records, with_service,
  without_service, write_ten_records,
}

with scenarios
with Peers = FakeAudit {}

fn make_folder(path: Path, mode: Int) {
  scenarios.main_host().run_function(() => {
    io.make_folders(path)
    file_details.chmod(path, mode)
  })
}

fn set_mode(path: Path, mode: Int) {
  scenarios.main_host().run_function(() => file_details.chmod(path, mode))
}

fn mode_of(path: Path) -> Int? {
  scenarios.main_host().run_function(() => file_details.metadata(path, follow: false)?.mode)
}

fn names_in(folder: Path) -> List<Text> {
  scenarios.main_host().run_function(() => io.list_names(folder))
}

fn modes_in(folder: Path) -> List<Int?> { names_in(folder).map(name => mode_of("{folder}/{name}")) }

fn set_umask(umask: Int) {
  scenarios.main_host().edit_disk(disk => { disk.default_umask = umask })
}

// ## Private files

test "an export's files are private in any folder, until their owner shares them" {
  umask = each(0o022, 0o000)
  with_service([1, 2, 3, 4, 5, 6, 7], () => {
    set_umask(umask)
    make_folder("out", 0o755)
    expect run_export().exit_code == 0
    expect mode_of("out") == 0o755 and modes_in("out") == [0o600, 0o600, 0o600]

    for name in names_in("out") { set_mode("out/{name}", 0o640) }
    Peers.numbers = [0, 1, 2, 3, 4, 5, 6, 7, 8]
    expect run_export().stdout == "kept 1, dropped 8, late 1\n"
    expect mode_of("out") == 0o755 and modes_in("out") == [0o640, 0o640, 0o640]
  })
}

test "wherever an export is killed, all that it has made is private, drafts included" {
  with_service([1, 2, 3, 4], () => {
    set_umask(0o000)
    make_folder("out", 0o755)
    _ = simulate(() => run_export())
    expect modes_in("out").all(mode => mode == 0o600)
  })
}

// ## Folders that can't be synced

test "a delivery to a folder that can't be synced is refused, and leaves it as it was" {
  (option, old_file) = each<(Str, Text?)>(("", none), ("--replace", none), ("--replace", "old\n"))
  without_service(() => {
    write_ten_records()
    if old_file is some(text) { write_file("inbox/q", text) }
    make_folder("inbox", 0o300)
    expect_refusal("--deliver inbox/q {option} out", "can't be synced")

    set_mode("inbox", 0o700)
    expect read_file("inbox/q") == old_file and names_in("inbox").all(name => name == "q")
    expect run_reader("--deliver inbox/q {option} out") == CommandResult { stdout: receipt_for_ten }
    expect read_file("inbox/q") == entry_file(ten_records)
  })
}

test "an export can't add a name to a folder that can't be synced, and makes no request" {
  folder = each("inbox", "inbox/", "inbox/new", "inbox/new/", "/here/inbox/new/deeper")
  with_service([1, 2], () => {
    make_folder("inbox", 0o300)
    expect_refusal(folder, "can't be synced")
    expect Peers.times.is_empty()

    set_mode("inbox", 0o700)
    expect names_in("inbox").is_empty()
    expect run_command(folder) == CommandResult { stdout: "kept 2, dropped 0, late 0\n" }
  })
}

test "an export's folder may be inside one that can't be synced, if it's there already" {
  with_service([1, 2], () => {
    make_folder("inbox/out", 0o700)
    set_mode("inbox", 0o300)
    expect run_command("inbox/out") == CommandResult { stdout: "kept 2, dropped 0, late 0\n" }
  })
}
