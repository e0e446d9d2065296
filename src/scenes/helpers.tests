// What several files of scenes share. The export's folder is always `out`.
import json
import sim
import server/scenarios {
  Behavior, CommandResult, Peers, peer_address, read_file, run_command, set_peer_behavior,
}
import ../checkpoint { Checkpoint }
import ../main { run_scene }
import ../sample_folder { SampleFolder, folder_of }
import ../samples { Entry }
import ./fake_audit { FakeAudit }
import ./wording { receipt }

with scenarios
with Peers = FakeAudit {}

// ## Setting a scene

// The fake service starts with these samples.
pub fn with_service(numbers: [Int], scene: fn()) {
  Peers.numbers = copy numbers
  run_scene(["AUDIT_URL={peer_address("audit")}", "AUDIT_TOKEN=placeholder-token"], scene)
}

// Neither AUDIT_URL nor AUDIT_TOKEN is set.
pub fn without_service(scene: fn()) { run_scene([], scene) }

// For records that aren't numbered samples. From now on, every request gets these as the last page.
pub fn serve_lines(lines: [Text]) {
  body = json.object().raw_list("records", lines).raw("next_cursor", "null").finish()
  set_peer_behavior("audit", Behavior { body })
}

pub fn write_folder(folder: SampleFolder) {
  scenarios.main_host().run_function(() => folder.write("out"))
}

// These have ties, offsets and a leap second, and are on each side of both ends of a quarter.
pub const ten_records: List<Entry> = [
  :before_leap,
  :leap,
  :new_year,
  :capital_b,
  :a,
  :b,
  :accented,
  :march_end,
  :april_start,
  :may_2027,
]

// Three of the ten are late.
pub fn write_ten_records() {
  folder = folder_of([:leap, :new_year, :capital_b, :b, :accented, :april_start, :may_2027], late: [
    :march_end,
    :before_leap,
    :a,
  ])
  write_folder(SampleFolder { ..folder, has_unsaved_ends: true })
}

pub const receipt_for_ten = receipt(
  "delivered 10, late 3, outside 0",
  "d3897bd0b15f34b38ed9d7f1b9d5bd9ee5ed775057c55239826f97886c4f3f53",
)

// ## Running the command

pub fn run_export() -> CommandResult { run_command("--page-size 3 out") }

// Runs the command, and expects it to leave the folder's three files as they were.
pub fn run_reader(arguments: Str) -> CommandResult {
  had = folder_files()
  run = run_command(arguments)
  expect folder_files() == had
  run
}

const max_operations = 40

// Pauses the command before each of its file operations in turn, and does something meanwhile.
pub fn run_with_pause<T>(arguments: Str, meanwhile: concurrent fn() -> T) -> (CommandResult, T?) {
  operation = each(1..=max_operations)
  outcome =
    sim.pause_at_file_operation(operation, 1m, () => run_command(arguments), _ => meanwhile())
  if operation == max_operations { expect outcome.1 is none }  // So none was left out.
  outcome
}

// ## Refusals

// Runs the command, and expects a refusal that makes, changes and removes no file anywhere.
pub fn expect_refusal(arguments: Str, words: Str, exit_code: Int = 1) {
  had = named_files()
  expect is_refusal(run_command(arguments), words, exit_code)
  expect named_files() == had
}

// The fake disk keeps a removed draft too, under a key that begins with a zero byte.
fn named_files() -> Map<Text, List<u8>> {
  var files = scenarios.main_host().edit_disk(disk => disk.files)
  files.retain((name, _) => name.get(0) != 0)
  files
}

// For a run that `expect_refusal` can't make, such as one of two at once.
pub fn is_refusal(run: CommandResult, words: Str, exit_code: Int = 1) -> Bool {
  run.exit_code == exit_code and run.stdout == "" and run.stderr.contains(words)
}

// ## Looking at the folder

pub fn output_text() -> Text? { read_file("out/records.ndjson") }

pub fn late_text() -> Text? { read_file("out/late.ndjson") }

pub fn folder_files() -> List<Text?> {
  [output_text(), late_text(), read_file("out/checkpoint.json")]
}

pub fn saved_checkpoint() -> Checkpoint? {
  json.decode<Checkpoint>(try read_file("out/checkpoint.json"))
}
