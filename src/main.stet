// audit-export [--page-size N] [--rate N] FOLDER
// audit-export --deliver FILE [--replace] [--from TIME] [--before TIME] FOLDER
//
// AUDIT_URL says where the service is, and AUDIT_TOKEN is the token for it. A delivery needs
// neither.
import cli
import error
import settings
import system
import web
import ./archive { Archive }
import ./delivery { deliver }
import ./export { closing_notes, export_to }
import ./range { Range }
import ./service { PageSize, Rate, Service }
import ./stderr

// Exports every audit record from the service at AUDIT_URL to FOLDER/records.ndjson. Run it again
// to resume an export that was interrupted, or to rescan one that has finished. With --deliver, it
// makes one ordered file from a finished export. TIME is RFC 3339, or a date such as 2027-01-01.
data Options {
  folder: cli.File,
  page_size: PageSize = 500,  // ask for N records in each page
  rate: Rate = 300,           // make at most N requests a minute
  deliver: cli.File?,         // write the folder's records to this new file, and make no request
  replace: Bool,              // if FILE is a regular file already, replace it in one step
  from: Text?,                // deliver only the records at or after this time
  before: Text?,              // deliver only the records earlier than this time
}

Options is cli.Cli {
  folder as "FOLDER", deliver as "--deliver FILE", from as "--from TIME", before as "--before TIME"
}

// Every request is made by a client that keeps to the rate which the command line gave.
claim never uses network except [Service.fetch_page]

claim before Service.fetch_page(service, _) {
  any cli.read<Options>(_, _, _, _, _) returned options { service.keeps_to(options.rate) }
}

// A run waits one gap before its first request. It has the folder's lock by then, so the last run
// on the folder has ended, and a run that can't have the lock is refused without waiting.
claim before Service.wait_one_gap { Archive.open returned _ }
claim before Service.fetch_page(service, _) { Service.wait_one_gap(service) returned _ }

// Nothing else changes a file, so the claims on these three cover every write.
claim never uses files except [files.read, Archive.open, Archive.add_page, deliver]

// A delivery never opens the folder as an export does. So it can't change it, or make a request.
claim before Archive.open {
  any cli.read<Options>(_, _, _, _, _) returned options { options.deliver is none }
}

// Without --replace, a delivery's draft can't take the place of anything.
claim before Disk.draft_in_turn(_, _, overwrite, _) {
  overwrite is :nothing or any cli.read<Options>(_, _, _, _, _) returned options { options.replace }
}

fn main() -> u8 {
  // This is what keeps an export's files private, even in a folder that isn't. Without it, they'd
  // get whatever permissions the umask allows.
  system.private_file_modes()

  options = cli.read<Options>(stderr.command_name) catch e { return cli.report(e) }
  match options.deliver {
    some(target) => run_delivery(options, target.path())
    none => run_export(options)
  }
}

// Each job checks its options, does its work and prints its result. A failure in the first step
// exits with 2, and one in the second with 1.

fn run_export(options: Options) -> u8 {
  if stray_options(options) is some(message) { return stderr.usage_error(message) }
  service = configured_service(options) catch e { return stderr.stop(2, e) }
  archive = export_to(options.folder.path(), service) catch e { return stderr.stop(1, e) }

  for note in closing_notes(archive) { stderr.note(note) }
  Console.print(archive.checkpoint.scan.counts.summary())
  0
}

fn run_delivery(options: Options, target: Path) -> u8 {
  range = Range.parse(options.from, options.before) catch e { return stderr.usage_error(e.message) }
  receipt = deliver(options.folder.path(), range, target, options.replace) catch e {
    return stderr.stop(1, e)
  }

  for line in receipt.lines() { Console.print(line) }
  0
}

// Names the options that only a delivery takes, if an export was given any.
fn stray_options(options: Options) -> LogLine? {
  var names = List<Text>()
  if options.replace { names.push("--replace") }
  if options.from is not none { names.push("--from") }
  if options.before is not none { names.push("--before") }

  last = try names.pop()
  subject = if names.is_empty() { "{last} needs" } else { "{names.join(", ")} and {last} need" }
  system.unquoted_line("{subject} --deliver")
}

fn configured_service(options: Options) -> Service {
  url = settings.url("AUDIT_URL") else fail error.other("AUDIT_URL isn't set")
  Service.new(url, web.bearer_from_env("AUDIT_TOKEN", url), options.page_size, options.rate)
}
