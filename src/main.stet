// audit-export [--page-size N] [--rate N] FOLDER
// audit-export --deliver FILE [--replace] [--from TIME] [--before TIME] FOLDER
//
// AUDIT_URL says where the service is, and AUDIT_TOKEN is the token for it. A delivery needs
// neither.
import cli
import error
import settings
import system
import web
import ./archive { Archive }
import ./delivery { deliver }
import ./export
import ./range { Range }
import ./service { PageSize, Rate, Service }
import ./stderr

// Exports every audit record from the service at AUDIT_URL to FOLDER/records.ndjson. Run it again
// to resume an export that was interrupted, or to rescan one that has finished. With --deliver, it
// makes one ordered file from a finished export. TIME is RFC 3339, or a date such as 2027-01-01.
data Options {
  folder: cli.File,
  page_size: PageSize = 500,  // ask for N records in each page
  rate: Rate = 300,           // make at most N requests a minute
  deliver: cli.File?,         // write the folder's records to this new file, and make no request
  replace: Bool,              // if FILE is a regular file already, replace it in one step
  from: Text?,                // deliver only the records at or after this time
  before: Text?,              // deliver only the records earlier than this time
}

Options is cli.Cli {
  folder as "FOLDER", deliver as "--deliver FILE", from as "--from TIME", before as "--before TIME"
}

// Every request is made by a client that keeps to the rate which the command line gave.
claim never uses network except [Service.fetch_page]

claim before Service.fetch_page(service, _) {
  any cli.read<Options>(_, _, _, _, _) returned options { service.keeps_to(options.rate) }
}

// A run waits one gap before its first request. It has the folder's lock by then, so the last run
// on the folder has ended, and a run that can't have the lock is refused without waiting.
claim before Service.wait_one_gap { Archive.open returned _ }
claim before Service.fetch_page(service, _) { Service.wait_one_gap(service) returned _ }

// Nothing else changes a file, so the claims on these three cover every write.
claim never uses files except [files.read, Archive.open, Archive.add_page, deliver]

// A delivery never opens the folder as an export does. So it can't change it, or make a request.
claim before Archive.open {
  any cli.read<Options>(_, _, _, _, _) returned options { options.deliver is none }
}

// Without --replace, a delivery's draft can't take the place of anything.
claim before Disk.draft_in_turn(_, _, overwrite, _) {
  overwrite is :nothing or any cli.read<Options>(_, _, _, _, _) returned options { options.replace }
}

fn configured_service(options: Options) -> Service {
  url = settings.url("AUDIT_URL") else fail error.other("AUDIT_URL isn't set")
  Service.new(url, web.bearer_from_env("AUDIT_TOKEN", url), options.page_size, options.rate)
}

fn export_to(folder: Path, service: Service) -> Archive {
  var archive = Archive.open(folder, service.fingerprint)

  // The client only counts this run's requests, and the folder's last run may have just made one.
  service.wait_one_gap()
  export.finish_scan(service, edit archive)
  archive
}

// Prints the counts, after any reason that the output file doesn't have every record.
fn report(archive: Archive) {
  if archive.late_total() > 0 {
    stderr.note("late.ndjson has {archive.late_total().with_noun("record", "records")}")
  }

  scan = archive.checkpoint.scan
  if scan.has_shifted {
    stderr.note("pages shifted, so records may have been skipped; run again to rescan")
  }

  if archive.checkpoint.is_scan_short() {
    stderr.note("the scan stopped short of the newest record; run again to rescan")
  }

  Console.print(scan.counts.summary())
}

fn run_delivery(options: Options, target: Path) -> u8 {
  range = Range.parse(options.from, options.before) catch e { return stderr.usage_error(e.message) }
  receipt = deliver(options.folder.path(), range, target, options.replace) catch e {
    return stderr.stop(1, e)
  }

  for line in receipt.lines() { Console.print(line) }
  0
}

// What's wrong with these options in a run that doesn't deliver.
table stray_options(has_replace: Bool, has_from: Bool, has_before: Bool) -> LogLine? {
  true  | true  | true  => "--replace, --from and --before need --deliver"
  true  | true  | false => "--replace and --from need --deliver"
  true  | false | true  => "--replace and --before need --deliver"
  true  | false | false => "--replace needs --deliver"
  false | true  | true  => "--from and --before need --deliver"
  false | true  | false => "--from needs --deliver"
  false | false | true  => "--before needs --deliver"
  false | false | false => none
}

fn main() -> u8 {
  system.private_file_modes()
  options = cli.read<Options>(stderr.command_name) catch e { return cli.report(e) }
  if options.deliver is some(target) { return run_delivery(options, target.path()) }
  stray = stray_options(options.replace, options.from is not none, options.before is not none)
  if stray is some(message) { return stderr.usage_error(message) }

  service = configured_service(options) catch e { return stderr.stop(2, e) }
  archive = export_to(options.folder.path(), service) catch e { return stderr.stop(1, e) }

  report(archive)
  0
}
