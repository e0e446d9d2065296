// audit-export [--page-size N] [--rate N] FOLDER
//
// AUDIT_URL says where the service is, and AUDIT_TOKEN is the token for it.
import cli
import error
import io
import settings
import web
import ./archive { Archive }
import ./export
import ./service { PageSize, Rate, Service }

// Exports every audit record from the service at AUDIT_URL to FOLDER/records.ndjson. Run it again
// to resume an export that was interrupted, or to rescan one that has finished.
data Options {
  folder: cli.File,
  page_size: PageSize = 500,  // ask for N records in each page
  rate: Rate = 300,           // make at most N requests a minute
}

Options is cli.Cli { folder as "FOLDER" }

// Every request is made by a client that keeps to the rate which the command line gave.
claim never uses network except [Service.fetch_page]

claim before Service.fetch_page(service, _) {
  any cli.read<Options>(_, _, _, _, _) returned options { service.keeps_to(options.rate) }
}

// A run waits one gap before its first request. It has the folder's lock by then, so the last run
// on the folder has ended, and a run that can't have the lock is refused without waiting.
claim before Service.wait_one_gap { Archive.open returned _ }
claim before Service.fetch_page(service, _) { Service.wait_one_gap(service) returned _ }

// Nothing else changes the folder, so the claims on these two cover every write.
claim never uses files except [files.read, Archive.open, Archive.add_page]

fn configured_service(options: Options) -> Service {
  url = settings.url("AUDIT_URL") else fail error.other("AUDIT_URL isn't set")
  Service.new(url, web.bearer_from_env("AUDIT_TOKEN", url), options.page_size, options.rate)
}

fn export_to(folder: Path, service: Service) -> Archive {
  var archive = Archive.open(folder, service.fingerprint)

  // The client only counts this run's requests, and the folder's last run may have just made one.
  service.wait_one_gap()
  export.finish_scan(service, edit archive)
  archive
}

// Prints the counts, after any reason that the output file doesn't have every record.
fn report(archive: Archive) {
  if archive.late_total() > 0 {
    io.print_error(
      "audit-export: late.ndjson has {archive.late_total().with_noun("record", "records")}"
    )
  }

  scan = archive.checkpoint.scan
  if scan.has_shifted {
    io.print_error(
      "audit-export: pages shifted, so records may have been skipped; run again to rescan"
    )
  }

  Console.print(scan.counts.summary())
}

fn main() -> u8 {
  options = cli.read<Options>("audit-export") catch e { return cli.report(e) }
  service = configured_service(options) catch e { return io.report(2, "audit-export: {e}") }
  archive = export_to(options.folder.path(), service) catch e {
    return io.report(1, "audit-export: {e}")
  }

  report(archive)
  0
}
