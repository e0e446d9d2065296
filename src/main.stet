// audit-export [--page-size N] [--rate N] FOLDER
//
// AUDIT_URL says where the service is, and AUDIT_TOKEN is the token for it.
import cli
import io
import web
import ./archive { Archive }
import ./checkpoint { Scan }
import ./export
import ./service { PageSize, Rate, Service }

// Exports every audit record from the service at AUDIT_URL to FOLDER/records.ndjson. Run it again
// to resume an export that was interrupted, or to rescan one that has finished.
data Options {
  folder: cli.File,
  page_size: PageSize = 500,  // ask for N records in each page
  rate: Rate = 300,           // make at most N requests a minute
}

Options is cli.Cli { folder as "FOLDER" }

fn export_to(folder: Path, service: Service) -> Scan {
  var archive = Archive.open(folder)
  export.finish_scan(service, edit archive)
  archive.checkpoint.scan
}

fn main() -> u8 {
  options = cli.read<Options>("audit-export") catch e { return cli.report(e) }
  api = web.from_env(url: "AUDIT_URL", bearer: "AUDIT_TOKEN") catch e {
    return io.report(2, "audit-export: {e}")
  }

  service = Service.new(api, options.page_size, options.rate)
  scan = export_to(options.folder.path(), service) catch e {
    return io.report(1, "audit-export: {e}")
  }

  Console.print(scan.counts.summary())
  0
}
