// These tests script the service's bytes on a simulated socket, and watch the order of calls.
import client
import fake_net
import io
import system { FakeDisk }
import test_peers { Step, response_steps, with_peers }
import web
import ./samples { sample_file, sample_page }

with fake_net, Http = client.new_pool(quiet: true), Fs, Disk, FileInfo, FileControl = FakeDisk.new()

// What becomes of a request's connection, and the records that the server then inserts.
data Attempt { connection: Connection, inserts: List<Int> = [] }
type Connection = whole | reset | cut_off

// Exports from a server that has these records, three to a page, and returns the counts.
fn export_from(initial: [Int], attempts: [Attempt]) -> Text? {
  service = Service.new("http://audit:80", none, 3, 300)
  var numbers = copy initial, requests = 0
  outcome = with_peers(
    1h,
    [test_peers.Server { port: 80 }],
    [],
    (_, received) => {
      request = test_peers.read_http_message(edit received) else return []
      attempt = attempts[requests]
      requests += 1
      steps = reply_steps(attempt.connection, page_for(request, numbers))
      numbers = (numbers + attempt.inserts).sorted()
      steps
    },
    () => run_once(service) catch _ { "failed" },
  )
  expect outcome.unfinished_steps.is_empty() and requests == attempts.size
  outcome.result
}

fn run_once(service: Service) -> Text {
  var archive = Archive.open("out", service.fingerprint)
  finish_scan(service, edit archive)
  archive.checkpoint.scan.counts.summary()
}

fn page_for(request: Str, numbers: [Int]) -> Text {
  (_, cursor) = request.cut_text("cursor=")
  start = (cursor else "0").cut(' ').0.to_int() else panic("a cursor is a position")
  end = min(start + 3, numbers.size)
  sample_page(numbers[start..end], if end < numbers.size { "{end}" } else { none })
}

fn reply_steps(connection: Connection, body: Str) -> List<Step> {
  head = "HTTP/1.1 200 OK\r\ncontent-length: {body.size}\r\n\r\n"
  match connection {
    :whole => response_steps(10, 200, body)
    :reset => [Step { action: :reset }]
    :cut_off => [
      test_peers.send(10, head + body.first_bytes(body.size / 2)),
      Step { action: :close },
    ]
  }
}

test "records that are inserted while connections drop are sorted out" {
  attempts = [
    Attempt { connection: :whole, inserts: [5] },
    Attempt { connection: :reset, inserts: [25] },
    Attempt { connection: :cut_off, inserts: [45] },
    Attempt { connection: :whole, inserts: [60] },
    Attempt { connection: :whole },
  ]
  expect export_from([10, 20, 30, 40, 50], attempts) == "kept 7, dropped 2, late 1"
  expect io.read_text("out/records.ndjson") == sample_file([10, 20, 30, 40, 45, 50, 60])
  expect io.read_text("out/late.ndjson") == sample_file([25])
}

test "each checkpoint is saved before the next page is requested" {
  attempts = [
    Attempt { connection: :whole, inserts: [1, 2, 3] },
    Attempt { connection: :whole },
    Attempt { connection: :whole },
  ]
  expect export_from([10, 20, 30, 40], attempts) == "kept 4, dropped 3, late 0"

  // A save ends by publishing the file, and the checkpoint is the only file that's saved.
  expect Http.send.calls.size == 3 and Disk.publish.calls.size == 4
  expect before Http.send {
    after Http.send returned _ { Disk.publish returned :done }
  }
}

test "if a checkpoint can't be saved, no more pages are requested" {
  _ = Archive.open("out", "")
  Disk.publish.answer_next(:failed(:full))
  expect export_from([1, 2, 3, 4], [Attempt { connection: :whole }]) == "failed"
}
