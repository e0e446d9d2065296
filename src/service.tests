import client
import fake_net
import test_peers { Step, response_steps, with_peers }
import time
import ./samples { sample_line, sample_page, sample_records }

with fake_net, Http = client.new_pool(quiet: true)

data Arrival { at_ms: Int, request_line: Text }
data Exchange { pages: List<Page?>, arrivals: List<Arrival> }

// Fetches a page for each cursor. The server answers its nth request by the nth script, and any
// later ones by the last.
fn exchange(cursors: [Text?], scripts: [List<Step>], rate: Rate = 120) -> Exchange {
  service = Service.new("http://audit:80/v1", none, 3, rate)
  var arrivals = List<Arrival>()
  outcome = with_peers(
    10_000h,
    [test_peers.Server { port: 80 }],
    [],
    (event, received) => {
      request = test_peers.read_http_message(edit received) else return []
      arrivals.push(Arrival { at_ms: event.at_ms, request_line: request.lines()[0] })
      scripts[min(arrivals.size, scripts.size) - 1]
    },
    () => cursors.map(cursor => some(service.fetch_page(cursor)) catch _ { none }),
  )
  expect outcome.unfinished_steps.is_empty()
  Exchange { pages: outcome.result else panic("the requests end in time"), arrivals }
}

fn last_page() -> List<Step> { response_steps(10, 200, sample_page([4], none)) }

test "a cursor goes back to the service as it came" {
  first = response_steps(10, 200, sample_page([1, 2, 3], "a&b=/"))
  seen = exchange([none, "a&b=/"], [first, last_page()])
  expect seen.pages[0] == Page { records: sample_records([1, 2, 3]), next_cursor: "a&b=/" }
  expect seen.pages[1] == Page { records: sample_records([4]), next_cursor: none }
  expect seen.arrivals.map(arrival => arrival.request_line)
    == ["GET /v1/records?limit=3 HTTP/1.1", "GET /v1/records?limit=3&cursor=a%26b%3D%2F HTTP/1.1"]
}

test "a dropped connection or a passing error is tried again" {
  half_a_page = test_peers.send(10, "HTTP/1.1 200 OK\r\ncontent-length: 99\r\n\r\n\{\"records\":[")
  trouble: List<Step> = each(
    [Step { action: :reset }],
    [Step { action: :close }],
    [half_a_page, Step { action: :close }],
    [half_a_page, Step { after_ms: 10, action: :reset }],
    [test_peers.send(10, "HTTP/1.0 200 OK\r\n\r\n\{\"records\":["), Step { action: :close }],
    [],
    response_steps(10, 429, ""),
    response_steps(10, 500, ""),
    response_steps(10, 502, ""),
    response_steps(10, 503, ""),
    response_steps(10, 504, ""),
  )
  seen = exchange([none], [trouble, last_page()])
  expect seen.pages[0]?.records == sample_records([4]) and seen.arrivals.size == 2
}

// The three ways in which a reply can show where its body ends.
type Framing = length | chunks | closing

fn framed(framing: Framing, body: Str) -> Text {
  "HTTP/1.1 200 OK\r\n" + match framing {
    :length => "content-length: {body.size}\r\n\r\n{body}"
    :chunks => "transfer-encoding: chunked\r\n\r\n{body.size.hex(1)}\r\n{body}\r\n0\r\n\r\n"
    :closing => "\r\n{body}"
  }
}

fn send_and_close(bytes: [u8]) -> List<Step> {
  [Step { after_ms: 10, action: :send(copy bytes) }, Step { action: :close }]
}

test "wherever a reply is cut off, and however it's framed, the page is asked for again" {
  reply = framed(each(Framing.all), sample_page([4], none))
  size = each(0..reply.size)
  seen = exchange([none], [send_and_close(reply.bytes[..size]), send_and_close(reply)])
  expect seen.pages[0]?.records == sample_records([4]) and seen.arrivals.size == 2
}

test "a page that's always cut off is tried six times, and a whole one that's wrong only once" {
  page = sample_page([4], none)
  (reply, attempts) = each(
    (framed(:closing, page.first_bytes(20)), 6),
    (framed(:closing, `{"records":[]}`), 1),
    (framed(:length, page.first_bytes(20)), 1),
  )
  seen = exchange([none], [send_and_close(reply)])
  expect seen.pages[0] is none and seen.arrivals.size == attempts
}

test "a service that keeps failing is tried six times, and a refusal once" {
  (status, attempts) = each((503, 6), (400, 1), (401, 1), (403, 1), (404, 1), (501, 1))
  seen = exchange([none], [response_steps(10, status, "")])
  expect seen.pages[0] is none and seen.arrivals.size == attempts
}

test "a silent service is given a minute, and then tried again" {
  seen = exchange([none], [[], last_page()])
  expect 60_000 <= seen.arrivals[1].at_ms - seen.arrivals[0].at_ms < 61_000
}

test "a redirect isn't followed" {
  head = "HTTP/1.1 {each(301, 302, 303, 307, 308)} Moved\r\nlocation: /v2/records\r\n"
  seen = exchange([none], [[test_peers.send(10, head + "content-length: 0\r\n\r\n")], last_page()])
  expect seen.pages[0] is none and seen.arrivals.size == 1
}

test "requests stay under the rate, retries included" {
  reset: List<Step> = [Step { action: :reset }]
  seen = exchange(["a", "b", "c", "d"], [last_page(), reset, last_page(), reset, last_page()])
  expect seen.arrivals.size == 6
  for i in 1..6 {
    expect seen.arrivals[i].at_ms - seen.arrivals[i - 1].at_ms >= 500
  }
}

test "a 429 is obeyed for as long as it asks" {
  seconds = each(90, 600)
  seen = exchange([none], [asks_to_wait(429, seconds), last_page()])
  expect seen.pages[0] is not none
  expect seen.arrivals[1].at_ms - seen.arrivals[0].at_ms >= seconds * 1000
}

fn asks_to_wait(status: Int, seconds: Int) -> List<Step> {
  send_and_close("HTTP/1.1 {status} Busy\r\nretry-after: {seconds}\r\ncontent-length: 0\r\n\r\n")
}

type Seconds = Int where 1 <= it <= 86_400
type Trouble = reset | silence | server_error | too_many(Seconds) | unavailable(Seconds)
type Troubles = List<Trouble> where it.size <= 5

// What the server does, and the least time in seconds before it may be asked again.
fn script_for(trouble: Trouble) -> (List<Step>, Int) {
  match trouble {
    :reset => ([Step { action: :reset }], 0)
    :silence => ([], 60)
    :server_error => (response_steps(10, 500, ""), 0)
    :too_many(seconds) => (asks_to_wait(429, seconds), seconds)
    :unavailable(seconds) => (asks_to_wait(503, seconds), seconds)
  }
}

test "every page that comes within six tries is fetched, and every wait is kept" (
  troubles: Troubles,
) {
  round = troubles.map(trouble => script_for(trouble)) + [(last_page(), 0)]
  turns = List.filled_by(60 * round.size, at => copy round[at % round.size])
  seen = exchange(List.filled(60, some(Text("a"))), turns.map(turn => copy turn.0), rate: 300)
  expect seen.pages.all(page => page is not none) and seen.arrivals.size == turns.size
  for at in 1..turns.size {
    expect seen.arrivals[at].at_ms - seen.arrivals[at - 1].at_ms >= turns[at - 1].1 * 1000
  }
}

test "a malformed page is refused, and isn't taken for the last" {
  body = each(
    `<html>`,
    `{"records":[]}`,
    `{"next_cursor":null}`,
    `{"records":null,"next_cursor":null}`,
    `{"records":[],"next_cursor":""}`,
    `{"records":[],"next_cursor":7}`,
    `{"records":[{"id":"a"}],"next_cursor":null}`,
    `{"records":[{"id":"a","time":"2027-01-01T00:00:00Z"}],"records":[],"next_cursor":null}`,
    `{"records":[],"next_cursor":"a","next_cursor":null}`,
  )
  expect parse_page(body) fails json.Error { .. }
}

type Field = records(u8) | cursor(u8?) | other

test "a page is read if it has its records and its cursor once each, and none is passed over" (
  extra: List<Field>,
  number: u8,
  cursor: u8?,
) {
  // Each start of the list is tried, so that good pages are as common as bad ones.
  for size in 0..=extra.size {
    fields = extra[..size] + [:cursor(cursor), :records(number)]
    body = "\{" + fields.map(field => field_json(field)).join(",") + "}"
    if extra[..size].all(field => field is :other) {
      expect parse_page(body)
        == Page { records: sample_records([number]), next_cursor: cursor.map(n => "{n}") }
    } else {
      expect parse_page(body) fails json.Error { .. }
    }
  }
}

fn field_json(field: Field) -> Text {
  match field {
    :records(number) => `"records":[` + sample_line(number) + "]"
    :cursor(some(number)) => `"next_cursor":` + json.quote("{number}")
    :cursor(none) => `"next_cursor":null`
    :other => `"other":{"records":1,"records":2}`
  }
}

// The proofs about the files take this as a condition, which they call `reads_back`.
fn expect_reads_back(source: Str) {
  [sent] = parse_page(`{"next_cursor": null, "records": [` + source + "]}").records
    else panic("the page has one record")
  expect not sent.line.has('\n') and record.RecordKey.of_line(sent.line) == sent.key
}

test "any record in a page is one line that gives its key back" (
  nanos: Int,
  id: Text,
  detail: json.Sample,
) {
  when = time.Timestamp.from_nanos(nanos)
  source = json.object().put("detail", detail.tree()).put("id", id).put("time", when).finish()
  expect_reads_back(json.pretty(source))
}

test "a record with an odd time or id, or a name twice, is one line that gives its key back" {
  when = each(
    "0000-01-01T00:00:00Z",
    "9999-12-31T23:59:59.999999999Z",
    "2027-01-01T00:00:00.1234567899-23:59",
    "2016-12-31T23:59:60Z",
  )
  id = each(
    `""`,
    `"a\nb\r"`,
    `"\u0000\u2028"`,
    `"\ud83d\ude00"`,
    `"\ud800"`,
    `"a", "id": "b"`,
    `"a", "\u0069d": "b"`,
  )
  expect_reads_back("\{\"time\": \"{when}\",\r\n\"id\": {id}\}")
}

// A record is two levels deeper in a page than on its own line, so the parser's limit on depth
// falls at a different place in each.
test "a record that nests to any depth is one line that gives its key back" {
  depth = each(0..300)
  nested = "[\n".repeat(depth) + `"\n"` + "\n]".repeat(depth)
  expect_reads_back(`{"deep": ` + nested + `, "id": "a", "time": "2027-01-01T00:00:00Z"}`)
}
