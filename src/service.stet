// The audit service's API, which README.md describes.
import backoff
import codec
import error
import json
import rate_limit
import sha256
import tasks
import web
import ./record { Record }

const max_attempts = 6
const first_delay = 500ms

pub type PageSize = Int where it >= 1
pub type Rate = Int where it >= 1  // requests a minute

// `fingerprint` tells services apart. It's a hash of the URL, since that may have a secret in it.
pub type Service {
  pub readonly fingerprint: Text,
  api: web.Client,
  page_size: PageSize,
  gap: Duration,
}

// The last page has no `next_cursor`.
pub data Page { records: List<Record>, next_cursor: Text? }

// The service won't take a cursor, but may still send its first page.
pub type BadCursor = expired | refused(status: Int)

pub BadCursor is Shown {
  fn text(self) -> LogLine {
    match self {
      :expired => "the service says that the cursor has expired"
      :refused(status) => "the service refused the cursor ({status})"
    }
  }
}

// Why the scan starts again. `text` is for a cursor that stops the run.
pub fn BadCursor.restart_reason(self) -> Text {
  match self {
    :expired => "the cursor has expired"
    :refused(_) => "{self}"
  }
}

// Whether the client allows one request at a time, with a gap that fits `rate` in a minute.
pub spec fn Service.keeps_to(self, rate: Rate) -> Bool {
  @api.max_rate is some(limit) and limit.n == 1 and limit.per.ms() * rate >= 60_000
}

// Reading a page changes nothing, so a request that fails is simply made again. Every attempt
// counts toward the rate, and they're spaced evenly so that a restart can't double a burst.
pub fn Service.new(url: Url, auth: web.Auth?, page_size: PageSize, rate: Rate) -> Service {
  claim if succeeds { result.keeps_to(rate) }

  retry = web.Retry {
    max_attempts,
    statuses: [429, 500, 502, 503, 504],
    first_delay,
    time_limit: 168h,  // The default would give up on a Retry-After of a few minutes.
    budget: false,     // The rate already limits the load, and the budget would end a long export.
  }

  gap = Duration.from_ms(60_000.ceil_div(rate))
  max_rate = rate_limit.WindowLimit { n: 1, per: gap }
  api = web.Client { site: web.site(url), auth, timeout: 1m, retry, max_rate }
  Service { fingerprint: codec.hex(sha256.sha256(Str(url).trim_suffix("/"))), api, page_size, gap }
}

// Waits for as long as the rate puts between two requests.
pub fn Service.wait_one_gap(self) {
  if tasks.sleep(@gap) is not :woke { fail error.other("the export was canceled") }
}

// With no cursor, this fetches the first page.
pub fn Service.fetch_page(self, cursor: Text?) -> Page {
  // There's no way round the client's rate. It wouldn't count a redirect, so none is followed.
  claim never uses network except [web.Client.request]
  claim before web.Client.request(api, _, call) {
    api.max_rate == @api.max_rate and call.max_redirects == 0
  }

  // It takes a body of any size that the JSON parser can read.
  claim before web.Client.request(_, _, call) { call.max_body >= json.max_size }

  path: Url = "/records?limit={@page_size}"
  call = web.Request { max_body: json.max_size, decompress: true, allow_close_delimited: true }
  var retries = backoff.Backoff.new(max_attempts, first_delay)
  loop {
    response = @api.request(path.add_query_param("cursor", cursor), call) catch e {
      if cursor is not none and e.code.to_int() is some(status) {
        if status == 410 { fail BadCursor.expired }
        if status is 400 | 404 | 422 { fail BadCursor.refused(status) }
      }

      fail error.other("can't fetch a page: {e}")
    }

    // If a body has no length, only its JSON shows that the connection dropped partway. That goes
    // for https too, where a working service may leave out TLS's close_notify.
    return parse_page(response.full_body()) catch json.Error(e) {
      if response.maybe_truncated and e.cause is :not_json and retries.wait() { continue }
      fail error.other("the service sent a page that can't be read: {e}")
    }
  }
}

fn parse_page(body: [u8]) -> Page {
  page = record.parse_json(body)

  // Only a null ends the export. If a missing cursor did, or either field hid an earlier one, the
  // export could look complete when it isn't.
  for name in ["records", "next_cursor"] {
    count = page.root().entries().filter(field => field.name == name).size
    if count != 1 { fail page.at(name).error("is required, just once") }
  }

  Page {
    records: page.at("records").items().map(node => Record.from_json(node)),
    next_cursor: page.at("next_cursor").opt_text(min: 1),
  }
}
