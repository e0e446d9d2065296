// The audit service that the scenes export from.
import server/scenarios { FakeResponse, PeerRequest, Peers }
import ../samples { sample_page }

// What a request gets. Records are given as the numbers of samples.
pub type Turn =
  | page                           // the service's own page at the request's cursor
  | page_then(inserts: List<Int>)  // that page, after which it gains any of these that it lacks
  | more(List<Int>)                // just these records, and a cursor
  | last(List<Int>)                // just these records, and no cursor
  | status(Int)                    // a refusal

// How many turns a test draws for a script.
pub type TurnCount = Int where 0 <= it <= 12

// Each request takes the next turn from `script`, and gets a `:page` once that has run out. A
// cursor is a position in `numbers`, so an insertion shifts the pages after it.
pub shared type FakeAudit {
  pub numbers: List<Int> = [],
  pub script: List<Turn> = [],

  // The rest is what it has done, for a test to look at.
  pub times: List<Moment> = [],    // when each request came, even one that it refused
  pub positions: List<Int> = [],   // where each page that it sent began
  pub refused_at: List<Int> = [],  // where each page that it refused would have begun
  pub records_sent: Int = 0,
  pub last_seen: List<Int> = [],  // what it had when it sent its latest page
}

pub FakeAudit is Peers {
  fn respond(edit self, request: PeerRequest) -> FakeResponse {
    @times.push(request.at)
    expect request.route == ["GET", "records"]
    expect request.header("authorization") == "Bearer placeholder-token"
    limit = request.query.get("limit")?.to_int() else return FakeResponse { status: 400 }
    start = (request.query.get("cursor") else "0").to_int() else return FakeResponse { status: 400 }

    turn = if @script.is_empty() { Turn.page } else { @script.remove(0) }
    match turn {
      :page => @send_own(start, limit)
      :page_then(inserts) => {
        response = @send_own(start, limit)
        @numbers = Set.of(@numbers + inserts).keys().sorted()
        response
      }
      :more(numbers) => @send(start, numbers, "{start + limit}")
      :last(numbers) => @send(start, numbers, none)
      :status(status) => {
        @refused_at.push(start)
        FakeResponse { status }
      }
    }
  }
}

fn FakeAudit.send_own(edit self, start: Int, limit: Int) -> FakeResponse {
  end = min(start + limit, @numbers.size)
  @send(start, copy @numbers[start..end], if end < @numbers.size { "{end}" } else { none })
}

fn FakeAudit.send(edit self, start: Int, numbers: [Int], next_cursor: Text?) -> FakeResponse {
  @positions.push(start)
  @records_sent += numbers.size
  @last_seen = @numbers
  FakeResponse { body: sample_page(numbers, next_cursor) }
}
