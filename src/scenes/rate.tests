// The gaps between requests, within a run and from one run to the next.
import tasks
import server/scenarios { Peers, run_command, start_command }
import ./fake_audit { FakeAudit }
import ./helpers { is_refusal, run_export, with_service }

with scenarios
with Peers = FakeAudit {}

test "requests are spaced for --rate, or for the service's 300 a minute" {
  (option, rate) = each(("", 300), ("--rate 1", 1), ("--rate 7", 7), ("--rate 600", 600))
  with_service([1, 2, 3, 4, 5, 6], () => {
    // A retry counts too, and so does starting again.
    Peers.script = [:page, :page, :status(503), :page, :page, :status(410)]
    expect run_command("{option} --page-size 1 out").exit_code == 0 and Peers.refused_at == [2, 4]

    gaps = gaps_between(Peers.times)
    expect gaps.size == 11 and gaps.all(gap => gap * rate >= 1m)

    // It isn't needlessly slow, either. The client adds a margin of up to a tenth.
    expect gaps.any(gap => gap * rate < 70s)
  })
}

test "a loop that restarts the command keeps to the rate" {
  with_service([1], () => {
    for _ in 0..3 { expect run_export().exit_code == 0 }
    expect gaps_between(Peers.times).all(gap => gap >= 200ms)
  })
}

type Ending = finished | refused_at_first | refused_later
type Endings = List<Ending> where it.size <= 4
type DrawnRate = Int where 1 <= it <= 600

test "however each run on a folder ends, the requests of all of them keep to the rate" (
  endings: Endings,
  rate: DrawnRate,
) {
  with_service([1, 2], () => {
    for ending in endings + [:finished] {
      Peers.script = match ending {
        :finished => []
        :refused_at_first => [:status(403)]
        :refused_later => [:page, :status(403)]
      }

      _ = run_command("--rate {rate} --page-size 1 out")
    }

    expect gaps_between(Peers.times).all(gap => gap * rate >= 1m)
  })
}

test "a second run is refused at once, even while the first is waiting for its gap" {
  with_service([1], () => {
    first = start_command("--rate 6 out")
    _ = tasks.sleep(9s)

    began = Clock.now()
    second = run_command("--rate 6 out")
    expect is_refusal(second, "another export is using")
    expect Clock.now() - began < 100ms and Peers.times.is_empty()
    expect first.wait_for_exit(1m) == 0 and Peers.times.size == 1
  })
}

test "whenever a second run begins, it's refused at once or keeps to the rate" {
  // The first run makes its two requests after about 10 and 20 seconds.
  delay = 500ms * each(1..50)
  with_service([1, 2], () => {
    first = start_command("--rate 6 --page-size 1 out")
    _ = tasks.sleep(delay)

    began = Clock.now()
    second = run_command("--rate 6 --page-size 1 out")
    is_refused = second.stderr.contains("another export is using")
    expect if is_refused { Clock.now() - began < 100ms } else { second.exit_code == 0 }
    expect first.wait_for_exit(1m) == 0 and Peers.times.size == if is_refused { 2 } else { 4 }
    expect gaps_between(Peers.times).all(gap => gap >= 10s)
  })
}

fn gaps_between(times: [Moment]) -> List<Duration> {
  List.filled_by(times.size - 1, i => times[i + 1] - times[i])
}
