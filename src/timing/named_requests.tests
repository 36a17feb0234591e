// How soon a request with `on` is answered, and how early it has to be to keep its build (rule 12).
import random
import ../audit { Audit }
import ../customers { Unanswered }
import ../runs { RequestLog }
import ../scenario
import ../simulation { Simulation }

// The router reports that the build is wanted, the registry announces its reprieve, and the
// customers ask again. The rest is for the messages.
const time_to_answer = 5m + 5m + 5m + 1m

// Each build is empty when it's replaced, so it closes just as the requests for it begin.
fn draw_late_requests(seed: Int) -> Text {
  var rng = random.new(seed)
  var text = "routers {rng.between(1, 4)}\nbuild v0\nworkflow job: sleep {rng.below(120)}m"
  for build in 1..=4 {
    text.add("\nat {build}h deploy v{build}")
    text.add("\nat {build}h{rng.below(200)}s start {rng.between(1, 6)} job on v{build - 1}")
    text.add(" over {rng.below(240)}m")
  }

  "{text}\nend 12h"
}

test "a request for an old build is soon answered, unless that build is removable" (seed: Int) {
  set_time_limit(120s)
  var run = Simulation.new(scenario.parse(draw_late_requests(seed)), seed), audit = Audit.new()
  var log = RequestLog.new()
  while run.advance() is some(news) {
    audit.follow(run, news)
    log.follow(run)
    for number, Unanswered { request, .. } in run.cluster.customers.waiting {
      expect run.now <= log.made_at[number - 1] + time_to_answer
        or (request.build is some(named) and run.cluster.registry.catalog.removable.has(named))
    }
  }

  audit.check_all_done(run.cluster, log.requests)
}

// Builds that are replaced while they're empty, around the time of requests for them. Censuses are
// held up by a router, or by the registry, whose outages can be shorter than a message's journey.
fn draw_close_calls(seed: Int) -> Text {
  var rng = random.new(seed), second = 0
  var text = """
    routers {rng.between(1, 6)}
    machines 2
    build v0
    workflow job: sleep {rng.below(3)}m
    """
  for build in 1..=40 {
    second += rng.below(if rng.chance(0.6) { 90 } else { 600 })
    if rng.chance(0.1) {
      text.add("\nat {second}s crash registry for {rng.below(900)}s")
    }

    text.add("\nat {second}s deploy v{build}")
    if rng.chance(0.1) {
      text.add("\nat {second}s crash router 1 for {rng.below(120)}s")
    }

    if rng.chance(0.5) { text.add("\nat {second}s crash registry for 1s") }
    if rng.chance(0.3) { second += rng.below(240) }
    named = rng.between(max(build - 2, 0), build)
    text.add("\nat {second}s start {rng.below(3)} job on v{named} over {rng.below(5)}m")
  }

  "{text}\nend {second + 4 * 3600}s"
}

// A census of a closed build is left waiting for some routers, and then a request names that build.
fn draw_held_censuses(seed: Int) -> Text {
  var rng = random.new(seed), text = "routers 3\nmachines 1\nbuild v0\nworkflow job"
  for round in 0..40 {
    at = round * 1200 + rng.below(300)
    text.add("\nat {at}s deploy v{round * 2 + 1}\nat {at + 5}s deploy v{round * 2 + 2}")
    (node, outage, wait) = if rng.chance(0.8) { ("registry", 1, 0) } else { ("router 1", 2, 9) }
    text.add("\nat {at + 5}s crash {node} for {outage}s")
    text.add("\nat {at + 5 + wait}s start 1 job on v{round * 2}")
  }

  "{text}\nend 18h"
}

// A request that was made a minute before its build is removable has been accepted, unless
// router 1 has been down since. No other router crashes in these scenarios.
fn check_requests_in_time(text: Str, seed: Int) {
  var run = Simulation.new(scenario.parse(text), seed), audit = Audit.new()
  var log = RequestLog.new(), router_down_at = -1s
  while run.advance() is some(news) {
    audit.follow(run, news)
    log.follow(run)
    if not run.is_up(:router(0)) or news.has(:restarted(:router(0), true)) {
      router_down_at = run.now
    }

    for item in news {
      :removable(build) = item else continue
      for at, request in log.requests {
        if request.build == build and router_down_at < log.made_at[at] <= run.now - 1m {
          expect run.cluster.routers.any(router => router.ledger.has_accepted(at + 1))
        }
      }
    }
  }

  audit.check_all_done(run.cluster, log.requests)
}

test "a request that's made a minute before its build is removable starts there" (seed: Int) {
  set_time_limit(120s)
  check_requests_in_time(draw_close_calls(seed), seed)
}

test "a request that's in time starts on its build, though its router has answered the last census" (
  seed: Int,
) {
  set_time_limit(120s)
  check_requests_in_time(draw_held_censuses(seed), seed)
}
