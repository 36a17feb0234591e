// How soon new requests go to a build that has just been deployed (rule 7).
import random
import ../runs { RequestLog }
import ../scenario
import ../simulation { Simulation }
import ../workflow { Request }

// Deploys that come singly or close together, and may have to wait for the registry, among a steady
// stream of requests. A storm comes first, and is well over by 2h.
fn draw_deploys(seed: Int, names_builds: Bool = false) -> Text {
  var rng = random.new(seed), second = 2 * 3600
  var text = """
    routers {rng.between(1, 6)}
    machines {rng.below(3)}
    build v0
    workflow job: sleep 10m
    at 0m faults delay 2m, lose 15%, repeat 15%, crash every 10m for 15m
    at 1h faults none
    at 2h start 500 job over 3h
    """
  for build in 1..=8 {
    if rng.chance(0.3) {
      text.add("\nat {second}s crash registry for {rng.below(600)}s")
    }

    second += rng.below(if rng.chance(0.3) { 3 } else { 1200 })
    continues = if rng.chance(0.5) { " continues v{rng.below(build)}" } else { "" }
    text.add("\nat {second}s deploy v{build}{continues}")
    if rng.chance(0.3) { text.add("\nat {second}s declare v{build} continues v0") }
    if names_builds {
      named = rng.between(max(build - 2, 0), build)
      text.add("\nat {second}s start 5 job on v{named} over {rng.below(30)}m")
    }
  }

  "{text}\nend 5h1m"
}

// Checks the build that each request starts on, and returns how many were made.
fn check_first_builds(text: Str, seed: Int) -> Int {
  var run = Simulation.new(scenario.parse(text), seed), log = RequestLog.new()
  var deployed_at = List<Duration>()  // as the timeline shows them
  var unstarted = Set<Size>()         // the requests without `on` that have no start yet
  while run.advance() is some(news) {
    for item in news {
      if item is :changed(change) and change.is_deploy { deployed_at.push(run.now) }
    }

    known = log.requests.size
    log.follow(run)
    if log.requests.get(known) is some(Request { build: none, .. }) { unstarted.add(known + 1) }

    for router in run.cluster.routers {
      for id, start in router.ledger.starts {
        unstarted.swap_remove(id[0])
        if log.requests[id[0] - 1].build is some(named) {
          expect start.build == named
        } else {
          oldest = deployed_at.count(at => at + 1m <= log.made_at[id[0] - 1])
          expect oldest <= start.build <= deployed_at.size
        }
      }
    }

    // No request without `on` waits for the registry, or for those with `on`.
    expect unstarted.size <= 1
    expect run.cluster.customers.waiting.count((_, asked) => asked.request.build is none) <= 1
  }

  expect unstarted.is_empty() and deployed_at.size == 8
  log.requests.size
}

test "a request starts on the build that was current a minute before, or a later one" (seed: Int) {
  set_time_limit(120s)
  expect check_first_builds(draw_deploys(seed), seed) == 500
}

// Rules 7 and 12
test "requests with `on` start on just that build, and don't hold the others on an old one" (
  seed: Int,
) {
  set_time_limit(120s)
  expect check_first_builds(draw_deploys(seed, names_builds: true), seed) > 500
}
