// Plays scenarios drawn from a seed, and checks how soon things happen once a storm has passed.
import random
import ./audit { Audit }
import ./catalog { Build }
import ./cluster { Cluster }
import ./customers { Unanswered }
import ./runs { RequestLog, has_work }
import ./scenario
import ./simulation { Simulation }
import ./workflow { Request }

const storm = "delay 2m, lose 15%, repeat 15%, stall 5% for 3h, crash every 30m for 15m"

// The faults stop at 4h, and whoever crashed last is back by this time.
const calm = 4h + 15m

// A census that's under way takes up to a tick to end, and the next begins an hour and up to a tick
// later. That closes the build, and one more a tick later frees it. The rest is for the messages.
const time_to_remove = 5m + 1h + 5m + 5m + 1m

// Each cue is a minute and a command. They may come in any order.
fn scenario_text(lines: [Text], cues: [(Int, Text)], end: Str) -> Text {
  timeline = cues.sorted_by(cue => cue.0).map(((minute, command)) => "at {minute}m {command}")
  (lines + timeline + ["end {end}"]).join("\n")
}

// Five builds, each with workflows of its own. One `lease` outlasts the run, on any of them.
fn draw_scenario(seed: Int, faults: Str = storm) -> Text {
  var rng = random.new(seed), cues = List<(Int, Text)>()
  cues.push((0, "faults {faults}"))
  cues.push((240, "faults none"))
  cues.push((rng.below(400), "start 1 lease"))
  for build in 0..5 {
    at = build * 90
    if build > 0 {
      continues = if rng.chance(0.4) { " continues v{rng.below(build)}" } else { "" }
      cues.push((at, "deploy v{build}{continues}"))
      cues.push((rng.between(at, 900), "declare v{build} continues v{rng.below(build)}"))
    }

    cues.push((at + rng.below(60), "start {rng.below(3)} order over 30m"))
  }

  lines = [
    "routers {rng.between(1, 4)}",
    "machines {rng.between(1, 4)}",
    "build v0",
    "workflow lease: sleep 1w",
    "workflow receipt: sleep {rng.below(120)}m",
    "workflow order: work, sleep {rng.below(480)}m, child receipt",
  ]
  scenario_text(lines, cues, end: "24h")
}

// A router that hasn't heard of a newer build could still start work on this one.
fn is_in_use(cluster: Cluster, build: Build) -> Bool {
  has_work(cluster, build) or cluster.routers.any(router => router.ledger.catalog.current <= build)
}

test "a build is removable soon after its own last workflow has left, while others live on" (
  seed: Int,
) {
  set_time_limit(120s)
  var run = Simulation.new(scenario.parse(draw_scenario(seed)), seed), audit = Audit.new()
  var last_used = List.filled(5, calm)
  while run.advance() is some(news) {
    audit.follow(run, news)
    for build, edit used in last_used {
      if is_in_use(run.cluster, build) { used = max(used, run.now) }
      expect run.cluster.registry.catalog.removable.has(build) or run.now <= used + time_to_remove
    }
  }

  // Only the lease is left, so it keeps one old build at most.
  expect run.cluster.routers.sum(router => router.ledger.workflows.size) == 1
  expect run.cluster.registry.catalog.removable.size >= 3
}

// A lease runs out, the router reports, the registry assigns, and the machine loads the build. The
// rest is for the messages.
const time_to_staff = 5m + 5m + 5m + 1m + 1m

fn check_staffing(text: Str, seed: Int, from: Duration = calm) {
  var run = Simulation.new(scenario.parse(text), seed)
  var last_served = List.filled(5, from)
  while run.advance() is not none {
    workflows = run.cluster.routers.flat_map(router => router.ledger.workflows.values())
    busy = Set.of(workflows.filter(owned => owned.wakes_at <= run.now).map(owned => owned.home))
    var staffed = List<Build>()  // by each machine that's up
    for machine, worker in run.cluster.workers {
      if run.is_up(:machine(machine)) { staffed.push(worker.build) }
    }

    for build, edit served in last_served {
      is_owed = busy.has(build) and busy.size <= staffed.size
      if not is_owed or staffed.has(build) { served = max(served, run.now) }

      expect run.now <= served + time_to_staff
    }
  }
}

test "a build with a step due soon has a machine, if there are enough to go round" (seed: Int) {
  set_time_limit(120s)
  check_staffing(draw_scenario(seed), seed)
}

test "it has one as soon while old messages of every kind keep arriving" (seed: Int) {
  set_time_limit(120s)
  check_staffing(draw_scenario(seed, "repeat 50%, stall 50% for 12h"), seed)
}

test "polls that stalled in a storm don't keep a step from getting a machine afterwards" {
  check_staffing(draw_scenario(75421193), 75421193)
}

// The step is due at 2d 01:01.
fn after_a_storm(routers: Int, before: Str, after: Str) -> Text {
  """
    routers {routers}
    build v1
    workflow nap: sleep 2d1h
    at 0d start 1 nap
    {before}
    at 1d faults repeat 50%, stall 50% for 12h
    at 2d faults none
    {after}
    end 2d2h
    """
}

test "late answers from a machine that's down don't keep a step from getting another" {
  text = after_a_storm(3, "at 1h deploy v2", "at 2d crash machine 8 for 3d")
  check_staffing(text, 5, from: 48h + 30m)
}

test "nor do its late polls" {
  text = after_a_storm(1, "", "at 2d crash machine 1 for 3d\nat 2d deploy v2")
  check_staffing(text, 30, from: 48h + 30m)
}

const long_storms: List<Text> = [
  "repeat 50%, stall 50% for 12h",
  "delay 6h",
  "lose 30%, repeat 30%, stall 80% for 8h, crash every 30m for 15m",
]

// Some machines go down for good as a storm ends, on any of the builds. The last crash is by 7h,
// and each old build has steps due in the hours after that.
fn draw_lost_machines(seed: Int) -> Text {
  var rng = random.new(seed)
  machines = rng.between(2, 8)
  var cues: List<(Int, Text)> = [
    (0, "start {rng.between(1, 3)} nap over 5m"),
    (10, "deploy v1"),
    (20, "start {rng.between(1, 3)} nap over 5m"),
    (if rng.chance(0.5) { 30 } else { rng.between(300, 420) }, "deploy v2"),
    (60, "faults {long_storms[rng.below(long_storms.size)]}"),
    (420, "faults none"),
  ]
  for _ in 0..rng.between(1, machines - 1) {
    cues.push((rng.between(360, 420), "crash machine {rng.between(1, machines)} for 1w"))
  }

  lines = [
    "routers {rng.between(1, if rng.chance(0.8) { 3 } else { 30 })}",
    "machines {machines}",
    "build v0",
    "workflow nap: sleep {rng.between(400, 500)}m, work, sleep {rng.below(120)}m",
  ]
  scenario_text(lines, cues, end: "14h")
}

// Rule 5
test "half an hour after a storm and the last crash, a build with a step due soon has a machine" (
  seed: Int,
) {
  set_time_limit(120s)
  check_staffing(draw_lost_machines(seed), seed, from: 7h + 30m)
}

// Builds a and b have more steps due than the machines can run in time, and c has none.
fn draw_outages(seed: Int) -> Text {
  var rng = random.new(seed), minute = 40
  machines = rng.between(1, 4)
  var text = """
    routers {rng.between(2, 4)}
    machines {machines}
    build a
    workflow job: work, work, work, work, work, work, work, work, work
    at 0m start 100 job
    at 1m deploy b
    at 10m start 100 job
    at 11m deploy c
    """
  while minute < 180 {
    node = if rng.chance(0.5) { "registry" } else { "machine {rng.between(1, machines)}" }
    text.add("\nat {minute}m crash {node} for {rng.below(30)}m")
    minute += rng.below(30)
  }

  "{text}\nend 4h"
}

test "no outage of the registry or a machine sends one from waiting steps to an idle build" (
  seed: Int,
) {
  set_time_limit(120s)
  var run = Simulation.new(scenario.parse(draw_outages(seed)), seed)
  while run.advance() is not none {
    expect run.now < 40m or run.cluster.workers.all(worker => worker.build != 2)
  }
}

// Deploys that come singly or close together, and may have to wait for the registry, among a steady
// stream of requests. A storm comes first, and is well over by 2h.
fn draw_deploys(seed: Int, names_builds: Bool = false) -> Text {
  var rng = random.new(seed), second = 2 * 3600
  var text = """
    routers {rng.between(1, 6)}
    machines {rng.below(3)}
    build v0
    workflow job: sleep 10m
    at 0m faults delay 2m, lose 15%, repeat 15%, crash every 10m for 15m
    at 1h faults none
    at 2h start 500 job over 3h
    """
  for build in 1..=8 {
    if rng.chance(0.3) {
      text.add("\nat {second}s crash registry for {rng.below(600)}s")
    }

    second += rng.below(if rng.chance(0.3) { 3 } else { 1200 })
    continues = if rng.chance(0.5) { " continues v{rng.below(build)}" } else { "" }
    text.add("\nat {second}s deploy v{build}{continues}")
    if rng.chance(0.3) { text.add("\nat {second}s declare v{build} continues v0") }
    if names_builds {
      named = rng.between(max(build - 2, 0), build)
      text.add("\nat {second}s start 5 job on v{named} over {rng.below(30)}m")
    }
  }

  "{text}\nend 5h1m"
}

// Checks the build that each request starts on, and returns how many were made.
fn check_first_builds(text: Str, seed: Int) -> Int {
  var run = Simulation.new(scenario.parse(text), seed), log = RequestLog.new()
  var deployed_at = List<Duration>()  // as the timeline shows them
  var unstarted = Set<Size>()         // the requests without `on` that have no start yet
  while run.advance() is some(news) {
    for item in news {
      if item is :changed(change) and change.is_deploy { deployed_at.push(run.now) }
    }

    known = log.requests.size
    log.follow(run)
    if log.requests.get(known) is some(Request { build: none, .. }) { unstarted.add(known + 1) }

    for router in run.cluster.routers {
      for id, start in router.ledger.starts {
        unstarted.swap_remove(id[0])
        if log.requests[id[0] - 1].build is some(named) {
          expect start.build == named
        } else {
          oldest = deployed_at.count(at => at + 1m <= log.made_at[id[0] - 1])
          expect oldest <= start.build <= deployed_at.size
        }
      }
    }

    // No request without `on` waits for the registry, or for those with `on`.
    expect unstarted.size <= 1
    expect run.cluster.customers.waiting.count((_, asked) => asked.request.build is none) <= 1
  }

  expect unstarted.is_empty() and deployed_at.size == 8
  log.requests.size
}

test "a request starts on the build that was current a minute before, or a later one" (seed: Int) {
  set_time_limit(120s)
  expect check_first_builds(draw_deploys(seed), seed) == 500
}

// Rules 7 and 12
test "requests with `on` start on just that build, and don't hold the others on an old one" (
  seed: Int,
) {
  set_time_limit(120s)
  expect check_first_builds(draw_deploys(seed, names_builds: true), seed) > 500
}

// The router reports that the build is wanted, the registry announces its reprieve, and the
// customers ask again. The rest is for the messages.
const time_to_answer = 5m + 5m + 5m + 1m

// Each build is empty when it's replaced, so it closes just as the requests for it begin.
fn draw_late_requests(seed: Int) -> Text {
  var rng = random.new(seed)
  var text = "routers {rng.between(1, 4)}\nbuild v0\nworkflow job: sleep {rng.below(120)}m"
  for build in 1..=4 {
    text.add("\nat {build}h deploy v{build}")
    text.add("\nat {build}h{rng.below(200)}s start {rng.between(1, 6)} job on v{build - 1}")
    text.add(" over {rng.below(240)}m")
  }

  "{text}\nend 12h"
}

test "a request for an old build is soon answered, unless that build is removable" (seed: Int) {
  set_time_limit(120s)
  var run = Simulation.new(scenario.parse(draw_late_requests(seed)), seed), audit = Audit.new()
  var log = RequestLog.new()
  while run.advance() is some(news) {
    audit.follow(run, news)
    log.follow(run)
    for number, Unanswered { request, .. } in run.cluster.customers.waiting {
      expect run.now <= log.made_at[number - 1] + time_to_answer
        or (request.build is some(named) and run.cluster.registry.catalog.removable.has(named))
    }
  }

  audit.check_all_done(run.cluster, log.requests)
}

// Builds that are replaced while they're empty, around the time of requests for them. Censuses are
// held up by a router, or by the registry, whose outages can be shorter than a message's journey.
fn draw_close_calls(seed: Int) -> Text {
  var rng = random.new(seed), second = 0
  var text = """
    routers {rng.between(1, 6)}
    machines 2
    build v0
    workflow job: sleep {rng.below(3)}m
    """
  for build in 1..=40 {
    second += rng.below(if rng.chance(0.6) { 90 } else { 600 })
    if rng.chance(0.1) {
      text.add("\nat {second}s crash registry for {rng.below(900)}s")
    }

    text.add("\nat {second}s deploy v{build}")
    if rng.chance(0.1) {
      text.add("\nat {second}s crash router 1 for {rng.below(120)}s")
    }

    if rng.chance(0.5) { text.add("\nat {second}s crash registry for 1s") }
    if rng.chance(0.3) { second += rng.below(240) }
    named = rng.between(max(build - 2, 0), build)
    text.add("\nat {second}s start {rng.below(3)} job on v{named} over {rng.below(5)}m")
  }

  "{text}\nend {second + 4 * 3600}s"
}

// A census of a closed build is left waiting for some routers, and then a request names that build.
fn draw_held_censuses(seed: Int) -> Text {
  var rng = random.new(seed), text = "routers 3\nmachines 1\nbuild v0\nworkflow job"
  for round in 0..40 {
    at = round * 1200 + rng.below(300)
    text.add("\nat {at}s deploy v{round * 2 + 1}\nat {at + 5}s deploy v{round * 2 + 2}")
    (node, outage, wait) = if rng.chance(0.8) { ("registry", 1, 0) } else { ("router 1", 2, 9) }
    text.add("\nat {at + 5}s crash {node} for {outage}s")
    text.add("\nat {at + 5 + wait}s start 1 job on v{round * 2}")
  }

  "{text}\nend 18h"
}

// Rule 12
fn check_requests_in_time(text: Str, seed: Int) {
  var run = Simulation.new(scenario.parse(text), seed), audit = Audit.new()
  var log = RequestLog.new(), router_down_at = -1s
  while run.advance() is some(news) {
    audit.follow(run, news)
    log.follow(run)
    if not run.is_up(:router(0)) or news.has(:restarted(:router(0), true)) {
      router_down_at = run.now
    }

    for item in news {
      :removable(build) = item else continue
      for at, request in log.requests {
        if request.build == build and router_down_at < log.made_at[at] <= run.now - 1m {
          expect run.cluster.routers.any(router => router.ledger.has_accepted(at + 1))
        }
      }
    }
  }

  audit.check_all_done(run.cluster, log.requests)
}

test "a request that's made a minute before its build is removable starts there" (seed: Int) {
  set_time_limit(120s)
  check_requests_in_time(draw_close_calls(seed), seed)
}

test "it does so even if its router has answered the last census already" (seed: Int) {
  set_time_limit(120s)
  check_requests_in_time(draw_held_censuses(seed), seed)
}

// Requests for v0 go on for hours after it's removable, while the catalog changes seldom or often.
fn draw_hopeless_requests(seed: Int) -> Text {
  var rng = random.new(seed), minute = 20
  var text = """
    routers {rng.between(1, 4)}
    machines 1
    build v0
    workflow job
    at 10m deploy v1
    at 20m start 400 job on v0 over {rng.between(3 * 3600, 5 * 3600)}s
    """
  longest_gap = if rng.chance(0.5) { 50 } else { 300 }
  for build in 2..12 {
    minute = min(minute + rng.below(longest_gap), 360)
    change = if rng.chance(0.3) { "deploy w{build}" } else { "declare v1 continues v0" }
    text.add("\nat {minute}m {change}")
  }

  "{text}\nend 6h"
}

test "two hours after a removal no request for it waits, and a new one is sent just once" (
  seed: Int,
) {
  set_time_limit(120s)
  var run = Simulation.new(scenario.parse(draw_hopeless_requests(seed)), seed)
  var removed_at: Duration? = none, log = RequestLog.new(), next_ticket = 0
  var late_requests = 0, late_messages = 0
  while run.advance() is some(news) {
    if news.has(:removable(0)) { removed_at = run.now }
    log.follow(run)
    network = run.cluster.network
    first_new = replace(edit next_ticket, network.next_ticket)
    removal = removed_at else continue
    if run.now < removal + 2h { continue }

    expect run.cluster.customers.waiting.all((number, _) => run.now <= log.made_at[number - 1] + 2s)
    late_requests = log.made_at.count(at => at >= removal + 2h)
    for ticket in first_new..next_ticket {
      message = network.in_flight[ticket].message
      if message is :request(number, _) and log.made_at[number - 1] >= removal + 2h {
        late_messages += 1
      }
    }
  }

  expect late_requests > 0 and late_messages == late_requests
}
