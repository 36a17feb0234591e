// How soon a build with a step due has a machine, and that an outage doesn't take it away (rule 5).
import random
import ../catalog { Build }
import ../scenario
import ../simulation { Simulation }
import ./storms { calm, draw_five_builds, scenario_text }

// A lease runs out, the router reports, the registry assigns, and the machine loads the build. The
// rest is for the messages.
const time_to_staff = 5m + 5m + 5m + 1m + 1m

fn check_staffing(text: Str, seed: Int, from: Duration = calm) {
  var run = Simulation.new(scenario.parse(text), seed)
  var last_served = List.filled(5, from)
  while run.advance() is not none {
    workflows = run.cluster.routers.flat_map(router => router.ledger.workflows.values())
    busy = Set.of(workflows.filter(owned => owned.wakes_at <= run.now).map(owned => owned.home))
    var staffed = List<Build>()  // by each machine that's up
    for machine, worker in run.cluster.workers {
      if run.is_up(:machine(machine)) { staffed.push(worker.build) }
    }

    for build, edit served in last_served {
      is_owed = busy.has(build) and busy.size <= staffed.size
      if not is_owed or staffed.has(build) { served = max(served, run.now) }

      expect run.now <= served + time_to_staff
    }
  }
}

test "a build with a step due soon has a machine, if there are enough to go round" (seed: Int) {
  set_time_limit(120s)
  check_staffing(draw_five_builds(seed), seed)
}

test "a build with a step due soon has a machine, while old messages keep arriving" (seed: Int) {
  set_time_limit(120s)
  check_staffing(draw_five_builds(seed, "repeat 50%, stall 50% for 12h"), seed)
}

test "polls that stalled in a storm don't keep a step from getting a machine afterwards" {
  check_staffing(draw_five_builds(75421193), 75421193)
}

// The step is due at 2d 01:01.
fn after_a_storm(routers: Int, before: Str, after: Str) -> Text {
  """
    routers {routers}
    build v1
    workflow nap: sleep 2d1h
    at 0d start 1 nap
    {before}
    at 1d faults repeat 50%, stall 50% for 12h
    at 2d faults none
    {after}
    end 2d2h
    """
}

test "late answers from a machine that's down don't keep a step from getting another" {
  text = after_a_storm(3, "at 1h deploy v2", "at 2d crash machine 8 for 3d")
  check_staffing(text, 5, from: 48h + 30m)
}

test "late polls from a machine that's down don't keep a step from getting another" {
  text = after_a_storm(1, "", "at 2d crash machine 1 for 3d\nat 2d deploy v2")
  check_staffing(text, 30, from: 48h + 30m)
}

const long_storms: List<Text> = [
  "repeat 50%, stall 50% for 12h",
  "delay 6h",
  "lose 30%, repeat 30%, stall 80% for 8h, crash every 30m for 15m",
]

// Some machines go down for good as a storm ends, on any of the builds. The last crash is by 7h,
// and each old build has steps due in the hours after that.
fn draw_lost_machines(seed: Int) -> Text {
  var rng = random.new(seed)
  machines = rng.between(2, 8)
  var cues: List<(Int, Text)> = [
    (0, "start {rng.between(1, 3)} nap over 5m"),
    (10, "deploy v1"),
    (20, "start {rng.between(1, 3)} nap over 5m"),
    (if rng.chance(0.5) { 30 } else { rng.between(300, 420) }, "deploy v2"),
    (60, "faults {long_storms[rng.below(long_storms.size)]}"),
    (420, "faults none"),
  ]
  for _ in 0..rng.between(1, machines - 1) {
    cues.push((rng.between(360, 420), "crash machine {rng.between(1, machines)} for 1w"))
  }

  lines = [
    "routers {rng.between(1, if rng.chance(0.8) { 3 } else { 30 })}",
    "machines {machines}",
    "build v0",
    "workflow nap: sleep {rng.between(400, 500)}m, work, sleep {rng.below(120)}m",
  ]
  scenario_text(lines, cues, end: "14h")
}

test "half an hour after a storm and the last crash, a build with a step due soon has a machine" (
  seed: Int,
) {
  set_time_limit(120s)
  check_staffing(draw_lost_machines(seed), seed, from: 7h + 30m)
}

// Builds a and b have more steps due than the machines can run in time, and c has none.
fn draw_outages(seed: Int) -> Text {
  var rng = random.new(seed), minute = 40
  machines = rng.between(1, 4)
  var text = """
    routers {rng.between(2, 4)}
    machines {machines}
    build a
    workflow job: work, work, work, work, work, work, work, work, work
    at 0m start 100 job
    at 1m deploy b
    at 10m start 100 job
    at 11m deploy c
    """
  while minute < 180 {
    node = if rng.chance(0.5) { "registry" } else { "machine {rng.between(1, machines)}" }
    text.add("\nat {minute}m crash {node} for {rng.below(30)}m")
    minute += rng.below(30)
  }

  "{text}\nend 4h"
}

test "no outage of the registry or a machine sends one from waiting steps to an idle build" (
  seed: Int,
) {
  set_time_limit(120s)
  var run = Simulation.new(scenario.parse(draw_outages(seed)), seed)
  while run.advance() is not none {
    expect run.now < 40m or run.cluster.workers.all(worker => worker.build != 2)
  }
}
