// Plays scenarios drawn from a seed, and checks each plan against what really happens afterwards.
import random
import ./advice
import ./catalog { Build }
import ./census { Entry }
import ./report { read_clock }
import ./runs { Played, has_work, play }
import ./scenario { Scenario }
import ./simulation { Simulation }

const storm = "delay 2m, lose 15%, repeat 15%, stall 5% for 3h, crash every 1h for 40m"

// Five builds that each continue some of those before, and families that outlast the last deploy.
// Its last line is at 6h or before, and it has no `end`.
fn draw_history(edit rng: random.Rng, faults: Str) -> Text {
  var text = """
    routers {rng.between(1, 3)}
    machines {rng.between(1, 4)}
    build v0
    workflow receipt: sleep {rng.below(600)}m
    workflow invoice: child receipt, sleep {rng.below(90)}m, child receipt
    workflow trial: sleep 1h, sleep {rng.below(480)}m, child invoice, sleep {rng.below(300)}m
    at 0m faults {faults}
    """
  for build in 1..=4 {
    at = build * 90
    text.add("\nat {at - 80}m start 2 trial over {rng.below(160)}m\nat {at}m deploy v{build}")
    for author in 0..build {
      // Nothing continues v3, so that some build is needed.
      if author < 3 and rng.chance(0.5) {
        text.add("\nat {at}m declare v{build} continues v{author}")
      }
    }

    if rng.chance(0.3) {
      text.add("\nat {at}m start 2 invoice on v{rng.below(build)} over {rng.below(300)}m")
    }
  }

  text
}

// The dates in the plan that a report would print now.
fn printed_dates(story: Scenario, run: Simulation) -> List<(Build, Duration)> {
  report.full_report(story, run, 0, has_plan: true).lines().filter_map(line => {
    (name, rest) = line.cut_text(" is needed until at least ")
    date = read_clock((try rest).cut(',').0)
    (story.builds.find_where(known => known == name) else panic("it names a build"), date)
  })
}

// Rule 9. Removal lags by up to an hour, which would hide a date that's a little too late. So this
// also checks that the build really has work until then.
test "a build has work, and isn't removable, until each date that a plan gave it" (seed: Int) {
  set_time_limit(120s)
  var rng = random.new(seed)
  faults = if rng.chance(0.7) { storm } else { "none" }
  story = scenario.parse("{draw_history(edit rng, faults)}\nend 30h")
  var run = Simulation.new(story, seed), promised = Set<(Build, Duration)>(), planned_for = (0, 0)
  while run.advance() is some(news) {
    if news.any(item => item is :changed(_)) { promised.clear() }
    registry = run.cluster.registry
    editions = (registry.catalog.edition, registry.census.edition)
    if editions != planned_for { promised.extend(printed_dates(story, run)) }
    planned_for = editions
    for (build, date) in promised {
      if run.now < date {
        expect has_work(run.cluster, build) and not registry.catalog.removable.has(build)
      }
    }
  }
}

// Plays a scenario, in which none of these workflows may sleep on its counted build from `from` on.
fn check_never_asleep(text: Str, seed: Int, counted: [Entry], from: Duration) {
  var run = Simulation.new(scenario.parse(text), seed)
  while run.advance() is not none {
    if run.now < from { continue }
    for router in run.cluster.routers {
      for entry in counted {
        owned = router.ledger.workflows.get(entry.id) else continue
        expect owned.home != entry.build or owned.wakes_at <= run.now
      }
    }
  }
}

// Rule 10. The same seed replays the history for each line, with just that line's declaration.
test "each workflow is in one line, whose declaration soon ends its sleeps on that build" (
  seed: Int,
) {
  set_time_limit(120s)
  var rng = random.new(seed)
  history = draw_history(edit rng, "none")
  minute = rng.between(360, 540)
  Played { story, run, .. } = play("{history}\nend {minute}m", seed)
  printed = report.full_report(story, run, 0, has_plan: true)
  latest = run.cluster.registry.catalog
  for counted in run.cluster.registry.census.by_build().first_items(latest.current) {
    lines = advice.lines(counted, latest, run.now)
    expect lines.sum(line => line.workflows) == counted.size
    for line in lines {
      members =
        counted.filter(entry => advice.lines([entry], latest, run.now)[0].builds == line.builds)
      authors = line.builds.map(build => "v{build}").join(", ")
      command = if authors.is_empty() {
        "already declared"
      } else {
        "declare v4 continues {authors}"
      }

      expect printed.contains("\n  {members.size.with_noun("workflow")}: {command}\n")

      cue = if authors.is_empty() { "" } else { "at {minute}m {command}" }
      check_never_asleep("{history}\n{cue}\nend {minute + 360}m", seed, members, run.now + 10m)
    }
  }
}

// Deploys that come in quick succession while steps are due or soon will be, so that the census is
// soon out of date. Some builds only inherit workflows. Its last line is at 40m or before.
fn draw_rush(edit rng: random.Rng, newest: Int) -> Text {
  var second = 20 * 60
  var text = """
    routers {rng.between(1, 3)}
    machines {rng.between(2, 6)}
    build v0
    workflow order: sleep {rng.below(90)}m, work, work, sleep 3w
    workflow quick: work, sleep 3w
    at 0m start 1 quick
    at 0m start {rng.below(4)} order
    """
  longest_gap = if rng.chance(0.7) { 10 } else { 300 }
  for build in 1..=newest {
    if build == 1 or rng.chance(0.3) { text.add("\nat {second}s start {rng.below(20)} quick") }
    second += rng.below(longest_gap)
    text.add("\nat {second}s deploy v{build}")
    for author in 0..build {
      if rng.chance(0.4) {
        text.add("\nat {second}s declare v{build} continues v{author}")
      }
    }
  }

  text
}

// Rule 10, for the workflows that could run first
test "once `For all of them` is declared, no counted workflow sleeps on any old build" (seed: Int) {
  set_time_limit(120s)
  var rng = random.new(seed)
  newest = rng.between(2, 4)
  history = draw_rush(edit rng, newest)
  minute = rng.between(50, 100)
  Played { story, run: planned, .. } = play("{history}\nend {minute}m", seed)
  printed = report.full_report(story, planned, 0, has_plan: true)
  command = (printed.cut_text("For all of them: ").1 else "already declared").trim()
  cue = if command == "already declared" { "" } else { "at {minute}m {command}" }
  counted = planned.cluster.registry.census.workflows()
  var run = Simulation.new(scenario.parse("{history}\n{cue}\nend {minute + 240}m"), seed)
  while run.advance() is not none {
    if run.now < planned.now + 10m { continue }
    for router in run.cluster.routers {
      for id, owned in router.ledger.workflows {
        expect owned.home == newest or owned.wakes_at <= run.now or not counted.has(id)
      }
    }
  }
}
