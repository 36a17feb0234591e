// Plays scenarios drawn from a seed, and compares the text that's printed with what really
// happened.
import random
import ./audit { Audit }
import ./runs { Played, play }
import ./scenario
import ./workflow { Id }

// Long outages, while short workflows come and go.
const outages = """
  routers 3
  machines 2
  build a
  workflow nap: sleep 40m
  at 0h faults delay 1m, lose 10%, stall 5% for 1h, crash every 1h for 90m
  at 0h start 30 nap over 10h
  at 2h deploy b
  at 5h deploy c continues b
  end 12h
  """

// Reads a time such as `3d 04:05`.
pub fn read_clock(text: Str) -> Duration {
  [days, hours, minutes] = text.replace("d ", ":").split(':').filter_map(part => part.to_int())
    else panic("days, hours and minutes")
  days * 24h + hours * 1h + minutes * 1m
}

// The start of the first minute that a report gives for its census, and the end of the last.
fn census_period(text: Str) -> (Duration, Duration)? {
  dates = (try text.cut_text("The census of ").1).cut_text(" found ").0
  (first, last) = dates.cut_text(" to ")
  (read_clock(first), read_clock(last else first) + 1m)
}

// When a workflow was first and last seen on a router, live or as a start.
data Life { from: Duration, to: Duration }

test "what a census found was true at the time that the report gives for it" (seed: Int) {
  set_time_limit(120s)
  story = scenario.parse(outages)
  var run = Simulation.new(story, seed), lives = Map<Id, Life>(), edition = 0
  expect census_period(full_report(story, run, 0)) is none
  while run.advance() is not none {
    held = run.cluster.routers.flat_map(
      router => router.ledger.workflows.keys() + router.ledger.starts.keys()
    )
    for id in held {
      lives.get_or_insert(id, Life { from: run.now, to: run.now }).to = run.now
    }

    census = run.cluster.registry.census
    if census.edition == edition { continue }
    edition = census.edition
    (from, to) = census_period(full_report(story, run, 0)) else panic("a census has ended")
    counted = census.workflows()
    for id in held { expect counted.has(id) or lives[id].from >= from }
    for id, entry in counted {
      expect lives[id].from < to and lives[id].to >= from
      if entry.state is :asleep(until) { expect until > from }
    }
  }
}

// Acknowledgments are often lost or late, so that a start can even outlast its workflow.
const handovers = """
  routers 3
  machines 3
  build a
  workflow ping
  workflow relay: child ping, sleep 20m, child ping
  at 0h faults delay 1m, lose 30%, repeat 20%, stall 10% for 1h, crash every 20m for 30m
  at 0h start 12 relay over 3h
  at 1h deploy b
  at 2h deploy c continues a, b
  end 5h
  """

test "whenever a run ends, its totals have each workflow in exactly one row" (seed: Int) {
  set_time_limit(120s)
  var run = Simulation.new(scenario.parse(handovers), seed), audit = Audit.new()
  while run.advance() is some(news) {
    audit.follow(run, news)
    audit.check_totals(totals(run))
  }
}

test "the headlines show a node as down from each scripted crash until it's really back" (
  seed: Int,
) {
  var rng = random.new(seed)
  cues = List.filled_by(6, hour => "at {hour}h crash router 1 for {rng.below(90)}m\n").join("")
  story = scenario.parse(
    "routers 1\nmachines 0\nbuild a\nat 0h faults crash every 30m for 30m\n{cues}end 8h"
  )
  var run = Simulation.new(story, seed), is_shown_down = false
  while run.advance() is some(news) {
    for item in news.filter(is_headline) {
      line = timeline_line(story, item, run.now)
      if not line.contains("router 1") { continue }
      expect line.ends_with(if is_shown_down { "is back\n" } else { "crashes\n" })
      is_shown_down = not is_shown_down
    }

    is_scripted =
      story.cues.any(cue => cue.command is :crash(_, length) and cue.at < run.now < cue.at + length)
    expect is_shown_down or not is_scripted
    expect not (is_shown_down and run.is_up(:router(0)))
  }
}

test "hours into an outage, a report names just the node that holds up the census" {
  (node, name) =
    each(("registry", "the registry"), ("router 1", "router 1"), ("router 3", "router 3"))
  text = "build a\nat 1h deploy b\nat {each(60..80)}m crash {node} for 1d\nend 5h"
  Played { story, run, .. } = play(text, 1)
  expect full_report(story, run, 0).contains("\nThe next census is waiting for {name}.\n")
}
