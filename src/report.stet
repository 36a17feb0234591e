// The text that the command prints: the lines of the timeline, the reports and the closing totals.
import unicode
import ./advice { Line }
import ./catalog { Build }
import ./census { Census, Entry }
import ./forecast { Forecast, LastStep }
import ./message { Node }
import ./registry { Registry }
import ./scenario { Change, Scenario }
import ./simulation { News, Simulation, Traffic }

// As in `3d 04:05`
fn clock(time: Duration) -> Text { clock_of_minutes(time / 1m) }

fn clock_of_minutes(minutes: Int) -> Text {
  "{minutes / 1440}d {(minutes / 60 % 24).zero_pad(2)}:{(minutes % 60).zero_pad(2)}"
}

fn node_name(node: Node) -> Text {
  match node {
    :customers => "the customers"
    :registry => "the registry"
    :router(number) => "router {number + 1}"
    :machine(number) => "machine {number + 1}"
  }
}

fn names(story: Scenario, builds: [Build]) -> Text {
  builds.map(build => story.builds[build]).join(", ")
}

// Whether news is worth printing without --verbose.
pub fn is_headline(news: News) -> Bool {
  match news {
    :changed(_) | :removable(_) | :refused(_) => true
    :crashed(_, is_scripted) | :restarted(_, is_scripted) => is_scripted
    :moved(_, _, _) | :closed(_) => false
  }
}

pub fn timeline_line(story: Scenario, news: News, now: Duration) -> Text {
  what = match news {
    :changed(change) => describe_change(story, change)
    :crashed(node, _) => "{node_name(node)} crashes"
    :restarted(node, _) => "{node_name(node)} is back"
    :moved(machine, from, to) => {
      "{node_name(:machine(machine))} moves from {story.builds[from]} to {story.builds[to]}"
    }
    :closed(build) => "{story.builds[build]} looks unused, and is closed to other builds' workflows"
    :removable(build) => "{story.builds[build]} is removable"
    :refused(build) => "requests for {story.builds[build]} are refused"
  }

  "{clock(now).pad_start(9)}  {what}\n"
}

fn describe_change(story: Scenario, change: Change) -> Text {
  build = story.builds[change.build]
  authors = names(story, change.continues)
  if not change.is_deploy { return "{build} is declared to continue {authors}" }
  if authors.is_empty() {
    "{build} is deployed"
  } else {
    "{build} is deployed, and continues {authors}"
  }
}

// `checking` means that nothing is counted under it, but no census has yet shown it safe to remove.
type Status = current | needed | checking | removable

fn status(registry: Registry, build: Build, counted: [Entry]) -> Status {
  claim (result is :removable) == registry.catalog.removable.has(build)

  if registry.catalog.removable.has(build) { return :removable }
  if build == registry.catalog.current { return :current }
  if counted.is_empty() { :checking } else { :needed }
}

// Where a build stands, and the workflows that the last census counted under it.
data Standing { build: Build, status: Status, counted: List<Entry> }

// One for each build, in the order that they were deployed.
fn standings_of(registry: Registry) -> List<Standing> {
  var groups = registry.census.by_build()
  groups.grow_to(registry.catalog.current + 1, [])  // for builds deployed since the census

  var standings = List<Standing>()
  for build, counted in take groups {
    standings.push(Standing { build, status: status(registry, build, counted), counted })
  }

  standings
}

// What the registry knows of each build, naming up to `listed` workflows for each that's needed.
pub fn full_report(story: Scenario, run: Simulation, listed: Size, has_plan: Bool = false) -> Text {
  registry = run.cluster.registry
  standings = standings_of(registry)

  var text = "\n"
  text.add(heading(registry.census, standings, run.now))
  text.add(census_delay(run))
  text.add(build_table(story, run, standings))
  text.add(removable_line(story, standings))
  for standing in standings {
    if standing.status is :needed and listed > 0 { text.add(keepers(story, standing, listed)) }
  }

  if has_plan { text.add(plan(story, registry, standings, run.now)) }
  text.add("\n")
  text
}

fn heading(census: Census, standings: [Standing], now: Duration) -> Text {
  total = standings.sum(standing => standing.counted.size)
  "Report at {clock(now)}. {describe_census(census, total)}\n"
}

fn describe_census(census: Census, total: Int) -> Text {
  (first, last) = census.period() else return "No census has ended yet."
  dates = if first / 1m == last / 1m { clock(first) } else { "{clock(first)} to {clock(last)}" }
  "The census of {dates} found {total.with_noun("workflow", "workflows")}."
}

// Names the nodes that are holding up the next census, if any are.
fn census_delay(run: Simulation) -> Text {
  awaited: List<Node> = if run.is_up(:registry) {
    run.cluster.registry.awaited()
  } else {
    [:registry]
  }

  if awaited.is_empty() { return "" }
  "The next census is waiting for {awaited.map(node_name).join(", ")}.\n"
}

// A row for each build that isn't removable.
fn build_table(story: Scenario, run: Simulation, standings: [Standing]) -> Text {
  var rows: List<List<Text>> = [["build", "status", "machines", "asleep", "due", "starting"]]
  for standing in standings {
    if standing.status is :removable { continue }
    rows.push([
      story.builds[standing.build],
      standing.status.name,
      "{machines_on(run, standing.build)}",
      "{standing.counted.count(entry => entry.state is :asleep(_))}",
      "{standing.counted.count(entry => entry.state is :due)}",
      "{standing.counted.count(entry => entry.state is :starting)}",
    ])
  }

  unicode.format_table(rows, [:left, :left, :right, :right, :right, :right])
}

fn machines_on(run: Simulation, build: Build) -> Int {
  var count = 0
  for number, worker in run.cluster.workers {
    if worker.build == build and run.is_up(:machine(number)) { count += 1 }
  }

  count
}

fn removable_line(story: Scenario, standings: [Standing]) -> Text {
  removable =
    standings.filter(standing => standing.status is :removable).map(standing => standing.build)
  if removable.is_empty() { "Removable: none\n" } else { "Removable: {names(story, removable)}\n" }
}

// The workflows that keep an old build alive, beginning with the last to wake.
fn keepers(story: Scenario, standing: Standing, listed: Size) -> Text {
  Standing { build, counted, .. } = standing
  ranked = counted.sorted_by(entry => {
    (if entry.state is :asleep(until) { -until } else { 0s }, entry.id[..])
  })

  var text = "{story.builds[build]} is kept by {counted.size.with_noun("workflow", "workflows")}:\n"
  for entry in ranked.first_items(listed) { text.add("  {describe_workflow(story, entry)}\n") }
  if counted.size > listed {
    text.add("  and {(counted.size - listed).with_commas()} more\n")
  }

  text
}

fn workflow_name(story: Scenario, entry: Entry) -> Text {
  id = entry.id.map(part => "{part}").join(".")
  "{story.programs[entry.kind].name} {id}"
}

fn describe_workflow(story: Scenario, entry: Entry) -> Text {
  state = match entry.state {
    :starting => "has an unacknowledged start"
    :due => "has a step due"
    :asleep(until) => "sleeps until {clock(until)}"
  }

  "{workflow_name(story, entry)}, started by {story.builds[entry.started_by]}, {state}"
}

// How long each needed build has to stay, and the declarations that would free it.
fn plan(story: Scenario, registry: Registry, standings: [Standing], now: Duration) -> Text {
  outlook = Forecast.new(story.programs)
  current = registry.catalog.current
  var text = "", all_lines = List<Line>()
  for standing in standings {
    Standing { build, status: :needed, counted } = standing else continue
    last = outlook.last_step(registry, build, counted, now)
    text.add("{story.builds[build]} is needed {describe_date(story, last)}\n")
    for line in advice.lines(counted, registry.catalog, now) {
      count = line.workflows.with_noun("workflow", "workflows")
      text.add("  {count}: {describe_declaration(story, current, line.builds)}\n")
      all_lines.push(line)
    }
  }

  if text.is_empty() { return "Plan: none\n" }
  for_all = describe_declaration(story, current, advice.joined(all_lines))
  "Plan:\n{text}For all of them: {for_all}\n"
}

fn describe_date(story: Scenario, last: LastStep?) -> Text {
  LastStep { at, workflow } = last else return "for now"
  "until at least {clock_of_minutes(Int(at / 1m.micros()))}, by {workflow_name(story, workflow)}"
}

fn describe_declaration(story: Scenario, build: Build, authors: [Build]) -> Text {
  if authors.is_empty() { return "already declared" }
  "declare {story.builds[build]} continues {names(story, authors)}"
}

// What really happened, which no one node knows.
pub fn totals(run: Simulation) -> Text {
  requests = run.cluster.customers
  Traffic { sent, lost, repeated, crashes } = run.traffic
  live = run.cluster.routers.sum(router => router.ledger.workflows.size)
  rows = [
    ("requests made", requests.requested),
    ("requests unanswered", requests.waiting.size),
    ("requests refused", requests.refused.size),
    ("workflows starting", run.cluster.starting().size),
    ("workflows finished", run.cluster.finished()),
    ("workflows live", live),
    ("messages sent", sent),
    ("messages lost", lost),
    ("messages repeated", repeated),
    ("crashes", crashes),
  ]

  unicode.format_table(rows.map(((label, count)) => [label, count.with_commas()]), [:left, :right])
}
