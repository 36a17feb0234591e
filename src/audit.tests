// Checks the rules in NOTES.md from outside, by looking at a cluster after each thing that happens.
// It keeps its own history of each workflow, its own tallies and its own list of declarations, and
// doesn't ask the catalog what's allowed.
import ./catalog { Build, Declaration }
import ./census { Entry, State }
import ./cluster { Cluster }
import ./ledger { Ledger }
import ./simulation { News, Simulation }
import ./workflow { Id, Kind, Program, Request }

data History {
  kind: Kind,
  started_by: Build,
  ran_on: List<Build> = [],  // the build that each step was run on
  recorded: Int = 0,         // how many of those steps its owner has recorded
  wakes_at: Duration = 0s,   // when the next one is due, going by its program
  is_owned: Bool = false,
  is_finished: Bool = false,
}

fn History.authors_before(self, step: Int) -> List<Build> { @ran_on[..step] + [@started_by] }

// Notes that its owner has recorded the next step, which mustn't have been early.
fn History.record_step(edit self, programs: [Program], now: Duration) {
  expect @recorded < @ran_on.size and @wakes_at <= now
  action = programs[@kind].actions.get(@recorded)
  @wakes_at = if action is some(:sleep(length)) { now + length } else { now }
  @is_finished = action is none
  @recorded += 1
}

// What a router held when it reached an edition.
data Snapshot { edition: Int, entries: List<Entry> }

pub type Audit {
  declared: List<(Build, Build)> = [],
  histories: Map<Id, History> = Map(),
  snapshots: Map<Size, Snapshot> = Map(),  // by router
  edition: Int = 0,
  census_edition: Int = 0,
  // The workflows that have existed at all times, and at any time, since the edition was published.
  throughout: Set<Id> = Set(),
  at_some_time: Set<Id> = Set(),
}

pub fn Audit.new() -> Audit { Audit {} }

pub fn Audit.declare(edit self, build: Build, author: Build) { @declared.push((build, author)) }

fn Audit.is_able(self, build: Build, history: History, step: Int) -> Bool {
  history.authors_before(step).all(author => author == build or @declared.has((build, author)))
}

pub fn Audit.look_at(edit self, cluster: Cluster, now: Duration) {
  @take_snapshots(cluster, now)
  present = @follow_workflows(cluster, now)
  @check_running_steps(cluster, now)
  @check_removable(cluster)
  @check_refusals(cluster)
  for router in cluster.routers { @check_sleepers(router.ledger, now) }
  @check_census(cluster, present)
}

// Looks at a simulation after one of its events.
pub fn Audit.follow(edit self, run: Simulation, news: [News]) {
  for item in news {
    :changed(change) = item else continue
    for author in change.continues { @declare(change.build, author) }
  }

  @look_at(run.cluster, run.now)
}

// Rule 4. Returns the workflows that are live or have an unacknowledged start.
fn Audit.follow_workflows(edit self, cluster: Cluster, now: Duration) -> Set<Id> {
  var live = Set<Id>(), starting = Set<Id>()
  for router in cluster.routers {
    for id, start in router.ledger.starts {
      expect starting.add(id)
      _ = @histories.get_or_insert(id, History { kind: start.kind, started_by: start.build })
    }
  }

  for router in cluster.routers {
    for id, owned in router.ledger.workflows {
      edit history = @histories[id]
      expect live.add(id) and not history.is_finished
      if not history.is_owned { history.wakes_at = now }
      history.is_owned = true
      if owned.step != history.recorded { history.record_step(cluster.programs, now) }
      expect owned.started_by == history.started_by and owned.kind == history.kind
      expect owned.step == history.recorded and owned.wakes_at == history.wakes_at
    }
  }

  for id, edit history in @histories {
    expect history.is_owned or starting.has(id)
    is_gone = history.is_owned and not live.has(id)
    if is_gone and not history.is_finished { history.record_step(cluster.programs, now) }
    expect history.is_finished == is_gone
  }

  live.union(starting)
}

// Rule 1, and that a step waits for the one before it, and for any sleep to be over.
fn Audit.check_running_steps(edit self, cluster: Cluster, now: Duration) {
  for worker in cluster.workers {
    job = worker.job else continue
    step = job.task.step
    expect @is_able(worker.build, @histories[job.task.id], step)

    // A step that runs again does so on the same build, so it's clear whose work was recorded.
    edit history = @histories[job.task.id]
    if step == history.ran_on.size { history.ran_on.push(worker.build) }
    expect history.ran_on[step] == worker.build
    expect step < history.recorded or (step == history.recorded and history.wakes_at <= now)
  }
}

// Rule 2: the workflows could all carry on if every removable build were deleted now.
fn Audit.check_removable(self, cluster: Cluster) {
  removable = cluster.registry.catalog.removable
  for router in cluster.routers {
    expect not removable.has(router.ledger.catalog.current)
    for _, start in router.ledger.starts { expect not removable.has(start.build) }
    for id, owned in router.ledger.workflows {
      expect not removable.has(owned.home) and @is_able(owned.home, @histories[id], owned.step)
    }
  }
}

// Rule 13
fn Audit.check_refusals(self, cluster: Cluster) {
  expect cluster.registry.catalog.removable.has_all(cluster.customers.refused_builds)
  expect not cluster.customers.refused.any(number => @histories.has([number]))
}

// A sleeping workflow is on the newest open build that its router knows can continue it.
fn Audit.check_sleepers(self, ledger: Ledger, now: Duration) {
  for id, owned in ledger.workflows {
    history = @histories[id]
    if history.wakes_at <= now { continue }
    for build in owned.home + 1..=ledger.catalog.current {
      expect ledger.catalog.closed.has(build)
        or history.authors_before(history.recorded).any(author => {
          not ledger.catalog.declared.has(Declaration { build, author })
        })
    }
  }
}

fn Audit.take_snapshots(edit self, cluster: Cluster, now: Duration) {
  for number, router in cluster.routers {
    edition = router.ledger.catalog.edition
    if edition == (@snapshots.get(number)?.edition else 0) { continue }
    @snapshots[number] = Snapshot { edition, entries: @entries_of(router.ledger, now) }
  }
}

// This leaves out a workflow that has only just arrived, since its start brought the edition.
fn Audit.entries_of(self, ledger: Ledger, now: Duration) -> List<Entry> {
  var entries = List<Entry>()
  for id, history in @histories {
    History { kind, started_by, wakes_at, .. } = history
    starting = Entry { id, kind, started_by, build: started_by, state: :starting }
    if ledger.starts.has(id) { entries.push(starting) }
    if history.is_owned and ledger.workflows.get(id) is some(owned) {
      state: State = if now < wakes_at { :asleep(wakes_at) } else { :due }
      step = history.recorded
      continued_by = Set.of(history.ran_on[..step]).keys().filter(build => build != started_by)
      entries.push(Entry { ..starting, continued_by, build: owned.home, step, state })
    }
  }

  entries
}

// Each workflow as its owner had it, or else as a start.
fn Audit.expected_census(self, edition: Int) -> List<Entry> {
  expect @snapshots.all((_, snapshot) => snapshot.edition == edition)
  held = @snapshots.values().flat_map(snapshot => snapshot.entries)
  held.filter(entry => {
    entry.state is not :starting or held.count(other => other.id == entry.id) == 1
  })
}

// Rule 3
fn Audit.check_census(edit self, cluster: Cluster, present: Set<Id>) {
  @throughout.retain_all(present)
  @at_some_time.add_all(present)

  census = cluster.registry.census
  if census.edition != @census_edition {
    @census_edition = census.edition
    groups = census.by_build()
    expect cluster.registry.catalog.removable.all(build => groups[build].is_empty())
    ids = groups.flat_map(group => group.map(entry => entry.id))
    counted = Set.of(ids)
    expect counted.size == ids.size
    expect counted.has_all(@throughout) and @at_some_time.has_all(counted)

    expected = @expected_census(census.edition)
    expect expected.size == ids.size and expected.all(entry => groups[entry.build].has(entry))
  }

  if cluster.registry.catalog.edition != @edition {
    @edition = cluster.registry.catalog.edition
    @throughout = present
    @at_some_time = present
  }
}

// Rule 8: the rows for workflows are just these, and each workflow is in the one that fits it.
pub fn Audit.check_totals(self, totals: Str) {
  rows = totals.lines().filter_map(line => line.strip_prefix("workflows "))
  expect rows.map(row => row.words().list().join(" ")) == [
    "starting {@histories.count((_, history) => not history.is_owned)}",
    "finished {@histories.count((_, history) => history.is_finished)}",
    "live {@histories.count((_, history) => history.is_owned and not history.is_finished)}",
  ]
}

// Rules 4, 6, 12 and 13, once the cluster has had time to finish these requests. One may be left
// unanswered only if it names a build that was never deployed.
pub fn Audit.check_all_done(self, cluster: Cluster, requests: [Request]) {
  var expected = Map<Id, Int>()
  for at, request in requests {
    id: Id = [at + 1]
    if cluster.customers.waiting.has(at + 1) {
      expect request.build is some(named) and named > cluster.registry.catalog.current
      continue
    }

    if cluster.customers.refused.has(at + 1) {
      expect request.build is some(named) and cluster.customers.refused_builds.has(named)
      continue
    }

    if request.build is some(named) {
      expect @histories[id].started_by == named and @histories[id].ran_on[0] == named
    }

    add_family(edit expected, cluster.programs, id, request.kind)
  }

  expect @histories.size == expected.size and cluster.finished() == expected.size
  for id, steps in expected {
    expect @histories[id].is_finished and @histories[id].ran_on.size == steps
  }

  expect cluster.registry.catalog.removable.size == cluster.registry.catalog.current
}

// Notes how many steps a workflow and each of its descendants should take.
fn add_family(edit steps: Map<Id, Int>, programs: [Program], id: Id, kind: Kind) {
  steps[id] = programs[kind].actions.size + 1
  for at, action in programs[kind].actions {
    if action is :child(child) { add_family(edit steps, programs, id + [at + 1], child) }
  }
}
