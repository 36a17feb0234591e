import random
import ./catalog { Declaration }
import ./census { State, Tally }
import ./workflow { Action, Id }

const census_began = 10h

// A registry with builds 0 to 4, these (build, author) declarations, and a census of these entries.
// An old build with none of them is closed after one census, and removable after two.
fn registry_of(entries: [Entry], declared: [(Build, Build)], censuses: Int = 1) -> Registry {
  var registry = Registry.new(2, 0)
  for _ in 1..=4 { registry.deploy() }
  for (build, author) in declared { registry.declare(Declaration { build, author }) }
  for _ in 0..censuses {
    edition = registry.catalog.edition
    registry.receive(:tally(0, edition, Frozen.of(Tally.of(entries, census_began + 1m)), []), 11h)
    registry.receive(:tally(1, edition, Frozen.of(Tally.of([], census_began)), []), 11h)
  }

  registry
}

const family: List<Program> = [
  Program { name: "invoice", actions: [:sleep(100h)] },
  Program { name: "trial", actions: [:sleep(20h), :child(0), :sleep(5h)] },
]

// It was started by build 0, and has moved to build 1 without running a step there.
fn trial(state: State, id: Id = [1]) -> Entry {
  Entry { id, kind: 1, started_by: 0, build: 1, step: 1, state }
}

fn last_hour(state: State, declared: [(Build, Build)], censuses: Int, now: Duration) -> Int? {
  registry = registry_of([trial(state)], declared, censuses)
  last = try Forecast.new(family).last_step(registry, 1, [trial(state)], now)
  Int(last.at / 1h.micros())
}

test last_hour {
  :asleep(20h), [], 1, 11h        => 120
  :due, [], 1, 11h                => 110
  :starting, [], 1, 11h           => none
  :asleep(20h), [], 1, 120h - 1us => 120
  :asleep(20h), [], 1, 120h       => none
  // Only the child can move.
  :asleep(20h), [(4, 1)], 1, 11h  => 25
  // The trial can move, but not once it has run a step on build 1.
  :asleep(20h), [(4, 0)], 1, 11h  => none
  :due, [(4, 0)], 1, 11h          => 110
  :due, [(4, 0), (4, 1)], 1, 11h  => none
  // It could move to a closed build, but not to a removable one or an older one.
  :asleep(20h), [(2, 0)], 1, 11h  => none
  :asleep(20h), [(2, 0)], 2, 11h  => 120
  :asleep(20h), [(0, 1)], 1, 11h  => 120
}

test "only an exact tie goes to the lowest id, whose parts are compared as numbers" {
  var entries = [Id([10]), [2, 10], [2, 9], [2, 9, 1]].map(id => trial(:asleep(20h), id))
  registry = registry_of(entries, [])
  expect Forecast.new(family).last_step(registry, 1, entries, 11h)?.workflow == entries[2]
  entries.push(trial(:asleep(20h + 1us), [11]))
  expect Forecast.new(family).last_step(registry, 1, entries, 11h)?.workflow == entries[4]
}

// A slow model, which follows every step of every descendant.
data Model {
  programs: List<Program>,
  declared: List<(Build, Build)>,
  removable: Set<Build>,
  build: Build,
}

fn Model.could_move(self, authors: [Build]) -> Bool {
  [Build(0), 1, 2, 3, 4].any(other => {
    other > @build
      and not @removable.has(other)
      and authors.all(author => @declared.has((other, author)))
  })
}

// The time of each step that's run on the build, from one that's due at `from`.
fn Model.steps(self, kind: Size, first: Size, authors: [Build], from: Duration) -> List<Duration> {
  var now = from, times: List<Duration> = [from]
  for action in @programs[kind].actions[first..] {
    if action is :child(child) { times += @steps(child, 0, [@build], now) }
    if @could_move(authors + [@build]) { break }
    if action is :sleep(length) { now += length }
    times.push(now)
  }

  times
}

fn Model.date(self, entry: Entry) -> Duration? {
  authors = entry.continued_by + [entry.started_by]
  if entry.state is :due {
    return @steps(entry.kind, entry.step, authors, census_began).max()
  }

  :asleep(until) = entry.state else return none
  if @could_move(authors) { none } else { @steps(entry.kind, entry.step, authors, until).max() }
}

fn draw_action(edit rng: random.Rng, kind: Int) -> Action {
  if kind > 0 and rng.chance(0.4) { return :child(rng.below(kind)) }
  if rng.chance(0.2) { :work } else { :sleep(rng.below(4) * 1h) }
}

// A workflow on build 2.
fn draw_entry(edit rng: random.Rng, programs: [Program], number: Size) -> Entry {
  kind = rng.below(programs.size)
  started_by = rng.below(3)
  states: List<State> = [:starting, :due, :asleep(11h), :asleep(12h)]
  Entry {
    id: [rng.below(3), number],
    kind,
    started_by,
    continued_by: [Build(1), 2].filter(build => build > started_by and rng.chance(0.4)),
    build: 2,
    step: rng.below(programs[kind].actions.size + 1),
    state: states[rng.below(4)],
  }
}

test "the last step is the one that following every descendant finds" (seed: Int) {
  var rng = random.new(seed), declared = List<(Build, Build)>()
  programs = List.filled_by(4, kind => {
    Program {
      name: "k{kind}",
      actions: List.filled_by(rng.below(5), _ => draw_action(edit rng, kind)),
    }
  })

  entries = List.filled_by(rng.below(5), number => draw_entry(edit rng, programs, number))
  for _ in 0..rng.below(12) { declared.push((rng.between(1, 4), rng.below(3))) }
  registry = registry_of(entries, declared, rng.between(1, 2))
  now = rng.between(11, 14) * 1h

  model = Model { programs, declared, removable: registry.catalog.removable, build: 2 }
  last = Forecast.new(programs).last_step(registry, 2, entries, now)
  if entries.filter_map(entry => model.date(entry)).max() is some(latest) and latest > now {
    expect last?.at == i128(latest.micros())
    expect last?.workflow
      == entries.filter(entry => model.date(entry) == latest).min_by(entry => entry.id[..])
  } else {
    expect last is none
  }
}
