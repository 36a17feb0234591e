// A count of every workflow, put together from a tally that each router takes as it adopts an
// edition of the catalog.
import ./catalog { Build }
import ./workflow { Id, Kind }

pub type State =
  | starting  // Its start is unacknowledged.
  | due
  | asleep(until: Duration)

pub data Entry {
  id: Id,
  kind: Kind,
  started_by: Build,
  // The other builds that have run its steps. Most have none, which keeps a tally cheap to take.
  continued_by: List<Build> = [],
  build: Build,
  step: Size = 0,  // the next to run
  state: State,
}

// The builds that another has to continue, to take the workflow as it is.
pub fn Entry.authors(self) -> List<Build> { [@started_by] + @continued_by }

// What one router held when it adopted an edition.
pub type Tally {
  pub readonly entries: List<Entry>,
  pub readonly builds: Set<Build>,
  pub readonly taken_at: Duration,
}
  claim every entry in @entries { @builds.has(entry.build) }

pub fn Tally.of(take entries: List<Entry>, taken_at: Duration) -> Tally {
  claim result.entries == old entries and result.taken_at == taken_at

  var builds = Set<Build>()
  for entry in entries { builds.add(entry.build) }
  Tally { entries, builds, taken_at }
}

pub spec fn Tally.lists(self, id: Id) -> Bool {
  any entry in @entries { entry.id == id }
}

// Every router's tally for one edition.
pub data Census { edition: Int, ended_at: Duration, current: Build, tallies: List<Frozen<Tally>> }

// When its first and last tallies were taken, which an outage can put days apart. It's none for the
// empty census that a registry begins with.
pub fn Census.period(self) -> (Duration, Duration)? {
  times = @tallies.map(tally => tally.taken_at)
  (try times.min(), try times.max())
}

// Whether any router held a workflow or a start on `build`.
pub fn Census.mentions(self, build: Build) -> Bool {
  @tallies.any(tally => tally.builds.has(build))
}

pub spec fn Census.lists(self, id: Id) -> Bool {
  any tally in @tallies { tally.lists(id) }
}

// Each workflow, once. One whose acknowledgment is still on its way is in two tallies, and its
// owner's entry is the one that counts.
pub fn Census.workflows(self) -> Map<Id, Entry> {
  claim every tally in @tallies {
    every entry in tally.entries { result.has(entry.id) }
  }

  claim every id, entry in result {
    entry.id == id and any tally in @tallies { tally.entries.has(entry) }
  }

  claim every tally in @tallies {
    every entry in tally.entries {
      entry.state is :starting
        or (result.get(entry.id) is some(kept) and kept.state is not :starting)
    }
  }

  var found = Map<Id, Entry>()
  for tally in @tallies {
    for entry in tally.entries {
      if entry.state is not :starting or not found.has(entry.id) { found[entry.id] = entry }
    }
  }

  found
}

// The workflows that are counted under each build, from the first build to the current one.
pub fn Census.by_build(self) -> List<List<Entry>> {
  // Rule 3: each workflow is under its own build and no other, and none is counted twice.
  claim result.size == @current + 1
  claim result.sum(group => group.size) == @workflows().size
  claim every build, group in result {
    group == @workflows().values().filter(entry => entry.build == build)
  }

  var groups = List.filled(@current + 1, List<Entry>())
  for entry in @workflows().values() { groups[entry.build].push(entry) }
  groups
}
