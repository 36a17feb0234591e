// The declarations that would let the current build take over an old build's workflows.
import ./catalog { Build, Catalog, Declaration }
import ./census { Entry }

// A workflow that wakes this soon could run a step before its router hears of a declaration.
const notice = 1h

// How many workflows need the current build to be declared to continue just these builds.
pub data Line { builds: List<Build>, workflows: Int }

// All that a workflow's line depends on.
data Prospect { build: Build, authors: List<Build>, could_run_first: Bool }

fn Prospect.of(entry: Entry, now: Duration) -> Prospect {
  could_run_first = match entry.state {
    :starting | :due => true
    :asleep(until) => until <= now + notice
  }

  Prospect { build: entry.build, authors: entry.authors(), could_run_first }
}

// The builds that the current one has yet to be declared to continue, in deploy order.
fn Prospect.undeclared(self, catalog: Catalog) -> List<Build> {
  var authors = copy @authors
  if @could_run_first {
    authors.push(@build)
    if catalog.newest_heir(@build, authors) is some(heir) { authors.push(heir) }
  }

  in_deploy_order(authors.filter(author => not catalog.can_continue(catalog.current, [author])))
}

// Whether a workflow could move to `build`, once it has run a step where it's counted.
spec fn could_move_to(build: Build, entry: Entry, catalog: Catalog) -> Bool {
  entry.build < build <= catalog.current
    and not catalog.removable.has(build)
    and catalog.can_continue(build, [entry.started_by, entry.build])
    and catalog.can_continue(build, entry.continued_by)
}

// Whether `build` started a workflow or had run one of its steps. Or else the workflow could run a
// step within the hour, and `build` would run it or is the newest that it could move to afterwards.
spec fn is_or_may_be_author(build: Build, entry: Entry, catalog: Catalog, now: Duration) -> Bool {
  if build == entry.started_by or entry.continued_by.has(build) { return true }
  if entry.state is :asleep(until) and until > now + 1h { return false }
  build == entry.build
    or (could_move_to(build, entry, catalog)
      and every newer: Build { newer <= build or not could_move_to(newer, entry, catalog) })
}

// Rules 10 and 16: what a workflow's line names.
fn undeclared(entry: Entry, catalog: Catalog, now: Duration) -> List<Build> {
  claim every author: Build {
    result.has(author)
      == (is_or_may_be_author(author, entry, catalog, now)
        and author != catalog.current
        and not catalog.declared.has(Declaration { build: catalog.current, author }))
  }

  Prospect.of(entry, now).undeclared(catalog)
}

fn in_deploy_order(take builds: List<Build>) -> List<Build> {
  claim every build: Build { result.has(build) == (old builds).has(build) }
  claim every at in 1..result.size { result[at - 1] < result[at] }

  builds.sort()
  builds.dedup()
  builds
}

// A line for each list that any of these workflows needs, beginning with the commonest.
pub fn lines(counted: [Entry], catalog: Catalog, now: Duration) -> List<Line> {
  // Rule 10: each workflow is in exactly one line.
  claim every entry in counted {
    any line in result { line.builds == undeclared(entry, catalog, now) }
  }

  claim every line in result {
    line.workflows == counted.count(entry => undeclared(entry, catalog, now) == line.builds)
  }

  claim result.sum(line => line.workflows) == counted.size

  // Most workflows have the same prospect, and there can be hundreds of newer builds to try.
  var known = Map<Prospect, List<Build>>()
  var counts = Map<List<Build>, Int>()
  for at, entry in counted {
    invariant every builds: List<Build> {
      (counts.get(builds) else 0)
        == counted[..at].count(seen => undeclared(seen, catalog, now) == builds)
    }

    invariant every seen in counted[..at] { counts.has(undeclared(seen, catalog, now)) }
    invariant counts.values().sum() == at
    invariant every prospect, builds in known { builds == prospect.undeclared(catalog) }

    prospect = Prospect.of(entry, now)
    counts.increment(known.get_or_insert_by(prospect, () => prospect.undeclared(catalog)))
  }

  counts
    .map((builds, workflows) => Line { builds, workflows })
    .sorted_by(line => (-line.workflows, line.builds[..]))
}

// The one list that does for all of these lines.
pub fn joined(all_lines: [Line]) -> List<Build> {
  claim every build: Build {
    result.has(build) == any line in all_lines { line.builds.has(build) }
  }

  claim every at in 1..result.size { result[at - 1] < result[at] }

  in_deploy_order(all_lines.flat_map(line => line.builds))
}
