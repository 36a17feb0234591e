// The declarations that would let the current build take over an old build's workflows.
import ./catalog { Build, Catalog }
import ./census { Entry }

// A workflow that wakes this soon could run a step before its router hears of a declaration.
const notice = 1h

// How many workflows need the current build to be declared to continue just these builds.
pub data Line { builds: List<Build>, workflows: Int }

fn could_run_first(entry: Entry, now: Duration) -> Bool {
  match entry.state {
    :starting | :due => true
    :asleep(until) => until <= now + notice
  }
}

// The builds that the current one has yet to be declared to continue, in deploy order.
fn undeclared(entry: Entry, catalog: Catalog, now: Duration) -> List<Build> {
  var authors = entry.authors()
  if could_run_first(entry, now) { authors.push(entry.build) }
  in_deploy_order(authors.filter(author => not catalog.can_continue(catalog.current, [author])))
}

fn in_deploy_order(take builds: List<Build>) -> List<Build> {
  builds.sort()
  builds.dedup()
  builds
}

// A line for each list that any of these workflows needs, beginning with the commonest.
pub fn lines(counted: [Entry], catalog: Catalog, now: Duration) -> List<Line> {
  var counts = Map<List<Build>, Int>()
  for entry in counted { counts.increment(undeclared(entry, catalog, now)) }
  counts
    .map((builds, workflows) => Line { builds, workflows })
    .sorted_by(line => (-line.workflows, line.builds[..]))
}

// The one list that does for all of these lines.
pub fn joined(all_lines: [Line]) -> List<Build> {
  in_deploy_order(all_lines.flat_map(line => line.builds))
}
