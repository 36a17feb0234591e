// The declarations that would let the current build take over an old build's workflows.
import ./catalog { Build, Catalog, Declaration }
import ./census { Entry }

// A workflow that wakes this soon could run a step before its router hears of a declaration.
const notice = 1h

// How many workflows need the current build to be declared to continue just these builds.
pub data Line { builds: List<Build>, workflows: Int }

// All that a workflow's line depends on.
data Prospect { build: Build, authors: List<Build>, could_run_first: Bool }

fn Prospect.of(entry: Entry, now: Duration) -> Prospect {
  claim result.build == entry.build and result.authors == [entry.started_by] + entry.continued_by
  claim result.could_run_first == not (entry.state is :asleep(until) and until > now + 1h)

  could_run_first = match entry.state {
    :starting | :due => true
    :asleep(until) => until <= now + notice
  }

  Prospect { build: entry.build, authors: entry.authors(), could_run_first }
}

// Whether `build` started the workflow or had run one of its steps. Or else the workflow could run
// first, and `build` would run that step or is the one that it would move to afterwards.
spec fn Prospect.may_have_author(self, build: Build, catalog: Catalog) -> Bool {
  @authors.has(build) or (@could_run_first and (build == @build or @would_move_to(build, catalog)))
}

spec fn Prospect.would_move_to(self, build: Build, catalog: Catalog) -> Bool {
  @build < build <= catalog.current
    and @could_move_to(build, catalog)
    and every newer in build + 1..=catalog.current { not @could_move_to(newer, catalog) }
}

spec fn Prospect.could_move_to(self, build: Build, catalog: Catalog) -> Bool {
  not catalog.removable.has(build)
    and catalog.can_continue(build, @authors)
    and catalog.can_continue(build, [@build])
}

// The builds that the current one has yet to be declared to continue, in deploy order.
fn Prospect.undeclared(self, catalog: Catalog) -> List<Build> {
  claim every author: Build {
    result.has(author)
      == (@may_have_author(author, catalog)
        and author != catalog.current
        and not catalog.declared.has(Declaration { build: catalog.current, author }))
  }

  var authors = copy @authors
  if @could_run_first {
    authors.push(@build)
    heir = catalog.newest_heir(@build, authors)
    prove every build: Build {
      @could_move_to(build, catalog)
        == (not catalog.removable.has(build) and catalog.can_continue(build, authors))
    }

    prove every build: Build { @would_move_to(build, catalog) == (heir == build) }
    if heir is some(build) { authors.push(build) }
  }

  in_deploy_order(authors.filter(author => not catalog.can_continue(catalog.current, [author])))
}

fn in_deploy_order(take builds: List<Build>) -> List<Build> {
  claim every build: Build { result.has(build) == (old builds).has(build) }
  claim every at in 1..result.size { result[at - 1] < result[at] }

  builds.sort()
  builds.dedup()
  builds
}

// A line for each list that any of these workflows needs, beginning with the commonest.
pub fn lines(counted: [Entry], catalog: Catalog, now: Duration) -> List<Line> {
  // Rule 10: each workflow is in exactly one line.
  claim every entry in counted {
    any line in result { line.builds == Prospect.of(entry, now).undeclared(catalog) }
  }

  claim every line in result {
    line.workflows
      == counted.count(entry => Prospect.of(entry, now).undeclared(catalog) == line.builds)
  }

  claim result.sum(line => line.workflows) == counted.size

  // Most workflows have the same prospect, and there can be hundreds of newer builds to try.
  var known = Map<Prospect, List<Build>>()
  var counts = Map<List<Build>, Int>()
  for at, entry in counted {
    invariant every builds: List<Build> {
      (counts.get(builds) else 0)
        == counted[..at].count(seen => Prospect.of(seen, now).undeclared(catalog) == builds)
    }

    invariant every seen in counted[..at] { counts.has(Prospect.of(seen, now).undeclared(catalog)) }
    invariant counts.values().sum() == at
    invariant every prospect, builds in known { builds == prospect.undeclared(catalog) }

    prospect = Prospect.of(entry, now)
    counts.increment(known.get_or_insert_by(prospect, () => prospect.undeclared(catalog)))
  }

  counts
    .map((builds, workflows) => Line { builds, workflows })
    .sorted_by(line => (-line.workflows, line.builds[..]))
}

// The one list that does for all of these lines.
pub fn joined(all_lines: [Line]) -> List<Build> {
  claim every build: Build {
    result.has(build) == any line in all_lines { line.builds.has(build) }
  }

  claim every at in 1..result.size { result[at - 1] < result[at] }

  in_deploy_order(all_lines.flat_map(line => line.builds))
}
