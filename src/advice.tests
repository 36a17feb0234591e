import ./catalog { Declaration }
import ./census { State }

// Build 4 is current, and continues these. What build 3 continues makes no difference.
fn catalog_continuing(authors: [Build]) -> Catalog {
  var latest = Catalog.new()
  for _ in 1..=4 { latest.deploy() }
  latest.declare(Declaration { build: 3, author: 0 })
  for author in authors { latest.declare(Declaration { build: 4, author }) }
  latest
}

// A workflow that's counted under build 2.
fn written_by(authors: [Build], state: State = :asleep(100h)) -> Entry {
  Entry { id: [1], kind: 0, started_by: authors[0], continued_by: authors[1..], build: 2, state }
}

fn needs_at_10h(authors: [Build], state: State, declared: [Build]) -> List<Build> {
  Prospect.of(written_by(authors, state), 10h).undeclared(catalog_continuing(declared))
}

test needs_at_10h {
  [0], :asleep(11h + 1us), [] => [0]
  [0], :asleep(11h), []       => [0, 2]
  [0], :asleep(9h), []        => [0, 2]
  [0, 1], :due, []            => [0, 1, 2]
  [0, 2], :asleep(20h), []    => [0, 2]
  [2], :starting, []          => [2]
  [0, 1], :due, [1, 3]        => [0, 2]
  [0], :due, [0, 2]           => []
}

// Build 3 could continue the workflow, once it has run a step on build 2.
fn needs_with_an_heir(state: State, declared: [Build], is_removable: Bool) -> List<Build> {
  var latest = catalog_continuing(declared)
  latest.declare(Declaration { build: 3, author: 2 })
  latest.close(3)
  if is_removable { latest.remove(3) }
  Prospect.of(written_by([0], state), 10h).undeclared(latest)
}

test needs_with_an_heir {
  :due, [], false               => [0, 2, 3]
  :starting, [0], false         => [2, 3]
  :asleep(11h), [], false       => [0, 2, 3]
  :asleep(11h + 1us), [], false => [0]
  :due, [3], false              => [0, 2]
  :due, [0, 2], false           => []
  :due, [], true                => [0, 2]
}

test "the largest count is first, and then the oldest builds, with a list before a longer one" {
  histories: List<List<Build>> = [[1], [0, 2], [2], [0, 1, 2], [0], [0, 1], [2]]
  counted = histories.map(authors => written_by(authors))
  expect lines(counted, catalog_continuing([]), 0s) == [
    Line { builds: [2], workflows: 2 },
    Line { builds: [0], workflows: 1 },
    Line { builds: [0, 1], workflows: 1 },
    Line { builds: [0, 1, 2], workflows: 1 },
    Line { builds: [0, 2], workflows: 1 },
    Line { builds: [1], workflows: 1 },
  ]
  expect lines(counted, catalog_continuing([0]), 0s) == [
    Line { builds: [2], workflows: 3 },
    Line { builds: [1], workflows: 2 },
    Line { builds: [], workflows: 1 },
    Line { builds: [1, 2], workflows: 1 },
  ]
}

test "joined lines name each build once, in deploy order" {
  lists: List<List<Build>> = [[2, 3], [], [0, 2]]
  expect joined(lists.map(builds => Line { builds, workflows: 1 })) == [0, 2, 3]
}
