const current: Build = 9

fn all_up(machines: Size) -> Fleet {
  var fleet = Fleet.new(machines)
  for machine in 0..machines { fleet.hear_machine(machine, 0s, 0s) }
  fleet
}

// Each row is a build, its steps and how long after the beginning they came due.
fn backlog(rows: [(Build, Size, Duration)]) -> Backlog {
  Backlog {
    sent_at: 0s,
    demands: rows.map(((build, steps, since)) => Demand { build, steps, since }),
  }
}

fn Fleet.rebalanced(edit self, now: Duration) -> List<Build> {
  @rebalance(current, Set(), now)
  @assignments
}

test "the routers' backlogs are added up" {
  var fleet = all_up(4)
  fleet.hear_router(0, backlog([(1, 10, 0s), (2, 10, 0s)]), 0s)
  fleet.hear_router(1, backlog([(2, 20, 0s)]), 0s)
  expect fleet.rebalanced(0s) == [1, 2, 2, 2]
}

test "spare machines run the current build, and a removable one gets none" {
  var fleet = all_up(3)
  fleet.hear_router(0, backlog([(1, 1, 0s), (2, 50, 0s)]), 0s)
  fleet.rebalance(current, Set.of([Build(2)]), 0s)
  expect fleet.assignments == [1, current, current]
}

test "with too few machines, the build that has waited longest goes first" {
  var fleet = all_up(1)
  fleet.hear_router(0, backlog([(1, 500, 2m), (2, 1, 3m)]), 5m)
  fleet.hear_router(1, backlog([(2, 1, 1m)]), 5m)
  expect fleet.rebalanced(5m) == [2]
}

test "a silent machine's build goes to another, and a silent router's backlog is forgotten" {
  var fleet = all_up(2)
  fleet.hear_router(0, backlog([(1, 1, 0s)]), 10m)
  expect fleet.rebalanced(15m) == [1, current]
  fleet.hear_machine(1, 20m, 20m)
  expect fleet.rebalanced(20m) == [1, 1]
  expect fleet.rebalanced(30m) == [1, current]
}

test "a machine whose answers are all late is divided only while no other's are prompt" {
  var fleet = Fleet.new(2)
  fleet.hear_router(0, backlog([(1, 1, 0s)]), 1h)
  fleet.hear_machine(0, 44m, 1h)
  expect fleet.rebalanced(1h) == [1, 0]
  fleet.hear_machine(1, 45m, 1h)
  fleet.hear_machine(1, 0m, 1h)
  expect fleet.rebalanced(1h) == [1, 1]
}

test "after a crash each machine stays where it was, unless that build is removable" {
  var fleet = all_up(2)
  fleet.hear_router(0, backlog([(1, 1, 0s), (2, 1, 0s)]), 0s)
  expect fleet.rebalanced(0s) == [1, 2]
  fleet.crash()
  fleet.rebalance(current, Set.of([Build(2)]), 5m)
  expect fleet.assignments == [1, current]
}

test "a report that was overtaken is ignored" {
  var fleet = all_up(1)
  fleet.hear_router(0, Backlog { sent_at: 5m, demands: [] }, 5m)
  fleet.hear_router(0, backlog([(1, 1, 0s)]), 6m)
  expect fleet.rebalanced(10m) == [current]
}

type FewBuilds = Size where it <= 3

test "placing gives out exactly what's wanted, and moves as few machines as it can" (
  pairs: List<(FewBuilds, FewBuilds)>,
) {
  running = pairs.map(pair => Build(pair.0))
  wanted = pairs.map(pair => Build(pair.1))
  placed = place(running, wanted)
  expect placed.sorted() == wanted.sorted()
  for build in 0..=3 {
    stayed = range_of(placed.size).count(i => running[i] == build and placed[i] == build)
    expect stayed == min(running.count(each => each == build), wanted.count(each => each == build))
  }
}
