import ./agenda { Demand }
import ./census { Entry }
import ./fleet { Backlog }

// A registry with two routers and two machines, where build 1 has replaced build 0.
fn after_a_deploy() -> Registry {
  var registry = Registry.new(2, 2)
  registry.deploy()
  registry
}

fn tally_of(builds: [Build]) -> Frozen<Tally> {
  entries = builds.map(build => Entry { id: [build], kind: 0, started_by: 0, build, state: :due })
  Frozen.of(Tally.of(entries, 0s))
}

// The router answers the present edition, with a workflow on each of these builds.
fn Registry.hear(edit self, router: Size, builds: [Build], wanted: [Build] = []) {
  @receive(:tally(router, @catalog.edition, tally_of(builds), wanted), 0s)
}

fn Registry.count(edit self, builds: [Build]) {
  @hear(0, [])
  @hear(1, builds)
}

fn Registry.asked(edit self, now: Duration) -> List<Node> {
  @tick(now).filter(sent => sent.message is :edition(_)).map(sent => sent.to)
}

test "one empty census closes an old build, and a second makes it removable" {
  var registry = after_a_deploy()
  registry.count([])
  expect registry.catalog.closed.keys() == [0] and registry.catalog.removable.is_empty()
  registry.count([])
  expect registry.catalog.closed.keys() == [0] and registry.catalog.removable.keys() == [0]
}

test "a workflow that reached a build as it closed keeps it" {
  var registry = after_a_deploy()
  registry.count([])
  registry.count([0])
  expect registry.catalog.removable.is_empty()
  _ = registry.tick(1h)
  registry.count([])
  expect registry.catalog.removable.keys() == [0]
}

fn Registry.hear_wanted(edit self, build: Build) {
  @receive(:backlog(0, Backlog { sent_at: 0s, demands: [] }, [build]), 0s)
}

test "a closed build that's wanted takes requests, and needs two more empty censuses" {
  var registry = after_a_deploy()
  registry.count([])
  registry.hear(0, [])
  registry.hear_wanted(0)
  expect registry.catalog.takes_requests(0) and registry.catalog.closed.has(0)
  expect registry.awaited().size == 2
  registry.count([])
  expect not registry.catalog.takes_requests(0) and registry.catalog.removable.is_empty()
  registry.count([])
  expect registry.catalog.removable.keys() == [0]
}

test "a census neither closes nor removes a build that one of its answers has as wanted" {
  var registry = after_a_deploy()
  if each(true, false) { registry.count([]) }
  closed = registry.catalog.closed.size
  registry.hear(0, [], wanted: [0])
  registry.hear(1, [])
  expect registry.catalog.closed.size == closed and registry.catalog.removable.is_empty()

  _ = registry.tick(1h)
  for _ in 0..2 { registry.count([]) }
  expect registry.catalog.removable.keys() == [0]
}

test "wanting a build that's open or removable changes nothing" {
  var registry = after_a_deploy()
  for _ in 0..each(0, 2) { registry.count([]) }
  edition = registry.catalog.edition
  registry.hear_wanted(0)
  expect registry.catalog.edition == edition
}

test "a silent router holds the census up, and a late answer to an old edition doesn't count" {
  var registry = after_a_deploy()
  earlier = registry.catalog.edition
  registry.count([])
  registry.hear(0, [])
  registry.hear(0, [])
  registry.receive(:tally(1, earlier, tally_of([]), []), 0s)
  expect registry.catalog.removable.is_empty() and registry.asked(100h) == [:router(1)]
}

test "a new edition or a crash starts the census again" {
  var registry = after_a_deploy()
  registry.hear(0, [])
  if each(true, false) { registry.crash() } else { registry.deploy() }
  expect registry.asked(0s) == [:router(0), :router(1)]
}

test "the next census begins an hour after the last" {
  var registry = after_a_deploy()
  registry.count([0])
  expect registry.asked(59m).is_empty() and registry.asked(60m).size == 2
}

test "each machine is told its build on each tick" {
  var registry = after_a_deploy()
  registry.count([0])
  backlog = Backlog { sent_at: 0s, demands: [Demand { build: 0, steps: 1, since: 0s }] }
  registry.receive(:backlog(1, backlog, []), 0s)
  for machine in 0..2 { registry.receive(:alive(machine, 0s), 0s) }
  expect registry.tick(5m) == [
    Envelope { to: :machine(0), message: :assign(0, 5m) },
    Envelope { to: :machine(1), message: :assign(1, 5m) },
  ]
}
