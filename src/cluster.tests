import ./message { Message }
import ./workflow { Kind }

const parent: Kind = 1

const programs: List<Program> = [
  Program { name: "child", actions: [:sleep(3h)] },
  Program { name: "parent", actions: [:sleep(3h), :child(0)] },
]

// Delivers each message once, and the replies too, but leaves those that are `held` in flight.
fn Cluster.flush(edit self, now: Duration, held: fn(Message) -> Bool) {
  while @network.in_flight.filter((_, sent) => not held(sent.message)).keys().min()
      is some(ticket) {
    _ = @deliver(ticket, now)
    @discard(ticket)
  }
}

// Ticks every node once a minute.
fn Cluster.run(edit self, from: Duration, to: Duration, held: fn(Message) -> Bool) {
  for minute in from / 1m..to / 1m {
    for node in @servers() + [Node.customers] { @tick(node, minute * 1m) }
    @flush(minute * 1m, held)
  }
}

// Build 0 has started a parent, which sleeps until about 3h. Build 1 has replaced it, at 10m.
fn with_a_sleeping_parent() -> Cluster {
  var cluster = Cluster.new(programs, 2, 2)
  cluster.request(Request { kind: parent }, 0s)
  cluster.run(0s, 10m, _ => false)
  cluster.deploy()
  cluster
}

test "an old build is kept for a sleeping workflow and then for its child, and no longer" {
  var cluster = with_a_sleeping_parent()
  cluster.run(10m, 6h, _ => false)
  expect cluster.finished() == 1 and cluster.registry.catalog.removable.is_empty()
  expect cluster.registry.census.workflows().keys() == [[1, 2]]
  cluster.run(6h, 8h, _ => false)
  expect cluster.finished() == 2 and cluster.registry.catalog.removable.keys() == [0]
}

test "a declaration frees an old build while its workflow sleeps" {
  var cluster = with_a_sleeping_parent()
  cluster.declare(Declaration { build: 1, author: 0 })
  cluster.run(10m, 15m, _ => false)
  expect cluster.finished() == 0 and cluster.registry.catalog.removable.keys() == [0]
  cluster.run(15m, 7h, _ => false)
  expect cluster.finished() == 2
}

test "a start that never arrives keeps its build, though no workflow is live" {
  var cluster = with_a_sleeping_parent()
  cluster.run(10m, 6h, message => message is :start(_, _, _))
  expect cluster.routers.all(router => router.ledger.workflows.is_empty())
  expect cluster.registry.catalog.removable.is_empty()
  expect cluster.registry.census.workflows().values().map(entry => entry.state) == [:starting]

  // Every copy now arrives, from every edition.
  cluster.run(6h, 11h, _ => false)
  expect cluster.finished() == 2 and cluster.registry.catalog.removable.keys() == [0]
}

test "a start can't slip between two routers' tallies" {
  var cluster = Cluster.new(programs, 2, 2)
  cluster.request(Request { kind: parent }, 0s)
  cluster.flush(0s, message => message is :start(_, _, _))
  cluster.deploy()
  cluster.tick(:registry, 0s)

  // Router 1 takes an empty tally, and then gets the start that router 0 sent before its own.
  [(edition, _)] = cluster.network.in_flight
      .filter((_, sent) => { sent.to == :router(1) and sent.message is :edition(_) })
      .into_list()
    else panic("one edition for each router")
  _ = cluster.deliver(edition, 0s)
  cluster.flush(0s, message => message is :edition(_))
  cluster.flush(0s, _ => false)
  expect cluster.registry.census.workflows().keys() == [[1]]
  expect cluster.registry.catalog.closed.is_empty()
}
