import ./agenda { Demand }
import ./workflow { Task }

fn second_edition() -> Frozen<Catalog> {
  var catalog = Catalog.new()
  catalog.deploy()
  Frozen.of(catalog)
}

// Router 0 of two, which has accepted workflow 1. That belongs to router 1.
fn sender_and_start() -> (Router, Message) {
  var sender = Router.new(0, 2)
  [_, start] =
    sender.receive(:request(1, Request { kind: 0 }), 0s).sent else panic("a reply and a start")
  expect start.to == :router(1)
  (sender, start.message)
}

// Router 1 of two, which owns workflow 1.
fn with_a_workflow() -> Router {
  var router = Router.new(1, 2)
  _ = router.receive(sender_and_start().1, 0s)
  router
}

fn Router.resent(edit self) -> List<Message> {
  @tick(0s).map(sent => sent.message).filter(message => message is :start(_, _, _))
}

test "a start is sent again, even after a crash, until it's acknowledged" {
  (first, start) = sender_and_start()
  var sender = first, receiver = Router.new(1, 2)
  sender.crash()
  expect sender.resent() == [start]
  for _ in 0..2 {
    expect receiver.receive(start, 0s).sent == [Envelope { to: :router(0), message: :started([1]) }]
  }

  _ = sender.receive(:started([1]), 0s)
  expect sender.resent().is_empty() and receiver.ledger.workflows.size == 1
}

test "a start from an earlier edition is refused, and its sender is told to catch up" {
  var receiver = Router.new(1, 2)
  _ = receiver.receive(:edition(second_edition()), 0s)
  expect receiver.receive(sender_and_start().1, 0s).sent
    == [Envelope { to: :router(0), message: :edition(second_edition()) }]
  expect receiver.ledger.workflows.is_empty()
}

test "a start from a later edition is admitted after the tally, and keeps its build" {
  var sender = sender_and_start().0, receiver = Router.new(1, 2)
  _ = sender.receive(:edition(second_edition()), 0s)
  _ = receiver.receive(sender.resent()[0], 0s)
  expect receiver.ledger.catalog.edition == 1 and receiver.ledger.workflows[[1]].home == 0
  expect sender.ledger.tally.entries.size == 1 and receiver.ledger.tally.entries.is_empty()
}

test "a request starts on the current build, once" {
  var router = Router.new(0, 2)
  request = Message.request(1, Request { kind: 0 })
  _ = router.receive(:edition(second_edition()), 0s)
  _ = router.receive(request, 0s)
  expect router.ledger.starts.values() == [Start { id: [1], kind: 0, build: 1 }]
  _ = router.receive(:started([1]), 0s)
  expect router.receive(request, 0s).sent == [Envelope { to: :customers, message: :accepted(1) }]
  expect router.ledger.starts.is_empty()
}

fn request_on(build: Build) -> Message { :request(1, Request { kind: 0, build }) }

fn with_build_0_closed() -> Frozen<Catalog> {
  var catalog = second_edition().value
  catalog.close(0)
  Frozen.of(catalog)
}

test "a request for a build gets no reply until the router has heard of it" {
  var router = Router.new(0, 2)
  expect router.receive(request_on(1), 0s).sent.is_empty() and router.resent().is_empty()
  _ = router.receive(:edition(second_edition()), 0s)
  expect router.receive(request_on(1), 0s).sent.size == 2 and router.ledger.starts[[1]].build == 1
}

fn Router.reported_wanted(edit self) -> List<Build> {
  [.., Envelope { message: :backlog(_, _, builds), .. }] = @tick(0s) else panic("a backlog")
  builds
}

test "a request for a closed build gets no reply until a reprieve, and is reported until then" {
  var router = Router.new(0, 2)
  _ = router.receive(:edition(with_build_0_closed()), 0s)
  expect router.receive(request_on(0), 0s).sent.is_empty() and router.resent().is_empty()
  expect router.receive(request_on(0), 0s).sent.is_empty()
  expect router.reported_wanted() == [0] and router.reported_wanted() == [0]

  var next = router.ledger.catalog.value
  next.reprieve(0)
  _ = router.receive(:edition(Frozen.of(next)), 0s)
  expect router.receive(request_on(0), 0s).sent.size == 2 and router.ledger.starts[[1]].build == 0
  expect router.reported_wanted().is_empty()
}

test "only the first request to wait for a closed build asks for an extra tick" {
  var router = Router.new(0, 2)
  _ = router.receive(:edition(with_build_0_closed()), 0s)
  expect router.receive(:request(4, Request { kind: 0, build: 2 }), 0s) == Reaction {}
  expect router.receive(request_on(0), 0s) == Reaction { extra_tick_after: 10s }
  expect router.receive(request_on(0), 0s) == Reaction {}
  expect router.receive(:request(5, Request { kind: 0, build: 0 }), 0s) == Reaction {}
}

fn Router.wanted_with_tally(edit self) -> List<Build> {
  [Envelope { message: :tally(_, _, _, builds), .. }] =
    @receive(:edition(second_edition()), 0s).sent else panic("a tally")
  builds
}

test "a build is wanted, even after a crash, until each request that waited for it is answered" {
  var router = Router.new(0, 2)
  requests = [Size(1), 4].map(number => Message.request(number, Request { kind: 0, build: 1 }))
  for request in requests { _ = router.receive(request, 0s) }
  router.crash()
  for request in requests {
    expect router.wanted_with_tally() == [1]
    _ = router.receive(request, 0s)
  }

  expect router.wanted_with_tally().is_empty()
}

test "a repeat is answered, though its build has closed since it was accepted" {
  var router = Router.new(0, 2)
  _ = router.receive(request_on(0), 0s)
  _ = router.receive(:edition(with_build_0_closed()), 0s)
  expect router.receive(request_on(0), 0s).sent
    == [Envelope { to: :customers, message: :accepted(1) }]
  expect router.reported_wanted().is_empty()
}

test "a request for a removable build is refused, unless it was accepted before" {
  var router = Router.new(0, 2), next = with_build_0_closed().value
  waiting = Message.request(4, Request { kind: 0, build: 0 })
  _ = router.receive(request_on(0), 0s)
  _ = router.receive(:edition(Frozen.of(next)), 0s)
  expect router.receive(waiting, 0s).sent.is_empty()

  next.remove(0)
  next.reissue()
  _ = router.receive(:edition(Frozen.of(next)), 0s)
  expect router.receive(waiting, 0s).sent == [Envelope { to: :customers, message: :refused(4, 0) }]
  expect router.receive(request_on(0), 0s).sent
    == [Envelope { to: :customers, message: :accepted(1) }]
  expect router.reported_wanted().is_empty()
}

test "a step goes to a machine on its build, and again at once after a crash" {
  var router = with_a_workflow()
  task = Task { id: [1], kind: 0, step: 0, build: 0, authors: [0] }
  expect router.receive(:poll(5, 1, 0, 0s), 0s).sent.is_empty()
  expect router.receive(:poll(5, 0, 1, 0s), 0s).sent
    == [Envelope { to: :machine(5), message: :task(1, task) }]
  expect router.receive(:poll(6, 0, 0, 0s), 0s).sent.is_empty()
  router.crash()
  expect router.receive(:poll(6, 0, 0, 0s), 0s).sent.size == 1
}

test "a poll from before its machine changed build gets no step" {
  var router = with_a_workflow()
  expect router.receive(each(Message.moved(5, 1), Message.poll(5, 1, 1, 0s)), 0s).sent.is_empty()
  expect router.receive(:poll(5, 0, 0, 0s), 0s).sent.is_empty()
  expect router.receive(:poll(5, 0, 2, 0s), 0s).sent.size == 1
}

test "a step that's reported twice starts one child" {
  var router = with_a_workflow()
  done = StepResult { id: [1], step: 0, build: 0, action: :child(3) }
  [start] = router.receive(:done(done), 0s).sent else panic("the child's start")
  expect start.to == :router(0)
  expect router.receive(:done(done), 0s).sent.is_empty() and router.ledger.workflows[[1]].step == 1
}

test "a router reports its backlog on each tick" {
  var router = with_a_workflow()
  backlog = Backlog { sent_at: 5m, demands: [Demand { build: 0, steps: 1, since: 0s }] }
  expect router.tick(5m) == [Envelope { to: :registry, message: :backlog(1, backlog, []) }]
}

test "a step whose result comes late leaves the backlog, even from the middle of its queue" {
  var router = with_a_workflow()
  _ = router.receive(:poll(5, 0, 0, 0s), 0s)
  _ = router.receive(:start(0, Start { id: [3], kind: 0, build: 0 }, router.ledger.catalog), 0s)
  if each(true, false) { router.crash() }
  _ = router.tick(5m)
  _ = router.receive(:done(StepResult { id: [1], step: 0, build: 0, action: :finish }), 6m)
  backlog = Backlog { sent_at: 10m, demands: [Demand { build: 0, steps: 1, since: 0s }] }
  expect router.tick(10m) == [Envelope { to: :registry, message: :backlog(1, backlog, []) }]
}
