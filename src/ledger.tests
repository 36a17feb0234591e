import ./catalog { Build, Declaration }
import ./workflow { Action }

const first: Id = [1]

// A ledger that owns one workflow, started by build 0.
fn with_one_workflow() -> Ledger {
  var ledger = Ledger.new()
  _ = ledger.admit(Start { id: first, kind: 0, build: 0 }, 0s)
  ledger
}

fn Ledger.deploy(edit self, continues: [Build], now: Duration) {
  var next = @catalog.value
  next.deploy()
  for author in continues { next.declare(Declaration { build: next.current, author }) }
  @adopt(Frozen.of(next), now)
}

fn Ledger.next_result(self, action: Action) -> StepResult {
  StepResult { id: first, step: @workflows[first].step, build: @workflows[first].home, action }
}

test "a late copy of a start doesn't bring a finished workflow back" {
  var ledger = with_one_workflow()
  _ = ledger.record(ledger.next_result(:finish), 1m)
  expect not ledger.admit(Start { id: first, kind: 0, build: 0 }, 2m)
  expect ledger.workflows.is_empty()
}

test "only the first result of a step counts, and only from the workflow's build" {
  var ledger = with_one_workflow()
  done = ledger.next_result(:sleep(1h))
  expect ledger.awaits(done) and not ledger.awaits(StepResult { ..done, build: 1 })
  _ = ledger.record(done, 1m)
  expect not ledger.awaits(done) and ledger.workflows[first].wakes_at == 61m
}

test "a sleeping workflow moves to a build that continues it, and remembers what started it" {
  var ledger = with_one_workflow()
  _ = ledger.record(ledger.next_result(:sleep(1h)), 0s)
  ledger.deploy([], 1m)
  expect ledger.workflows[first].home == 0
  ledger.deploy([0], 2m)
  expect ledger.workflows[first].home == 2 and ledger.workflows[first].started_by == 0
}

test "a workflow that's due moves after its step, and that step's child stays behind" {
  var ledger = with_one_workflow()
  ledger.deploy([0], 0s)
  expect ledger.workflows[first].home == 0
  child = ledger.record(ledger.next_result(:child(7)), 1m)
  expect ledger.workflows[first].home == 1
  expect child == Start { id: [1, 1], kind: 7, build: 0 } and ledger.starts.size == 1
}

test "once a second build has run a step, the next one has to continue both" {
  var ledger = with_one_workflow()
  ledger.deploy([0], 0s)
  _ = ledger.record(ledger.next_result(:work), 1m)
  _ = ledger.record(ledger.next_result(:sleep(1h)), 2m)
  ledger.deploy([0], 3m)
  ledger.deploy([1], 4m)
  expect ledger.workflows[first].home == 1
  ledger.deploy([0, 1], 5m)
  expect ledger.workflows[first].home == 4
}

test "an earlier edition is ignored" {
  var ledger = Ledger.new()
  ledger.deploy([], 0s)
  ledger.adopt(Frozen.of(Catalog.new()), 1m)
  expect ledger.catalog.current == 1
}

test "the tally has the workflows and the starts, as they stood when the edition was adopted" {
  var ledger = with_one_workflow()
  _ = ledger.record(ledger.next_result(:sleep(1h)), 0s)
  _ = ledger.accept(2, kind: 5, build: 0)
  ledger.deploy([0], 1m)
  ledger.acknowledge([2])
  ledger.adopt(ledger.catalog, 2m)
  expect ledger.tally.entries == [
    Entry { id: first, kind: 0, started_by: 0, build: 1, step: 1, state: :asleep(1h) },
    Entry { id: [2], kind: 5, started_by: 0, build: 0, state: :starting },
  ]
}

test "a tally names the builds that ran a workflow's steps, and not those that it only slept on" {
  var ledger = with_one_workflow()
  ledger.deploy([0], 0s)
  _ = ledger.record(ledger.next_result(:work), 1m)
  _ = ledger.record(ledger.next_result(:sleep(1h)), 2m)
  ledger.deploy([0, 1], 3m)
  ledger.deploy([0, 1], 4m)
  [entry] = ledger.tally.entries else panic("there's one workflow")
  expect entry.started_by == 0 and entry.continued_by == [1]
  expect entry.build == 3 and entry.step == 2
}
