// What a router keeps on disk: its catalog, the workflows that it owns, and the starts that it has
// yet to hand over. Each method is one atomic write.
import ./catalog { Build, Catalog, Declaration }
import ./census { Entry, Tally }
import ./journal { Journal, Made }
import ./workflow { Id, Kind, Start, StepResult, Task, Workflow }

pub type Ledger {
  pub readonly catalog: Frozen<Catalog>,
  pub readonly tally: Frozen<Tally>,  // what it held when it adopted that catalog
  pub readonly workflows: Map<Id, Workflow> = Map(),
  pub readonly starts: Map<Id, Start> = Map(),  // not yet acknowledged by their owners
  // These two outlast the workflows, since a copy of an old message can arrive at any time.
  accepted: Set<Size> = Set(),
  admitted: Set<Id> = Set(),
  pub readonly journal: ProofOnly<Journal> = proof_only(Journal {}),
}
  claim every _, owned in @workflows { owned.authors.has(owned.started_by) }
  // Rule 4, for one router: no start is made twice, no workflow begins twice, no step is recorded
  // twice, no child is left out, and a workflow is live until its last step is recorded.
  claim @journal.makes_each_once()
  claim @journal.has_every_child() and @journal.has_every_parent()
  claim @journal.begins_each_once()
  claim @journal.has_each_step_once()
  claim every start in @journal.begun {
    @workflows.has(start.id) != @journal.has_finished(start.id)
  }
  claim every method { @journal.extends(old @journal) }
  claim every made in @journal.made { made.edition <= @catalog.edition }
  // A step that has been reached gains no more authors.
  claim every method {
    every task: Task {
      if (old @journal).backs(task) { @journal.backs(task) }
    }
  }
  // What it really keeps agrees with the journal.
  claim every number: Size { @accepted.has(number) == @journal.has_made([number]) }
  claim every id, start in @starts { start.id == id and @journal.has_start(start) }
  claim every id: Id { @admitted.has(id) == @journal.has_begun(id) }
  claim every id, owned in @workflows { @journal.has_reached(id, owned.step) }
  claim every start in @journal.begun {
    if @workflows.get(start.id) is some(owned) {
      owned.kind == start.kind and owned.started_by == start.build
    }
  }
  claim every done in @journal.steps {
    if @workflows.get(done.id) is some(owned) {
      done.step < owned.step and owned.authors.has(done.build)
    }
  }

// Whether none of its workflows and unacknowledged starts is on `build`.
pub spec fn Ledger.is_clear_of(self, build: Build) -> Bool {
  (every _, owned in @workflows { owned.home != build })
    and every _, start in @starts { start.build != build }
}

// Whether it knows that `build` is sealed and is clear of it, once it has reached edition `since`.
pub spec fn Ledger.shuns(self, build: Build, since: Int) -> Bool {
  @catalog.edition < since or (@catalog.is_sealed(build) and @is_clear_of(build))
}

// Whether it has a workflow, either live or as an unacknowledged start.
pub spec fn Ledger.holds(self, id: Id) -> Bool { @workflows.has(id) or @starts.has(id) }

// Whether it doesn't hold a workflow, once it has reached edition `since`.
pub spec fn Ledger.lacks(self, id: Id, since: Int) -> Bool {
  @catalog.edition < since or not @holds(id)
}

// Whether it has never heard of a declaration, and none of its workflows needs it or ever did.
pub spec fn Ledger.does_without(self, declaration: Declaration) -> Bool {
  not @catalog.declared.has(declaration)
    and @journal.does_without(declaration)
    and every _, owned in @workflows { not declaration.is_needed(owned.home, owned.authors) }
}

pub fn Ledger.new() -> Ledger {
  Ledger { catalog: Frozen.of(Catalog.new()), tally: Frozen.of(Tally.of([], 0s)) }
}

pub fn Ledger.has_accepted(self, number: Size) -> Bool { @accepted.has(number) }

// Takes on a customer's new request, and makes its start.
pub fn Ledger.accept(edit self, number: Size, kind: Kind, build: Build) -> Start {
  proved require not @has_accepted(number), @catalog.takes_requests(build)

  claim result == Start { id: [number], kind, build }
    and @starts.get(result.id) == result
    and @journal.made == old @journal.made + [Made { start: result, edition: @catalog.edition }]

  @accepted.add(number)
  start = Start { id: [number], kind, build }
  @starts[start.id] = start
  @journal = proof_only(@journal.with_start(start, @catalog.edition))
  start
}

// Becomes the owner of a workflow. Returns false if it's a repeat.
pub fn Ledger.admit(edit self, start: Start, now: Duration) -> Bool {
  claim result == not (old @journal).has_begun(start.id)
  claim @journal.begun == if result { old @journal.begun + [start] } else { old @journal.begun }
  claim every declaration: Declaration {
    if (old self).does_without(declaration) { @does_without(declaration) }
  }

  if not @admitted.add(start.id) { return false }
  @journal = proof_only(Journal { ..@journal, begun: @journal.begun + [start] })
  @workflows[start.id] = Workflow {
    kind: start.kind,
    started_by: start.build,
    authors: [start.build],
    home: start.build,
    step: 0,
    wakes_at: now,
  }

  true
}

// Lets go of a start, now that its owner has it on disk.
pub fn Ledger.acknowledge(edit self, id: Id) { @starts.swap_remove(id) }

pub fn Ledger.next_task(self, id: Id) -> Task {
  require @workflows.has(id)
  claim @journal.backs(result)

  owned = @workflows[id]
  Task { id, kind: owned.kind, step: owned.step, build: owned.home, authors: owned.authors }
}

// Whether a result is for the step that its workflow is waiting on. A step can run more than once,
// and only the first result counts.
pub fn Ledger.awaits(self, done: StepResult) -> Bool {
  @workflows.get(done.id) is some(owned) and owned.step == done.step and owned.home == done.build
}

// Records a step, and returns the child that it starts, if any.
pub fn Ledger.record(edit self, done: StepResult, now: Duration) -> Start? {
  require @awaits(done)

  claim @journal.steps == old @journal.steps + [done]

  // A workflow's authors are never forgotten, and gain each build whose step is recorded.
  claim if @workflows.get(done.id) is some(after) {
    after.authors.has(done.build)
      and every author in (old @workflows)[done.id].authors { after.authors.has(author) }
  }

  claim every declaration: Declaration {
    if (old self).does_without(declaration) { @does_without(declaration) }
  }

  claim every build: Build {
    if @catalog.closed.has(build) and (old self).is_clear_of(build) { @is_clear_of(build) }
  }

  @journal = proof_only(Journal { ..@journal, steps: @journal.steps + [done] })
  if done.action is :finish {
    @workflows.swap_remove(done.id)
    return none
  }

  edit owned = @workflows[done.id]
  owned.authors.push_unique(done.build)
  owned.home = @catalog.best_home(owned.home, owned.authors)
  owned.step += 1
  owned.wakes_at = if done.action is :sleep(length) { now + length } else { now }

  :child(kind) = done.action else return none
  child = Start { id: done.id + [owned.step], kind, build: done.build }
  @starts[child.id] = child
  @journal = proof_only(@journal.with_start(child, @catalog.edition))
  child
}

// Switches to a catalog if it's a later edition, and takes the tally for that edition's census.
pub fn Ledger.adopt(edit self, offered: Frozen<Catalog>, now: Duration) {
  claim every declaration: Declaration {
    if (old self).does_without(declaration) and not offered.declared.has(declaration) {
      @does_without(declaration)
    }
  }

  claim if offered.edition <= old @catalog.edition {
    identical(self, old self)
  } else {
    identical(@catalog, offered) and every build: Build {
      if not @tally.builds.has(build)
          or (offered.closed.has(build) and (old self).is_clear_of(build)) {
        @is_clear_of(build)
      }
    }
  }

  claim if offered.edition > old @catalog.edition {
    @tally.taken_at == now and @is_tallied(@tally.entries, now)
  }

  claim every id: Id { @holds(id) == (old self).holds(id) }

  if offered.edition <= @catalog.edition { return }

  // Only a new declaration can give a workflow a better home.
  if offered.declared.size != @catalog.declared.size {
    move_sleepers(edit @workflows, offered, now)
  }

  @catalog = offered
  @tally = Frozen.of(Tally.of(@entries(now), now))
}

// A workflow whose step is due may be running already, so it moves when that step is recorded.
fn move_sleepers(edit workflows: Map<Id, Workflow>, catalog: Catalog, now: Duration) {
  claim every id: Id { workflows.has(id) == (old workflows).has(id) }
  claim every id, owned in workflows {
    (old workflows).get(id) is some(was)
      and owned == Workflow { ..was, home: owned.home }
      and (owned.home == was.home
        or (not catalog.closed.has(owned.home) and catalog.can_continue(owned.home, owned.authors)))
  }

  for _, edit owned in workflows {
    if owned.wakes_at > now { owned.home = catalog.best_home(owned.home, owned.authors) }
  }
}

// Whether these entries leave nothing out, make nothing up, and have each workflow as it stands.
spec fn Ledger.is_tallied(self, entries: [Entry], now: Duration) -> Bool {
  (every id, owned in @workflows { is_listed(entries, id, owned.home, is_start: false) })
    and (every id, start in @starts { is_listed(entries, id, start.build, is_start: true) })
    and every entry in entries { @agrees_with(entry, now) }
}

spec fn is_listed(entries: [Entry], id: Id, build: Build, is_start: Bool) -> Bool {
  any entry in entries {
    entry.id == id and entry.build == build and (entry.state is :starting) == is_start
  }
}

spec fn Ledger.agrees_with(self, entry: Entry, now: Duration) -> Bool {
  Entry { id, kind, started_by, continued_by, build, step, state } = entry
  if state is :starting {
    return @starts.get(id) == Start { id, kind, build }
      and started_by == build
      and continued_by.is_empty()
      and step == 0
  }

  owned = @workflows.get(id) else return false
  (owned.kind, owned.started_by, owned.home) == (kind, started_by, build)
    and continued_by == owned.authors.filter(author => author != started_by)
    and owned.step == step
    and if state is :asleep(until) {
      now < until and until == owned.wakes_at
    } else {
      owned.wakes_at <= now
    }
}

fn Ledger.entries(self, now: Duration) -> List<Entry> {
  claim @is_tallied(result, now)

  var entries = List<Entry>()
  entries.reserve(@workflows.size + @starts.size)
  for id, owned in @workflows {
    entries.push(Entry {
      id,
      kind: owned.kind,
      started_by: owned.started_by,
      continued_by: owned.authors.filter(author => author != owned.started_by),
      build: owned.home,
      step: owned.step,
      state: if owned.wakes_at > now { :asleep(owned.wakes_at) } else { :due },
    })
  }

  for id, start in @starts {
    build = start.build
    entries.push(Entry { id, kind: start.kind, started_by: build, build, state: :starting })
  }

  entries
}

// Whether a workflow has begun here, and so is live or finished.
pub fn Ledger.has_begun(self, id: Id) -> Bool { @admitted.has(id) }

pub fn Ledger.finished(self) -> Int { @admitted.size - @workflows.size }
