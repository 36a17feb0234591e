// What the nodes say to each other. Any message may be lost, delayed or repeated.
import ./catalog { Build, Catalog, Declaration }
import ./census { Tally }
import ./fleet { Backlog }
import ./workflow { Id, Request, Start, StepResult, Task }

pub type Node = customers | registry | router(Size) | machine(Size)

pub type Message =
  // Customers ask a router for a workflow, until it accepts or refuses.
  | request(number: Size, Request)
  | accepted(number: Size)
  | refused(number: Size, Build)
  // A router hands a start to the workflow's owner, along with its catalog, until that's
  // acknowledged.
  | start(router: Size, Start, Frozen<Catalog>)
  | started(Id)
  // A machine asks a router for a step, and reports what the step did.
  | poll(machine: Size, Build, moves: Size, sent_at: Duration)
  | task(router: Size, Task)
  | done(StepResult)
  // A machine tells each router when it changes build. `moves` is how many times it has done so.
  | moved(machine: Size, moves: Size)
  // The registry sends each edition to each router, until it has that router's tally. `wanted` is
  // the builds that requests are waiting for as the router sends this, which may be long after it
  // took the tally. That census then neither closes nor removes those builds.
  | edition(Frozen<Catalog>)
  | tally(router: Size, edition: Int, Frozen<Tally>, wanted: List<Build>)
  // A router reports its backlog on each tick. `wanted` is the same list, but here the registry
  // reprieves each sealed build in it that isn't yet removable, so that those requests can start.
  | backlog(router: Size, Backlog, wanted: List<Build>)
  // The registry tells each machine which build to run, and the machine answers.
  | assign(Build, sent_at: Duration)
  | alive(machine: Size, sent_at: Duration)

pub data Envelope { to: Node, message: Message }

// Whether a message neither brings news of a declaration nor asks for a step that needs it.
pub spec fn Message.does_without(self, declaration: Declaration) -> Bool {
  match self {
    :start(_, _, catalog) | :edition(catalog) => not catalog.declared.has(declaration)
    :task(_, task) => not declaration.is_needed(task.build, task.authors)
    else => true
  }
}

// Whether a message from edition `since` or later says that `build` is sealed, and starts nothing
// on it.
pub spec fn Message.shuns(self, build: Build, since: Int) -> Bool {
  match self {
    :start(_, start, catalog) => {
      catalog.edition < since or (catalog.is_sealed(build) and start.build != build)
    }
    :edition(catalog) => catalog.edition < since or catalog.is_sealed(build)
    else => true
  }
}

// Whether a message from edition `since` or later isn't the start of this workflow.
pub spec fn Message.lacks(self, id: Id, since: Int) -> Bool {
  if self is :start(_, start, catalog) { catalog.edition < since or start.id != id } else { true }
}

pub spec fn Message.calls_removable(self, build: Build) -> Bool {
  match self {
    :start(_, _, catalog) | :edition(catalog) => catalog.removable.has(build)
    else => false
  }
}

// Whether any catalog that a message carries is of this edition or an earlier one.
pub spec fn Message.is_no_later_than(self, edition: Int) -> Bool {
  match self {
    :start(_, _, catalog) | :edition(catalog) => catalog.edition <= edition
    else => true
  }
}
