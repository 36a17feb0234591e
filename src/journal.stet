// All that a router has ever written about its workflows, in order. It exists only in proofs, so
// that claims can speak of the past, which the ledger itself mostly forgets.
import ./catalog { Build, Declaration }
import ./workflow { Id, Start, StepResult, Task }

// A start, and the edition that its router was on when it made it.
pub spec data Made { start: Start, edition: Int }

pub spec data Journal {
  made: List<Made> = [],         // the starts for the requests that it accepted, and for children
  begun: List<Start> = [],       // the workflows that it became the owner of
  steps: List<StepResult> = [],  // the steps that it recorded
}

pub spec fn Journal.with_start(self, start: Start, edition: Int) -> Journal {
  Journal { ..self, made: @made + [Made { start, edition }] }
}

pub spec fn Journal.has_made(self, id: Id) -> Bool {
  any made in @made { made.start.id == id }
}

// Whether it made a workflow's start only after taking its tally for this edition.
pub spec fn Journal.has_made_since(self, id: Id, edition: Int) -> Bool {
  any made in @made { made.start.id == id and made.edition >= edition }
}

pub spec fn Journal.has_start(self, start: Start) -> Bool {
  any made in @made { made.start == start }
}

pub spec fn Journal.has_begun(self, id: Id) -> Bool {
  any start in @begun { start.id == id }
}

// Whether it has recorded the last step of a workflow.
pub spec fn Journal.has_finished(self, id: Id) -> Bool {
  any done in @steps { done.id == id and done.action is :finish }
}

// Whether a workflow has begun, and has had the step before this one recorded.
pub spec fn Journal.has_reached(self, id: Id, step: Int) -> Bool {
  @has_begun(id) and (step == 0 or any done in @steps { done.id == id and done.step + 1 == step })
}

// Whether `build` started a workflow, or ran one of its steps before this one.
pub spec fn Journal.is_author(self, build: Build, id: Id, step: Int) -> Bool {
  (any start in @begun { start.id == id and start.build == build })
    or any done in @steps { done.id == id and done.step < step and done.build == build }
}

// Whether a task is for a step that its workflow has reached, and names all of that step's authors.
pub spec fn Journal.backs(self, task: Task) -> Bool {
  opaque
  @has_reached(task.id, task.step) and every author: Build {
    if @is_author(author, task.id, task.step) { task.authors.has(author) }
  }
}

// Whether none of the steps that it has recorded needed this declaration.
pub spec fn Journal.does_without(self, declaration: Declaration) -> Bool {
  opaque
  every done in @steps {
    done.build != declaration.build
      or done.build == declaration.author
      or not @is_author(declaration.author, done.id, done.step)
  }
}

pub spec fn Journal.makes_each_once(self) -> Bool {
  opaque
  every j, later in @made {
    every i in 0..j { @made[i].start.id != later.start.id }
  }
}

// Whether each step that asked for a child has made one, of that kind and on that step's build.
pub spec fn Journal.has_every_child(self) -> Bool {
  opaque
  every done in @steps {
    if done.action is :child(kind) {
      any made in @made {
        made.start.id == done.id + [done.step + 1]
          and made.start.kind == kind
          and made.start.build == done.build
      }
    }
  }
}

// Whether each child that it has made comes from a step that it has recorded.
pub spec fn Journal.has_every_parent(self) -> Bool {
  opaque
  every made in @made {
    made.start.id.size == 1 or any done in @steps { made.start.id == done.id + [done.step + 1] }
  }
}

pub spec fn Journal.begins_each_once(self) -> Bool {
  opaque
  every j, later in @begun {
    every i in 0..j { @begun[i].id != later.id }
  }
}

// Whether each workflow's steps are in order, with none repeated and none skipped.
pub spec fn Journal.has_each_step_once(self) -> Bool {
  opaque
  every j, later in @steps {
    @has_reached(later.id, later.step)
      and every i in 0..j { @steps[i].id != later.id or @steps[i].step < later.step }
  }
}

pub spec fn Journal.extends(self, earlier: Journal) -> Bool {
  earlier.made.is_prefix_of(@made)
    and earlier.begun.is_prefix_of(@begun)
    and earlier.steps.is_prefix_of(@steps)
}
