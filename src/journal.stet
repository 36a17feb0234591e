// All that a router has ever written about its workflows, in order. It exists only in proofs, so
// that claims can speak of the past, which the ledger itself mostly forgets.
import ./catalog { Build, Declaration }
import ./workflow { Id, Start, StepResult, Task }

pub spec data Journal {
  begun: List<Start> = [],       // the workflows that it became the owner of
  steps: List<StepResult> = [],  // the steps that it recorded
}

pub spec fn Journal.has_begun(self, id: Id) -> Bool {
  any start in @begun { start.id == id }
}

// Whether it has recorded the last step of a workflow.
pub spec fn Journal.has_finished(self, id: Id) -> Bool {
  any done in @steps { done.id == id and done.action is :finish }
}

// Whether a workflow has begun, and has had the step before this one recorded.
pub spec fn Journal.has_reached(self, id: Id, step: Int) -> Bool {
  @has_begun(id) and (step == 0 or any done in @steps { done.id == id and done.step + 1 == step })
}

// Whether `build` started a workflow, or ran one of its steps before this one.
pub spec fn Journal.is_author(self, build: Build, id: Id, step: Int) -> Bool {
  (any start in @begun { start.id == id and start.build == build })
    or any done in @steps { done.id == id and done.step < step and done.build == build }
}

// Whether a task is for a step that its workflow has reached, and names all of that step's authors.
pub spec fn Journal.backs(self, task: Task) -> Bool {
  opaque
  @has_reached(task.id, task.step) and every author: Build {
    if @is_author(author, task.id, task.step) { task.authors.has(author) }
  }
}

// Whether none of the steps that it has recorded needed this declaration.
pub spec fn Journal.does_without(self, declaration: Declaration) -> Bool {
  opaque
  every done in @steps {
    done.build != declaration.build
      or done.build == declaration.author
      or not @is_author(declaration.author, done.id, done.step)
  }
}

pub spec fn Journal.begins_each_once(self) -> Bool {
  every j, later in @begun {
    every i in 0..j { @begun[i].id != later.id }
  }
}

// Whether each workflow's steps are in order, with none repeated and none skipped.
pub spec fn Journal.has_each_step_once(self) -> Bool {
  every j, later in @steps {
    @has_reached(later.id, later.step)
      and every i in 0..j { @steps[i].id != later.id or @steps[i].step < later.step }
  }
}

pub spec fn Journal.extends(self, earlier: Journal) -> Bool {
  earlier.begun.is_prefix_of(@begun) and earlier.steps.is_prefix_of(@steps)
}
