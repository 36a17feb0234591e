// Workflows: the code that workers run, and the records that routers keep.
import ./catalog { Build }

// [17] is the 17th workflow that customers started, and [17, 2] is the child of its step 2. A step
// that runs twice therefore names the same child both times.
pub type Id = List<Size> where it.size > 0

// A kind of workflow, as its position in the list of programs.
pub type Kind = Size

// What a step does.
pub type Action = work | sleep(Duration) | child(Kind) | finish

// The code of one kind of workflow. It takes a step for each action, and then one to finish.
pub data Program { name: Text, actions: List<Action> }

pub fn Program.action_at(self, step: Size) -> Action { @actions.get(step) else :finish }

// What a customer asks for. With no build named, it gets the newest.
pub data Request { kind: Kind, build: Build? = none }

// A workflow that has been given a build, and is on its way to the router that will own it.
pub data Start { id: Id, kind: Kind, build: Build }

pub data Workflow {
  kind: Kind,
  started_by: Build,
  authors: List<Build>,  // `started_by`, and each other build that has run one of its steps
  home: Build,           // runs its next step, and is the build that it's counted under
  step: Size,            // the next to run, counting from 0
  wakes_at: Duration,
}

// A step for a worker to run on `build`, continuing the work of `authors`.
pub data Task { id: Id, kind: Kind, step: Size, build: Build, authors: List<Build> }

// A worker's report that it has run a step.
pub data StepResult { id: Id, step: Size, build: Build, action: Action }
