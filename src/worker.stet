// A machine, which runs one build at a time. Running a step takes it one tick, and so does loading
// another build.
import ./catalog { Build }
import ./message { Envelope, Message }
import ./router { RouterCount }
import ./workflow { Program, StepResult, Task }

pub data Job { router: Size, task: Task }

pub type Worker {
  number: Size,
  routers: RouterCount,
  // On disk
  pub readonly build: Build = 0,
  assigned: Build = 0,
  assigned_at: Duration = 0s,
  moves: Size = 0,  // how many times it has changed build
  next_router: Size,
  // In memory
  pub readonly job: Job? = none,
}
  // A step runs on the build that its router chose.
  claim if @job is some(job) { job.task.build == @build }

pub fn Worker.new(number: Size, routers: RouterCount) -> Worker {
  Worker { number, routers, next_router: number % routers }
}

pub fn Worker.receive(edit self, message: Message, now: Duration) -> List<Envelope> {
  claim if message is :assign(build, sent_at) and sent_at >= old @assigned_at {
    @assigned == build and @assigned_at == sent_at
  } else {
    @assigned == old @assigned and @assigned_at == old @assigned_at
  }

  match message {
    // The router offers a step again if it's dropped here.
    :task(router, task) => {
      if @job is none and task.build == @build { @job = Job { router, task } }
      []
    }
    :assign(build, sent_at) => {
      if sent_at >= @assigned_at {
        @assigned = build
        @assigned_at = sent_at
      }

      [Envelope { to: :registry, message: :alive(@number, now) }]
    }
    else => panic("that message isn't for a worker")
  }
}

// Finishes the step in hand, and then loads its assigned build, or asks the next router for more.
pub fn Worker.tick(edit self, programs: [Program], now: Duration) -> List<Envelope> {
  claim @build == old @assigned and @job is none
  claim every sent in result { sent.message is :done(_) | :moved(_, _) | :poll(_, _, _, _) }

  // A result is for the step in hand, and names the build that really ran it.
  claim every sent in result {
    if sent.message is :done(done) {
      old @job is some(Job { router, task })
        and sent.to == :router(router)
        and done.id == task.id
        and done.step == task.step
        and done.build == old @build
        and done.action == (programs[task.kind].actions.get(task.step) else :finish)
    }
  }

  var out = List<Envelope>()
  if @job is some(Job { router, task }) {
    action = programs[task.kind].action_at(task.step)
    done = StepResult { id: task.id, step: task.step, build: @build, action }
    out.push(Envelope { to: :router(router), message: :done(done) })
  }

  @job = none
  if @build != @assigned {
    @build = @assigned
    @moves += 1
    for router in 0..@routers {
      out.push(Envelope { to: :router(router), message: :moved(@number, @moves) })
    }
  } else {
    out.push(Envelope { to: :router(@next_router), message: :poll(@number, @build, @moves, now) })
    @next_router = (@next_router + 1) % @routers
  }

  out
}

pub fn Worker.crash(edit self) { @job = none }
