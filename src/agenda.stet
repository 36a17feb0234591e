// A router's timers and queues of due steps. They're kept in memory, and rebuilt from the ledger
// after a crash.
import ./catalog { Build }
import ./workflow { Id, Workflow }

// How long a worker has to report a step, before it's offered again.
const lease = 5m

// The steps that are waiting for a machine that runs `build`.
pub data Demand { build: Build, steps: Size, since: Duration }

// A time at which to offer a step. Alarms aren't canceled, but ignored once the step is recorded.
data Alarm { at: Duration, id: Id, step: Size }

fn is_earlier(a: Alarm, b: Alarm) -> Bool { a.at < b.at }

fn Alarm.is_wanted(self, workflows: Map<Id, Workflow>) -> Bool {
  workflows.get(@id) is some(owned) and owned.step == @step
}

// Steps that are waiting for a poll, oldest first. A result can arrive for one in the middle, from
// an earlier lease. To avoid a search, its alarm stays until it's first, and is only counted.
type Queue { alarms: Deque<Alarm> = Deque(), stale: Size = 0 }

fn Queue.size(self) -> Size { @alarms.size - @stale }

fn Queue.cross_one_off(edit self) { @stale += 1 }

fn Queue.skip_stale(edit self, workflows: Map<Id, Workflow>) {
  while @stale > 0 and not @alarms[0].is_wanted(workflows) {
    @alarms.pop_front()
    @stale -= 1
  }
}

// One build's due steps. Each is in exactly one of these three until its result is recorded, and
// goes back to the queue if its lease runs out.
type DueSteps {
  queue: Queue = Queue {},
  // Leased to a prompt poll
  running: Set<Id> = Set(),
  // Leased to a late poll, whose machine may be long gone. So each still counts as waiting, since
  // the time given here.
  in_doubt: Map<Id, Duration> = Map(),
}

fn DueSteps.lease_oldest(edit self, workflows: Map<Id, Workflow>, is_late: Bool) -> Alarm? {
  @queue.skip_stale(workflows)
  alarm = try @queue.alarms.pop_front()
  if is_late { @in_doubt[alarm.id] = alarm.at } else { @running.add(alarm.id) }
  alarm
}

// Gives a prompt poll what's left of a late one's lease.
fn DueSteps.take_over(edit self) -> Id? {
  if @in_doubt.is_empty() { return none }
  id = copy @in_doubt.key_at(0)
  @in_doubt.swap_remove(id)
  @running.add(id)
  id
}

// Returns false if the step wasn't leased.
fn DueSteps.end_lease(edit self, id: Id) -> Bool {
  @running.swap_remove(id) or @in_doubt.swap_remove(id) is not none
}

fn DueSteps.waiting(self) -> Int { @queue.size() + @in_doubt.size }

// The queue mustn't begin with a stale alarm.
fn DueSteps.demand(self, build: Build) -> Demand? {
  var times = @in_doubt.values()
  if @queue.alarms.first() is some(first) { times.push(first.at) }
  Demand { build, steps: @waiting(), since: try times.min() }
}

// A workflow doesn't change its home while a step is due, so that step stays under one build.
pub type Agenda {
  alarms: Heap<Alarm> = Heap(),  // for the ends of sleeps and of leases
  due: Map<Build, DueSteps> = Map(),
}

pub fn Agenda.of(workflows: Map<Id, Workflow>) -> Agenda {
  var agenda = Agenda {}
  for id, owned in workflows { agenda.schedule(id, owned) }
  agenda
}

pub fn Agenda.schedule(edit self, id: Id, owned: Workflow) {
  @alarms.push(Alarm { at: owned.wakes_at, id, step: owned.step }, is_earlier)
}

// Queues each step whose sleep or lease is over.
fn Agenda.wake(edit self, workflows: Map<Id, Workflow>, now: Duration) {
  while @alarms.peek() is some(first) and first.at <= now {
    alarm = @alarms.pop(is_earlier) else panic("the heap has a first alarm")
    if alarm.is_wanted(workflows) {
      edit steps = @due.get_or_insert(workflows[alarm.id].home, DueSteps {})
      _ = steps.end_lease(alarm.id)
      steps.queue.alarms.push_back(alarm)
    }
  }
}

// The workflow whose step goes to a poll for `build`. That's the one that has been queued longest,
// or else, for a prompt poll, one that's in doubt.
pub fn Agenda.answer_poll(
  edit self,
  build: Build,
  workflows: Map<Id, Workflow>,
  now: Duration,
  is_late: Bool = false,
) -> Id? {
  @wake(workflows, now)
  edit steps = @due.get(build) else return none
  if steps.lease_oldest(workflows, is_late) is some(alarm) {
    @alarms.push(Alarm { ..alarm, at: now + lease }, is_earlier)
    return alarm.id
  }

  if is_late { none } else { steps.take_over() }
}

// Takes a workflow's due step off the agenda, just before its result is recorded.
pub fn Agenda.cross_off(edit self, id: Id, workflows: Map<Id, Workflow>, now: Duration) {
  home = workflows[id].home
  if edit @due.get(home) is some(steps) and steps.end_lease(id) { return }

  @wake(workflows, now)  // After a crash, the step may not have been queued again yet.
  @due[home].queue.cross_one_off()
}

// The steps that are due, and not leased to a prompt poll.
pub fn Agenda.backlog(edit self, workflows: Map<Id, Workflow>, now: Duration) -> List<Demand> {
  @wake(workflows, now)
  for _, edit steps in @due { steps.queue.skip_stale(workflows) }
  @due.retain((_, steps) => steps.waiting() > 0 or not steps.running.is_empty())
  @due.filter_map((build, steps) => steps.demand(build))
}
