// A router's timers and queues of due steps. They're kept in memory, and rebuilt from the ledger
// after a crash.
import ./catalog { Build }
import ./workflow { Id, Workflow }

// How long a worker has to report a step, before it's offered again.
const lease = 5m

// The steps that are waiting for a machine that runs `build`.
pub data Demand { build: Build, steps: Size, since: Duration }

// A time at which to offer a step. Alarms aren't canceled, but ignored once the step is recorded.
data Alarm { at: Duration, id: Id, step: Size }

fn is_earlier(a: Alarm, b: Alarm) -> Bool { a.at < b.at }

fn Alarm.is_wanted(self, workflows: Map<Id, Workflow>) -> Bool {
  workflows.get(@id) is some(owned) and owned.step == @step
}

// A step's result can arrive while it's queued to be offered again. Its alarm then stays until it's
// first in the queue, and is counted in `recorded`.
type Queue {
  alarms: Deque<Alarm> = Deque(),
  recorded: Size = 0,
  // The steps that are leased to late polls, and since when each had waited. Their machines may be
  // long gone, so these still count as waiting.
  in_doubt: Map<Id, Duration> = Map(),
}

fn Queue.skip_recorded(edit self, workflows: Map<Id, Workflow>) {
  while @recorded > 0 and not @alarms[0].is_wanted(workflows) {
    @alarms.pop_front()
    @recorded -= 1
  }
}

fn Queue.demand(self, build: Build) -> Demand {
  var times = @in_doubt.values()
  if @alarms.first() is some(first) { times.push(first.at) }
  since = times.min() else panic("an empty queue has no demand")
  Demand { build, steps: @alarms.size - @recorded + @in_doubt.size, since }
}

// A workflow doesn't change its home while a step is due, so that step stays in one queue.
pub type Agenda {
  alarms: Heap<Alarm> = Heap(),
  queues: Map<Build, Queue> = Map(),
  leased: Set<Id> = Set(),  // A due step is in no queue's alarms while it's here.
}

pub fn Agenda.of(workflows: Map<Id, Workflow>) -> Agenda {
  var agenda = Agenda {}
  for id, owned in workflows { agenda.schedule(id, owned) }
  agenda
}

pub fn Agenda.schedule(edit self, id: Id, owned: Workflow) {
  @alarms.push(Alarm { at: owned.wakes_at, id, step: owned.step }, is_earlier)
}

fn Agenda.wake(edit self, workflows: Map<Id, Workflow>, now: Duration) {
  while @alarms.peek() is some(first) and first.at <= now {
    alarm = @alarms.pop(is_earlier) else panic("the heap has a first alarm")
    if alarm.is_wanted(workflows) {
      @leased.swap_remove(alarm.id)
      edit queue = @queues.get_or_insert(workflows[alarm.id].home, Queue {})
      queue.in_doubt.swap_remove(alarm.id)
      queue.alarms.push_back(alarm)
    }
  }
}

// Leases out the step that has waited longest for `build`, and returns its workflow. If there's
// none, a prompt poll takes over what's left of a late one's lease.
pub fn Agenda.lease_next(
  edit self,
  build: Build,
  workflows: Map<Id, Workflow>,
  now: Duration,
  is_late: Bool = false,
) -> Id? {
  @wake(workflows, now)
  edit queue = @queues.get(build) else return none
  queue.skip_recorded(workflows)
  alarm = queue.alarms.pop_front() else {
    if is_late or queue.in_doubt.is_empty() { return none }
    id = copy queue.in_doubt.key_at(0)
    queue.in_doubt.swap_remove(id)
    return id
  }

  if is_late { queue.in_doubt[alarm.id] = alarm.at }
  @leased.add(alarm.id)
  @alarms.push(Alarm { ..alarm, at: now + lease }, is_earlier)
  alarm.id
}

// Takes a workflow's due step out of the backlog, just before its result is recorded.
pub fn Agenda.cross_off(edit self, id: Id, workflows: Map<Id, Workflow>, now: Duration) {
  home = workflows[id].home
  if @leased.swap_remove(id) {
    if edit @queues.get(home) is some(queue) { queue.in_doubt.swap_remove(id) }
  } else {
    @wake(workflows, now)
    @queues[home].recorded += 1
  }
}

// The steps that are due, and not leased to a prompt poll.
pub fn Agenda.backlog(edit self, workflows: Map<Id, Workflow>, now: Duration) -> List<Demand> {
  @wake(workflows, now)
  for _, edit queue in @queues { queue.skip_recorded(workflows) }
  @queues.retain((_, queue) => not queue.alarms.is_empty() or not queue.in_doubt.is_empty())
  @queues.map((build, queue) => queue.demand(build))
}
