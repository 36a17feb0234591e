// A router's timers and queues of due steps. They're kept in memory, and rebuilt from the ledger
// after a crash.
import ./catalog { Build }
import ./workflow { Id, Workflow }

// How long a worker has to report a step, before it's offered again.
const lease = 5m

// The steps that are waiting for a machine that runs `build`.
pub data Demand { build: Build, steps: Size, since: Duration }

// A time at which to offer a step. Alarms aren't canceled, but ignored once the step is recorded.
data Alarm { at: Duration, id: Id, step: Size }

fn is_earlier(a: Alarm, b: Alarm) -> Bool { a.at < b.at }

fn Alarm.is_wanted(self, workflows: Map<Id, Workflow>) -> Bool {
  workflows.get(@id) is some(owned) and owned.step == @step
}

// A workflow doesn't change its home while a step is due, so that step stays in one queue.
pub type Agenda { alarms: Heap<Alarm> = Heap(), queues: Map<Build, Deque<Alarm>> = Map() }

pub fn Agenda.of(workflows: Map<Id, Workflow>) -> Agenda {
  var agenda = Agenda {}
  for id, owned in workflows { agenda.schedule(id, owned) }
  agenda
}

pub fn Agenda.schedule(edit self, id: Id, owned: Workflow) {
  @alarms.push(Alarm { at: owned.wakes_at, id, step: owned.step }, is_earlier)
}

fn Agenda.wake(edit self, workflows: Map<Id, Workflow>, now: Duration) {
  while @alarms.peek() is some(first) and first.at <= now {
    alarm = @alarms.pop(is_earlier) else panic("the heap has a first alarm")
    if alarm.is_wanted(workflows) {
      @queues.get_or_insert(workflows[alarm.id].home, Deque()).push_back(alarm)
    }
  }
}

// Leases out the step that has waited longest for `build`, and returns its workflow.
pub fn Agenda.lease_next(
  edit self,
  build: Build,
  workflows: Map<Id, Workflow>,
  now: Duration,
) -> Id? {
  @wake(workflows, now)
  edit queue = @queues.get(build) else return none
  skip_recorded(edit queue, workflows)
  alarm = try queue.pop_front()
  @alarms.push(Alarm { ..alarm, at: now + lease }, is_earlier)
  alarm.id
}

// A step that's recorded after its lease ran out is counted until it's first in its queue.
pub fn Agenda.backlog(edit self, workflows: Map<Id, Workflow>, now: Duration) -> List<Demand> {
  @wake(workflows, now)
  for _, edit queue in @queues { skip_recorded(edit queue, workflows) }
  @queues.retain((_, queue) => not queue.is_empty())
  @queues.map((build, queue) => Demand { build, steps: queue.size, since: queue[0].at })
}

fn skip_recorded(edit queue: Deque<Alarm>, workflows: Map<Id, Workflow>) {
  while queue.first() is some(alarm) and not alarm.is_wanted(workflows) { queue.pop_front() }
}
