// The registry's plan of which build each machine runs, and the reports that it's made from. All of
// it is kept in memory, since the next round of reports restores it.
import ./agenda { Demand }
import ./catalog { Build }
import ./shares

// A machine or a router that's silent for longer than this is taken to be down.
const patience = 15m

pub data Backlog { sent_at: Duration, demands: List<Demand> }
data Report { heard_at: Duration, backlog: Backlog }

pub type Fleet {
  pub readonly plan: List<Build>,         // by machine
  heard_at: Map<Size, Duration> = Map(),  // by machine
  reports: Map<Size, Report> = Map(),     // by router
}

pub fn Fleet.new(machines: Size) -> Fleet { Fleet { plan: List.filled(machines, Build(0)) } }

pub fn Fleet.hear_machine(edit self, machine: Size, now: Duration) { @heard_at[machine] = now }

pub fn Fleet.hear_router(edit self, router: Size, backlog: Backlog, now: Duration) {
  if @reports.get(router) is some(last) and last.backlog.sent_at > backlog.sent_at { return }
  @reports[router] = Report { heard_at: now, backlog }
}

// Divides the machines that are up by backlog. Those that are spare or down get the current build.
pub fn Fleet.rebalance(edit self, current: Build, removable: Set<Build>, now: Duration) {
  up = range_of(@plan.size).filter(machine => @is_up(machine, now))

  // A late report can still name a build that's gone.
  demands = @demands(now).filter(demand => not removable.has(demand.build))

  var wanted = List<Build>()
  for i, share in shares.divide(up.size, demands.map(demand => demand.steps)) {
    wanted.grow_by(share, demands[i].build)
  }

  wanted.grow_to(up.size, current)
  placed = place(up.map(machine => @plan[machine]), wanted)
  @plan = List.filled(@plan.size, current)
  for i, machine in up { @plan[machine] = placed[i] }
}

fn range_of(count: Size) -> List<Size> { List.filled_by(count, i => Size(i)) }

fn Fleet.is_up(self, machine: Size, now: Duration) -> Bool {
  @heard_at.get(machine) is some(at) and now - at <= patience
}

// Each build's backlog over all the routers that are up, the longest-waiting first.
fn Fleet.demands(self, now: Duration) -> List<Demand> {
  var totals = Map<Build, Demand>()
  for _, report in @reports {
    if now - report.heard_at > patience { continue }
    for demand in report.backlog.demands {
      edit total = totals.get_or_insert(demand.build, Demand { ..demand, steps: 0 })
      total.steps += demand.steps
      total.since = min(total.since, demand.since)
    }
  }

  totals.values().sorted_by(demand => (demand.since, demand.build))
}

// Puts `wanted` in an order that leaves as many machines as it can on the build that they run.
fn place(running: [Build], take wanted: List<Build>) -> List<Build> {
  require running.size == wanted.size

  var moving = List<Size>()
  for machine, build in running {
    if wanted.find(build) is some(at) { wanted.remove(at) } else { moving.push(machine) }
  }

  var placed = copy running
  for i, machine in moving { placed[machine] = wanted[i] }
  placed
}
