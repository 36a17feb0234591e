// The registry's plan of which build each machine runs, and the reports that it's made from. All of
// it is kept in memory, since the next round of reports restores it.
import ./agenda { Demand }
import ./catalog { Build }
import ./shares

// A machine or a router that's silent for longer than this is taken to be down.
const patience = 15m

pub data Backlog { sent_at: Duration, demands: List<Demand> }
data Report { heard_at: Duration, backlog: Backlog }

pub type Fleet {
  pub readonly plan: List<Build>,         // by machine
  heard_at: Map<Size, Duration> = Map(),  // by machine
  reports: Map<Size, Report> = Map(),     // by router
}

pub fn Fleet.new(machines: Size) -> Fleet { Fleet { plan: List.filled(machines, Build(0)) } }

pub fn Fleet.hear_machine(edit self, machine: Size, now: Duration) { @heard_at[machine] = now }

pub fn Fleet.hear_router(edit self, router: Size, backlog: Backlog, now: Duration) {
  if @reports.get(router) is some(last) and last.backlog.sent_at > backlog.sent_at { return }
  @reports[router] = Report { heard_at: now, backlog }
}

// The steps that are waiting for `build`, by the reports of the routers that aren't silent.
spec fn reported_steps(reports: [Report], build: Build, now: Duration) -> Int {
  reports.sum(report => {
    if now - report.heard_at <= patience { steps_in(report.backlog.demands, build) } else { 0 }
  })
}

spec fn steps_in(demands: [Demand], build: Build) -> Int {
  demands.sum(demand => if demand.build == build { demand.steps } else { 0 })
}

spec fn steps_of(totals: Map<Build, Demand>, build: Build) -> Int {
  if totals.get(build) is some(total) { total.steps } else { 0 }
}

spec fn has_one_per_build(demands: [Demand]) -> Bool {
  every j, later in demands {
    every i in 0..j { demands[i].build != later.build }
  }
}

// Divides the machines that are up by backlog. Those that are spare or down get the current build.
pub fn Fleet.rebalance(edit self, current: Build, removable: Set<Build>, now: Duration) {
  up = range_of(@plan.size).filter(machine => @is_up(machine, now))

  // A late report can still name a build that's gone.
  demands = add_up(@reports.values(), now).filter(demand => not removable.has(demand.build))

  var wanted = List<Build>()
  for i, share in shares.divide(up.size, demands.map(demand => demand.steps)) {
    wanted.grow_by(share, demands[i].build)
  }

  wanted.grow_to(up.size, current)
  placed = place(up.map(machine => @plan[machine]), wanted)
  @plan = List.filled(@plan.size, current)
  for i, machine in up { @plan[machine] = placed[i] }
}

fn range_of(count: Size) -> List<Size> { List.filled_by(count, i => Size(i)) }

fn Fleet.is_up(self, machine: Size, now: Duration) -> Bool {
  @heard_at.get(machine) is some(at) and now - at <= patience
}

// Each build's backlog over all the routers that are up, the longest-waiting first.
fn add_up(reports: [Report], now: Duration) -> List<Demand> {
  claim has_one_per_build(result)
  claim every demand in result { demand.steps == reported_steps(reports, demand.build, now) }
  claim every build: Build {
    reported_steps(reports, build, now) == 0 or any demand in result { demand.build == build }
  }

  var totals = Map<Build, Demand>()
  for at, report in reports {
    invariant every build, total in totals { total.build == build }
    invariant every build: Build {
      steps_of(totals, build) == reported_steps(reports[..at], build, now)
    }

    if now - report.heard_at <= patience { add_demands(edit totals, report.backlog.demands) }
  }

  totals.values().sorted_by(demand => (demand.since, demand.build))
}

fn add_demands(edit totals: Map<Build, Demand>, demands: [Demand]) {
  proved require every build, total in totals { total.build == build }
  claim every build, total in totals { total.build == build }
  claim every build: Build {
    steps_of(totals, build) == steps_of(old totals, build) + steps_in(demands, build)
  }

  for at, demand in demands {
    invariant every build, total in totals { total.build == build }
    invariant every build: Build {
      steps_of(totals, build) == steps_of(old totals, build) + steps_in(demands[..at], build)
    }

    edit total = totals.get_or_insert(demand.build, Demand { ..demand, steps: 0 })
    total.steps += demand.steps
    total.since = min(total.since, demand.since)
  }
}

// Puts `wanted` in an order that leaves as many machines as it can on the build that they run.
fn place(running: [Build], take wanted: List<Build>) -> List<Build> {
  require running.size == wanted.size
  claim result.size == running.size
  claim every build: Build { result.count_of(build) == (old wanted).count_of(build) }

  var staying = List<Build?>()
  for machine, build in running {
    invariant staying.size == machine
    invariant wanted.size == running.size - machine + staying.count(kept => kept is none)
    invariant every other: Build {
      staying.count(kept => kept == other) + wanted.count_of(other) == (old wanted).count_of(other)
    }

    staying.push(if wanted.find(build) is some(at) { wanted.remove(at) } else { none })
  }

  var placed = List<Build>(), moved = 0
  for machine, stays in staying {
    invariant placed.size == machine
    invariant moved == staying[..machine].count(kept => kept is none)
    invariant every other: Build {
      placed.count_of(other)
        == staying[..machine].count(kept => kept == other) + wanted[..moved].count_of(other)
    }

    placed.push(stays else wanted[moved])
    if stays is none { moved += 1 }
  }

  placed
}
