// Which build the registry assigns to each machine, and the reports that it goes by.
part fleet_proof

import ./agenda { Demand }
import ./catalog { Build }
import ./shares

// How long news of a node can be trusted. A machine or a router that's silent for longer than this
// is taken to be down. A machine's poll or answer that was sent longer ago is late: the machine may
// have gone down since.
const patience = 15m

pub fn is_late(sent_at: Duration, now: Duration) -> Bool { now - sent_at > patience }

fn is_silent(heard_at: Duration, now: Duration) -> Bool { now - heard_at > patience }

pub data Backlog { sent_at: Duration, demands: List<Demand> }
data Report { heard_at: Duration, backlog: Backlog }

// When one of a machine's answers last arrived, and when the newest of them was sent. Those can be
// different answers, since one can overtake another.
data Answers { heard_at: Duration, sent_at: Duration }

pub type Fleet {
  // On disk
  pub readonly assignments: List<Build>,  // by machine
  // In memory
  answers: Map<Size, Answers> = Map(),    // by machine
  reports: Map<Size, Report> = Map(),     // by router
}

pub fn Fleet.new(machines: Size) -> Fleet { Fleet { assignments: List.filled(machines, Build(0)) } }

pub fn Fleet.hear_machine(edit self, machine: Size, sent_at: Duration, now: Duration) {
  edit known = @answers.get_or_insert(machine, Answers { heard_at: now, sent_at })
  known = Answers { heard_at: now, sent_at: max(known.sent_at, sent_at) }
}

pub fn Fleet.hear_router(edit self, router: Size, backlog: Backlog, now: Duration) {
  if @reports.get(router) is some(last) and last.backlog.sent_at > backlog.sent_at { return }
  @reports[router] = Report { heard_at: now, backlog }
}

pub fn Fleet.crash(edit self) {
  claim @assignments == old @assignments

  @answers.clear()
  @reports.clear()
}

// Divides the machines that it takes as up by backlog, and gives the spare ones the current build.
// A machine that's silent, or whose answers are all late, may still be hard at work. So it's left
// where it is, unless that build is removable.
pub fn Fleet.rebalance(edit self, current: Build, removable: Set<Build>, now: Duration) {
  spec before = old self
  claim @assignments.size == before.assignments.size
  claim identical(self, Fleet { ..before, assignments: @assignments })
  claim @is_fairly_assigned(before.assignments, current, removable, now)

  up = @machines_up(now)

  // A late report can still name a build that's gone.
  demands = add_up(@reports.values(), now).filter(demand => not removable.has(demand.build))
  prove every build: Build {
    steps_in(demands, build) == before.waiting(build, removable, now)
  }

  placed = place(up.map(machine => @assignments[machine]), apportion(up.size, demands, current))
  @assignments = @assignments.map(build => if removable.has(build) { current } else { build })
  for i, machine in up {
    invariant @assignments.size == before.assignments.size
    invariant every j in 0..i { @assignments[up[j]] == placed[j] }
    invariant every other, build in @assignments {
      up.has(other) or is_left_alone(before.assignments[other], build, current, removable)
    }

    @assignments[machine] = placed[i]
  }

  prove up.map(machine => @assignments[machine]) == placed
}

// A build for each of the machines, in no particular order.
fn apportion(machines: Size, demands: [Demand], current: Build) -> List<Build> {
  proved require has_one_per_build(demands)
  claim result.size == machines
  claim is_fair(result, current, build => steps_in(demands, build))

  divided = shares.divide(machines, demands.map(demand => demand.steps))
  var wanted = List<Build>()
  for i, share in divided {
    invariant wanted.size == divided[..i].sum()
    invariant every j in 0..i { wanted.count_of(demands[j].build) == divided[j] }
    invariant every build: Build {
      wanted.count_of(build) == 0 or any j in 0..i { demands[j].build == build }
    }

    wanted.grow_by(share, demands[i].build)
  }

  prove every demand in demands { steps_in(demands, demand.build) == demand.steps }
  prove every build: Build {
    steps_in(demands, build) == 0 or any demand in demands { demand.build == build }
  }

  prove wanted.size == machines or every i, share in divided { share == demands[i].steps }
  wanted.grow_to(machines, current)
  wanted
}

// A late answer may be from a machine that has gone down since. So those count only while the
// network is so slow that there are no others.
fn Fleet.machines_up(self, now: Duration) -> List<Size> {
  claim result == @taken_as_up(now)
  claim every j, later in result {
    every i in 0..j { result[i] < later }
  }

  prompt = @machines_where(known => not is_late(known.sent_at, now))
  if prompt.is_empty() {
    @machines_where(known => not is_silent(known.heard_at, now))
  } else {
    prompt
  }
}

fn Fleet.machines_where(self, holds: fn(Answers) -> Bool) -> List<Size> {
  claim result == @answered(holds)
  claim every j, later in result {
    every i in 0..j { result[i] < later }
  }

  range_of(@assignments.size)
    .filter(machine => @answers.get(machine) is some(known) and holds(known))
}

fn range_of(count: Size) -> List<Size> { List.filled_by(count, i => Size(i)) }

// Each build's backlog over all the routers that are up, the longest-waiting first.
fn add_up(reports: [Report], now: Duration) -> List<Demand> {
  claim has_one_per_build(result)
  claim every demand in result { demand.steps == reported_steps(reports, demand.build, now) }
  claim every build: Build {
    reported_steps(reports, build, now) == 0 or any demand in result { demand.build == build }
  }

  var totals = Map<Build, Demand>()
  for at, report in reports {
    invariant every build, total in totals { total.build == build }
    invariant every build: Build {
      steps_of(totals, build) == reported_steps(reports[..at], build, now)
    }

    if not is_silent(report.heard_at, now) { add_demands(edit totals, report.backlog.demands) }
  }

  totals.values().sorted_by(demand => (demand.since, demand.build))
}

fn add_demands(edit totals: Map<Build, Demand>, demands: [Demand]) {
  proved require every build, total in totals { total.build == build }
  claim every build, total in totals { total.build == build }
  claim every build: Build {
    steps_of(totals, build) == steps_of(old totals, build) + steps_in(demands, build)
  }

  for at, demand in demands {
    invariant every build, total in totals { total.build == build }
    invariant every build: Build {
      steps_of(totals, build) == steps_of(old totals, build) + steps_in(demands[..at], build)
    }

    edit total = totals.get_or_insert(demand.build, Demand { ..demand, steps: 0 })
    total.steps += demand.steps
    total.since = min(total.since, demand.since)
  }
}

// Puts `wanted` in an order that leaves as many machines as it can on the build that they run.
fn place(running: [Build], take wanted: List<Build>) -> List<Build> {
  require running.size == wanted.size
  claim result.size == running.size
  claim every build: Build { result.count_of(build) == (old wanted).count_of(build) }

  var staying = List<Build?>()
  for machine, build in running {
    invariant wanted.size == running.size - machine + staying.count(kept => kept is none)
    invariant every other: Build {
      staying.count(kept => kept == other) + wanted.count_of(other) == (old wanted).count_of(other)
    }

    staying.push(if wanted.find(build) is some(at) { wanted.remove(at) } else { none })
  }

  var placed = List<Build>(), moved = 0
  for machine, stays in staying {
    invariant moved == staying[..machine].count(kept => kept is none)
    invariant every other: Build {
      placed.count_of(other)
        == staying[..machine].count(kept => kept == other) + wanted[..moved].count_of(other)
    }

    placed.push(stays else wanted[moved])
    if stays is none { moved += 1 }
  }

  placed
}
