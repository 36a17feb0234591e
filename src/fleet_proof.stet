// What rule 5 means, and the terms that its proof uses.
part of fleet

// Whether the machines that are up are shared fairly, and the rest are as they were `earlier`.
pub spec fn Fleet.is_fairly_assigned(
  self,
  earlier: [Build],
  current: Build,
  removable: Set<Build>,
  now: Duration,
) -> Bool {
  opaque
  up = @taken_as_up(now)
  @assignments.size == earlier.size
    and (every machine, build in @assignments {
      up.has(machine) or is_left_alone(earlier[machine], build, current, removable)
    })
    and is_fair(
      up.map(machine => @assignments[machine]),
      current,
      build => @waiting(build, removable, now),
    )
}

spec fn is_left_alone(was: Build, build: Build, current: Build, removable: Set<Build>) -> Bool {
  build == if removable.has(was) { current } else { was }
}

// Rule 5, where `given` has a build for each machine, and `steps` is each build's backlog.
spec fn is_fair(given: [Build], current: Build, steps: fn(Build) -> Int) -> Bool {
  every build: Build {
    (build == current or given.count_of(build) <= steps(build)) and every other: Build {
      (mine, theirs) = (given.count_of(build), given.count_of(other))

      // While a build is short of machines, none is spare, and moving one to it from another build
      // would leave that one at least as crowded. If it has none, no other build has two.
      if mine < steps(build) {
        theirs <= steps(other)
          and steps(build) * (theirs - 1) <= steps(other) * mine
          and (mine > 0 or theirs <= 1)
      }
    }
  }
}

spec fn Fleet.waiting(self, build: Build, removable: Set<Build>, now: Duration) -> Int {
  if removable.has(build) { 0 } else { reported_steps(@reports.values(), build, now) }
}

// The machines that are known to have been alive in the last 15 minutes. If there are none, it's
// those from which any answer has arrived in that time.
spec fn Fleet.taken_as_up(self, now: Duration) -> [Int] {
  claim every machine in result { 0 <= machine < @assignments.size }

  alive = @answered(known => now - known.sent_at <= 15m)
  if alive.size > 0 { alive } else { @answered(known => now - known.heard_at <= 15m) }
}

// The machines whose answers pass a test, in order.
spec fn Fleet.answered(self, holds: fn(Answers) -> Bool) -> [Int] {
  claim every machine in result { 0 <= machine < @assignments.size }

  range_list(0, @assignments.size).filter(machine => {
    Size.of(machine) is some(key) and @answers.get(key) is some(known) and holds(known)
  })
}

// The steps that are waiting for `build`, by the reports of the routers that aren't silent.
spec fn reported_steps(reports: [Report], build: Build, now: Duration) -> Int {
  reports.sum(report => {
    if now - report.heard_at <= patience { steps_in(report.backlog.demands, build) } else { 0 }
  })
}

spec fn steps_in(demands: [Demand], build: Build) -> Int {
  demands.sum(demand => if demand.build == build { demand.steps } else { 0 })
}

spec fn steps_of(totals: Map<Build, Demand>, build: Build) -> Int {
  if totals.get(build) is some(total) { total.steps } else { 0 }
}

spec fn has_one_per_build(demands: [Demand]) -> Bool {
  every j, later in demands {
    every i in 0..j { demands[i].build != later.build }
  }
}
