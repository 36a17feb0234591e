// The node that publishes the catalog, assigns machines, and decides when a build can be removed.
//
// Removal takes two censuses. One that finds an old build empty only closes it, since a router may
// have moved a workflow there since its tally. If a census of an edition in which the build is
// closed finds it empty too, nothing can ever reach it again. Until then, a request that names the
// build gets it a reprieve, and the two censuses start over. A build that a request is waiting for
// doesn't count as empty.
import ./catalog { Build, Catalog, Declaration }
import ./census { Census, Tally }
import ./fleet { Fleet }
import ./message { Envelope, Message, Node }

// How long after one census the next begins, if the catalog doesn't change first.
const census_interval = 1h

pub type Registry {
  // On disk
  pub readonly catalog: Frozen<Catalog>,
  pub readonly census: Census,  // the latest that every router answered
  // In memory
  pub readonly tallies: List<Frozen<Tally>?>,  // each router's answer to the present edition
  wanted_in: Map<Build, Int> = Map(),  // the last edition in which an answer had it as wanted
  // Partly on disk
  pub readonly fleet: Fleet,
}
  claim @census.edition <= @catalog.edition

// Whether this is `earlier` with the same edition, or with a later one that nobody has answered.
pub spec fn Registry.follows(self, earlier: Registry) -> Bool {
  @tallies.size == earlier.tallies.size
    and (@catalog.is_same_edition(earlier.catalog)
      or (@catalog.edition > earlier.catalog.edition
        and every answer in @tallies { answer is none }))
}

pub fn Registry.new(routers: Size, machines: Size) -> Registry {
  claim result.catalog.declared.is_empty()

  Registry {
    catalog: Frozen.of(Catalog.new()),
    census: Census { edition: 0, ended_at: 0s, current: 0, tallies: [] },
    tallies: no_tallies(routers),
    fleet: Fleet.new(machines),
  }
}

fn no_tallies(routers: Size) -> List<Frozen<Tally>?> { List.filled(routers, none) }

// Adds a build, which becomes the current one.
pub fn Registry.deploy(edit self) {
  claim identical(@catalog.declared, (old @catalog).declared)

  var next = @catalog.value
  next.deploy()
  @publish(next)
}

// This edits the catalog in place, since a deploy can bring hundreds of declarations.
pub fn Registry.declare(edit self, declaration: Declaration) {
  // Rule 1 goes by the catalog, so that has to hold what the engineers declared, and nothing else.
  claim every other: Declaration {
    @catalog.declared.has(other) == (other == declaration or (old @catalog).declared.has(other))
  }

  @catalog.edit_value(catalog => catalog.declare(declaration))
  @tallies = no_tallies(@tallies.size)
}

// Tallies of different editions are never mixed, so a new edition starts the census again.
fn Registry.publish(edit self, take next: Catalog) {
  proved require next.edition > @catalog.edition,
    every build in @catalog.closed { next.closed.has(build) },
    every build in @catalog.removable { next.removable.has(build) }

  @catalog = Frozen.of(next)
  @tallies = no_tallies(@tallies.size)
}

fn Registry.is_counting(self) -> Bool { @census.edition < @catalog.edition }

// The routers that have yet to answer the census that's under way.
pub fn Registry.awaited(self) -> List<Node> {
  var routers = List<Node>()
  for router, tally in @tallies {
    if @is_counting() and tally is none { routers.push(:router(router)) }
  }

  routers
}

// The present edition, for each router that has yet to answer it.
pub fn Registry.announce(self) -> List<Envelope> {
  @awaited().map(router => Envelope { to: router, message: :edition(@catalog) })
}

pub fn Registry.tick(edit self, now: Duration) -> List<Envelope> {
  claim identical(@catalog.declared, (old @catalog).declared)
  claim @follows(old self)
  claim identical(@census, old @census) and identical(@catalog.removable, (old @catalog).removable)
  claim identical(@tallies, old @tallies) or every answer in @tallies { answer is none }
  claim every sent in result {
    sent.message is :assign(_, _)
      or (sent.message is :edition(catalog) and identical(catalog, @catalog))
  }

  // Rule 5: its messages end with one for each machine, and together those are fair.
  claim @fleet.is_fairly_assigned(old @fleet.assignments, @catalog.current, @catalog.removable, now)
  claim @fleet.assignments.size == old @fleet.assignments.size <= result.size
  claim every at, sent in result {
    machine = at - (result.size - @fleet.assignments.size)
    if machine < 0 {
      sent.message is :edition(_)
    } else {
      sent.to is :machine(to)
        and to == machine
        and sent.message is :assign(build, sent_at)
        and build == @fleet.assignments[machine]
        and sent_at == now
    }
  }

  if not @is_counting() and now >= @census.ended_at + census_interval {
    var next = @catalog.value
    next.reissue()
    @publish(next)
  }

  var out = @announce()
  @fleet.rebalance(@catalog.current, @catalog.removable, now)
  for machine, build in @fleet.assignments {
    out.push(Envelope { to: :machine(machine), message: :assign(build, now) })
  }

  out
}

// The tally that it has from a router, counting one that's in `message`.
pub spec fn Registry.tally_after(self, message: Message, router: Int) -> Frozen<Tally>? {
  if message is :tally(sender, edition, tally, _)
      and sender == router
      and edition == @catalog.edition {
    return tally
  }

  if 0 <= router < @tallies.size { @tallies[router] } else { none }
}

pub fn Registry.receive(edit self, message: Message, now: Duration) {
  claim identical(@catalog.declared, (old @catalog).declared)
  claim @follows(old self)
  claim @fleet.assignments == old @fleet.assignments
  claim every build in (old @catalog).removable { @catalog.removable.has(build) }
  claim every router, answer in @tallies {
    answer is none
      or identical(answer, (old @tallies)[router])
      or identical(answer, (old self).tally_after(message, router))
  }

  // Nothing becomes removable unless it was sealed already, and is in no router's tally.
  spec before = old self
  claim if @census.edition == before.census.edition {
    identical(@catalog.removable, before.catalog.removable)
  } else {
    @census.edition == before.catalog.edition and every router in 0..before.tallies.size {
      before.tally_after(message, router) is some(tally) and every build in @catalog.removable {
        before.catalog.removable.has(build)
          or (before.catalog.is_sealed(build) and not tally.builds.has(build))
      }
    }
  }

  // A census has every router's tally, and no other.
  claim if @census.edition == before.census.edition {
    identical(@census, before.census)
  } else {
    @census.tallies.size == before.tallies.size and every router, kept in @census.tallies {
      before.tally_after(message, router) is some(tally) and identical(kept, tally)
    }
  }

  match message {
    :tally(router, edition, tally, wanted) => if edition == @catalog.edition and @is_counting() {
      for build in wanted { @wanted_in[build] = edition }
      @tallies[router] = tally
      if @tallies.all(answer => answer is not none) { @finish_census(now) }
    }
    :backlog(router, backlog, wanted) => {
      @fleet.hear_router(router, backlog, now)
      for build in wanted { @reprieve(build) }
    }
    :alive(machine, sent_at) => @fleet.hear_machine(machine, sent_at, now)
    else => panic("that message isn't for the registry")
  }
}

// This takes a new edition, since routers that have taken their tallies may now start work there.
fn Registry.reprieve(edit self, build: Build) {
  if @catalog.removable.has(build) or not @catalog.is_sealed(build) { return }

  var next = @catalog.value
  next.reprieve(build)
  @publish(next)
}

fn Registry.finish_census(edit self, now: Duration) {
  @census = Census {
    edition: @catalog.edition,
    ended_at: now,
    current: @catalog.current,
    tallies: @tallies.filter_map(answer => answer),
  }

  var next = @catalog.value
  for build in 0..@catalog.current {
    invariant every other: Build {
      if @catalog.is_sealed(other) { next.is_sealed(other) }
    }

    if @census.mentions(build) or @wanted_in.get(build) == @catalog.edition { continue }
    if @catalog.is_sealed(build) { next.remove(build) } else { next.close(build) }
  }

  if next.edition > @catalog.edition { @publish(next) } else { @catalog = Frozen.of(next) }
}

pub fn Registry.crash(edit self) {
  claim identical(@catalog, old @catalog)
  claim @fleet.assignments == old @fleet.assignments

  @tallies = no_tallies(@tallies.size)
  @wanted_in.clear()
  @fleet.crash()
}
