// All the nodes, and the messages between them. The caller decides what happens next: which message
// arrives, and how often, which is lost, whose timer fires and who crashes.
part cluster_proof

import ./catalog { Build, Catalog, Declaration }
import ./census { Census, Tally }
import ./customers { Customers, gateway_of }
import ./journal { Journal }
import ./message { Envelope, Message, Node }
import ./network { Network, Ticket }
import ./registry { Registry }
import ./router { Router, RouterCount, owner, owner_of }
import ./worker { Job, Worker }
import ./workflow { Id, Program, Request, Start, Task }

pub type Cluster {
  pub readonly programs: List<Program>,
  pub readonly customers: Customers,
  pub readonly registry: Registry,
  pub readonly routers: List<Router>,
  pub readonly workers: List<Worker>,
  pub readonly network: Network,
}
  // Rule 1: a step runs only on a build declared able to continue its workflow.
  claim every worker in @workers {
    if worker.job is some(job) {
      @registry.catalog.can_continue(worker.build, job.task.authors)
    }
  }
  // The same, going by all that the router has ever recorded of the workflow.
  claim every worker in @workers {
    if worker.job is some(Job { router, task }) {
      router < @routers.size
        and may_run(
          @registry.catalog,
          @routers[router].ledger.journal,
          task.id,
          task.step,
          worker.build,
        )
    }
  }
  // No step has ever been recorded from a build that wasn't able to run it.
  claim every router in @routers {
    every done in router.ledger.journal.steps {
      may_run(@registry.catalog, router.ledger.journal, done.id, done.step, done.build)
    }
  }
  // Rule 2: no live workflow or unacknowledged start is on a removable build, and no router would
  // give it a new request, even one that names it.
  claim every build in @registry.catalog.removable {
    every router in @routers {
      router.ledger.is_clear_of(build)
        and router.ledger.catalog.current != build
        and not router.ledger.catalog.takes_requests(build)
    }
  }
  // So deleting every removable build strands nobody.
  claim every router in @routers {
    every _, owned in router.ledger.workflows {
      not @registry.catalog.removable.has(owned.home)
        and @registry.catalog.can_continue(owned.home, owned.authors)
    }
  }
  // Rule 3, with the claims on Census. The last census has every workflow that's live or starting,
  // apart from those whose start a router made after its own tally.
  claim every router in @routers {
    every id: Id {
      if router.ledger.holds(id) {
        @registry.census.lists(id) or is_made_since(@routers, id, @registry.census.edition)
      }
    }
  }
  // Rule 4, with the claims on Ledger. Nothing is lost: a request is repeated until it's refused or
  // a router has made its start, and that router keeps the start until its workflow has begun.
  claim every number in 1..=@customers.requested {
    @customers.waiting.has(number) or @customers.refused.has(number) or is_made(@routers, [number])
  }
  claim every router in @routers {
    every made in router.ledger.journal.made {
      router.ledger.starts.has(made.start.id) or has_begun(@routers, made.start.id)
    }
  }
  // No two routers make a start for the same workflow.
  claim every number, router in @routers {
    every made in router.ledger.journal.made { number == maker_of(made.start.id, router.routers) }
  }
  // No two routers begin the same workflow, and each begins just as its start was made.
  claim every number, router in @routers {
    every start in router.ledger.journal.begun {
      number == owner_of(start.id, router.routers) and has_start(@routers, start)
    }
  }
  // Rule 13: a refused request named a build that's removable, and no router has made its start.
  claim every number in @customers.refused {
    names_removable(@customers, number, @registry.catalog) and not is_made(@routers, [number])
  }
  claim every build in @customers.refused_builds { @registry.catalog.removable.has(build) }
  // No crash, or anything else, takes back what a router has written.
  claim every method {
    @routers.size == old @routers.size and every number, router in @routers {
      router.ledger.journal.extends((old @routers)[number].ledger.journal)
    }
  }
  // The rest say why those stay true, and are explained in cluster_proof.stet.
  claim @customers.routers == @routers.size
    and every router in @routers { router.routers == @routers.size }
  claim relies_only_on_declarations(@registry, @routers, @network)
  claim tasks_are_genuine(@routers, @workers, @network)
  claim handovers_are_genuine(@routers, @network)
  claim removals_are_genuine(@registry, @routers, @network)
  claim refusals_are_genuine(@customers, @registry.catalog, @routers, @network)
  claim editions_are_in_order(@registry, @routers, @network)
  claim tallies_are_genuine(@registry, @routers, @network)
  claim empty_builds_stay_empty(@registry, @routers, @network)
  claim nothing_slips_between_tallies(@routers, @network, @registry.catalog.edition)
  claim uncounted_workflows_are_gone(@registry.census, @routers, @network)

// Whether a workflow has reached this step, and `build` is declared able to continue the build that
// started it and each one that ran an earlier step.
spec fn may_run(catalog: Catalog, journal: Journal, id: Id, step: Size, build: Build) -> Bool {
  journal.has_reached(id, step) and every author: Build {
    if journal.is_author(author, id, step) {
      author == build or catalog.declared.has(Declaration { build, author })
    }
  }
}

spec fn names_removable(customers: Customers, number: Size, catalog: Catalog) -> Bool {
  customers.request_numbered(number) is some(request)
    and request.build is some(named)
    and catalog.removable.has(named)
}

// A request's start is made by the router that it was sent to, and a child's by its parent's owner.
spec fn maker_of(id: Id, routers: RouterCount) -> Int {
  if id.size == 1 { gateway_of(id[0], routers) } else { owner_of(id[..id.size - 1], routers) }
}

pub fn Cluster.new(take programs: List<Program>, routers: RouterCount, machines: Size) -> Cluster {
  Cluster {
    programs,
    customers: Customers.new(routers),
    registry: Registry.new(routers, machines),
    routers: List.filled_by(routers, number => Router.new(number, routers)),
    workers: List.filled_by(machines, number => Worker.new(number, routers)),
    network: Network.new(),
  }
}

// The registry, the routers and the machines.
pub fn Cluster.servers(self) -> List<Node> {
  var nodes: List<Node> = [:registry]
  for number in 0..@routers.size { nodes.push(:router(number)) }
  for number in 0..@workers.size { nodes.push(:machine(number)) }
  nodes
}

pub fn Cluster.deploy(edit self) { @registry.deploy() }

pub fn Cluster.declare(edit self, declaration: Declaration) { @registry.declare(declaration) }

// The registry sends its catalog to the routers now, without waiting for its next tick.
pub fn Cluster.announce(edit self) { @network.send(@registry.announce()) }

pub fn Cluster.request(edit self, request: Request, now: Duration) {
  @network.send([@customers.request(request, now)])
}

// The message stays in flight, and can arrive again, until it's discarded. Returns how soon its
// recipient wants an extra tick, if at all.
pub fn Cluster.deliver(edit self, ticket: Ticket, now: Duration) -> Duration? {
  proved require @network.in_flight.has(ticket)

  Envelope { to, message } = @network.in_flight[ticket]
  match to {
    :customers => @customers.receive(message)
    :registry => @deliver_to_registry(ticket, now)
    :router(number) => return @deliver_to_router(ticket, number, now)
    :machine(number) => @network.send(@workers[number].receive(message, now))
  }

  none
}

fn Cluster.deliver_to_registry(edit self, ticket: Ticket, now: Duration) {
  proved require @network.in_flight.has(ticket)

  spec before = @registry
  spec message = @network.in_flight[ticket].message
  @registry.receive(@network.in_flight[ticket].message, now)
  proof {
    if @registry.census.edition != before.census.edition {
      prove every number, router in @routers {
        router.ledger.catalog.edition == before.catalog.edition
          and identical(before.tally_after(message, number), some(router.ledger.tally))
      }

      prove every id: Id {
        @registry.census.lists(id) or is_unlisted(@routers, id, before.catalog.edition)
      }

      prove every build in @registry.catalog.removable {
        before.catalog.removable.has(build) or is_uncounted(@routers, build, before.catalog.edition)
      }
    }

    removable_builds_are_empty(@registry, @routers, @network)
  }
}

fn Cluster.deliver_to_router(edit self, ticket: Ticket, number: Size, now: Duration) -> Duration? {
  proved require @network.in_flight.has(ticket), @network.in_flight[ticket].to == :router(number)

  spec before = self
  reaction = @routers[number].receive(@network.in_flight[ticket].message, now)
  proof no_start_is_lost(before, ticket, number, @routers)               // Rule 4
  proof refusals_stand(before, ticket, number, @routers, reaction.sent)  // Rule 13

  @network.send(reaction.sent)
  proof removable_builds_are_empty(@registry, @routers, @network)  // Rule 2
  reaction.extra_tick_after
}

pub fn Cluster.discard(edit self, ticket: Ticket) { @network.discard(ticket) }

pub fn Cluster.tick(edit self, node: Node, now: Duration) {
  match node {
    :customers => @network.send(@customers.tick(now))
    :registry => @network.send(@registry.tick(now))
    :router(number) => @network.send(@routers[number].tick(now))
    :machine(number) => @network.send(@workers[number].tick(@programs, now))
  }
}

// The node forgets all that isn't on its disk.
pub fn Cluster.crash(edit self, node: Node) {
  match node {
    :customers => panic("the customers don't crash")
    :registry => @registry.crash()
    :router(number) => @routers[number].crash()
    :machine(number) => @workers[number].crash()
  }
}

// The workflows whose start has been made, but which haven't begun at their owner. No node knows
// this, since a start stays unacknowledged for a while after that.
pub fn Cluster.starting(self) -> Set<Id> {
  // Rule 8, with the claim on Ledger that a workflow that has begun is either live or finished.
  claim every id: Id {
    result.has(id) == (is_made(@routers, id) and not has_begun(@routers, id))
  }

  var ids = Set<Id>()
  for at, router in @routers {
    invariant every id in ids { is_made(@routers, id) and not has_begun(@routers, id) }
    invariant every number in 0..at {
      every id, _ in @routers[number].ledger.starts { ids.has(id) or has_begun(@routers, id) }
    }

    for id, _ in router.ledger.starts {
      if not @has_begun(id) { ids.add(id) }
    }
  }

  ids
}

fn Cluster.has_begun(self, id: Id) -> Bool {
  claim result == has_begun(@routers, id)

  @routers[owner(id, @routers.size)].ledger.has_begun(id)
}

// How many workflows have run their last step. No node knows this.
pub fn Cluster.finished(self) -> Int { @routers.sum(router => router.ledger.finished()) }
