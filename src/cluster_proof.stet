// Why a cluster keeps rules 1 to 4 and 13. Each of these facts holds at first, and everything that
// can happen to a cluster preserves it.
part of cluster

// Nothing anywhere relies on a declaration that the registry doesn't have.
spec fn relies_only_on_declarations(
  registry: Registry,
  routers: [Router],
  network: Network,
) -> Bool {
  every declaration: Declaration {
    if not registry.catalog.declared.has(declaration) {
      (every router in routers { router.ledger.does_without(declaration) })
        and every _, sent in network.in_flight { sent.message.does_without(declaration) }
    }
  }
}

// Each step that's on its way to a machine, or has arrived, has its whole history with it.
spec fn tasks_are_genuine(routers: [Router], workers: [Worker], network: Network) -> Bool {
  (every _, sent in network.in_flight {
    if sent.message is :task(router, task) { is_backed(routers, router, task) }
  })
    and every worker in workers {
      if worker.job is some(job) { is_backed(routers, job.router, job.task) }
    }
}

spec fn is_backed(routers: [Router], number: Size, task: Task) -> Bool {
  number < routers.size and routers[number].ledger.journal.backs(task)
}

spec fn is_made(routers: [Router], id: Id) -> Bool {
  any router in routers { router.ledger.journal.has_made(id) }
}

spec fn has_start(routers: [Router], start: Start) -> Bool {
  any router in routers { router.ledger.journal.has_start(start) }
}

spec fn has_begun(routers: [Router], id: Id) -> Bool {
  any router in routers { router.ledger.journal.has_begun(id) }
}

// Each start is on its way to its owner, and each acknowledgment is for something that's on disk.
spec fn handovers_are_genuine(routers: [Router], network: Network) -> Bool {
  routers.size > 0 and every _, sent in network.in_flight { is_genuine_handover(routers, sent) }
}

spec fn is_genuine_handover(routers: [Router], sent: Envelope) -> Bool {
  count = RouterCount.of(routers.size) else return false
  match sent.message {
    :request(number, _) => sent.to is :router(to) and to == gateway_of(number, count)
    :accepted(number) => is_made(routers, [number])
    :start(_, start, _) => {
      has_start(routers, start) and sent.to is :router(to) and to == owner_of(start.id, count)
    }
    :started(id) => has_begun(routers, id)
    else => true
  }
}

// Whether `routers` are a cluster's routers once router `number` has received a message.
spec fn is_after_delivery(
  routers: [Router],
  before: Cluster,
  ticket: Ticket,
  number: Size,
) -> Bool {
  before.network.in_flight.get(ticket) is some(Envelope { to, message })
    and to == :router(number)
    and number < routers.size
    and routers.size == before.routers.size
    and routers[number].has_acted_on(before.routers[number], message)
    and every other, router in routers {
      other == number or identical(router, before.routers[other])
    }
}

// Rule 4, when a router receives a message. Its journal only grows, so whatever had been made or
// begun still has been. It lets go of a start only for an acknowledgment, which is genuine.
proof fn no_start_is_lost(before: Cluster, ticket: Ticket, number: Size, routers: [Router]) {
  require is_after_delivery(routers, before, ticket, number)
  claim every id: Id {
    if has_begun(before.routers, id) { has_begun(routers, id) }
  }

  claim every id: Id {
    if is_made(before.routers, id) or routers[number].ledger.journal.has_made(id) {
      is_made(routers, id)
    }
  }

  claim every start: Start {
    if has_start(before.routers, start) { has_start(routers, start) }
  }

  claim every made in routers[number].ledger.journal.made {
    routers[number].ledger.starts.has(made.start.id) or has_begun(before.routers, made.start.id)
  }
}

// No copy of the catalog has a build as removable unless the registry does.
spec fn removals_are_genuine(registry: Registry, routers: [Router], network: Network) -> Bool {
  opaque
  every build: Build {
    if not registry.catalog.removable.has(build) {
      (every router in routers { not router.ledger.catalog.removable.has(build) })
        and every _, sent in network.in_flight { not sent.message.calls_removable(build) }
    }
  }
}

// Every copy of a request names the same build. So once one is refused, rule 2 keeps out the rest.
spec fn refusals_are_genuine(
  customers: Customers,
  catalog: Catalog,
  routers: [Router],
  network: Network,
) -> Bool {
  opaque
  every _, sent in network.in_flight { fits_its_request(customers, catalog, routers, sent.message) }
}

spec fn fits_its_request(
  customers: Customers,
  catalog: Catalog,
  routers: [Router],
  message: Message,
) -> Bool {
  match message {
    :request(number, request) => customers.request_numbered(number) == request
    :refused(number, build) => {
      catalog.removable.has(build)
        and names_removable(customers, number, catalog)
        and not is_made(routers, [number])
    }
    else => true
  }
}

// Rule 13, when a router receives a message: the refusals so far stay true, and so is any new one.
proof fn refusals_stand(
  before: Cluster,
  ticket: Ticket,
  number: Size,
  routers: [Router],
  replies: [Envelope],
) {
  require is_after_delivery(routers, before, ticket, number)

  spec message = before.network.in_flight[ticket].message
  spec customers = before.customers
  spec catalog = before.registry.catalog
  spec ledger = routers[number].ledger

  // Router.receive claims these two.
  require every sent in replies {
    routers[number].stands_behind(sent)
      and if sent.message is :refused(refused, build) {
        message is :request(asked, request) and asked == refused and request.build == build
      }
  }

  require every build in ledger.catalog.removable {
    before.routers[number].ledger.catalog.removable.has(build) or message.calls_removable(build)
  }

  // No request for a removable build has gained a start, so each earlier refusal holds.
  claim every asked: Size {
    if names_removable(customers, asked, catalog) and is_made(routers, [asked]) {
      is_made(before.routers, [asked])
    }
  }

  claim every _, sent in before.network.in_flight {
    fits_its_request(customers, catalog, routers, sent.message)
  }

  // A new refusal holds too, since the router hears only of real removals.
  claim every sent in replies { fits_its_request(customers, catalog, routers, sent.message) }
  claim every build in ledger.catalog.removable { catalog.removable.has(build) }

  // A request is as the customers made it, and has come to the only router that it's ever sent to.
  prove if message is :request(asked, request) {
    customers.request_numbered(asked) == request
      and number == gateway_of(asked, before.routers[number].routers)
  }

  // So if this router hasn't made its start, none has, and it's safe to refuse.
  prove if message is :request(asked, _) {
    ledger.journal.has_made([asked]) or not is_made(routers, [asked])
  }

  // By rule 2, the router can't have just taken a request for a removable build.
  prove every asked: Size {
    if names_removable(customers, asked, catalog) and ledger.journal.has_made([asked]) {
      before.routers[number].ledger.journal.has_made([asked])
    }
  }
}

// Nothing is ahead of the registry, and every router has reached the last census's edition.
spec fn editions_are_in_order(registry: Registry, routers: [Router], network: Network) -> Bool {
  latest = registry.catalog.edition
  (every router in routers {
    registry.census.edition <= router.ledger.catalog.edition <= latest
  }) and every _, sent in network.in_flight { sent.message.is_no_later_than(latest) }
}

// Each tally that's on its way or has arrived is the one that its router took for that edition.
spec fn tallies_are_genuine(registry: Registry, routers: [Router], network: Network) -> Bool {
  registry.tallies.size == routers.size
    and (every number, router in routers { router.number == number })
    and (every _, sent in network.in_flight {
      if sent.message is :tally(router, edition, tally, _) {
        is_genuine(routers, router, edition, tally)
      }
    })
    and every router, answer in registry.tallies {
      if answer is some(tally) { is_genuine(routers, router, registry.catalog.edition, tally) }
    }
}

// Whether a router has this tally for this edition, or else has gone on to a later one.
spec fn is_genuine(routers: [Router], number: Size, edition: Int, tally: Frozen<Tally>) -> Bool {
  if number >= routers.size { return false }
  ledger = routers[number].ledger
  edition < ledger.catalog.edition
    or (edition == ledger.catalog.edition and identical(tally, ledger.tally))
}

// This is the heart of it. While no tally of the latest edition has a sealed build, the routers
// that have taken theirs stay clear of it: no workflow moves to it, they take no request for it,
// and they admit only each other's starts. Once that's all of the routers, the build is removable,
// and stays empty for good.
spec fn empty_builds_stay_empty(registry: Registry, routers: [Router], network: Network) -> Bool {
  latest = registry.catalog.edition
  (every build in registry.catalog.closed {
    if registry.catalog.is_sealed(build) and is_uncounted(routers, build, latest) {
      is_shunned(routers, network, build, latest)
    }
  })
    and every build in registry.catalog.removable {
      is_shunned(routers, network, build, registry.census.edition)
    }
}

// Whether `build` is in none of the tallies that have been taken for an edition so far.
spec fn is_uncounted(routers: [Router], build: Build, edition: Int) -> Bool {
  every router in routers {
    router.ledger.catalog.edition != edition or not router.ledger.tally.builds.has(build)
  }
}

// Whether no router and no message, from edition `since` on, has anything on `build`.
spec fn is_shunned(routers: [Router], network: Network, build: Build, since: Int) -> Bool {
  (every router in routers { router.ledger.shuns(build, since) })
    and every _, sent in network.in_flight { sent.message.shuns(build, since) }
}

// Rule 2 follows, since every router has reached the last census's edition.
proof fn removable_builds_are_empty(registry: Registry, routers: [Router], network: Network) {
  require editions_are_in_order(registry, routers, network)
  require empty_builds_stay_empty(registry, routers, network)
  claim every build in registry.catalog.removable {
    every router in routers {
      router.ledger.is_clear_of(build)
        and router.ledger.catalog.current != build
        and not router.ledger.catalog.takes_requests(build)
    }
  }

  claim every router in routers {
    every _, owned in router.ledger.workflows { not registry.catalog.removable.has(owned.home) }
  }
}

// Rule 3 has the same argument. While no tally of the latest edition has a workflow, the routers
// that have taken theirs can't come to hold it, unless one of them makes its start.
spec fn nothing_slips_between_tallies(routers: [Router], network: Network, latest: Int) -> Bool {
  every id: Id {
    if is_unlisted(routers, id, latest) and not is_made_since(routers, id, latest) {
      is_absent(routers, network, id, latest)
    }
  }
}

// Once that's all of the routers, the workflow is nowhere, and no late message can bring it back.
spec fn uncounted_workflows_are_gone(census: Census, routers: [Router], network: Network) -> Bool {
  every id: Id {
    if not census.lists(id) and not is_made_since(routers, id, census.edition) {
      is_absent(routers, network, id, census.edition)
    }
  }
}

spec fn is_made_since(routers: [Router], id: Id, edition: Int) -> Bool {
  any router in routers { router.ledger.journal.has_made_since(id, edition) }
}

// Whether a workflow is in none of the tallies that have been taken for an edition so far.
spec fn is_unlisted(routers: [Router], id: Id, edition: Int) -> Bool {
  every router in routers {
    router.ledger.catalog.edition != edition or not router.ledger.tally.lists(id)
  }
}

// Whether no router and no message, from edition `since` on, has a workflow.
spec fn is_absent(routers: [Router], network: Network, id: Id, since: Int) -> Bool {
  (every router in routers { router.ledger.lacks(id, since) })
    and every _, sent in network.in_flight { sent.message.lacks(id, since) }
}
