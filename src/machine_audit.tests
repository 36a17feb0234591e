// Checks rule 5 from outside, all the way from the steps that are due to the builds that machines
// load. It's told of each delivery, tick and crash, and keeps its own notes of who has heard what.
import ./agenda { Demand }
import ./catalog { Build }
import ./cluster { Cluster }
import ./fleet { Backlog }
import ./ledger { Ledger }
import ./message { Envelope, Message, Node }
import ./workflow { Id, Workflow }

// `waiting_since` is for a step that only a late poll has taken, which still counts as waiting.
data Offer { router: Size, id: Id, step: Size, at: Duration, waiting_since: Duration? }
data Heard { router: Size, backlog: Backlog, at: Duration }
data Sign { machine: Size, sent_at: Duration, heard_at: Duration }
data Order { build: Build, sent_at: Duration }

pub type MachineAudit {
  // What the routers have sent, and the registry has heard, since each last crashed
  offers: List<Offer> = [],
  backlogs: List<Heard> = [],
  signs_of_life: List<Sign> = [],
  orders: Map<Size, Order> = Map(),   // the newest that has reached each machine
  sent_to: Map<Size, Build> = Map(),  // the last that the registry has sent to each machine
}

pub fn MachineAudit.new() -> MachineAudit { MachineAudit {} }

pub fn MachineAudit.crashed(edit self, node: Node) {
  @offers.retain(offer => node != :router(offer.router))
  if node is :registry {
    @backlogs.clear()
    @signs_of_life.clear()
  }
}

pub fn MachineAudit.delivered(
  edit self,
  cluster: Cluster,
  envelope: Envelope,
  replies: [Envelope],
  now: Duration,
) {
  match (envelope.to, envelope.message) {
    (:registry, :backlog(router, backlog, _)) => {
      if @backlogs.all(
        heard => heard.router != router or heard.backlog.sent_at <= backlog.sent_at
      ) {
        @backlogs.retain(heard => heard.router != router)
        @backlogs.push(Heard { router, backlog, at: now })
      }
    }
    (:registry, :alive(machine, sent_at)) => {
      @signs_of_life.push(Sign { machine, sent_at, heard_at: now })
    }
    (:machine(machine), :assign(build, sent_at)) => {
      expect replies == [Envelope { to: :registry, message: :alive(machine, now) }]
      if sent_at >= @order_for(machine).sent_at { @orders[machine] = Order { build, sent_at } }
    }
    (:router(router), :poll(_, _, _, sent_at)) => {
      if replies is [Envelope { message: :task(_, task), .. }] {
        @note_offer(
          router,
          task.id,
          cluster.routers[router].ledger.workflows[task.id],
          sent_at,
          now,
        )
      }
    }
    else => {}
  }
}

fn MachineAudit.last_offer(self, id: Id, owned: Workflow) -> Offer? {
  @offers.first_where(offer => offer.id == id and offer.step == owned.step)
}

// Only a prompt poll may take a step within 5 minutes of its offer, and only from a late poll.
fn MachineAudit.note_offer(
  edit self,
  router: Size,
  id: Id,
  owned: Workflow,
  polled_at: Duration,
  now: Duration,
) {
  is_late = now - polled_at > 15m
  last = @last_offer(id, owned)
  free_at = if last is some(earlier) { earlier.at + 5m } else { owned.wakes_at }
  expect free_at <= now or (not is_late and last?.waiting_since is not none)
  @offers.retain(offer => offer.id != id)
  @offers.push(Offer {
    router,
    id,
    step: owned.step,
    at: if free_at <= now { now } else { free_at - 5m },
    waiting_since: if is_late { free_at } else { none },
  })
}

pub fn MachineAudit.ticked(
  edit self,
  cluster: Cluster,
  node: Node,
  sent: [Envelope],
  now: Duration,
) {
  match node {
    :customers => {}
    :registry => @check_assignments(cluster, sent, now)
    :router(number) => {
      [.., Envelope { to: :registry, message: :backlog(router, backlog, _) }] =
        sent else panic("a router's tick ends with its backlog")
      expect router == number and backlog.sent_at == now
      expect backlog.demands.sorted_by(demand => demand.build)
        == @waiting_steps(cluster.routers[number].ledger, now)
    }
    :machine(number) => expect cluster.workers[number].build == @order_for(number).build
  }
}

fn MachineAudit.order_for(self, machine: Size) -> Order {
  @orders.get(machine) else Order { build: 0, sent_at: 0s }
}

// One demand for each build, in the order that they were deployed.
fn totals(demands: [Demand]) -> List<Demand> {
  demands.sorted_by(demand => demand.build).chunks_by(demand => demand.build).map(group => {
    first = group.min_by(demand => demand.since) else panic("no group is empty")
    Demand { ..first, steps: group.sum(demand => demand.steps) }
  })
}

// The steps that are due, and haven't been offered to a prompt poll in the last 5 minutes.
fn MachineAudit.waiting_steps(self, ledger: Ledger, now: Duration) -> List<Demand> {
  each_step = ledger.workflows.map((id, owned) => {
    since = match @last_offer(id, owned) {
      some(Offer { at, waiting_since: some(since), .. }) if now < at + 5m => since
      some(offer) => offer.at + 5m
      none => owned.wakes_at
    }

    Demand { build: owned.home, steps: 1, since }
  })

  totals(each_step.filter(demand => demand.since <= now))
}

fn MachineAudit.check_assignments(edit self, cluster: Cluster, sent: [Envelope], now: Duration) {
  var given = List<Build>()  // to each machine that the registry has heard from lately
  current = cluster.registry.catalog.current
  @signs_of_life.retain(sign => now - sign.heard_at <= 15m)
  prompt = @signs_of_life.filter(sign => now - sign.sent_at <= 15m)
  believed = if prompt.is_empty() { @signs_of_life } else { prompt }
  for machine in 0..cluster.workers.size {
    [Envelope { message: :assign(build, sent_at), .. }] = sent.filter(
      envelope => envelope.to == :machine(machine)
    ) else panic("each machine is given out exactly once")
    expect sent_at == now
    is_up = believed.any(sign => sign.machine == machine)
    was = @sent_to.get(machine) else 0
    if is_up {
      given.push(build)
    } else {
      expect build == if cluster.registry.catalog.removable.has(was) { current } else { was }
    }

    @sent_to[machine] = build
  }

  recent = @backlogs.filter(heard => now - heard.at <= 15m)
  demands = totals(recent.flat_map(heard => heard.backlog.demands))
  check_shares(
    given,
    demands.filter(each => not cluster.registry.catalog.removable.has(each.build)),
    current,
  )
}

fn check_shares(given: [Build], demands: [Demand], current: Build) {
  expect given.all(build => build == current or demands.any(demand => demand.build == build))
  has_spare = given.size > demands.sum(demand => demand.steps)
  for demand in demands {
    share = given.count(build => build == demand.build)
    expect share <= demand.steps or (has_spare and demand.build == current)
    expect share >= demand.steps or not has_spare
    expect share > 0 or given.size < demands.size
    if has_spare { continue }
    for other in demands {
      others = given.count(build => build == other.build)
      expect share > 0 or others == 0 or other.since <= demand.since
      expect demand.steps * (others - 1) <= other.steps * share
    }
  }
}
