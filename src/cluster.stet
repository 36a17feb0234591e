// All the nodes, and the messages between them. The caller decides what happens next: which message
// arrives, and how often, which is lost, whose timer fires and who crashes.
import ./catalog { Declaration }
import ./customers { Customers }
import ./message { Envelope, Node }
import ./registry { Registry }
import ./router { Router, RouterCount }
import ./worker { Worker }
import ./workflow { Kind, Program }

// Messages are numbered from 0, in the order that they were sent.
pub type Ticket = Int

pub type Cluster {
  pub readonly programs: List<Program>,
  pub readonly customers: Customers,
  pub readonly registry: Registry,
  pub readonly routers: List<Router>,
  pub readonly workers: List<Worker>,
  pub readonly in_flight: Map<Ticket, Envelope> = Map(),
  pub readonly next_ticket: Ticket = 0,
}

pub fn Cluster.new(take programs: List<Program>, routers: RouterCount, machines: Size) -> Cluster {
  Cluster {
    programs,
    customers: Customers.new(routers),
    registry: Registry.new(routers, machines),
    routers: List.filled_by(routers, number => Router.new(number, routers)),
    workers: List.filled_by(machines, number => Worker.new(number, routers)),
  }
}

// The registry, the routers and the machines.
pub fn Cluster.servers(self) -> List<Node> {
  var nodes: List<Node> = [:registry]
  for number in 0..@routers.size { nodes.push(:router(number)) }
  for number in 0..@workers.size { nodes.push(:machine(number)) }
  nodes
}

pub fn Cluster.deploy(edit self) { @registry.deploy() }

pub fn Cluster.declare(edit self, declaration: Declaration) { @registry.declare(declaration) }

pub fn Cluster.request(edit self, kind: Kind) { @send([@customers.request(kind)]) }

// The message stays in flight, and can arrive again, until it's discarded.
pub fn Cluster.deliver(edit self, ticket: Ticket, now: Duration) {
  require @in_flight.has(ticket)

  Envelope { to, message } = @in_flight[ticket]
  match to {
    :customers => @customers.receive(message)
    :registry => @registry.receive(message, now)
    :router(number) => @send(@routers[number].receive(message, now))
    :machine(number) => @send(@workers[number].receive(message))
  }
}

pub fn Cluster.discard(edit self, ticket: Ticket) { @in_flight.swap_remove(ticket) }

pub fn Cluster.tick(edit self, node: Node, now: Duration) {
  match node {
    :customers => @send(@customers.tick())
    :registry => @send(@registry.tick(now))
    :router(number) => @send(@routers[number].tick(now))
    :machine(number) => @send(@workers[number].tick(@programs))
  }
}

// The node forgets all that isn't on its disk.
pub fn Cluster.crash(edit self, node: Node) {
  match node {
    :customers => panic("the customers don't crash")
    :registry => @registry.crash()
    :router(number) => @routers[number].crash()
    :machine(number) => @workers[number].crash()
  }
}

fn Cluster.send(edit self, take envelopes: List<Envelope>) {
  for envelope in take envelopes {
    @in_flight[@next_ticket] = envelope
    @next_ticket += 1
  }
}

// How many workflows have run their last step. No node knows this.
pub fn Cluster.finished(self) -> Int { @routers.sum(router => router.ledger.finished()) }
