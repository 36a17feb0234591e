// Plays a hostile network against a small cluster, in which any message that was ever sent may
// arrive at any time, and audits every move.
import random
import ./audit { Audit }
import ./catalog { Build, Declaration }
import ./cluster { Cluster }
import ./machine_audit { MachineAudit }
import ./message { Envelope, Node }
import ./network { Ticket }
import ./workflow { Program, Request }

// Short lives and many children, so that builds often empty while a start is on its way.
const programs: List<Program> = [
  Program { name: "leaf", actions: [] },
  Program { name: "relay", actions: [:child(0)] },
  Program { name: "sleeper", actions: [:sleep(3h), :child(1)] },
  Program { name: "busy", actions: [:child(2), :sleep(30m), :work, :sleep(2h), :child(0)] },
]

type Game {
  cluster: Cluster,
  audit: Audit,
  machine_audit: MachineAudit,
  rng: random.Rng,
  now: Duration = 0s,
  requests: List<Request> = [],
  names_builds: Bool = false,
}

fn Game.new(seed: Int, most_machines: Size) -> Game {
  var rng = random.new(seed)
  cluster = Cluster.new(programs, rng.between(1, 3), rng.between(1, most_machines))
  Game { cluster, audit: Audit.new(), machine_audit: MachineAudit.new(), rng }
}

fn Game.sent_since(self, first: Ticket) -> List<Envelope> {
  network = @cluster.network
  List.filled_by(network.next_ticket - first, at => network.in_flight[first + at])
}

fn Game.deliver(edit self, ticket: Ticket) {
  first = @cluster.network.next_ticket
  _ = @cluster.deliver(ticket, @now)
  @machine_audit.delivered(@cluster, @cluster.network.in_flight[ticket], @sent_since(first), @now)
}

fn Game.tick(edit self, node: Node) {
  first = @cluster.network.next_ticket
  @cluster.tick(node, @now)
  @machine_audit.ticked(@cluster, node, @sent_since(first), @now)
}

fn Game.crash(edit self, node: Node) {
  @cluster.crash(node)
  @machine_audit.crashed(node)
}

fn Game.request(edit self) {
  kind = @rng.below(programs.size)
  request = Request {
    kind,
    build: if @names_builds and @rng.chance(0.8) { @any_build() } else { none },
  }

  @requests.push(request)
  @cluster.request(request, @now)
}

// Often one that's about to be removable, and sometimes one that's yet to be deployed.
fn Game.any_build(edit self) -> Build {
  registry = @cluster.registry
  closing = registry.catalog.closed.difference(registry.catalog.removable).keys()
  if not closing.is_empty() and @rng.chance(0.7) { return closing[@rng.below(closing.size)] }
  @rng.between(max(registry.catalog.current - 2, 0), registry.catalog.current + 1)
}

fn Game.any_of(edit self, nodes: [Node]) -> Node { nodes[@rng.below(nodes.size)] }

fn Game.move_at_random(edit self) {
  match @rng.below(1000) {
    0..=3 => @deploy()
    4..=6 => @declare(@rng.below(@cluster.registry.catalog.current + 1))
    7..=11 => @request()
    12..=24 => @crash(@any_of(@cluster.servers()))
    25..=49 => @now += @rng.below(60) * 1m
    50..=349 => @tick(@any_of(@cluster.servers() + [Node.customers]))
    else => @move_a_message()
  }

  @audit.look_at(@cluster, @now)
}

fn Game.deploy(edit self) {
  @cluster.deploy()
  for _ in 0..@rng.below(3) { @declare(@cluster.registry.catalog.current) }
  @cluster.announce()
}

fn Game.declare(edit self, build: Size) {
  author = @rng.below(@cluster.registry.catalog.current + 1)
  @cluster.declare(Declaration { build, author })
  @audit.declare(build, author)
}

// Mostly picks a recent message, so that the cluster gets somewhere.
fn Game.move_a_message(edit self) {
  count = @cluster.network.in_flight.size
  if count == 0 { return }
  reach = if @rng.chance(0.8) { min(count, 4) } else { count }
  ticket = @cluster.network.in_flight.key_at(count - 1 - @rng.below(reach))
  if @rng.chance(0.9) { @deliver(ticket) }
  if @rng.chance(0.6) { @cluster.discard(ticket) }
}

// Lets a few minutes pass with no faults, apart from the old messages that now arrive.
fn Game.play_fair(edit self) {
  @now += 4m
  for node in @cluster.servers() + [Node.customers] {
    for _ in 0..if node is :machine(_) { 4 } else { 1 } {
      @tick(node)
      while not @cluster.network.in_flight.is_empty() {
        ticket = @cluster.network.in_flight.key_at(0)
        @deliver(ticket)
        @cluster.discard(ticket)
        @audit.look_at(@cluster, @now)
      }
    }
  }
}

fn Game.is_over(self) -> Bool {
  current = @cluster.registry.catalog.current
  @cluster.customers.waiting.all(
    (_, asked) => asked.request.build is some(named) and named > current
  )
    and @cluster.routers.all(router => {
      router.ledger.workflows.is_empty() and router.ledger.starts.is_empty()
    })
    and @cluster.registry.catalog.removable.size == current
}

fn Game.play_out(edit self) {
  deadline = @now + 24h
  while not @is_over() and @now < deadline { @play_fair() }
  @audit.check_all_done(@cluster, @requests)
}

test "the rules hold whatever the network does, and everything finishes once it stops" (seed: Int) {
  set_time_limit(120s)
  var game = Game.new(seed, most_machines: 3)
  for _ in 0..3000 { game.move_at_random() }
  game.play_out()
}

test "the rules hold while requests name builds that are closing, gone or yet to come" (seed: Int) {
  set_time_limit(120s)
  var game = Game { ..Game.new(seed, most_machines: 3), names_builds: true }
  for _ in 0..8 {
    game.deploy()
    for _ in 0..game.rng.below(3) { game.play_fair() }
    for _ in 0..game.rng.below(3) { game.request() }
    for _ in 0..300 { game.move_at_random() }
  }

  game.play_out()
}

test "the rules hold while several builds with long backlogs compete for the machines" (seed: Int) {
  set_time_limit(120s)
  var game = Game.new(seed, most_machines: 6)
  for _ in 0..3 {
    for _ in 0..game.rng.between(1, 10) { game.request() }
    for _ in 0..300 { game.move_at_random() }
    game.play_fair()
    game.deploy()
  }

  game.play_out()
}
