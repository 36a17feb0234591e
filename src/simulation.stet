// Plays a scenario on a cluster, with a simulated clock and network. The seed decides every fault.
import random
import ./catalog { Build, Declaration }
import ./cluster { Cluster }
import ./message { Node }
import ./network { Ticket }
import ./scenario { Change, Command, Crashes, Faults, Scenario }
import ./words { Percent }
import ./workflow { Request }

fn tick_period(node: Node) -> Duration {
  if node is :machine(_) { 1m } else { 5m }
}

type Event =
  | cue(Command)
  | request(Request, left: Size, gap: Duration)
  | tick(Node)
  | extra_tick(Node)
  | arrive(Ticket, is_last_copy: Bool)
  | random_crash(Crashes, faults_changed: Int)
  | restart(Node)

// Events at the same time happen in the order that they were scheduled.
data Scheduled { at: Duration, order: Int, event: Event }

fn is_earlier(a: Scheduled, b: Scheduled) -> Bool { (a.at, a.order) < (b.at, b.order) }

// What someone who's watching would notice. Each is a line of the timeline.
pub type News =
  | changed(Change)
  | crashed(Node, is_scripted: Bool)
  | restarted(Node, is_scripted: Bool)
  | moved(machine: Size, from: Build, to: Build)
  | closed(Build)
  | removable(Build)
  | refused(Build)  // for the first time

// A node is down until all of its overlapping crashes are over. If any was scripted, the outage is.
data Outage { crashes_left: Int = 0, is_scripted: Bool = false }

pub data Traffic { sent: Int = 0, lost: Int = 0, repeated: Int = 0, crashes: Int = 0 }

pub type Simulation {
  pub readonly cluster: Cluster,
  pub readonly now: Duration = 0s,
  pub readonly traffic: Traffic = Traffic {},
  pub readonly is_report_due: Bool = false,  // whether the last event asked for a report
  end: Duration,
  rng: random.Rng,
  events: Heap<Scheduled> = Heap(),
  scheduled: Int = 0,
  faults: Faults = Faults {},
  faults_changed: Int = 0,  // how many times, so that a crash from earlier faults can be called off
  outages: Map<Node, Outage> = Map(),
  held_changes: Deque<Change> = Deque(),  // Engineers wait while the registry is down.
  news: List<News> = [],
}

pub fn Simulation.new(story: Scenario, seed: Int) -> Simulation {
  var simulation = Simulation {
    cluster: Cluster.new(story.programs, story.routers, story.machines),
    end: story.end,
    rng: random.new(seed),
  }

  for cue in story.cues { simulation.schedule(cue.at, :cue(cue.command)) }
  for node in simulation.cluster.servers() + [Node.customers] {
    simulation.schedule(simulation.up_to(tick_period(node)), :tick(node))
  }

  simulation
}

pub fn Simulation.is_up(self, node: Node) -> Bool { not @outages.has(node) }

// Runs the next event, and returns its news. Returns none once the scenario has ended.
pub fn Simulation.advance(edit self) -> List<News>? {
  @is_report_due = false
  if @events.peek() is some(first) and first.at > @end {
    @now = @end
    return none
  }

  next = @events.pop(is_earlier) else panic("the nodes always have another tick")
  @now = next.at
  first_new = @cluster.network.next_ticket
  match next.event {
    :cue(command) => @obey(command)
    :request(request, left, gap) => @request(request, left, gap)
    :tick(node) => {
      @schedule(tick_period(node), :tick(node))
      @tick(node)
    }
    :extra_tick(node) => @tick(node)
    :arrive(ticket, is_last_copy) => @arrive(ticket, is_last_copy)
    :random_crash(crashes, faults_changed) => if faults_changed == @faults_changed {
      servers = @cluster.servers()
      @crash(servers[@rng.below(servers.size)], crashes.length, is_scripted: false)
      @schedule_random_crash(crashes)
    }
    :restart(node) => @restart(node)
  }

  for ticket in first_new..@cluster.network.next_ticket { @transmit(ticket) }
  replace(edit @news, [])
}

fn Simulation.schedule(edit self, wait: Duration, take event: Event) {
  @events.push(Scheduled { at: @now + wait, order: @scheduled, event }, is_earlier)
  @scheduled += 1
}

fn Simulation.up_to(edit self, longest: Duration) -> Duration {
  @rng.between(0, longest.ms()) * 1ms
}

fn Simulation.happens(edit self, chance: Percent) -> Bool { @rng.below(100) < chance }

fn Simulation.obey(edit self, command: Command) {
  match command {
    :change(change) => {
      @held_changes.push_back(change)
      @apply_changes()
    }
    :start(count, request, over) => if count > 0 { @request(request, count, over / count) }
    :crash(node, length) => @crash(node, length, is_scripted: true)
    :faults(faults) => {
      @faults = faults
      @faults_changed += 1
      if faults.crashes is some(crashes) { @schedule_random_crash(crashes) }
    }
    :report => @is_report_due = true
  }
}

fn Simulation.apply_changes(edit self) {
  while @is_up(:registry) and @held_changes.pop_front() is some(change) {
    if change.is_deploy { @cluster.deploy() }
    for author in change.continues {
      @cluster.declare(Declaration { build: change.build, author })
    }

    // Until a router hears of a deploy, it starts workflows on the old build.
    if change.is_deploy { @cluster.announce() }
    @news.push(:changed(change))
  }
}

fn Simulation.request(edit self, request: Request, left: Size, gap: Duration) {
  @cluster.request(request, @now)
  if left > 1 { @schedule(gap, :request(request, left - 1, gap)) }
}

fn Simulation.tick(edit self, node: Node) {
  if not @is_up(node) { return }
  :machine(machine) = node else return @cluster.tick(node, @now)

  from = @cluster.workers[machine].build
  @cluster.tick(node, @now)
  to = @cluster.workers[machine].build
  if to != from { @news.push(:moved(machine, from, to)) }
}

fn Simulation.transmit(edit self, ticket: Ticket) {
  @traffic.sent += 1
  if @happens(@faults.lose) {
    @traffic.lost += 1
    return @cluster.discard(ticket)
  }

  var wait = @travel_time()
  if @happens(@faults.repeat) {
    @traffic.repeated += 1
    @schedule(wait, :arrive(ticket, false))
    wait += @travel_time()
  }

  @schedule(wait, :arrive(ticket, true))
}

fn Simulation.travel_time(edit self) -> Duration {
  usual = @up_to(@faults.delay)
  if @happens(@faults.stall) { usual + @up_to(@faults.stall_for) } else { usual }
}

fn Simulation.arrive(edit self, ticket: Ticket, is_last_copy: Bool) {
  to = @cluster.network.in_flight[ticket].to
  if @is_up(to) {
    closed_before = @cluster.registry.catalog.closed.size
    removable_before = @cluster.registry.catalog.removable.size
    refused_before = @cluster.customers.refused_builds.size
    if @cluster.deliver(ticket, @now) is some(wait) { @schedule(wait, :extra_tick(to)) }

    // These sets only grow, and keep their order.
    registry = @cluster.registry
    for at in closed_before..registry.catalog.closed.size {
      @news.push(:closed(registry.catalog.closed.key_at(at)))
    }

    for at in removable_before..registry.catalog.removable.size {
      @news.push(:removable(registry.catalog.removable.key_at(at)))
    }

    refused = @cluster.customers.refused_builds
    for at in refused_before..refused.size { @news.push(:refused(refused.key_at(at))) }
  }

  if is_last_copy { @cluster.discard(ticket) }
}

fn Simulation.schedule_random_crash(edit self, crashes: Crashes) {
  @schedule(@up_to(crashes.average_gap * 2), :random_crash(crashes, @faults_changed))
}

fn Simulation.crash(edit self, node: Node, length: Duration, is_scripted: Bool) {
  was_up = @is_up(node)
  if was_up {
    @cluster.crash(node)
    @traffic.crashes += 1
  }

  edit outage = @outages.get_or_insert(node, Outage {})
  if was_up or (is_scripted and not outage.is_scripted) { @news.push(:crashed(node, is_scripted)) }
  outage.crashes_left += 1
  if is_scripted { outage.is_scripted = true }
  @schedule(length, :restart(node))
}

fn Simulation.restart(edit self, node: Node) {
  edit outage = @outages.get(node) else panic("a restart follows a crash")
  outage.crashes_left -= 1
  if outage.crashes_left > 0 { return }

  @news.push(:restarted(node, outage.is_scripted))
  @outages.swap_remove(node)
  @apply_changes()
}
