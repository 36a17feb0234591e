// The node that accepts starts, owns a share of the workflows, and hands their steps to workers.
import ./agenda { Agenda }
import ./catalog { Build, Catalog, Declaration }
import ./fleet { Backlog, is_late }
import ./ledger { Ledger }
import ./message { Envelope, Message }
import ./workflow { Id, Request, Start, StepResult, Task }

// How soon a router takes an extra tick after the first request to wait for a sealed build. With no
// faults, this is longer than a message takes. So if the registry is down for that tick, it has
// lost the router's earlier tally too, and has to ask for another.
const urgent_tick_wait = 10s

pub type RouterCount = Size where it >= 1

pub type Router {
  pub readonly number: Size,
  pub readonly routers: RouterCount,
  // On disk
  pub readonly ledger: Ledger,
  wanted: Map<Build, Set<Size>> = Map(),  // the requests that it has had to leave unanswered
  // In memory
  agenda: Agenda,
  moves: Map<Size, Size> = Map(),  // how many times each machine is known to have changed build
}

// A router's response to a message. It may ask for a tick ahead of its next regular one.
pub data Reaction { sent: List<Envelope> = [], extra_tick_after: Duration? = none }

pub fn Router.new(number: Size, routers: RouterCount) -> Router {
  Router { number, routers, ledger: Ledger.new(), agenda: Agenda.of(Map()) }
}

// The router that keeps a workflow. A child's is usually not its parent's.
pub fn owner(id: Id, routers: RouterCount) -> Size {
  claim result == owner_of(id, routers)

  id.sum() % routers
}

pub spec fn owner_of(id: [Size], routers: RouterCount) -> Int {
  opaque
  id.sum() % routers
}

// Whether it has on disk each start that it sends or acknowledges, sends a start to its owner,
// and refuses only a request that it hasn't accepted.
pub spec fn Router.stands_behind(self, sent: Envelope) -> Bool {
  match sent.message {
    :request(_, _) => false
    :accepted(number) => @ledger.journal.has_made([number])
    :refused(number, build) => {
      @ledger.catalog.removable.has(build) and not @ledger.journal.has_made([number])
    }
    :start(_, start, _) => {
      @ledger.journal.has_start(start)
        and sent.to is :router(to)
        and to == owner_of(start.id, @routers)
    }
    :started(id) => @ledger.journal.has_begun(id)
    else => true
  }
}

// Whether it differs from `earlier` only by the steps and starts that `message` gave it reason to
// record, make, begin or let go of.
pub spec fn Router.has_acted_on(self, earlier: Router, message: Message) -> Bool {
  (journal, past) = (@ledger.journal, earlier.ledger.journal)
  journal.extends(past)
    and (every done in journal.steps {
      past.steps.has(done) or (message is :done(sent) and sent == done)
    })
    and (every start in journal.begun {
      past.begun.has(start) or (message is :start(_, offered, _) and offered == start)
    })
    and (every made in journal.made {
      past.made.has(made)
        or (@ledger.starts.has(made.start.id)
          and if made.start.id.size == 1 {
            message is :request(number, request)
              and made.start.id[0] == number
              and if request.build is some(named) { earlier.ledger.catalog.takes_requests(named) }
          } else {
            message is :done(done)
              and past.has_begun(done.id)
              and made.start.id[..made.start.id.size - 1] == done.id
          })
    })
    and every id, _ in earlier.ledger.starts {
      @ledger.starts.has(id) or (message is :started(acknowledged) and acknowledged == id)
    }
}

// Whether a message carries only this router's own catalog, tally, starts and steps.
pub spec fn Router.vouches_for(self, message: Message) -> Bool {
  match message {
    :start(_, start, catalog) => {
      identical(catalog, @ledger.catalog)
        and not @ledger.is_clear_of(start.build)
        and @ledger.holds(start.id)
    }
    :edition(catalog) => identical(catalog, @ledger.catalog)
    :task(router, task) => router == @number and @ledger.journal.backs(task)
    :tally(router, edition, tally, _) => {
      router == @number and edition == @ledger.catalog.edition and identical(tally, @ledger.tally)
    }
    else => true
  }
}

pub fn Router.receive(edit self, message: Message, now: Duration) -> Reaction {
  claim every declaration: Declaration {
    if (old @ledger).does_without(declaration) and message.does_without(declaration) {
      @ledger.does_without(declaration)
        and every sent in result.sent { sent.message.does_without(declaration) }
    }
  }

  claim every sent in result.sent { @vouches_for(sent.message) }

  claim every sent in result.sent { @stands_behind(sent) }
  claim @has_acted_on(old self, message)
  claim every task: Task {
    if (old @ledger).journal.backs(task) { @ledger.journal.backs(task) }
  }

  // It refuses only the request in hand, and hears of a removal only from a message.
  claim every sent in result.sent {
    if sent.message is :refused(number, build) {
      message is :request(asked, request) and asked == number and request.build == build
    }
  }

  claim every build in @ledger.catalog.removable {
    (old @ledger).catalog.removable.has(build) or message.calls_removable(build)
  }

  // It takes a new tally only for a later edition, which the message brought.
  spec was = old @ledger.catalog.edition
  claim if @ledger.catalog.edition == was {
    identical(@ledger.tally, old @ledger.tally)
  } else {
    @ledger.catalog.edition > was and not message.is_no_later_than(@ledger.catalog.edition - 1)
  }

  // A sealed build that its tally left out stays out, unless a message breaks that rule first.
  claim every build: Build {
    every since: Int {
      if (old @ledger).shuns(build, since)
          and message.shuns(build, since)
          and (was >= since or not @ledger.tally.builds.has(build)) {
        @ledger.shuns(build, since)
      }
    }
  }

  // So does a workflow that its tally left out, unless the router has made its start since.
  claim every id: Id {
    every since: Int {
      if (old @ledger).lacks(id, since)
          and message.lacks(id, since)
          and (was >= since or not @ledger.tally.lists(id))
          and not @ledger.journal.has_made_since(id, since) {
        @ledger.lacks(id, since)
      }
    }
  }

  match message {
    :request(number, request) => @on_request(number, request)
    :start(sender, start, catalog) => Reaction { sent: @on_start(sender, start, catalog, now) }
    :started(id) => {
      @ledger.acknowledge(id)
      Reaction {}
    }
    :poll(machine, build, moves, sent_at) => {
      Reaction { sent: @on_poll(machine, build, moves, sent_at, now) }
    }
    :moved(machine, moves) => {
      @note_moves(machine, moves)
      Reaction {}
    }
    :done(done) => Reaction { sent: @on_done(done, now) }
    :edition(catalog) => Reaction { sent: @on_edition(catalog, now) }
    else => panic("that message isn't for a router")
  }
}

// Sends each unacknowledged start again, and reports the backlog and the builds that are wanted.
pub fn Router.tick(edit self, now: Duration) -> List<Envelope> {
  claim every sent in result { @vouches_for(sent.message) }
  claim every sent in result { @stands_behind(sent) and sent.message is not :refused(_, _) }

  var out = @ledger.starts.map((_, start) => @hand_over(start))
  backlog = Backlog { sent_at: now, demands: @agenda.backlog(@ledger.workflows, now) }
  out.push(Envelope { to: :registry, message: :backlog(@number, backlog, @wanted.keys()) })
  out
}

pub fn Router.crash(edit self) {
  @agenda = Agenda.of(@ledger.workflows)
  @moves.clear()
}

fn Router.hand_over(self, start: Start) -> Envelope {
  Envelope {
    to: :router(owner(start.id, @routers)),
    message: :start(@number, start, @ledger.catalog),
  }
}

// Rule 12: a new request starts on the build that it names, or else on the newest. If the named one
// doesn't take requests, the ledger is left alone. The request is then refused if that build is
// removable, and otherwise gets no reply.
spec fn is_handled(
  number: Size,
  request: Request,
  before: Ledger,
  after: Ledger,
  out: [Envelope],
) -> Bool {
  is_answered = any sent in out {
    sent.to is :customers and sent.message is :accepted(answered) and answered == number
  }

  if before.journal.has_made([number]) {
    return is_answered and out.size == 1 and identical(after, before)
  }

  if request.build is some(named) and not before.catalog.takes_requests(named) {
    return identical(after, before)
      and if before.catalog.removable.has(named) {
        out is [Envelope { to: :customers, message: :refused(refused, build) }]
          and refused == number
          and build == named
      } else {
        out.is_empty()
      }
  }

  build = request.build else before.catalog.current
  is_answered and after.starts.get([number]) == Start { id: [number], kind: request.kind, build }
}

// What a router does with a request.
type Verdict =
  | repeat  // It's accepted again whatever has become of its build, as a reply may be lost.
  | accept(Build)
  | refuse(Build)  // The build is removable.
  | wait(Build)    // The build is sealed, or the router hasn't heard of it.

fn Router.verdict(self, number: Size, request: Request) -> Verdict {
  // Only a request that names its build is ever put off or refused.
  claim (result is not :accept(_))
    == (@ledger.journal.has_made([number])
      or (request.build is some(named) and not @ledger.catalog.takes_requests(named)))

  if @ledger.has_accepted(number) { return :repeat }
  build = request.build else @ledger.catalog.current
  if @ledger.catalog.takes_requests(build) { return :accept(build) }
  if @ledger.catalog.removable.has(build) { :refuse(build) } else { :wait(build) }
}

fn Router.on_request(edit self, number: Size, request: Request) -> Reaction {
  claim is_handled(number, request, old @ledger, @ledger, result.sent)
  claim @has_acted_on(old self, :request(number, request))

  accepted = Envelope { to: :customers, message: :accepted(number) }
  match @verdict(number, request) {
    :repeat => Reaction { sent: [accepted] }
    :accept(build) => {
      @stop_wanting(build, number)
      start = @ledger.accept(number, request.kind, build)
      Reaction { sent: [accepted, @hand_over(start)] }
    }
    :refuse(build) => {
      @stop_wanting(build, number)
      Reaction { sent: [Envelope { to: :customers, message: :refused(number, build) }] }
    }
    :wait(build) => {
      // The router's tally may have gone already, so a sealed build could be removable before the
      // next tick reports that it's wanted.
      is_urgent = not @wanted.has(build) and @ledger.catalog.is_sealed(build)
      @wanted.get_or_insert(build, Set()).add(number)
      Reaction { extra_tick_after: if is_urgent { urgent_tick_wait } else { none } }
    }
  }
}

fn Router.stop_wanting(edit self, build: Build, number: Size) {
  edit numbers = @wanted.get(build) else return
  numbers.swap_remove(number)
  if numbers.is_empty() { @wanted.swap_remove(build) }
}

// A start passes only between routers that are on the same edition. Otherwise it could leave a
// router that had yet to take its tally for one that already had, and the census would miss it.
fn Router.on_start(
  edit self,
  sender: Size,
  start: Start,
  catalog: Frozen<Catalog>,
  now: Duration,
) -> List<Envelope> {
  if catalog.edition < @ledger.catalog.edition {
    return [Envelope { to: :router(sender), message: :edition(@ledger.catalog) }]
  }

  @ledger.adopt(catalog, now)
  if @ledger.admit(start, now) { @agenda.schedule(start.id, @ledger.workflows[start.id]) }
  [Envelope { to: :router(sender), message: :started(start.id) }]
}

fn Router.note_moves(edit self, machine: Size, moves: Size) {
  edit known = @moves.get_or_insert(machine, 0)
  known = max(known, moves)
}

// A poll from before its machine last changed build gets no step. The machine would drop it, and
// the lease would keep it out of the backlog.
fn Router.on_poll(
  edit self,
  machine: Size,
  build: Build,
  moves: Size,
  sent_at: Duration,
  now: Duration,
) -> List<Envelope> {
  @note_moves(machine, moves)
  if moves < @moves[machine] { return [] }
  id = @agenda.answer_poll(build, @ledger.workflows, now, is_late(sent_at, now)) else return []
  [Envelope { to: :machine(machine), message: :task(@number, @ledger.next_task(id)) }]
}

fn Router.on_done(edit self, done: StepResult, now: Duration) -> List<Envelope> {
  if not @ledger.awaits(done) { return [] }
  @agenda.cross_off(done.id, @ledger.workflows, now)
  child = @ledger.record(done, now)
  if @ledger.workflows.get(done.id) is some(owned) { @agenda.schedule(done.id, owned) }
  if child is some(start) { [@hand_over(start)] } else { [] }
}

fn Router.on_edition(edit self, catalog: Frozen<Catalog>, now: Duration) -> List<Envelope> {
  @ledger.adopt(catalog, now)
  edition = @ledger.catalog.edition
  [Envelope { to: :registry, message: :tally(@number, edition, @ledger.tally, @wanted.keys()) }]
}
