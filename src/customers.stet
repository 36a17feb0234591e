// The customers, as one node. They repeat each request until a router accepts or refuses it.
import ./catalog { Build }
import ./message { Envelope, Message }
import ./router { RouterCount }
import ./workflow { Request }

// How long a request and its reply can take with no faults.
const round_trip = 2s

pub data Unanswered { request: Request, made_at: Duration }

// A request that names its build isn't repeated while its first reply could be on its way, so that
// a refusal takes just two messages.
fn Unanswered.is_overdue(self, now: Duration) -> Bool {
  @request.build is none or now > @made_at + round_trip
}

pub type Customers {
  pub readonly routers: RouterCount,
  pub readonly requested: Size = 0,
  pub readonly waiting: Map<Size, Unanswered> = Map(),  // by the request's number
  pub readonly refused: Set<Size> = Set(),
  pub readonly refused_builds: Set<Build> = Set(),
  pub readonly history: ProofOnly<List<Request>> = proof_only([]),  // every request, in order
}
  claim @history.size == @requested
  claim every number, asked in @waiting { @request_numbered(number) == asked.request }
  claim every method {
    every number in old @refused { @refused.has(number) }
  }

pub spec fn Customers.request_numbered(self, number: Size) -> Request? { @history.get(number - 1) }

pub fn Customers.new(routers: RouterCount) -> Customers { Customers { routers } }

pub fn Customers.request(edit self, request: Request, now: Duration) -> Envelope {
  @requested += 1
  @history = proof_only(@history + [request])
  @waiting[@requested] = Unanswered { request, made_at: now }
  @ask(@requested, request)
}

pub fn Customers.tick(self, now: Duration) -> List<Envelope> {
  claim every sent in result {
    sent.message is :request(number, request)
      and @request_numbered(number) == request
      and sent.to is :router(to)
      and to == gateway_of(number, @routers)
  }

  var out = List<Envelope>()
  for number, asked in @waiting {
    if asked.is_overdue(now) { out.push(@ask(number, asked.request)) }
  }

  out
}

pub fn Customers.receive(edit self, message: Message) {
  match message {
    :accepted(number) => @waiting.swap_remove(number)
    :refused(number, build) => {
      @waiting.swap_remove(number)
      @refused.add(number)
      @refused_builds.add(build)
    }
    else => panic("that message isn't for the customers")
  }
}

// A request always goes to the same router, which can then tell a repeat. That's seldom the router
// that will own the workflow.
fn Customers.ask(self, number: Size, request: Request) -> Envelope {
  claim result.to is :router(to) and to == gateway_of(number, @routers)

  Envelope { to: :router(number / @routers % @routers), message: :request(number, request) }
}

pub spec fn gateway_of(number: Size, routers: RouterCount) -> Int {
  opaque
  number / routers % routers
}
