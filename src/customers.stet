// The customers, as one node. They repeat each request until a router accepts it.
import ./message { Envelope, Message }
import ./router { RouterCount }
import ./workflow { Request }

pub type Customers {
  pub readonly routers: RouterCount,
  pub readonly requested: Size = 0,
  pub readonly waiting: Map<Size, Request> = Map(),  // by the request's number
}

pub fn Customers.new(routers: RouterCount) -> Customers { Customers { routers } }

pub fn Customers.request(edit self, request: Request) -> Envelope {
  @requested += 1
  @waiting[@requested] = request
  @ask(@requested, request)
}

pub fn Customers.tick(self) -> List<Envelope> {
  @waiting.map((number, request) => @ask(number, request))
}

pub fn Customers.receive(edit self, message: Message) {
  :accepted(number) = message else panic("that message isn't for the customers")
  @waiting.swap_remove(number)
}

// A request always goes to the same router, which can then tell a repeat. That's seldom the router
// that will own the workflow.
fn Customers.ask(self, number: Size, request: Request) -> Envelope {
  claim result.to is :router(to) and to == gateway_of(number, @routers)

  Envelope { to: :router(number / @routers % @routers), message: :request(number, request) }
}

pub spec fn gateway_of(number: Size, routers: RouterCount) -> Int {
  opaque
  number / routers % routers
}
