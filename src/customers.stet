// The customers, as one node. They repeat each request until a router accepts it.
import ./message { Envelope, Message }
import ./router { RouterCount }
import ./workflow { Kind }

pub type Customers {
  pub readonly routers: RouterCount,
  pub readonly requested: Size = 0,
  pub readonly waiting: Map<Size, Kind> = Map(),  // by the request's number
}

pub fn Customers.new(routers: RouterCount) -> Customers { Customers { routers } }

pub fn Customers.request(edit self, kind: Kind) -> Envelope {
  @requested += 1
  @waiting[@requested] = kind
  @ask(@requested, kind)
}

pub fn Customers.tick(self) -> List<Envelope> { @waiting.map((number, kind) => @ask(number, kind)) }

pub fn Customers.receive(edit self, message: Message) {
  :accepted(number) = message else panic("that message isn't for the customers")
  @waiting.swap_remove(number)
}

// A request always goes to the same router, which can then tell a repeat. That's seldom the router
// that will own the workflow.
fn Customers.ask(self, number: Size, kind: Kind) -> Envelope {
  claim result.to is :router(to) and to == gateway_of(number, @routers)

  Envelope { to: :router(number / @routers % @routers), message: :request(number, kind) }
}

pub spec fn gateway_of(number: Size, routers: RouterCount) -> Int {
  opaque
  number / routers % routers
}
