// What the nodes say to each other. Any message may be lost, delayed or repeated.
import ./catalog { Catalog }
import ./census { Tally }

pub type Node = registry | router(Size)

pub type Message =
  // The registry sends each edition to each router, until it has that router's tally.
  | edition(Frozen<Catalog>)
  | tally(router: Size, edition: Int, Frozen<Tally>)

pub data Envelope { to: Node, message: Message }
