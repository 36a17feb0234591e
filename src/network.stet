// The messages that are on their way.
import ./message { Envelope }

// Messages are numbered from 0, in the order that they were sent.
pub type Ticket = Int

pub type Network {
  pub readonly in_flight: Map<Ticket, Envelope> = Map(),
  pub readonly next_ticket: Ticket = 0,
}

pub fn Network.new() -> Network { Network {} }

pub fn Network.send(edit self, envelopes: [Envelope]) {
  // The network makes nothing up.
  claim every ticket, held in @in_flight {
    ((old @in_flight).has(ticket) and identical(held, (old @in_flight)[ticket]))
      or any sent in envelopes { identical(held, sent) }
  }

  for envelope in envelopes {
    @in_flight[@next_ticket] = envelope
    @next_ticket += 1
  }
}

pub fn Network.discard(edit self, ticket: Ticket) { @in_flight.swap_remove(ticket) }
