// Decides which connection sends next: first a network, then one of its callers, and then whichever
// of that caller's connections has waited longest. Only networks and callers hold credit, so a
// caller's connections divide its share and add nothing to it.
must only panic explicitly

import addr { Net }
import ./callers { Caller }
import ./protocol
import ./ranges
import ./rota { Cost, Rota }

// Even the smallest reply takes a seek and a write, so it costs as much as this many bytes.
const min_cost = 4 << 10

// A slowed caller pays more for each byte, and so does its network. Its neighbors then keep the
// part that they had, and the rest goes to everyone. A separate queue with a fixed part of the rate
// wouldn't do: on a busy day, a lone repeater would be better off in it.
//
// Its pieces are smaller to match. A full one would put its network eight rounds in debt, and a
// neighbor's next request would have to wait that out.
pub table Class | price: Int | piece_size: ranges.PieceSize {
  normal        | 1          | ranges.piece_size
  slowed        | 8          | ranges.small_piece_size
}

// One connection's wish to send one reply.
pub data Ticket { connection_id: Int, size: protocol.ReplySize }

fn Ticket.cost(self, class: Class) -> Cost { max(@size, min_cost) * class.price }

pub type Turns { networks: Rota<Net, Rota<Net, Deque<Ticket>>> = Rota() }

pub fn Turns.new() -> Turns { Turns {} }

// What the caller's network has left to spend, and what the caller has within that network.
spec fn Turns.credits(self, caller: Caller) -> (Int, Int) {
  (
    @networks.credit(caller.network),
    @networks.members.get(caller.network)?.value.credit(caller.host) else 0,
  )
}

spec fn has_ticket(hosts: Rota<Net, Deque<Ticket>>) -> Bool {
  any _, host in hosts.members { host.value.size > 0 }
}

spec fn Turns.is_anyone_waiting(self) -> Bool {
  any _, network in @networks.members { has_ticket(network.value) }
}

// Compared with `payer`, every other member has gained exactly `cost`.
spec fn has_paid<V: Owned>(
  before: Rota<Net, V>,
  after: Rota<Net, V>,
  payer: Net,
  cost: Int,
) -> Bool {
  every other, _ in after.members {
    other == payer
      or after.credit(other) - before.credit(other)
        == after.credit(payer) - before.credit(payer) + cost
  }
}

pub fn Turns.ask(edit self, caller: Caller, ticket: Ticket) {
  // However many connections ask, nobody gains or loses any credit by it.
  claim every anyone: Caller { @credits(anyone) == (old self).credits(anyone) }
  claim @is_anyone_waiting()

  @networks.join(caller.network, Rota()).join(caller.host, Deque()).push_back(ticket)
}

// Withdraws a connection's ticket, if it has one. Its caller's debt stays.
pub fn Turns.withdraw(edit self, caller: Caller, connection_id: Int) {
  claim every anyone: Caller { @credits(anyone) == (old self).credits(anyone) }

  edit hosts = @networks.get(caller.network) else return
  edit line = hosts.get(caller.host) else return
  line.retain(ticket => ticket.connection_id != connection_id)
}

// Returns the ticket whose turn it is, and charges its caller and its network for it. The class
// is looked up now, so that tickets which were already waiting don't escape a slowdown.
pub fn Turns.next(edit self, class_of: fn(Net) -> Class) -> Ticket? {
  // No turn goes unused while anyone wants it, whatever their class or their debt.
  claim (result is not none) == (old self).is_anyone_waiting()

  while @networks.due() is some(network) {
    invariant @is_anyone_waiting() == (old self).is_anyone_waiting()

    edit hosts = @networks.get(network) else panic("whoever is due is a member")
    if next_in_network(edit hosts, class_of) is some((ticket, cost)) {
      @networks.charge(network, cost)
      return ticket
    }

    @networks.pass(network)
  }

  none
}

fn next_in_network(
  edit hosts: Rota<Net, Deque<Ticket>>,
  class_of: fn(Net) -> Class,
) -> (Ticket, Cost)? {
  claim (result is not none) == has_ticket(old hosts)

  // The ticket was first in its caller's line, and that caller pays for it at its class's price.
  claim if result is some((ticket, cost)) {
    any host, member in (old hosts).members {
      member.value.first() == ticket
        and cost == ticket.cost(class_of(host))
        and has_paid(old hosts, hosts, host, cost)
    }
  }

  while hosts.due() is some(host) {
    invariant has_ticket(hosts) == has_ticket(old hosts)
    invariant every key, member in hosts.members {
      identical((old hosts).members.get(key)?.value, member.value)
    }

    invariant every payer, _ in hosts.members { has_paid(old hosts, hosts, payer, 0) }

    edit line = hosts.get(host) else panic("whoever is due is a member")
    if line.pop_front() is some(ticket) {
      cost = ticket.cost(class_of(host))
      hosts.charge(host, cost)
      prove (old hosts).members[host].value.first() == ticket
      prove has_paid(old hosts, hosts, host, cost)
      return (ticket, cost)
    }

    hosts.pass(host)
  }

  none
}
