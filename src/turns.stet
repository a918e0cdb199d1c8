// Decides which connection sends next: first a network, then one of its callers, and then whichever
// of that caller's connections has waited longest. Only networks and callers hold credit, so a
// caller's connections divide its share and add nothing to it.
import addr { Net }
import ./callers { Caller }
import ./protocol
import ./rota { Cost, Rota }

// Even the smallest reply takes a seek and a write, so it costs as much as this many bytes.
const min_cost = 4 << 10

// One connection's wish to send one reply.
pub data Ticket { connection_id: Int, size: protocol.ReplySize }

pub type Turns { networks: Rota<Net, Rota<Net, Deque<Ticket>>> = Rota() }

pub fn Turns.new() -> Turns { Turns {} }

pub fn Turns.ask(edit self, caller: Caller, ticket: Ticket) {
  @networks.join(caller.network, Rota()).join(caller.host, Deque()).push_back(ticket)
}

// Withdraws a connection's ticket, if it has one. Its caller's debt stays.
pub fn Turns.withdraw(edit self, caller: Caller, connection_id: Int) {
  edit hosts = @networks.get(caller.network) else return
  edit line = hosts.get(caller.host) else return
  line.retain(ticket => ticket.connection_id != connection_id)
}

// Returns the ticket whose turn it is, and charges its caller and its network for it.
pub fn Turns.next(edit self) -> Ticket? {
  while @networks.due() is some(network) {
    edit hosts = @networks.get(network) else panic("whoever is due is a member")
    if next_in_network(edit hosts) is some((ticket, cost)) {
      @networks.charge(network, cost)
      return ticket
    }

    @networks.pass(network)
  }

  none
}

fn next_in_network(edit hosts: Rota<Net, Deque<Ticket>>) -> (Ticket, Cost)? {
  while hosts.due() is some(host) {
    edit line = hosts.get(host) else panic("whoever is due is a member")
    if line.pop_front() is some(ticket) {
      cost = max(ticket.size, min_cost)
      hosts.charge(host, cost)
      return (ticket, cost)
    }

    hosts.pass(host)
  }

  none
}
