// Decides which connection sends next: first a network, then one of its callers, and then whichever
// of that caller's connections has waited longest. Only networks and callers hold credit, so a
// caller's connections divide its share and add nothing to it.
must only panic explicitly

part proofs/shares, proofs/turns

import addr { Net }
import ./callers { Caller }
import ./protocol
import ./ranges
import ./rota { Cost, Rota, has_paid }

// Even the smallest reply takes a seek and a write, so it costs as much as this many bytes.
const min_cost = 4 << 10

// A slowed caller pays more for each byte, and so does its network. Its neighbors then keep the
// part that they had, and the rest goes to everyone. A separate queue with a fixed part of the rate
// wouldn't do: on a busy day, a lone repeater would be better off in it.
//
// Its pieces are smaller to match. A full one would put its network eight rounds in debt, and a
// neighbor's next request would have to wait that out.
pub table Class | price: Int | piece_size: ranges.PieceSize {
  normal        | 1          | ranges.piece_size
  slowed        | 8          | ranges.small_piece_size
}

// One connection's wish to send one reply.
pub data Ticket { connection_id: Int, size: protocol.ReplySize }

// A ticket is too large for its class if its caller was slowed while it waited.
fn Ticket.cut_for(self, class: Class) -> Ticket {
  claim result.connection_id == @connection_id
  claim result.size == if class is :slowed { min(@size, 100 + 8192) } else { @size }

  Ticket { ..self, size: min(@size, protocol.max_reply_line_size + class.piece_size) }
}

fn Ticket.cost(self, class: Class) -> Cost {
  claim result == max(@size, 4096) * if class is :slowed { 8 } else { 1 }

  max(@size, min_cost) * class.price
}

// A ticket that may be sent now, who has paid for it, and how much.
pub data Turn { caller: Caller, ticket: Ticket, cost: Cost }

type Hosts = Rota<Net, Deque<Ticket>>
type Networks = Rota<Net, Hosts>

pub type Turns { networks: Networks = Rota() }
  claim every key, network in @networks.members {
    are_tickets_known(network.value)
      and (@networks.asking.has(key) or not has_ticket(network.value))
  }

pub fn Turns.new() -> Turns { Turns {} }

// Whether the caller has a ticket waiting, and its network can pay before it's given more credit.
fn Turns.can_pay(self, caller: Caller) -> Bool {
  network = @networks.members.get(caller.network) else return false
  host = network.value.members.get(caller.host) else return false
  overdraft = if host.credit > 0 { rota.max_overdraft } else { 0 }
  not host.value.is_empty() and network.credit > -overdraft
}

// Drops callers from the end of the list until it finds one that can.
pub fn Turns.can_any_pay(self, edit callers: List<Caller>) -> Bool {
  while callers.last() is some(caller) {
    if @can_pay(caller) { return true }
    _ = callers.pop()
  }

  false
}

// What the caller's network has left to spend, and what the caller has within that network.
spec fn Turns.credits(self, caller: Caller) -> (Int, Int) {
  (
    @networks.credit(caller.network),
    @networks.members.get(caller.network)?.value.credit(caller.host) else 0,
  )
}

// The same, with what the present rounds have yet to give.
spec fn Turns.allowances(self, caller: Caller) -> (Int, Int) {
  (
    @networks.allowance(caller.network),
    @networks.members.get(caller.network)?.value.allowance(caller.host) else 0,
  )
}

spec fn has_ticket(hosts: Hosts) -> Bool {
  any _, host in hosts.members { host.value.size > 0 }
}

spec fn are_tickets_known(hosts: Hosts) -> Bool {
  every key, host in hosts.members { hosts.asking.has(key) or host.value.size == 0 }
}

spec fn Turns.is_anyone_waiting(self) -> Bool {
  any _, network in @networks.members { has_ticket(network.value) }
}

spec fn line_of(hosts: Hosts, host: Net) -> [Ticket] {
  member = hosts.members.get(host) else return []
  member.value.items()
}

// The caller's waiting tickets, oldest first.
pub spec fn Turns.line(self, caller: Caller) -> [Ticket] {
  network = @networks.members.get(caller.network) else return []
  line_of(network.value, caller.host)
}

// Whoever was waiting still is, with the same tickets and the same credit within their network.
spec fn are_lines_kept(before: Turns, after: Turns) -> Bool {
  every caller: Caller {
    after.line(caller) == before.line(caller)
      and (before.line(caller).size == 0 or after.credits(caller).1 == before.credits(caller).1)
  }
}

// The turn is for the oldest ticket of its caller, and no other ticket has gone.
spec fn is_first_in_line(before: Turns, after: Turns, turn: Turn, class: Class) -> Bool {
  before.line(turn.caller).first() is some(asked)
    and turn.ticket == asked.cut_for(class)
    and every caller: Caller {
      after.line(caller) == before.line(caller)[if caller == turn.caller { 1 } else { 0 }..]
    }
}

// The caller had credit to pay with. So had its network, unless the caller's was from before this
// turn was chosen, and then the network was within its overdraft.
spec fn is_affordable(before: Turns, after: Turns, turn: Turn) -> Bool {
  (network_left, caller_left) = after.credits(turn.caller)
  overdraft = if before.credits(turn.caller).1 > 0 { 2 * rota.quantum } else { 0 }
  turn.cost <= rota.quantum + 1024
    and caller_left + turn.cost > 0
    and network_left + turn.cost > -overdraft
}

// The payer's network has paid `cost`, and so has the payer within that network. Every other
// network keeps its credit or its debt, and so do its callers unless the network is forgotten.
spec fn have_paid(before: Networks, after: Networks, payer: Caller?, cost: Int) -> Bool {
  opaque

  has_paid(before, after, payer?.network, cost) and every key, network in after.members {
    before.members.get(key) is some(was)
      and if payer is some(caller) and caller.network == key {
        has_paid(was.value, network.value, caller.host, cost)
      } else {
        has_paid(was.value, network.value, none, 0)
      }
  }
}

pub fn Turns.ask(edit self, caller: Caller, ticket: Ticket) {
  // However many connections ask, nobody gains or loses any credit by it.
  claim every anyone: Caller { @credits(anyone) == (old self).credits(anyone) }
  claim every anyone: Caller { @allowances(anyone) == (old self).allowances(anyone) }
  claim @is_anyone_waiting()
  claim every anyone: Caller {
    @line(anyone) == (old self).line(anyone) + if anyone == caller { [ticket] } else { [] }
  }

  @networks.join(caller.network, Rota()).join(caller.host, Deque()).push_back(ticket)
}

// Notes that a reply is on its way, so that its caller won't have to wait as a newcomer does.
pub fn Turns.expect_soon(edit self, caller: Caller) {
  claim every anyone: Caller { @credits(anyone) == (old self).credits(anyone) }
  claim every anyone: Caller { @allowances(anyone) == (old self).allowances(anyone) }
  claim every anyone: Caller { @line(anyone) == (old self).line(anyone) }

  @networks.expect_soon(caller.network)
  if edit @networks.get(caller.network) is some(hosts) { hosts.expect_soon(caller.host) }
}

// Withdraws a connection's ticket, if it has one. Its caller's debt stays.
pub fn Turns.withdraw(edit self, caller: Caller, connection_id: Int) {
  claim every anyone: Caller { @credits(anyone) == (old self).credits(anyone) }
  claim every anyone: Caller { @allowances(anyone) == (old self).allowances(anyone) }
  claim every other: Caller { other == caller or @line(other) == (old self).line(other) }
  claim @line(caller)
    == (old self).line(caller).filter(ticket => ticket.connection_id != connection_id)

  edit hosts = @networks.get(caller.network) else return
  edit line = hosts.get(caller.host) else return
  line.retain(ticket => ticket.connection_id != connection_id)
}

// Returns the ticket whose turn it is, and charges its caller and its network for it. The class
// is looked up now, so that tickets which were already waiting don't escape a slowdown, and the
// ticket comes back cut to that class's piece.
//
// While a caller is between two requests, its neighbor's piece can put their network a round's
// credit in debt. So a network has an overdraft, for that piece and for what the caller has yet to
// spend.
pub fn Turns.next(edit self, class_of: fn(Net) -> Class) -> Turn? {
  claim terminates

  // No turn goes unused while anyone wants it, whatever their class or their debt.
  claim (result is not none) == (old self).is_anyone_waiting()
  claim if result is none { @networks.members.is_empty() }

  // The turn is paid for at its class's price, and debts last for as long as there are turns.
  claim if result is some(turn) {
    turn.cost == turn.ticket.cost(class_of(turn.caller.host))
      and have_paid(old @networks, @networks, turn.caller, turn.cost)
  }

  claim if result is some(turn) {
    is_first_in_line(old self, self, turn, class_of(turn.caller.host))
  }

  // A network without credit borrows only for a caller that already holds its own.
  claim if result is some(turn) { is_affordable(old self, self, turn) }

  loop {
    decreases (@networks.search_left().0, @networks.search_left().1, @networks.search_left().2)
    invariant @is_anyone_waiting() == (old self).is_anyone_waiting()
    invariant are_lines_kept(old self, self)

    // Nobody pays until the turn is found, so the steps of the search add up to that one payment.
    invariant have_paid(old @networks, @networks, none, 0)

    spec before = @networks
    network = @due_network() else break
    proof steps_add_up(old @networks, before, @networks, none, 0)
    spec when_due = @networks
    if @serve(network, class_of) is some(turn) {
      // The search so far and this payment are one step.
      proof steps_add_up(old @networks, when_due, @networks, turn.caller, turn.cost)
      return turn
    }

    // Moving on from a network costs nobody anything either.
    proof steps_add_up(old @networks, when_due, @networks, none, 0)
  }

  // There's capacity to spare, so it no longer matters who has had how much.
  @networks = Rota()
  none
}

fn Turns.due_network(edit self) -> Net? {
  claim @networks.search_left() <= (old @networks).search_left()
  claim @is_anyone_waiting() == (old self).is_anyone_waiting()
  claim have_paid(old @networks, @networks, none, 0) and are_lines_kept(old self, self)
  claim match result {
    some(network) => @networks.is_ready(network) and @networks.credit(network) > -rota.max_overdraft
    none => not @is_anyone_waiting()
  }

  network = @networks.due(rota.max_overdraft)
  proof callers_are_left_alone(old @networks, @networks)
  network
}

// Gives a turn to one of the network's callers, or else moves on from that network.
fn Turns.serve(edit self, network: Net, class_of: fn(Net) -> Class) -> Turn? {
  proved require @networks.is_ready(network) and @networks.credit(network) > -rota.max_overdraft
  claim if result is some(turn) {
    (old self).is_anyone_waiting()
      and turn.cost == turn.ticket.cost(class_of(turn.caller.host))
      and have_paid(old @networks, @networks, turn.caller, turn.cost)
      and is_first_in_line(old self, self, turn, class_of(turn.caller.host))
      and is_affordable(old self, self, turn)
  }

  claim if result is none { @networks.search_left() < (old @networks).search_left() }
  claim if result is none { are_lines_kept(old self, self) }
  claim if result is none {
    @is_anyone_waiting() == (old self).is_anyone_waiting()
      and have_paid(old @networks, @networks, none, 0)
  }

  prove every _, member in @networks.members { has_paid(member.value, member.value, none, 0) } by {
    rota.nothing_is_paid(member.value)
  }

  has_credit = @networks.credit(network) > 0
  edit hosts = @networks.get(network) else panic("whoever is due is a member")
  if next_in_network(edit hosts, has_credit, class_of) is some((host, ticket, cost)) {
    @networks.charge(network, cost)
    prove has_paid(old @networks, @networks, network, cost)
    return Turn { caller: Caller { network, host }, ticket, cost }
  }

  if hosts.asking.is_empty() { @networks.pass(network) } else { @networks.postpone(network) }
  prove has_paid(old @networks, @networks, none, 0)
  none
}

// A network with no credit of its own gives its callers no more, and only lets them spend theirs.
fn next_in_network(
  edit hosts: Hosts,
  has_credit: Bool,
  class_of: fn(Net) -> Class,
) -> (Net, Ticket, Cost)? {
  proved require are_tickets_known(hosts)
  claim are_tickets_known(hosts)
  claim if result is none {
    has_ticket(hosts) == has_ticket(old hosts) and (hosts.asking.is_empty() or not has_credit)
  }

  claim if result is none { has_paid(old hosts, hosts, none, 0) }
  claim every host: Net {
    line_of(hosts, host) == line_of(old hosts, host)[if result?.0 == host { 1 } else { 0 }..]
  }

  claim if not has_credit {
    match result {
      some((host, _, _)) => (old hosts).credit(host) > 0
      none => every host: Net { hosts.credit(host) == (old hosts).credit(host) }
    }
  }

  // No turn costs much more than a round's credit, so the overdraft covers a neighbor's piece.
  claim if result is some((_, _, cost)) { cost <= rota.quantum + 1024 }

  // The ticket was first in its caller's line, and that caller had credit, and pays for it at its
  // class's price.
  claim if result is some((host, ticket, cost)) {
    (old hosts).members.get(host)?.value.first() is some(asked)
      and ticket == asked.cut_for(class_of(host))
      and cost == ticket.cost(class_of(host))
      and hosts.credit(host) + cost > 0
      and has_paid(old hosts, hosts, host, cost)
  }

  while hosts.due(may_give_credit: has_credit) is some(host) {
    decreases hosts.asking.size
    invariant are_tickets_known(hosts) and has_ticket(hosts) == has_ticket(old hosts)
    invariant every key, member in hosts.members {
      (old hosts).members.get(key)?.value == member.value
    }

    invariant every host: Net { line_of(hosts, host) == line_of(old hosts, host) }
    invariant has_paid(old hosts, hosts, none, 0)
    invariant has_credit or every host: Net { hosts.credit(host) == (old hosts).credit(host) }

    prove has_paid(old hosts, hosts, none, 0)
    edit line = hosts.get(host) else panic("whoever is due is a member")
    if line.pop_front() is some(asked) {
      class = class_of(host)
      ticket = asked.cut_for(class)
      cost = ticket.cost(class)
      hosts.charge(host, cost)
      prove (old hosts).members[host].value.first() == asked
      prove has_paid(old hosts, hosts, host, cost)
      return (host, ticket, cost)
    }

    hosts.pass(host)
  }

  none
}
