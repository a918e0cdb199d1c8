// How far ahead anyone can get, over any number of turns. The server never calls these functions.
// They play any events at all on its scheduler, so that their claims cover all that it could do.
part of turns

// Any connection may be expected, ask or hang up, and anyone may be slowed or recover between two
// turns.
pub type Event =
  | expect_soon(Caller)
  | ask(Caller, Ticket)
  | withdraw(Caller, connection_id: Int)
  | next(slowed: Set<Net>)

// For as long as a network has a ticket waiting at each turn, no rival network is charged for 642
// KiB more than it is, however many callers and connections the rival has.
pub fn networks_keep_pace(
  earlier: [Event],
  events: [Event],
  mine: Net,
  rival: Net,
) -> ProofOnly<Bool> {
  claim result

  var turns = Turns.after(earlier)
  spec var lead = 0, has_waited = true
  spec head_start = turns.network_gap(mine, rival)
  prove turns.credits(Caller { network: mine, host: mine }).0 > -(193 << 10)
  for event in events {
    invariant if has_waited { lead + turns.network_gap(mine, rival) <= head_start }

    spec has_waited = has_waited and (event is not :next(_) or turns.is_network_waiting(mine))
    turn = turns.play(event)
    spec lead += network_lead(turn, mine, rival)
  }

  prove turns.credits(Caller { network: rival, host: rival }).0 > -(193 << 10)
  proof_only(not has_waited or lead < 642 << 10)
}

// For as long as a caller has a ticket waiting at each turn, no neighbor is charged for 386 KiB
// more than it is, however many connections the neighbor has, and however often it reconnects.
pub fn callers_keep_pace(
  earlier: [Event],
  events: [Event],
  me: Caller,
  neighbor: Caller,
) -> ProofOnly<Bool> {
  require neighbor.network == me.network
  claim result

  var turns = Turns.after(earlier)
  spec var lead = 0, has_waited = true
  spec head_start = turns.caller_gap(me, neighbor)
  for event in events {
    invariant turns.are_debts_bounded()
    invariant if has_waited { lead + turns.caller_gap(me, neighbor) <= head_start }

    spec has_waited = has_waited and (event is not :next(_) or turns.line(me).size > 0)
    turn = turns.play(event)
    spec lead += caller_lead(turn, me, neighbor)
  }

  proof_only(not has_waited or lead < 386 << 10)
}

spec fn Turns.is_network_waiting(self, network: Net) -> Bool {
  any host: Net { @line(Caller { network, host }).size > 0 }
}

// A caller owes less than one turn, and a network less than that and its overdraft.
spec fn Turns.are_debts_bounded(self) -> Bool {
  every caller: Caller {
    @credits(caller).0 > -(193 << 10) and @credits(caller).1 > -(65 << 10)
  }
}

fn Turns.after(events: [Event]) -> Turns {
  claim result.are_debts_bounded()

  var turns = Turns()
  for event in events { _ = turns.play(event) }
  turns
}

// While someone is waiting, whatever lead a rival takes comes out of what it had left to spend.
fn Turns.play(edit self, event: Event) -> Turn? {
  proved require @are_debts_bounded()
  claim @are_debts_bounded()
  claim every mine: Net {
    every rival: Net {
      if event is not :next(_) or (old self).is_network_waiting(mine) {
        @network_gap(mine, rival) + network_lead(result, mine, rival)
          <= (old self).network_gap(mine, rival)
      }
    }
  }

  claim every me: Caller {
    every neighbor: Caller {
      if neighbor.network == me.network
          and (event is not :next(_) or (old self).line(me).size > 0) {
        @caller_gap(me, neighbor) + caller_lead(result, me, neighbor)
          <= (old self).caller_gap(me, neighbor)
      }
    }
  }

  match event {
    :expect_soon(caller) => @expect_soon(caller)
    :ask(caller, ticket) => @ask(caller, ticket)
    :withdraw(caller, connection_id) => @withdraw(caller, connection_id)
    :next(slowed) => {
      turn = try @next(host => if slowed.has(host) { :slowed } else { :normal })
      proof turn_keeps_pace(old self, self, turn)
      return turn
    }
  }

  prove every network: Net {
    @networks.allowance(network) == (old @networks).allowance(network)
  } by {
    prove @allowances(Caller { network, host: network })
      == (old self).allowances(Caller { network, host: network })
  }

  none
}

// How much more the turn charged the rival.
spec fn network_lead(turn: Turn?, mine: Net, rival: Net) -> Int {
  given = turn else return 0
  given.cost * (Int(given.caller.network == rival) - Int(given.caller.network == mine))
}

spec fn caller_lead(turn: Turn?, me: Caller, neighbor: Caller) -> Int {
  given = turn else return 0
  given.cost * (Int(given.caller == neighbor) - Int(given.caller == me))
}

// How much more the rival has left to spend.
spec fn Turns.network_gap(self, mine: Net, rival: Net) -> Int {
  @networks.allowance(rival) - @networks.allowance(mine)
}

spec fn Turns.caller_gap(self, me: Caller, neighbor: Caller) -> Int {
  @allowances(neighbor).1 - @allowances(me).1
}

proof fn turn_keeps_pace(before: Turns, after: Turns, turn: Turn) {
  require have_paid(before.networks, after.networks, turn.caller, turn.cost)
  require before.are_debts_bounded(), is_affordable(before, after, turn)
  require every caller: Caller {
    caller == turn.caller or after.line(caller) == before.line(caller)
  }

  claim after.are_debts_bounded()
  claim every mine: Net {
    every rival: Net {
      if before.is_network_waiting(mine) {
        after.network_gap(mine, rival) + network_lead(turn, mine, rival)
          <= before.network_gap(mine, rival)
      }
    }
  } by {
    prove mine == turn.caller.network or after.networks.asking.has(mine)
    rota.askers_gain_most(
      before.networks, after.networks, turn.caller.network, turn.cost, mine, rival,
    )
  }

  claim every me: Caller {
    every neighbor: Caller {
      if neighbor.network == me.network and before.line(me).size > 0 {
        after.caller_gap(me, neighbor) + caller_lead(turn, me, neighbor)
          <= before.caller_gap(me, neighbor)
      }
    }
  } by {
    prove after.networks.members.has(me.network)
    (was, now) =
      (before.networks.members[me.network].value, after.networks.members[me.network].value)
    if me.network == turn.caller.network {
      rota.askers_gain_most(was, now, turn.caller.host, turn.cost, me.host, neighbor.host)
    } else {
      rota.askers_gain_most(was, now, none, 0, me.host, neighbor.host)
    }
  }

  prove every caller: Caller { after.credits(caller).0 > -(193 << 10) } by {
    rota.only_the_payer_falls_into_debt(
      before.networks, after.networks, turn.caller.network, turn.cost, caller.network,
    )
    prove before.credits(caller).0 > -(193 << 10)
  }

  prove every caller: Caller { after.credits(caller).1 > -(65 << 10) } by {
    prove before.credits(caller).1 > -(65 << 10)
    if after.networks.members.get(caller.network) is some(now) {
      was = before.networks.members[caller.network]
      if caller.network == turn.caller.network {
        rota.only_the_payer_falls_into_debt(
          was.value, now.value, turn.caller.host, turn.cost, caller.host,
        )
      } else {
        rota.only_the_payer_falls_into_debt(was.value, now.value, none, 0, caller.host)
      }
    }
  }
}
