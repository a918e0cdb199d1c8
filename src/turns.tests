import ./helpers { caller_at }

// A client that always wants more. Each of its connections asks again as soon as it has sent.
data Client {
  address: Text,
  connections: Int = 1,
  size: protocol.ReplySize = 65_536,
  class: Class = :normal,
}

// Returns the percentage of the bytes that each client is sent.
fn shares(clients: [Client]) -> List<Int> {
  who = clients.map(client => caller_at(client.address))
  classes = Map.of(clients, client => (caller_at(client.address).host, client.class))
  var turns = Turns {}, sent = List.filled(clients.size, 0)
  for id, client in clients {
    for _ in 0..client.connections {
      turns.ask(who[id], Ticket { connection_id: id, size: client.size })
    }
  }

  for _ in 0..5000 {
    ticket = turns.next(host => classes[host]) else panic("everyone is waiting")
    sent[ticket.connection_id] += ticket.size
    turns.ask(who[ticket.connection_id], ticket)
  }

  total = sent.sum()
  sent.map(bytes => (100 * bytes + total / 2) / total)
}

test "more connections don't increase a share" {
  greedy = Client { address: each("10.0.0.2", "10.0.1.2"), connections: each(1, 2, 50) }
  expect shares([Client { address: "10.0.0.1" }, greedy]) == [50, 50]
}

test "networks share equally, and then their callers do" {
  addresses = ["10.0.0.1", "10.0.1.1", "10.0.1.2", "10.0.2.1", "10.0.2.2", "10.0.2.3"]
  expect shares(addresses.map(address => Client { address })) == [33, 17, 17, 11, 11, 11]
}

test "small pieces get the same share as large ones, but tiny ones pay for their turns" {
  large = Client { address: "10.0.0.1" }
  expect shares([large, Client { address: "10.0.0.2", size: 8192 }]) == [50, 50]
  expect shares([large, Client { address: "10.0.0.2", size: 1024 }]) == [80, 20]
}

test "a slowed caller gets an eighth of a share, in its own network or another's" {
  address = each("10.0.0.2", "10.0.1.2")
  slowed = Client { address, connections: each(1, 50), class: :slowed }
  expect shares([Client { address: "10.0.0.1" }, slowed]) == [89, 11]
}

test "slowing a caller takes nothing from its neighbor" {
  others = [Client { address: "10.0.0.1" }, Client { address: "10.0.1.1" }]
  expect shares(others + [Client { address: "10.0.1.2" }]) == [50, 25, 25]
  expect shares(others + [Client { address: "10.0.1.2", class: :slowed }]) == [64, 32, 4]
}

test "in a crowd, being slowed is still slower" {
  crowd = List.filled_by(11, i => Client { address: "10.0.{i}.1" })
  percentages = shares(crowd + [Client { address: "10.1.0.1", class: :slowed }])
  expect percentages == List.filled(11, 9) + [1]
}

test "slowed callers divide all of the turns when nobody else wants them" {
  expect shares(["10.0.0.1", "10.0.1.1"].map(address => Client { address, class: :slowed }))
    == [50, 50]
}

test "a slowed caller can't shed its debt by reconnecting" {
  honest = caller_at("10.0.0.1")
  hopper = caller_at(each("10.0.0.2", "10.0.1.2"))
  var turns = Turns {}, hopper_id = 1
  turns.ask(honest, Ticket { connection_id: 0, size: 65_536 })
  turns.ask(hopper, Ticket { connection_id: hopper_id, size: 65_536 })
  for _ in 0..900 {
    ticket = turns.next(host => if host == hopper.host { :slowed } else { :normal })
      else panic("both are waiting")
    if ticket.connection_id == 0 {
      turns.ask(honest, ticket)
    } else {
      turns.withdraw(hopper, hopper_id)
      hopper_id += 1
      turns.ask(hopper, Ticket { ..ticket, connection_id: hopper_id })
    }
  }

  expect hopper_id - 1 == 100
}

test "a caller's connections take turns in the order that they asked" {
  var turns = Turns {}
  for id in 0..3 {
    turns.ask(caller_at("10.0.0.1"), Ticket { connection_id: id, size: 1 })
  }

  expect List.filled_by(4, _ => turns.next(_ => :normal)?.connection_id) == [0, 1, 2, none]
}

type Address = u8 where it < 6
type Step = ask(Address, protocol.ReplySize) | withdraw(u8) | next

test "every ticket is served once, and no turn is wasted while one waits" (steps: List<Step>) {
  var turns = Turns {}, waiting = Map<Int, Caller>()
  for id, step in steps + List.filled(steps.size, Step.next) {
    match step {
      :ask(address, size) => {
        waiting[id] = caller_at("10.0.{address / 2}.{address % 2}")
        turns.ask(waiting[id], Ticket { connection_id: id, size })
      }
      :withdraw(other) => {
        if waiting.swap_remove(other) is some(caller) { turns.withdraw(caller, other) }
      }
      :next => match turns.next(_ => :normal) {
        some(ticket) => expect waiting.swap_remove(ticket.connection_id) is not none
        none => expect waiting.is_empty()
      }
    }
  }

  // Nothing is remembered once nobody is waiting.
  expect waiting.is_empty()
    and turns.next(_ => :normal) is none
    and turns.networks.members.is_empty()
}
