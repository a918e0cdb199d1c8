import ./helpers { caller_at }

// A client that always wants more. Time is measured in the bytes that the server sends, and each
// connection asks again one round trip after its reply began. With none, it's sending a long range
// or its requests are sent ahead.
data Client {
  address: Text,
  connections: Int = 1,
  size: protocol.ReplySize = 65_536,
  class: Class = :normal,
  round_trip: Size = 0,
}

// Runs the clients together until `is_done`, and returns the bytes that each was sent.
fn compete(clients: [Client], is_done: fn([Int]) -> Bool) -> List<Int> {
  who = clients.map(client => caller_at(client.address))
  classes = Map.of(clients, client => (caller_at(client.address).host, client.class))
  var turns = Turns {}, sent = List.filled(clients.size, 0), now = 0
  var requests = List<(Int, Int)>()  // when each will arrive, and from which client
  for id, client in clients { requests.grow_by(client.connections, (0, id)) }

  while not is_done(sent) {
    for (arrival, id) in requests {
      if arrival <= now {
        turns.ask(who[id], Ticket { connection_id: id, size: clients[id].size })
      }
    }

    requests.retain(((arrival, _)) => arrival > now)
    ticket = turns.next(host => classes[host])?.ticket else panic("someone is always waiting")
    requests.push((now + clients[ticket.connection_id].round_trip, ticket.connection_id))
    sent[ticket.connection_id] += ticket.size
    now += ticket.size
  }

  sent
}

// Returns the percentage of the bytes that each client is sent.
fn shares(clients: [Client]) -> List<Int> {
  sent = compete(clients, so_far => so_far.sum() >= 5000 * 65_536)
  total = sent.sum()
  sent.map(bytes => (100 * bytes + total / 2) / total)
}

test "more connections don't increase a share" {
  greedy = Client { address: each("10.0.0.2", "10.0.1.2"), connections: each(1, 2, 50) }
  expect shares([Client { address: "10.0.0.1" }, greedy]) == [50, 50]
}

// Up to a piece's time, which is 6.5 ms at 10 MB/s.
type RoundTrip = Size where it <= 65_536
data Habit { size: protocol.ReplySize, class: Class, round_trip: RoundTrip }

type Neighbors = Size where it <= 20
type Bystanders = List<(Bool, Habit)> where it.size <= 3

// Twenty callers fetch large files, either in the first client's network or each in its own. That
// leaves enough gaps for the smallest replies.
fn busy_crowd(neighbors: Neighbors) -> List<Client> {
  List.filled_by(20, i => {
    Client { address: if i < neighbors { "10.0.0.{i + 2}" } else { "10.1.{i}.1" } }
  })
}

fn Habit.at(self, address: Str) -> Client {
  Client { address, size: @size, class: @class, round_trip: @round_trip }
}

// Returns how long it takes the client to be sent twenty rounds' worth of replies.
fn time_taken(client: Client, others: [Client]) -> Int {
  replies = 20 * rota.quantum / (max(client.size, 4096) * client.class.price) + 1
  compete([client] + others, sent => sent[0] >= replies * client.size).sum()
}

test "in any busy crowd, asking for one thing at a time is as fast as any other way" (
  habit: Habit,
  neighbors: Neighbors,
  bystanders: Bystanders,
) {
  var others = busy_crowd(neighbors)
  for i, (is_neighbor, theirs) in bystanders {
    others.push(theirs.at(if is_neighbor { "10.0.0.{i + 100}" } else { "10.2.{i}.1" }))
  }

  me = habit.at("10.0.0.1")
  times = [me, Client { ..me, connections: 16 }, Client { ..me, round_trip: 0 }].map(
    client => time_taken(client, others)
  )
  expect times.all(a => times.all(b => 10 * a <= 11 * b))
}

const small_ranges = Client { address: "10.0.0.1", size: 4196, round_trip: 5000 }

test "a neighbor's large pieces don't use up the share of a caller that's between requests" {
  pieces = each(10, 200)
  sent = compete([small_ranges] + busy_crowd(neighbors: 1), so_far => so_far[1] >= pieces * 65_536)

  // The neighbor starts first, and its next piece comes while the caller is spending its credit.
  expect (sent[0] - sent[1]).abs() <= 2 * 65_536
  expect (sent[0] + sent[1] - sent[2]).abs() <= 3 * 65_536
}

test "with too few rivals, a caller that waits for each reply gets one for each of their pieces" {
  rivals = each(1, 4, 15)
  sent = compete([small_ranges] + busy_crowd(0)[..rivals], so_far => so_far[1] >= 100 * 65_536)
  expect (sent[0] / 4196 - sent[1..].sum() / 65_536).abs() <= rivals
}

type Pause = Size where it <= 1_000_000
type Occasional = List<(protocol.ReplySize, Pause)> where it.size <= 8

test "however its callers pause, a busy network gets just its share" (occasional: Occasional) {
  var clients = ["10.1.0.1", "10.0.0.1"].map(address => Client { address })
  for i, (size, round_trip) in occasional {
    clients.push(Client { address: "10.0.0.{i + 2}", size: max(size, 4096), round_trip })
  }

  _ = compete(clients, sent => {
    lead = sent[1..].sum() - sent[0]
    expect -65_536 <= lead <= 4 * 65_636  // a round's credit, the overdraft and one reply
    sent[0] >= 100 * 65_536
  })
}

test "networks share equally, and then their callers do" {
  addresses = ["10.0.0.1", "10.0.1.1", "10.0.1.2", "10.0.2.1", "10.0.2.2", "10.0.2.3"]
  expect shares(addresses.map(address => Client { address })) == [33, 17, 17, 11, 11, 11]
}

test "small pieces get the same share as large ones, but tiny ones pay for their turns" {
  large = Client { address: "10.0.0.1" }
  expect shares([large, Client { address: "10.0.0.2", size: 8192 }]) == [50, 50]
  expect shares([large, Client { address: "10.0.0.2", size: 1024 }]) == [80, 20]
}

test "a slowed caller gets an eighth of a share, in its own network or another's" {
  address = each("10.0.0.2", "10.0.1.2")
  slowed = Client { address, connections: each(1, 50), class: :slowed }
  expect shares([Client { address: "10.0.0.1" }, slowed]) == [89, 11]
}

test "slowing a caller takes nothing from its neighbor" {
  others = [Client { address: "10.0.0.1" }, Client { address: "10.0.1.1" }]
  expect shares(others + [Client { address: "10.0.1.2" }]) == [50, 25, 25]
  expect shares(others + [Client { address: "10.0.1.2", class: :slowed }]) == [64, 32, 4]
}

// Returns how long a caller takes over 320 short requests before its neighbor is slowed, and after.
fn times_beside(repeater: Client, round_trip: Size, crowd: [Client]) -> (Int, Int) {
  me = Client { address: "10.0.0.1", size: 100, round_trip }
  times = [repeater, Client { ..repeater, class: :slowed }].map(
    neighbor => compete([me, neighbor] + crowd, sent => sent[0] >= 320 * me.size).sum()
  )
  (times[0], times[1])
}

test "nor from the short requests of a neighbor that asks again within a slowed piece's time" {
  repeater = Client { address: "10.0.0.99", connections: each(1, 16) }
  crowd = busy_crowd(neighbors: each(0, 3))[..each(0, 1, 4, 12, 20)]
  (before, after) = times_beside(repeater, round_trip: each(0, 1, 8192), crowd)
  expect after <= before
}

// These are the limits that README.md gives.
test "a neighbor that takes longer to ask again can get fewer replies" {
  repeater = Client { address: "10.0.0.99" }

  // It misses the gap after each slowed piece.
  (before, after) = times_beside(repeater, round_trip: 20_000, busy_crowd(neighbors: 0)[..1])
  expect 100 * before / after == 89

  // The rounds are now shorter than its pause, so it's forgotten, and has to wait as a newcomer.
  (usual, forgotten) = times_beside(repeater, round_trip: 936_000, busy_crowd(neighbors: 3)[..4])
  expect 100 * usual / forgotten == 76
}

test "in a crowd, being slowed is still slower" {
  crowd = List.filled_by(11, i => Client { address: "10.0.{i}.1" })
  percentages = shares(crowd + [Client { address: "10.1.0.1", class: :slowed }])
  expect percentages == List.filled(11, 9) + [1]
}

test "slowed callers divide all of the turns when nobody else wants them" {
  expect shares(["10.0.0.1", "10.0.1.1"].map(address => Client { address, class: :slowed }))
    == [50, 50]
}

test "a slowed caller can't shed its debt by reconnecting" {
  honest = caller_at("10.0.0.1")
  hopper = caller_at(each("10.0.0.2", "10.0.1.2"))
  var turns = Turns {}, hopper_id = 1
  turns.ask(honest, Ticket { connection_id: 0, size: 65_536 })
  turns.ask(hopper, Ticket { connection_id: hopper_id, size: 5120 })  // It costs 5/8 of a round.
  for _ in 0..1300 {
    ticket = turns.next(host => if host == hopper.host { :slowed } else { :normal })?.ticket
      else panic("both are waiting")
    if ticket.connection_id == 0 {
      turns.ask(honest, ticket)
    } else {
      turns.withdraw(hopper, hopper_id)
      hopper_id += 1
      turns.ask(hopper, Ticket { ..ticket, connection_id: hopper_id })
    }
  }

  expect hopper_id - 1 == 800
}

test "a caller's connections take turns in the order that they asked" {
  var turns = Turns {}
  for id in 0..3 {
    turns.ask(caller_at("10.0.0.1"), Ticket { connection_id: id, size: 1 })
  }

  expect List.filled_by(4, _ => turns.next(_ => :normal)?.ticket.connection_id) == [0, 1, 2, none]
}

type Address = u8 where it < 6
type Step = ask(Address, protocol.ReplySize) | withdraw(u8) | next

test "every ticket is served once, and no turn is wasted while one waits" (steps: List<Step>) {
  var turns = Turns {}, waiting = Map<Int, Caller>()
  for id, step in steps + List.filled(steps.size, Step.next) {
    match step {
      :ask(address, size) => {
        waiting[id] = caller_at("10.0.{address / 2}.{address % 2}")
        turns.ask(waiting[id], Ticket { connection_id: id, size })
      }
      :withdraw(other) => {
        if waiting.swap_remove(other) is some(caller) { turns.withdraw(caller, other) }
      }
      :next => match turns.next(_ => :normal) {
        some(turn) => expect waiting.swap_remove(turn.ticket.connection_id) == turn.caller
        none => expect waiting.is_empty()
      }
    }
  }

  // Nothing is remembered once nobody is waiting.
  expect waiting.is_empty()
    and turns.next(_ => :normal) is none
    and turns.networks.members.is_empty()
}

test "a caller that's expected keeps its credit, however long its lookup takes" {
  (me, rival) = (caller_at("10.0.0.1"), caller_at(each("10.0.0.2", "10.0.1.1")))
  is_expected = each(true, false)
  var turns = Turns()
  turns.ask(me, Ticket { connection_id: 1, size: 100 })
  for _ in 0..10 {
    if is_expected { turns.expect_soon(me) }
    turns.ask(rival, Ticket { connection_id: 2, size: 65_536 })
    _ = turns.next(_ => :normal)
  }

  // Then it takes all that it can before the rival's next piece.
  var replies = 0
  expect not turns.can_pay(me)
  loop {
    turns.ask(me, Ticket { connection_id: 1, size: 100 })
    if not turns.can_pay(me) { break }
    expect turns.next(_ => :normal)?.caller == me
    replies += 1
  }

  // With no neighbor, it still has 15 of its own when its network has 16, and can borrow a round.
  expect replies == if not is_expected { 0 } else if me.network == rival.network { 16 } else { 31 }
}
