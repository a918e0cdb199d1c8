import ./helpers { caller_at }

test "lookups owe a rest as long as their work, less their time away, until they're given a turn" {
  var shifts = Shifts()
  start = Clock.monotonic()
  shifts.add_rest(start)
  shifts.add_work(1, start + 3ms)
  expect shifts.rest == 3ms
  shifts.add_rest(start + 4ms)
  shifts.add_work(2, start + 9ms)
  expect shifts.rest == 7ms
  shifts.add_rest(start + 1h)
  expect shifts.is_rested()
  shifts.add_work(1, start + 1h + 2ms)
  expect shifts.rest == 2ms
  expect shifts.ask(caller_at("10.0.0.1"), 1) and shifts.next(_ => :normal) is not none
  expect shifts.is_rested()
}

type Micros = Int where 1 <= it <= 5000
type Connections = Int where 1 <= it <= 30

// Each of its connections does nothing but look things up, in steps of one length.
data Looker { step: Micros, connections: Connections, class: Class }

// Returns the microseconds that each caller works for, in two seconds.
fn compete(addresses: [Str], lookers: [Looker]) -> List<Int> {
  callers = addresses.map(address => caller_at(address))
  classes = Map.of_pairs(List.filled_by(callers.size, i => (callers[i].host, lookers[i].class)))
  var shifts = Shifts(), now = Clock.monotonic(), worked = List.filled(callers.size, 0)
  var running = List<Int>()  // A connection's id is 100 times its caller's place, and a bit more.
  for i, looker in lookers {
    running.append(List.filled_by(looker.connections, j => 100 * i + j))
  }

  shifts.add_rest(now)
  while worked.sum() < 2_000_000 {
    id = running.pop()
      else shifts.next(host => classes[host])?.connection_id
      else panic("someone is always waiting")
    while not shifts.ask(callers[id / 100], id) {
      now += lookers[id / 100].step * 1us
      worked[id / 100] += lookers[id / 100].step
      shifts.add_work(id, now)
    }
  }

  worked
}

test "time is shared by class, whatever the lengths of the steps and the number of connections" (
  a: Looker,
  b: Looker,
) {
  worked = compete(["10.0.0.1", each("10.0.0.2", "10.0.1.2")], [a, b])
  due = 2_000_000 * b.class.price / (a.class.price + b.class.price)

  // Each connection can be one step ahead of what it has paid for.
  unpaid = [a, b].sum(looker => looker.connections * (looker.step + 64))
  expect (worked[0] - due).abs() <= unpaid + 5000
}

test "more callers get a network no more time" {
  looker = Looker { step: 100, connections: 2, class: :normal }
  worked = compete(["10.0.0.1", "10.0.1.1", "10.0.1.2", "10.0.1.3"], List.filled(4, looker))
  expect (worked[0] - 1_000_000).abs() <= 5000
}
