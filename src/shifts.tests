import ./helpers { caller_at }

test "lookups owe a rest as long as their work, less their time away, until they're given a turn" {
  var shifts = Shifts()
  (a, b) = (caller_at("10.0.0.1"), caller_at("10.0.0.2"))
  start = Clock.monotonic()
  shifts.add_rest(start)
  shifts.add_work(a, start + 3ms)
  expect shifts.rest == 3ms
  shifts.add_rest(start + 4ms)
  shifts.add_work(b, start + 9ms)
  expect shifts.rest == 7ms
  shifts.add_rest(start + 1h)
  expect shifts.is_rested()
  shifts.add_work(a, start + 1h + 2ms)
  expect shifts.rest == 2ms
  expect shifts.ask(a, 1)
  var now = start + 1h + 2ms
  expect next_to_work(edit shifts, edit now, _ => :normal) == 1 and shifts.is_rested()
}

// Lets time pass until someone may go on, as the dispatcher does.
fn next_to_work(edit shifts: Shifts, edit now: MonotonicTime, class_of: fn(Net) -> Class) -> Int {
  loop {
    if shifts.next(class_of) is some(connection_id) { return connection_id }
    expect shifts.delay() < 1h
    now += shifts.delay()
    shifts.add_rest(now)
  }
}

type Micros = Int where 1 <= it <= 5000
type Connections = Int where 1 <= it <= 30

// Each of its connections does nothing but look things up, in steps of one length.
data Looker { step: Micros, connections: Connections, class: Class }

// Returns the microseconds that each caller works for, in two seconds.
fn compete(addresses: [Str], lookers: [Looker]) -> List<Int> {
  callers = addresses.map(address => caller_at(address))
  classes = Map.of_pairs(List.filled_by(callers.size, i => (callers[i].host, lookers[i].class)))
  var shifts = Shifts(), now = Clock.monotonic(), worked = List.filled(callers.size, 0)
  var running = List<Int>()  // A connection's id is 100 times its caller's place, and a bit more.
  for i, looker in lookers {
    running.append(List.filled_by(looker.connections, j => 100 * i + j))
  }

  shifts.add_rest(now)
  while worked.sum() < 2_000_000 {
    while running.pop() is some(id) {
      if not shifts.ask(callers[id / 100], id) {
        now += lookers[id / 100].step * 1us
        worked[id / 100] += lookers[id / 100].step
        shifts.add_work(callers[id / 100], now)
        running.push(id)
      }
    }

    running.push(next_to_work(edit shifts, edit now, host => classes[host]))
  }

  worked
}

test "time is shared by class, whatever the lengths of the steps and the number of connections" (
  a: Looker,
  b: Looker,
) {
  worked = compete(["10.0.0.1", each("10.0.0.2", "10.0.1.2")], [a, b])
  due = 2_000_000 * b.class.price / (a.class.price + b.class.price)

  // A caller can be one step ahead of what it has paid for, however many connections it has.
  expect (worked[0] - due).abs() <= a.step + b.step + 5000
}

test "more callers get a network no more time" {
  looker = Looker { step: 100, connections: 2, class: :normal }
  worked = compete(["10.0.0.1", "10.0.1.1", "10.0.1.2", "10.0.1.3"], List.filled(4, looker))
  expect (worked[0] - 1_000_000).abs() <= 5000
}

test "a debt outlasts its connection, and is forgotten once it's paid" {
  var shifts = Shifts()
  (caller, start) = (caller_at("10.0.0.1"), Clock.monotonic())
  shifts.add_rest(start)
  shifts.add_work(caller, start + 5ms)
  shifts.leave(caller, 1)
  expect shifts.ask(caller, 2)
  shifts.leave(caller, 2)
  for seconds in 1..20 {
    shifts.add_rest(start + seconds * 1s)
    expect shifts.next(_ => :normal) is none
  }

  expect shifts.debts.is_empty() and shifts.gaps.is_empty()
}
