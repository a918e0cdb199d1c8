import ./helpers { caller_at }

// Opens connections until one is refused, and returns how many were let in.
fn Places.fill_from(edit self, address: Str, wanted: Int = 1000) -> Int {
  for opened in 0..wanted {
    if @admit(caller_at(address)) is none { return opened }
  }

  wanted
}

test "a caller that's alone can have half of the places" {
  var places = Places(800)
  expect places.fill_from("10.0.0.1") == 400
}

test "that leaves an office beside it, or elsewhere, room for many connections" {
  var places = Places(800)
  _ = places.fill_from("10.0.0.1")
  (office, expected) = each(("10.0.0.2", 50), ("10.0.1.1", 67))
  expect places.fill_from(office) == expected
}

test "a network's callers can have all but an eighth of the places" {
  var places = Places(800)
  expect List.filled_by(800, i => places.fill_from("2001:db8:0:{i}::", wanted: 1)).sum() == 700
  expect places.fill_from("10.0.0.1") == 1
}

test "callers that open dozens of connections leave room for hundreds more callers" {
  var places = Places(800)
  opened = List.filled_by(200, i => places.fill_from("10.0.{i}.1", wanted: 48))
  expect opened.all(count => count >= 1)
  expect places.by_caller.size == 200 and places.holders.size <= 800
}

type Address = u8 where it < 6
type Step = open(Address, times: u8) | close(u8)

test "a connection that has ended leaves no trace, even if it's released twice" (
  steps: List<Step>,
) {
  var places = Places(32), open = List<Int>()
  for step in steps {
    match step {
      :open(address, times) => for _ in 0..times % 20 {
        new = places.admit(caller_at("10.0.{address / 2}.{address % 2}")) else continue
        open.retain(id => id != new.put_out?.connection_id)
        open.push(new.connection_id)
        places.set_busy(new.connection_id, times % 2 == 0)
      }
      :close(id) => {
        places.release(id)
        open.retain(other => other != id)
      }
    }

    expect places.holders.size == open.size
  }

  for id in open + open { places.release(id) }
  expect places.holders.is_empty() and places.by_caller.is_empty() and places.by_network.is_empty()
  expect places.busy.is_empty()
}
