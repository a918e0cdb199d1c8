// Shares out the places for connections. Turns are only shared among those who are connected, so a
// caller that could take every place would have the mirror to itself.
//
// Nobody is put out to make room. Instead, the more that a caller and its network already hold, the
// more places they have to leave free.
import addr { Net }
import ./callers { Caller }

pub type Places {
  capacity: Size,
  last_connection_id: Int = 0,
  holders: Map<Int, Caller> = Map(),  // by connection id
  by_caller: Map<Caller, Int> = Map(),
  by_network: Map<Net, Int> = Map(),
}
  claim every id, _ in @holders { id <= @last_connection_id }
  claim every caller: Caller { (@by_caller.get(caller) else 0) == @held_by(caller) }
  claim every network: Net { (@by_network.get(network) else 0) == @held_in(network) }
  claim every _, held in @by_caller { held >= 1 }
  claim every _, held in @by_network { held >= 1 }
  claim @holders.size - @by_caller.size <= @capacity - 2 * (@capacity / 8)

spec fn Places.held_by(self, caller: Caller) -> Int {
  @holders.values().count(holder => holder == caller)
}

spec fn Places.held_in(self, network: Net) -> Int {
  @holders.values().count(holder => holder.network == network)
}

pub fn Places.new(capacity: Size) -> Places { Places { capacity } }

// Gives a new connection a place and returns its id, unless that would leave too few for others.
pub fn Places.admit(edit self, caller: Caller) -> Int? {
  claim match result {
    some(id) => not (old @holders).has(id) and @holders.get(id) == caller
    none => identical(self, old self) and 2 * @holders.size >= @capacity
  }

  // No number of connections keeps out a caller that has none. That takes many other callers, and
  // its own network has to hold as many places as are free.
  claim if result is none and @held_by(caller) == 0 {
    @by_caller.size >= @capacity / 8
      and @held_in(caller.network) >= max(@capacity - @holders.size, 1)
  }

  // Nor do others' spare connections keep out a caller that has few.
  claim if result is none and @held_by(caller) < 8 {
    every other: Caller { @held_by(other) < @held_by(caller) + 2 }
  }

  // A network's first connection is left to the listener, which may be able to make room for it.
  free = @capacity - @holders.size
  if @by_network.has(caller.network) and free <= @kept_from(caller) { return none }

  @last_connection_id += 1
  @holders[@last_connection_id] = caller
  @by_caller.increment(caller)
  @by_network.increment(caller.network)
  @last_connection_id
}

// How many of the last places the caller can't have. One connection is enough for a caller's share,
// so a quarter of them are only for callers that have none.
fn Places.kept_from(self, caller: Caller) -> Int {
  eighth = @capacity / 8
  for_other_networks = min(@by_network.get(caller.network) else 0, eighth)
  held = @by_caller.get(caller) else return for_other_networks
  for_other_networks + 2 * eighth + min(held, eighth)
}

// Frees the connection's place, if it has one.
pub fn Places.release(edit self, connection_id: Int) {
  claim not @holders.has(connection_id)

  caller = @holders.swap_remove(connection_id) else return
  count_down(edit @by_caller, caller)
  count_down(edit @by_network, caller.network)
}

fn count_down<K: Key + Copy + Owned>(edit counts: Map<K, Int>, key: K) {
  proved require counts.has(key)

  if counts[key] == 1 { counts.swap_remove(key) } else { counts[key] -= 1 }
}
