// Shares out the places for connections. Turns are only shared among those who are connected, so a
// caller that could take every place would have the mirror to itself.
//
// Nobody is put out to make room. Instead, the more that a caller and its network already hold, the
// more places they have to leave free.
import addr { Net }
import ./callers { Caller }

pub type Places {
  capacity: Size,
  holders: Map<Int, Caller> = Map(),  // by connection id
  by_caller: Map<Caller, Int> = Map(),
  by_network: Map<Net, Int> = Map(),
}

pub fn Places.new(capacity: Size) -> Places { Places { capacity } }

// Gives the connection a place, unless that would leave too few for others.
pub fn Places.admit(edit self, caller: Caller, connection_id: Int) -> Bool {
  // A network's first connection is left to the listener, which may be able to make room for it.
  kept = @kept_from(caller)
  if kept > 0 and @capacity - @holders.size <= kept { return false }

  @holders[connection_id] = caller
  @by_caller.increment(caller)
  @by_network.increment(caller.network)
  true
}

// How many of the last places the caller can't have. One connection is enough for a caller's share,
// so a quarter of them are only for callers that have none.
fn Places.kept_from(self, caller: Caller) -> Int {
  eighth = @capacity / 8
  for_other_networks = min(@by_network.get(caller.network) else 0, eighth)
  held = @by_caller.get(caller) else return for_other_networks
  for_other_networks + 2 * eighth + min(held, eighth)
}

// Frees the connection's place, if it has one.
pub fn Places.release(edit self, connection_id: Int) {
  caller = @holders.swap_remove(connection_id) else return
  count_down(edit @by_caller, caller)
  count_down(edit @by_network, caller.network)
}

fn count_down<K: Key + Copy + Owned>(edit counts: Map<K, Int>, key: K) {
  if counts[key] == 1 { counts.swap_remove(key) } else { counts[key] -= 1 }
}
