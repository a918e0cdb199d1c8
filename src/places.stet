// Shares out the places for connections. Turns are only shared among those who are connected, so a
// caller that could take every place would have the mirror to itself.
//
// The more that a caller and its network already hold, the more places they have to leave free. A
// caller with few connections that can't have a free place takes one from whoever holds the most.
import addr { Net }
import ./callers { Caller }

// A caller that holds this many connections takes no place from another.
const plenty = 8

pub data Place { caller: Caller, connection_id: Int }

// A new connection's id, and the place that was taken away to make room for it.
pub data Admission { connection_id: Int, put_out: Place? }

pub type Places {
  capacity: Size,
  last_connection_id: Int = 0,
  holders: Map<Int, Caller> = Map(),  // by connection id
  busy: Set<Int> = Set(),             // the connections that aren't waiting for a request
  by_caller: Map<Caller, Int> = Map(),
  by_network: Map<Net, Int> = Map(),
}
  claim every id, _ in @holders { id <= @last_connection_id }
  claim every caller: Caller { (@by_caller.get(caller) else 0) == @held_by(caller) }
  claim every network: Net { (@by_network.get(network) else 0) == @held_in(network) }
  claim every _, held in @by_caller { held >= 1 }
  claim every _, held in @by_network { held >= 1 }
  claim @holders.size - @by_caller.size <= @capacity - 2 * (@capacity / 8)

spec fn Places.held_by(self, caller: Caller) -> Int {
  @holders.values().count(holder => holder == caller)
}

spec fn Places.held_in(self, network: Net) -> Int {
  @holders.values().count(holder => holder.network == network)
}

// The caller has few connections, and the place is that of whoever holds the most.
spec fn Places.may_take(self, caller: Caller, place: Place) -> Bool {
  @held_by(caller) < 8
    and @held_by(place.caller) >= @held_by(caller) + 2
    and @is_least_missed(place.caller, place.connection_id)
    and every other: Caller { @held_by(other) <= @held_by(place.caller) }
}

// The connection is the caller's, and it's waiting for a request if any of the caller's is.
spec fn Places.is_least_missed(self, caller: Caller, connection_id: Int) -> Bool {
  @holders.get(connection_id) == caller and every id, holder in @holders {
    holder != caller or @busy.has(id) or not @busy.has(connection_id)
  }
}

pub fn Places.new(capacity: Size) -> Places { Places { capacity } }

// Gives a new connection a free place or someone's spare one, or else returns none.
pub fn Places.admit(edit self, caller: Caller) -> Admission? {
  claim match result {
    some(new) =>
      not (old @holders).has(new.connection_id) and @holders.get(new.connection_id) == caller
    none => identical(self, old self) and 2 * @holders.size >= @capacity
  }

  // No number of connections keeps out a caller that has none. That takes many other callers, and
  // its own network has to hold as many places as are free.
  claim if result is none and @held_by(caller) == 0 {
    @by_caller.size >= @capacity / 8
      and @held_in(caller.network) >= max(@capacity - @holders.size, 1)
  }

  // Nor do others' spare connections keep out a caller that has few.
  claim if result is none and @held_by(caller) < 8 {
    every other: Caller { @held_by(other) < @held_by(caller) + 2 }
  }

  // Nobody loses their last connection, and no place changes hands but the one that's reported.
  claim every anyone: Caller { @held_by(anyone) >= min((old self).held_by(anyone), 1) }
  claim every id, holder in old @holders {
    @holders.get(id) == if result?.put_out?.connection_id == id { none } else { some(holder) }
  }

  // Someone is put out only on a crowded server, and only for a caller that has fewer.
  claim if result?.put_out is some(place) {
    2 * @holders.size >= @capacity and (old self).may_take(caller, place)
  }

  // A network's first connection is left to the listener, which refuses it if there's no slot.
  free = @capacity - @holders.size
  is_kept_out = @by_network.has(caller.network) and free <= @kept_from(caller)

  // A connection that's put out keeps its slot in the listener while it closes. So that begins
  // while a sixteenth of the places are still free.
  put_out = if is_kept_out or free <= @capacity / 16 { @spare_place_for(caller) } else { none }
  if put_out is some(place) { @release(place.connection_id) } else if is_kept_out { return none }

  @last_connection_id += 1
  @holders[@last_connection_id] = caller
  @by_caller.increment(caller)
  @by_network.increment(caller.network)
  Admission { connection_id: @last_connection_id, put_out }
}

// Returns the place that the caller may take from another, if there is one.
fn Places.spare_place_for(self, caller: Caller) -> Place? {
  claim match result {
    some(place) => @may_take(caller, place)
    none => @held_by(caller) >= 8 or every other: Caller { @held_by(other) < @held_by(caller) + 2 }
  }

  held = @by_caller.get(caller) else 0
  if held >= plenty { return none }

  var richest = caller, most = held
  for other, count in @by_caller {
    invariant most == @held_by(richest)
    invariant every seen, theirs in @by_caller { _rest.has(seen) or theirs <= most }

    if count > most { (richest, most) = (other, count) }
  }

  if most < held + 2 { return none }
  Place { caller: richest, connection_id: try @least_missed(richest) }
}

// Returns one of the caller's connections that's waiting for a request, or else any of them. It's
// the oldest of those, since a caller may have opened a newer one to replace it.
fn Places.least_missed(self, caller: Caller) -> Int? {
  claim match result {
    some(id) => @is_least_missed(caller, id)
    none => @held_by(caller) == 0
  }

  var chosen: Int? = none
  for id, holder in @holders {
    invariant if chosen is some(best) { @holders.get(best) == caller }
    invariant every seen, owner in @holders {
      _rest.has(seen)
        or owner != caller
        or (chosen is some(best) and (@busy.has(seen) or not @busy.has(best)))
    }

    if holder != caller { continue }
    if chosen is some(best) and (@busy.has(best), best) < (@busy.has(id), id) { continue }
    chosen = id
  }

  chosen
}

// How many of the last places the caller can't have. One connection is enough for a caller's share,
// so a quarter of them are only for callers that have none.
fn Places.kept_from(self, caller: Caller) -> Int {
  eighth = @capacity / 8
  for_other_networks = min(@by_network.get(caller.network) else 0, eighth)
  held = @by_caller.get(caller) else return for_other_networks
  for_other_networks + 2 * eighth + min(held, eighth)
}

pub fn Places.has(self, connection_id: Int) -> Bool { @holders.has(connection_id) }

pub fn Places.set_busy(edit self, connection_id: Int, is_busy: Bool) {
  if is_busy { @busy.add(connection_id) } else { @busy.swap_remove(connection_id) }
}

// Frees the connection's place, if it has one.
pub fn Places.release(edit self, connection_id: Int) {
  claim not @holders.has(connection_id)
  claim every id: Int {
    id == connection_id or @holders.get(id) == (old @holders).get(id)
  }

  claim if (old @holders).get(connection_id) is some(caller) {
    @holders.size == old @holders.size - 1
      and @by_caller.size
        == old @by_caller.size - if (old self).held_by(caller) == 1 { 1 } else { 0 }
      and every anyone: Caller {
        @held_by(anyone) == (old self).held_by(anyone) - if anyone == caller { 1 } else { 0 }
      }
  }

  @busy.swap_remove(connection_id)
  caller = @holders.swap_remove(connection_id) else return
  count_down(edit @by_caller, caller)
  count_down(edit @by_network, caller.network)
}

fn count_down<K: Key + Copy + Owned>(edit counts: Map<K, Int>, key: K) {
  proved require counts.has(key)

  if counts[key] == 1 { counts.swap_remove(key) } else { counts[key] -= 1 }
}
