// Keeps a listing from chasing the names that the sync adds.
//
// Dated or numbered files can be added ahead of a listing faster than it gets through them. It may
// leave those out, but has no room for all of the names that were there before. So it remembers
// just where they ended, under each prefix of the name that it has reached.

pub type Horizon {
  from: List<u8> = [],     // where the present window begins
  highest: List<u8> = [],  // at i, the highest byte that has been seen after from[..i]
  known: Size = 0,         // how many of those come from earlier windows, and can't rise
}

pub fn Horizon.new() -> Horizon { Horizon {} }

// Begins a window. The last one has to have met every name that belongs in the listing.
pub fn Horizon.move_to(edit self, from: [u8]) {
  @highest.truncate(@from.common_prefix(from).size + 1)
  @known = @highest.size
  @highest.grow_to(from.size + 1, 0)
  @from = from
}

// Notes a name that's in the folder. A name from the window's start on is ruled out, and this
// returns false, only if some earlier window didn't meet it.
pub fn Horizon.meet(edit self, name: [u8]) -> Bool {
  at = name.common_prefix(@from).size
  byte = name.get(at) else return true
  if at >= @known { @highest[at] = max(@highest[at], byte) }
  byte <= @highest[at]
}
