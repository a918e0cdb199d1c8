// Shares something equally among members, however unequal their single uses are. This is a deficit
// round robin: each round gives every member the same credit, and a member is served while it has
// any left. What it overspends is a debt, which the next rounds pay off.
must only panic explicitly

// The credit that each round gives.
pub const quantum = 64 << 10

// What one use costs.
const max_cost = 16 * quantum
pub type Cost = Int where 0 < it <= max_cost

// Nobody can save up more than a round's credit, or owe more than one use. Since every round gives
// all members the same, two that stay are never further apart than this in what they've used.
pub type Credit = Int where -max_cost < it <= quantum

pub data Member<V> { credit: Credit = 0, value: V }

pub type Rota<K: Key + Copy + Owned, V: Owned> {
  pub readonly members: Map<K, Member<V>> = Map(),
  unvisited: List<K> = [],  // who is still to be served in this round, with the next one last
}
  claim every key, member in @members { member.credit <= 0 or @unvisited.has(key) }

// Someone who isn't a member has no credit, which is also what a newcomer has.
pub spec fn Rota.credit(self, key: K) -> Int { @members.get(key)?.credit else 0 }

pub fn Rota.new<K: Key + Copy + Owned, V: Owned>() -> Rota<K, V> { Rota {} }

// Returns the member's value, and first adds the member if it's new. A newcomer has no credit until
// the next round, so a stream of them can't hold the others up.
pub fn Rota.join(edit self, key: K, take value: V) -> edit V {
  @members.get_or_insert(key, Member { value }).value
}

pub fn Rota.get(self, key: K) -> edit V? {
  edit member = @members.get(key) else return none
  member.value
}

// Returns the member whose turn it is, or none if there are no members. It stays that member's turn
// until it's been charged all of its credit, or has passed.
pub fn Rota.due(edit self) -> K? {
  claim (result is none) == @members.is_empty()
  claim if result is some(key) { @credit(key) > 0 }

  // Nobody is added, removed or changed, except that everyone's credit grows by the same amount.
  claim every key: K {
    identical(@members.get(key)?.value, (old @members).get(key)?.value)
  }

  claim every a, _ in @members {
    every b, _ in @members {
      @credit(a) - (old self).credit(a) == @credit(b) - (old self).credit(b)
    }
  }

  spec var granted = 0
  while not @members.is_empty() {
    invariant every key, member in @members { member.credit <= 0 or @unvisited.has(key) }
    invariant every key: K {
      identical(@members.get(key)?.value, (old @members).get(key)?.value)
    }

    invariant every key, member in @members { member.credit == (old self).credit(key) + granted }

    if @unvisited.last() is some(key) {
      if @members.get(key) is some(member) and member.credit > 0 { return key }
      _ = @unvisited.pop()
    } else {
      for _, edit member in @members { member.credit += quantum }
      @unvisited = @members.keys()
      spec granted += quantum
    }
  }

  none
}

pub fn Rota.charge(edit self, key: K, cost: Cost) {
  proved require @credit(key) > 0
  claim every other: K {
    @credit(other) == (old self).credit(other) - if other == key { cost } else { 0 }
  }

  @members[key].credit -= cost
}

// Removes the member that's due, when it has no use for its turn. This is the only way to leave, so
// nobody can shed a debt by leaving and joining again, or save up credit by staying away.
pub fn Rota.pass(edit self, key: K) {
  proved require @credit(key) > 0

  _ = @members.swap_remove(key)
}
