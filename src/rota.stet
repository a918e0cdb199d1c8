// Shares something equally among members, however unequal their single uses are. This is a deficit
// round robin: each round gives every member the same credit, and a member is served while it has
// any left. What it overspends is a debt, which the next rounds pay off.

// The credit that each round gives.
pub const quantum = 64 << 10

// What one use costs.
pub type Cost = Int where 0 < it <= 16 * quantum

pub data Member<V> { credit: Int = 0, value: V }

pub type Rota<K: Key + Copy + Owned, V: Owned> {
  pub readonly members: Map<K, Member<V>> = Map(),
  unvisited: List<K> = [],  // who is still to be served in this round, with the next one last
}

pub fn Rota.new<K: Key + Copy + Owned, V: Owned>() -> Rota<K, V> { Rota {} }

// Returns the member's value, and first adds the member if it's new. A newcomer has no credit until
// the next round, so a stream of them can't hold the others up.
pub fn Rota.join(edit self, key: K, take value: V) -> edit V {
  @members.get_or_insert(key, Member { value }).value
}

pub fn Rota.get(self, key: K) -> edit V? {
  edit member = @members.get(key) else return none
  member.value
}

// Returns the member whose turn it is, or none if there are no members. It stays that member's turn
// until it's been charged all of its credit, or has passed.
pub fn Rota.due(edit self) -> K? {
  while not @members.is_empty() {
    if @unvisited.last() is some(key) {
      if @members.get(key) is some(member) and member.credit > 0 { return key }
      _ = @unvisited.pop()
    } else {
      for _, edit member in @members { member.credit += quantum }
      @unvisited = @members.keys()
    }
  }

  none
}

pub fn Rota.charge(edit self, key: K, cost: Cost) { @members[key].credit -= cost }

// Removes the member that's due, when it has no use for its turn. This is the only way to leave, so
// nobody can shed a debt by leaving and joining again, or save up credit by staying away.
pub fn Rota.pass(edit self, key: K) { _ = @members.swap_remove(key) }
