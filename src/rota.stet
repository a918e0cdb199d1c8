// Shares something equally among members, however unequal their single uses are. This is a deficit
// round robin: each round visits every member and gives it the same credit, and a member is served
// while it has any left. What it overspends is a debt, which the next rounds pay off.
//
// A member that has nothing to ask for holds nobody up, but it keeps its credit, and goes first
// when it asks again. So it has all the time between two visits to spend that credit in small uses.
must only panic explicitly

part proofs/rota

// The credit that each round gives.
pub const quantum = 64 << 10

// What one use costs.
const max_cost = 16 * quantum
pub type Cost = Int where 0 < it <= max_cost

// How far into debt a member may be and still be served, if `due` is asked to allow that.
pub const max_overdraft = 2 * quantum
pub type Overdraft = Int where 0 <= it <= max_overdraft

// Nobody can save up more than a round's credit, or owe more than an overdraft and one use.
pub type Credit = Int where -max_overdraft - max_cost < it <= quantum

pub data Member<V> { credit: Credit = 0, value: V }

// A number with no limit, for proofs.
pub spec data Total { value: Int }

pub type Rota<K: Key + Copy + Owned, V: Owned> {
  pub readonly members: Map<K, Member<V>> = Map(),
  pub readonly asking: Set<K> = Set(),  // who has joined since they last passed
  ready: Set<K> = Set(),  // who may be served before the next visit, the next one last
  unvisited: Set<K> = Set(),  // who is still to be visited in this round, likewise
  expected: Set<K> = Set(),  // who is about to ask, and so stays a member at their next visit
  granted: ProofOnly<Total> = proof_only(Total { value: 0 }),  // a quantum for each round so far
}
  claim every key in @asking { @members.has(key) }
  claim every key in @ready { @asking.has(key) }
  claim every key in @unvisited { @members.has(key) }
  claim every key in @asking { @credit(key) <= 0 or @ready.has(key) }

// Someone who isn't a member has no credit, which is also what a newcomer has.
pub fn Rota.credit(self, key: K) -> Int { @members.get(key)?.credit else 0 }

// What this round has yet to give a member.
pub spec fn Rota.pending(self, key: K) -> Int {
  if @unvisited.has(key) { quantum } else { 0 }
}

pub spec fn Rota.allowance(self, key: K) -> Int { @credit(key) + @pending(key) }

// Every step of a search for a turn brings this down: a pass, a new round, a visit or a
// postponement.
pub spec fn Rota.search_left(self) -> (Int, Int, Int) {
  room = if @asking.is_empty() { 0 } else { 2 * quantum - @allowance(@asking.key_at(0)) }
  (@asking.size, room, 2 * @unvisited.size + @ready.size)
}

pub spec fn Rota.is_ready(self, key: K) -> Bool { @ready.has(key) }

// What the rounds that began between two states offer to each member.
pub spec fn offered<K: Key + Copy + Owned, V: Owned>(before: Rota<K, V>, after: Rota<K, V>) -> Int {
  after.granted.value - before.granted.value
}

// What a member was given between two states, less what it was charged or lost.
pub spec fn gain<K: Key + Copy + Owned, V: Owned>(
  before: Rota<K, V>,
  after: Rota<K, V>,
  key: K,
) -> Int {
  after.allowance(key) - before.allowance(key)
}

// A member's credit or debt is what it was, plus what the rounds offered, less `cost`. All that it
// can lose is what would take it over one round's credit. It's forgotten only if it held that much
// when it was offered more.
pub spec fn is_carried_over<K: Key + Copy + Owned, V: Owned>(
  before: Rota<K, V>,
  after: Rota<K, V>,
  key: K,
  cost: Int,
) -> Bool {
  owed = before.allowance(key) + offered(before, after) - cost
  if after.members.has(key) {
    before.members.has(key)
      and after.credit(key) == min(owed - after.pending(key), quantum)
      and after.pending(key) <= before.pending(key) + offered(before, after)
  } else {
    not before.members.has(key) or owed >= 2 * quantum
  }
}

// `payer`, if there is one, has paid `cost`, and nobody else anything. Everyone's credit or debt is
// carried over, and those who are still asking have had all that the rounds offered.
pub spec fn has_paid<K: Key + Copy + Owned, V: Owned>(
  before: Rota<K, V>,
  after: Rota<K, V>,
  payer: K?,
  cost: Int,
) -> Bool {
  opaque

  offered(before, after) >= 0 and every key: K {
    paid = if payer == key { cost } else { 0 }
    is_carried_over(before, after, key, paid)
      and if after.asking.has(key) {
        before.asking.has(key) and gain(before, after, key) == offered(before, after) - paid
      } else {
        payer != key
      }
  }
}

// No credit was given, spent or lost.
pub spec fn is_untouched<K: Key + Copy + Owned, V: Owned>(
  before: Rota<K, V>,
  after: Rota<K, V>,
) -> Bool {
  identical(after.members, before.members)
    and identical(after.unvisited, before.unvisited)
    and offered(before, after) == 0
}

pub fn Rota.new<K: Key + Copy + Owned, V: Owned>() -> Rota<K, V> { Rota {} }

// Notes that the member is asking, and returns its value. A newcomer has no credit until the next
// round, so a stream of them can't hold the others up.
pub fn Rota.join(edit self, key: K, take value: V) -> edit V {
  @asking.add(key)
  @ready.add(key)
  @members.get_or_insert(key, Member { value }).value
}

// Keeps a member's place for another round. It gains no more credit by that.
pub fn Rota.expect_soon(edit self, key: K) {
  if @members.has(key) { @expected.add(key) }
}

pub fn Rota.get(self, key: K) -> edit V? {
  edit member = @members.get(key) else return none
  member.value
}

// Returns the member whose turn it is. That's none if nobody is asking, or if it would take new
// credit and none may be given.
pub fn Rota.due(edit self, overdraft: Overdraft = 0, may_give_credit: Bool = true) -> K? {
  claim terminates
  claim @search_left() <= (old self).search_left()
  claim identical(@asking, old @asking)
  claim if result is none {
    every key in @asking { not may_give_credit and @credit(key) <= 0 }
  }

  claim if result is some(key) {
    @is_ready(key) and @asking.has(key) and @credit(key) > -overdraft
  }

  // Nobody is given credit unless that's allowed, and all who are asking have spent theirs.
  claim if not may_give_credit or @asking.is_empty() { is_untouched(old self, self) }
  claim every key in @asking {
    if (old self).credit(key) > 0 { is_untouched(old self, self) }
  }

  // Those who are asking gain all that's offered, and the others keep their credit or their debt.
  claim has_paid(old self, self, none, 0)

  // Nobody is added or changed, except that all who are asking gain the same, and others no more.
  claim every key, member in @members { identical((old @members).get(key)?.value, member.value) }
  claim every key, member in old @members {
    if @asking.has(key) { identical(@members.get(key)?.value, member.value) }
  }

  claim every a in @asking {
    every b, _ in @members { gain(old self, self, b) <= gain(old self, self, a) }
  }

  while not @asking.is_empty() {
    decreases (@search_left().1, @search_left().2)
    invariant @search_left() <= (old self).search_left()
    invariant identical(@asking, old @asking)
    invariant every key, member in @members {
      identical((old @members).get(key)?.value, member.value)
    }

    invariant if not may_give_credit or @asking.is_empty() { is_untouched(old self, self) }
    invariant every key in @asking {
      if (old self).credit(key) > 0 { is_untouched(old self, self) }
    }

    invariant offered(old self, self) >= 0
    invariant every key in @asking { gain(old self, self, key) == offered(old self, self) }
    invariant every key: K { is_carried_over(old self, self, key, cost: 0) }

    if last_of(@ready) is some(key) {
      if @credit(key) > -overdraft { return key }
      @postpone(key)
    } else if not may_give_credit {
      break
    } else if last_of(@unvisited) is some(key) {
      @visit(key)
    } else {
      @unvisited = Set.of(@members.keys())
      @granted = proof_only(Total { value: @granted.value + quantum })
    }
  }

  none
}

// A member leaves when it hasn't spent any of a full credit since its last visit, and isn't
// expected. That's the only way to leave, so nobody can shed a debt by leaving and joining again.
fn Rota.visit(edit self, key: K) {
  proved require @members.has(key)
  proved require not @asking.has(key) or @credit(key) <= 0

  @unvisited.swap_remove(key)
  credit = @credit(key)
  is_expected = @expected.swap_remove(key)
  if credit == quantum and not is_expected {
    _ = @members.swap_remove(key)
  } else {
    @members[key].credit = min(credit + quantum, quantum)
    if @asking.has(key) { @ready.add(key) }
  }
}

pub fn Rota.charge(edit self, key: K, cost: Cost) {
  proved require @asking.has(key) and @credit(key) > -max_overdraft
  claim every other: K {
    @credit(other) == (old self).credit(other) - if other == key { cost } else { 0 }
  }

  @members[key].credit -= cost
}

// Moves on from a member that has nothing to ask for, until it joins again.
pub fn Rota.pass(edit self, key: K) {
  claim identical(@members, old @members)

  @asking.swap_remove(key)
  @ready.swap_remove(key)
}

// Moves on from a member that needs new credit, until it's visited or joins again.
pub fn Rota.postpone(edit self, key: K) {
  proved require @credit(key) <= 0

  @ready.swap_remove(key)
}

fn last_of<K: Key + Copy + Owned>(keys: Set<K>) -> K? {
  if keys.is_empty() { none } else { keys.key_at(keys.size - 1) }
}
