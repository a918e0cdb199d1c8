// What follows from `has_paid`.
part of rota

pub proof fn nothing_is_paid<K: Key + Copy + Owned, V: Owned>(rota: Rota<K, V>) {
  claim has_paid(rota, rota, none, 0)
}

pub proof fn steps_add_up<K: Key + Copy + Owned, V: Owned>(
  first: Rota<K, V>,
  second: Rota<K, V>,
  third: Rota<K, V>,
  payer: K?,
  cost: Int,
) {
  require has_paid(first, second, none, 0), has_paid(second, third, payer, cost)
  claim has_paid(first, third, payer, cost)
}

pub proof fn only_the_payer_falls_into_debt<K: Key + Copy + Owned, V: Owned>(
  before: Rota<K, V>,
  after: Rota<K, V>,
  payer: K?,
  cost: Int,
  key: K,
) {
  require has_paid(before, after, payer, cost)
  claim payer == key or after.credit(key) >= min(before.credit(key), 0)
}

// Counting what it paid, nobody has gained more than a member that's asking.
pub proof fn askers_gain_most<K: Key + Copy + Owned, V: Owned>(
  before: Rota<K, V>,
  after: Rota<K, V>,
  payer: K?,
  cost: Int,
  asker: K,
  other: K,
) {
  require has_paid(before, after, payer, cost), payer == asker or after.asking.has(asker)
  claim after.asking.has(asker)
  claim gain(before, after, other) + (if payer == other { cost } else { 0 })
    <= gain(before, after, asker) + (if payer == asker { cost } else { 0 })
}
