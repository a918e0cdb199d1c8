// Lemmas for the scheduler's claims.
part of turns

proof fn steps_add_up(
  first: Networks,
  second: Networks,
  third: Networks,
  payer: Caller?,
  cost: Int,
) {
  require have_paid(first, second, none, 0), have_paid(second, third, payer, cost)
  claim have_paid(first, third, payer, cost)

  rota.steps_add_up(first, second, third, payer?.network, cost)
  prove every key, network in third.members {
    first.members.get(key) is some(was)
      and if payer is some(caller) and caller.network == key {
        has_paid(was.value, network.value, caller.host, cost)
      } else {
        has_paid(was.value, network.value, none, 0)
      }
  } by {
    if payer is some(caller) and caller.network == key {
      rota.steps_add_up(
        first.members[key].value,
        second.members[key].value,
        network.value,
        caller.host,
        cost,
      )
    } else {
      rota.steps_add_up(first.members[key].value, second.members[key].value, network.value, none, 0)
    }
  }
}

proof fn callers_are_left_alone(before: Networks, after: Networks) {
  require has_paid(before, after, none, 0)
  require every key, network in after.members {
    identical(before.members.get(key)?.value, network.value)
  }

  claim have_paid(before, after, none, 0)
}
