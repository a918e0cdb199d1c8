fn rota_of(names: [Text]) -> Rota<Text, ()> {
  var rota = Rota<Text, ()> {}
  for name in names { _ = rota.join(name, ()) }
  rota
}

fn serve(edit rota: Rota<Text, ()>, cost: Cost) -> Text {
  name = rota.due() else panic("nobody is due")
  rota.charge(name, cost)
  name
}

test "everyone is served once in a round, however often they join" {
  var rota = rota_of(["a", "b", "a", "c", "a"])
  for _ in 0..3 {
    expect List.filled_by(3, _ => serve(edit rota, quantum)).sorted() == ["a", "b", "c"]
  }
}

test "whatever each use costs, nobody gets far ahead" (costs: List<Cost>) {
  var rota = rota_of(["a", "b", "c"]), spent = Map.of_pairs([("a", 0), ("b", 0), ("c", 0)])
  for cost in costs {
    name = serve(edit rota, cost)
    expect spent.all((_, other) => spent[name] < other + quantum)
    spent[name] += cost
  }
}

test "a debt is paid off before its owner is due again" {
  var rota = rota_of(["a", "b"])
  debtor = serve(edit rota, 8 * quantum)
  _ = rota.join(debtor, ())
  expect List.filled_by(9, _ => serve(edit rota, quantum)).count(name => name == debtor) == 1
}

test "a debtor is served at once if it's alone" {
  var rota = rota_of(["a"])
  expect serve(edit rota, 16 * quantum) == "a" and rota.due() == "a"
  rota.pass("a")
  expect rota.due() is none
}

test "a member that passes keeps its credit, and goes first when it asks again" {
  var rota = rota_of(["a", "b", "c"])
  member = serve(edit rota, 100)
  rota.pass(member)
  expect serve(edit rota, 100) != member
  _ = rota.join(member, ())
  expect rota.due() == member and rota.credit(member) == quantum - 100
}

test "a member that stays away saves nothing up, and is forgotten" {
  var rota = rota_of(["steady", "absent"])
  expect serve(edit rota, 100) == "absent"
  rota.pass("absent")
  for _ in 0..3 {
    expect serve(edit rota, quantum) == "steady" and rota.credit("absent") <= quantum
  }

  expect rota.members.keys() == ["steady"]
}

test "a member that stays away pays its debt off no faster than one that asks" {
  var rota = rota_of(["steady", "absent"])
  expect serve(edit rota, 8 * quantum) == "absent"
  rota.pass("absent")
  credits = List.filled_by(4, _ => {
    expect serve(edit rota, quantum) == "steady"
    rota.credit("absent") / quantum
  })

  expect credits == [-7, -6, -5, -4]
}

test "a stream of newcomers doesn't starve a member" {
  var rota = rota_of(["steady"]), steady_turns = 0
  for i in 0..100 {
    _ = rota.join("newcomer {i}", ())
    name = serve(edit rota, quantum)
    if name == "steady" { steady_turns += 1 } else { rota.pass(name) }
  }

  expect steady_turns >= 10
}
