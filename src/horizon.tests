// With so few letters, names often share their prefixes.
type Letter = u8 where it < 3

fn horizon_after(from: Str, names: [Text]) -> Horizon {
  var horizon = Horizon()
  for start in ["", from] {
    horizon.move_to(start)
    for name in names { _ = horizon.meet(name) }
  }

  horizon
}

test "a series is cut off where it ended, even though other names come after it" {
  var horizon = horizon_after("log-12", ["a", "log-11", "log-12", "log-25", "z"])
  horizon.move_to("log-13")
  expect horizon.meet(each("log-13", "log-25", "z"))
  expect not horizon.meet(each("log-30", "log-14", "é"))
}

test "a name that every window meets is never ruled out, whatever else they meet" (
  staying: List<List<Letter>>,
  windows: List<(List<Letter>, List<List<Letter>>)>,
) {
  var horizon = Horizon()
  for (from, passing) in windows.sorted_by(window => window.0) {
    horizon.move_to(from)
    for name in passing { _ = horizon.meet(name) }
    for name in staying { expect horizon.meet(name) or name < from }
  }
}
