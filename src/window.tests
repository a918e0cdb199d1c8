// Offers all of the names to one window after another, and returns what each of them kept.
fn windows_over(names: [Text], room: Size) -> List<List<Text>> {
  var kept = List<List<Text>>(), next: Text? = ""
  while next is some(from) {
    var window = Window(from, room)
    for name in names { window.offer(name) }
    window.trim()
    kept.push(window.names)
    next = window.until
  }

  kept
}

expect windows_over([], 100) == [[]]
expect windows_over(["c", "a", "e", "a", "d", "b"], 100) == [["a", "b"], ["c", "d"], ["e"]]

expect windows_over(["😀", "\u{fffd}", "é", "d-1", "d", "B"], 1000)
  == [["B", "d", "d-1", "é", "\u{fffd}", "😀"]]

test "the windows have each name once, in the order of their bytes, and fit in their room" (
  names: List<Text>,
  room: u8,
) {
  windows = windows_over(names + names.reversed(), room)
  expect windows.flat_map(kept => kept) == Set.of(names).keys().sorted_by(name => copy name.bytes)
  expect windows.all(kept => kept.size == 1 or kept.sum(name => name.size + overhead) <= room)
}
