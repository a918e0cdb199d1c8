// Picks out the next names of a folder in order, without holding all of them.

// About what a name takes in memory, besides its own bytes.
const overhead = 40

// Holds each name that it has been offered, from `from` up to `until`, which isn't included. It
// begins with no end, and draws its end in as it runs out of room.
pub type Window {
  pub readonly from: Text,
  pub readonly until: Text? = none,
  pub readonly names: List<Text> = [],
  room: Size,  // in bytes
  used: Int = 0,
}
  claim every name in @names { @covers(name) }
  claim if @until is some(end) { @from < end }

pub spec fn are_rising(names: [Text]) -> Bool {
  every i in 0..names.size {
    every j in i + 1..names.size { names[i] < names[j] }
  }
}

pub fn Window.new(from: Str, room: Size) -> Window { Window { from, room } }

pub fn Window.covers(self, name: Str) -> Bool {
  @from <= name and (@until is not some(end) or name < end)
}

// Names may come in any order, and more than once. Until it's trimmed, it may use a quarter
// more than its room.
pub fn Window.offer(edit self, name: Str) {
  // It never loses a name that it still covers, nor comes to cover one that it has turned away.
  claim @from == old @from
  claim every other: Text {
    if @covers(other) {
      (old self).covers(other) and @names.has(other) == ((old @names).has(other) or other == name)
    }
  }

  if not @covers(name) { return }
  @names.push(name)
  @used += name.size + overhead
  if @used > @room + @room / 4 { @trim() }
}

// Sorts the names, and keeps the first ones that fit. It keeps at least one, so that the next
// window begins further on.
pub fn Window.trim(edit self) {
  claim @from == old @from and are_rising(@names)
  claim every name: Text {
    if @covers(name) {
      (old self).covers(name) and @names.has(name) == (old @names).has(name)
    }
  }

  @names.sort()
  @names.dedup()
  (count, used) = first_that_fit(@names, @room)
  if count < @names.size { @until = @names[count] }
  @names.truncate(count)
  @used = used
}

// Returns how many, and the room that they take.
fn first_that_fit(names: [Text], room: Size) -> (Size, Int) {
  var used = 0
  for count, name in names {
    if count > 0 and used + name.size + overhead > room { return (count, used) }
    used += name.size + overhead
  }

  (names.size, used)
}
