import file_details
import io
import system { FakeDisk }
import tasks
import unix { FileControl, FileInfo }

with Fs, Disk, FileInfo, FileControl = FakeDisk.new()

const names: List<Text> = ["a", "b", "c", "d", "e"]

// Windows with these hold one name, two, and all of them.
const rooms = [0, 100, 1000]

fn fill(folder: Path) {
  io.make_folders(folder)
  for name in names { io.save("{folder}/{name}", name) }
}

fn go_on() {}

// Returns each line's last word, and the refusal that it ends in, if any.
fn list(folder: Str, room: Size, pause: fn() = go_on) -> List<Text> {
  var listing = Listing(folder, room), words = List<Text>()
  while not listing.has_ended {
    lines = listing.next_lines("files", pause) catch refusal { return words + [refusal.name] }
    for line in lines.lines() { words.push(line.words().last() else panic("an empty line")) }
  }

  words
}

// Lists pub, and makes the change at one of the listing's pauses.
fn list_during(change: fn() fails io.Error) -> List<Text> {
  var steps_left = each(0..20)
  list("pub", each(rooms), () => {
    if steps_left == 0 {
      change() catch error { panic("the change failed: {error}") }
    }

    steps_left -= 1
  })
}

test "names that come and go leave the others in the listing, once each" {
  fill("files/pub")
  words = list_during(() => {
    io.save("files/pub/bb", "")
    io.rename("files/pub/c", "files/pub/cc")
    io.save("files/pub/d", "a new version")
  })

  expect words.filter(word => word != "bb" and not word.starts_with("c"))
    == ["a", "b", "d", "e", "END"]
}

test "nothing is missed when the folder or the root is swapped, and the old one removed" {
  fill("files/pub")
  fill("new/pub")
  is_root = each(true, false)
  words = list_during(() => {
    _ = if is_root { io.swap("files", "new") } else { io.swap("files/pub", "new/pub") }
    io.remove_tree("new")
  })

  expect words == names + ["END"]
}

test "a folder that goes partway doesn't pass for a shorter one" {
  fill("files/pub")
  words = list_during(() => io.rename("files/pub", "files/away"))
  expect words == names + ["END"] or is_cut_short(words)
}

fn is_cut_short(words: [Text]) -> Bool { words == names[..words.size - 1] + ["unavailable"] }

test "whichever call on the disk fails, the listing is whole or has no END" {
  fill("files/pub")
  io.make_folders("files/pub/f")
  link("files/pub/c", "a")
  link("files/pub/cc", "nothing")
  Fs.failing_calls = [each(0..300)]
  words = list("pub", each(rooms))
  expect words == names + ["f", "END"]
    or words == (names + ["f"])[..words.size - 1] + ["unavailable"]
}

test "a folder is read twice if it has just changed, in case a replaced name slipped past" {
  fill("files/pub")
  FileInfo.read_names.answer_next(:ok([unix.Entry { name: "b".bytes, kind: :file }]))
  FileInfo.read_names.answer_next(:ok([]))
  expect list("pub", 1000) == names + ["END"]

  _ = tasks.sleep(1m)
  calls_before = FileInfo.read_names.calls.size
  expect list("pub", 1000) == names + ["END"]
  expect FileInfo.read_names.calls[calls_before..].count(call => call.args.start) == 1
}

test "what the server may not read is left out" {
  fill("files/pub")
  io.make_folders("files/pub/f")
  file_details.chmod("files/pub/b", 0o200)
  file_details.chmod("files/pub/f", each(0, 0o100))
  expect list("pub", 1000) == ["a", "c", "d", "e", "END"] and list("pub/f", 1000) == ["not_found"]
}

test "a call returns what it has if its lookups are slow, so that other listings get the disk" {
  fill("files/pub")
  var listing = Listing("pub", 1000)
  expect listing.next_lines("files", () => { _ = tasks.sleep(60ms) }).lines().size == 2
  expect listing.next_lines("files", go_on).lines().size == 4 and listing.has_ended
}

// Makes the link anew, by way of another name. It leads to the same place.
fn link(path: Path, target: Path) {
  file_details.make_symlink(target, "files/.draft")
  io.rename("files/.draft", path)
}

test "a link that dangles is left out only once the way to it has stayed the same" {
  fill("files/pub")
  link("files/pub/cc", "nothing")
  var changes_left = each(0, 30, 100_000)
  is_endless = changes_left == 100_000
  words = list("pub", 1000, () => {
    if changes_left == 0 { return }
    changes_left -= 1
    link("files/pub/cc", "nothing") catch error { panic("the change failed: {error}") }
  })

  expect words == if is_endless { ["unavailable"] } else { names + ["END"] }
}

// The folder is away only while it's read, so it's always the same one when the server checks.
test "a changing folder's names aren't trusted on a few readings, in case it was away for them" {
  fill("files/pub")
  for _ in 0..each(2, 19) {
    FileInfo.read_names.answer_next(:ok([unix.Entry { name: "b".bytes, kind: :file }]))
    FileInfo.read_names.answer_next(:ok([]))
  }

  expect list("pub", 1000) == names + ["END"]
}

// On a busy mirror, a listing waits at each pause for longer than the folder takes to look quiet.
test "a folder that's quiet as each reading begins, and has a file replaced during it, is listed" {
  fill("files/pub")
  words = list("pub", each(rooms), () => {
    io.save("files/pub/c", "a new version") catch error { panic("the change failed: {error}") }
    _ = tasks.sleep(3s)
  })

  expect words == names + ["END"]
}

test "a link to a hidden file is left out, however often that file is replaced" {
  fill("files/pub")
  link("files/pub/cc", "../.state")
  words = list("pub", 1000, () => {
    io.save("files/.state", "") catch error { panic("the change failed: {error}") }
  })

  expect words == names + ["END"]
}

// An ordinary sync does only these, and the names that it replaces are there throughout.
type Spot = Int where 0 <= it < 4
type SyncStep = replace(Spot) | add(Spot, Kind) | remove(Spot)
type Kind = plain | unreadable | pipe

const replaced: List<Text> = ["a", "c", "d", "e"]
const passing: List<Text> = [".hidden", "b", "cc", "z"]

fn SyncStep.run(self) {
  match self {
    :replace(spot) => put(replaced[spot], :plain)
    :add(spot, kind) => put(passing[spot], kind)
    :remove(spot) => {
      if io.exists("files/pub/{passing[spot]}") { io.remove("files/pub/{passing[spot]}") }
    }
  }
}

fn put(name: Str, kind: Kind) {
  if kind is :pipe { file_details.make_pipe("draft", 0o600) } else { io.save("draft", "") }
  if kind is :unreadable { file_details.chmod("draft", 0o200) }
  io.rename("draft", "files/pub/{name}")
}

fn pin_times() {
  time = system.FileTime.from_seconds(0)
  file_details.set_times("files", time, time)
  file_details.set_times("files/pub", time, time)
}

// The sync goes round its steps without end, and takes one at each of the listing's pauses.
test "whatever an ordinary sync does, and however long a listing waits, it's whole" (
  steps: List<SyncStep>,
  pins_times: Bool,
) {
  fill("files/pub")
  link("files/pub/to-.hidden", ".hidden")
  link("files/pub/to-b", "b")
  link("files/pub/through-a", "a/x")
  link("files/pub/through-z", "z/x")
  link("files/pub/absolute", "/nothing")
  link("files/alias", "/here/files/pub")
  wait = each(0s, 7ms, 30ms, 3s)
  var pauses = 0
  words = list(each("pub", "alias"), each(rooms), () => {
    if pauses == 10_000 { panic("the listing doesn't finish") }
    {
      if not steps.is_empty() { steps[pauses % steps.size].run() }
      if pins_times { pin_times() }
    } catch error {
      panic("the change failed: {error}")
    }

    pauses += 1
    _ = tasks.sleep(wait)
  })

  expect words.filter(word => not passing.has(word.trim_prefix("to-"))) == replaced + ["END"]
  expect words == Set.of(words[..words.size - 1]).keys().sorted() + ["END"]
}

// Each series has a few files at a time, and at every pause its oldest makes way for a later one.
type Series { stem: Stem, first: u16, stride: u8 }
type Stem = Int where 0 <= it < 6

fn Series.path(self, index: Int) -> Path {
  stem = ["", "a", "b-", "c", "é", "z"][@stem]
  "files/pub/{stem}{(Int(@first) + index * (Int(@stride) + 1)).zero_pad(9)}.log"
}

test "a listing comes to an end, and is whole, however the sync numbers the files that it adds" (
  one: Series,
  other: Series,
) {
  fill("files/pub")
  all = if one.stem == other.stem { [one] } else { List.filled(1, one) + [other] }
  for series in all {
    for index in 0..4 { io.save(series.path(index), "") }
  }

  var pauses = 0
  words = list("pub", each(0, 120), () => {
    if pauses == 10_000 { panic("the listing doesn't finish") }
    for series in all {
      io.rename(series.path(pauses), series.path(pauses + 4)) catch error {
        panic("the change failed: {error}")
      }
    }

    pauses += 1
  })

  expect words.filter(word => not word.ends_with(".log")) == names + ["END"]
  expect words == Set.of(words[..words.size - 1]).keys().sorted() + ["END"]
}
