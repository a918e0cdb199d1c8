// Makes the lines of a folder's listing, a few at a time.
//
// A large folder's names wouldn't fit in a connection's memory, so it's read again for each window
// of them. Each window begins where the last one ended, so no name comes twice.
import system
import xxh
import ./horizon { Horizon }
import ./protocol { Refusal }
import ./ranges
import ./shelf { OpenFolder }
import ./way { Way, is_settled }
import ./window { Window, are_rising }

// The work grows with the square of a folder's size. Hidden entries count too.
const max_entries = 100_000

// A changing folder's entries are counted in this many groups, to tell whether it's over that.
const groups = 1024

// How often a swap may spoil the reading of a folder, or the lookup of an entry.
const max_tries = 20

// Where no look can be certain, this many have to see nothing replaced. To go unseen, the sync
// would have to take a thing away and put it back within every one of them.
const enough_looks = 20

// It takes this many where a swap could fail every lookup, and so has only to be missed each time.
const enough_doubtful_looks = 200

// These bound the lookups of one call. The size leaves room in a piece for the last lines.
const enough_time = 100ms
const enough_bytes = ranges.piece_size - 2000

pub type Listing {
  folder: Text,
  pub readonly room: Size,  // for names, in bytes
  names: List<Text> = [],   // of the present window
  position: Size = 0,       // of the next of those to look up
  next_window: Text? = "",  // where it begins, if there is one
  horizon: Horizon = Horizon(),
  pub readonly has_ended: Bool = false,
}
  claim @position <= @names.size and are_rising(@names)
  claim if @next_window is some(from) {
    every name in @names { name < from }
  }

// Whether the listing has gone past that name.
spec fn Listing.has_passed(self, name: Text) -> Bool {
  if @position < @names.size { return name < @names[@position] }
  @next_window is not some(from) or name < from
}

pub fn Listing.new(folder: Str, room: Size) -> Listing { Listing { folder, room } }

// Returns about a piece's worth, or fewer if they're slow to look up. The last line of all is END.
// It calls `pause` after each small step.
pub fn Listing.next_lines(edit self, root: Path, pause: fn() fails Refusal) -> Text fails Refusal {
  // Names are taken in rising order, within this call and from one call to the next.
  claim before line_for(_, _, name, _) {
    not (old self).has_passed(name)
      and every line_for(_, _, earlier, _) returned _ { earlier < name }
  }

  claim if succeeds {
    every line_for(_, _, name, _) returned _ { @has_passed(name) }
      and every name: Text { @has_passed(name) or not (old self).has_passed(name) }
  }

  // A window is read only when the last one is used up, and begins where that ended.
  claim before read_window(_, _, from, _, _, _) {
    old @position == old @names.size and old @next_window == from
  }

  claim if succeeds {
    (read_window called or (@names == old @names and @next_window == old @next_window))
      and every read_window(_, _, _, _, _, _) returned window {
        @names == window.names and @next_window == window.until
      }
  }

  // None of a window's names is skipped, and the listing doesn't end while any could be left.
  claim if succeeds {
    every name in @names {
      (old self).has_passed(name) or not @has_passed(name) or line_for(_, _, name, _) returned _
    }
  }

  claim if succeeds and @has_ended {
    every name: Text { @has_passed(name) }
  }

  if @position == @names.size and @next_window is some(from) {
    (@position, @names) = (0, [])
    window = read_window(root, @folder, from, @room, edit @horizon, pause)
    (@next_window, @names) = (window.until, window.names)
  }

  var lines = ""
  deadline = Clock.monotonic() + enough_time
  while @position < @names.size and lines.size < enough_bytes and Clock.monotonic() < deadline {
    if line_for(root, @folder, @names[@position], pause) is some(line) { lines.add(line) }
    @position += 1
    pause()
  }

  @has_ended = @position == @names.size and @next_window is none
  if @has_ended { lines.add(protocol.end_line) }
  lines
}

// A name that's read in error does no harm, since each is looked up later. So whenever a reading
// may have missed one, the folder is read again into the same window.
fn read_window(
  root: Path,
  folder: Str,
  from: Str,
  room: Size,
  edit horizon: Horizon,
  pause: fn() fails Refusal,
) -> Window fails Refusal {
  claim if succeeds { result.from == from and are_rising(result.names) }

  horizon.move_to(from)
  var window = Window(from, room), is_first = true, spoiled = 0, whole_readings = 0, looks = 0
  while spoiled < max_tries {
    began = Clock.now()
    is_opening = is_first and from.is_empty()
    opened = if is_opening { open(root, folder, pause) } else { reopen(root, folder, pause) }
    before = opened.metadata()
    was_quiet = is_settled(before.changed, began)

    // A reading that isn't watched is wasted if anything is written during it. On a busy mirror
    // that may happen every time, however quiet the folder looks, so only the first takes the risk.
    if is_first and was_quiet {
      offer_names(opened, folder, edit window, edit horizon, pause)
    } else if read_while_served(root, folder, opened, edit window, edit horizon, pause)
        is some(batches) {
      (whole_readings, looks) = (whole_readings + 1, looks + max(batches, 1))
    } else {
      spoiled += 1
    }

    // A folder that was touched takes two, since some file systems move a name that's replaced.
    is_untouched = was_quiet and opened.metadata().changed == before.changed
    if is_untouched or (whole_readings >= 2 and looks >= enough_looks) {
      window.trim()
      pause()
      return window
    }

    is_first = false
  }

  Log.line("couldn't list {folder}: it keeps being replaced")
  fail :unavailable
}

// Reads a folder that's changing, and returns how many batches of names that took. It's none unless
// this was the folder being served after each of them, or else the sync may have been emptying it.
fn read_while_served(
  root: Path,
  folder: Str,
  opened: OpenFolder,
  edit window: Window,
  edit horizon: Horizon,
  pause: fn() fails Refusal,
) -> Int? fails Refusal {
  (details, earlier) = (opened.metadata(), shelf.way_to(root, folder, pause))
  var batches = 0, was_away = false
  offer_names(opened, folder, edit window, edit horizon, () => {
    if not reopen(root, folder, pause).metadata().is_same_file(details) { was_away = true }
    batches += 1
    pause()
  })

  if was_away or not reopen(root, folder, pause).metadata().is_same_file(details) { return none }
  way = shelf.way_to(root, folder, pause)
  if way.has_same_approach(earlier) and way.has_same_end(earlier) { batches } else { none }
}

// The first look can land in an old root just as the sync removes it.
fn open(root: Path, folder: Str, pause: fn() fails Refusal) -> OpenFolder fails Refusal {
  shelf.open_folder(root, folder, pause) catch :not_found { shelf.open_folder(root, folder, pause) }
}

// A folder that has gone partway may be between two renames. An END would say that the rest of its
// entries had gone too, which could make another mirror delete its copies.
fn reopen(root: Path, folder: Str, pause: fn() fails Refusal) -> OpenFolder fails Refusal {
  open(root, folder, pause) catch :not_found { fail :unavailable }
}

fn offer_names(
  opened: OpenFolder,
  folder: Str,
  edit window: Window,
  edit horizon: Horizon,
  pause: fn() fails Refusal,
) fails Refusal {
  began = Clock.now()
  if visit_names(opened, max_entries, pause, bytes => offer(bytes, edit window, edit horizon)) {
    return
  }

  if is_settled(opened.metadata().changed, began) or stays_too_large(opened, pause) {
    Log.line("couldn't list {folder}: it has over {max_entries} entries")
    fail :unavailable
  }

  _ = visit_names(opened, Int.max_value(), pause, bytes => offer(bytes, edit window, edit horizon))
}

fn offer(bytes: [u8], edit window: Window, edit horizon: Horizon) {
  if not horizon.meet(bytes) { return }
  if bytes.utf8() is some(name) and window.covers(name) and can_be_asked_for(name) {
    window.offer(name)
  }
}

// One reading can meet both a file that's then removed and the one that takes its place. So this
// counts the names by their hashes, and keeps each group's lowest count. An entry that stays is in
// every count, and one that comes or goes soon drops out.
fn stays_too_large(opened: OpenFolder, pause: fn() fails Refusal) -> Bool fails Refusal {
  var lowest = [2 * max_entries; groups]
  for _ in 0..enough_looks {
    var counts = [0; groups]

    // Twice the limit is plenty to go by, however large the folder is.
    _ = visit_names(opened, 2 * max_entries, pause, name => {
      counts[Int(xxh.xxh32(name)) % groups] += 1
    })

    for i, count in counts { lowest[i] = min(lowest[i], count) }
    if lowest.sum() <= max_entries { return false }
  }

  true
}

// Reads the folder from its start. It stops, and returns false, if there are more names than
// `most`.
fn visit_names(opened: OpenFolder, most: Int, pause: fn() fails Refusal, visit: fn([u8])) -> Bool
    fails Refusal {
  var count = 0
  loop {
    names = opened.read_names(is_first: count == 0)
    if names.is_empty() { return true }
    count += names.size
    if count > most { return false }
    for name in names { visit(name) }
    pause()
  }
}

// In a request, an escape stands for a byte that isn't UTF-8, and so names some other file.
fn can_be_asked_for(name: Str) -> Bool {
  not shelf.is_hidden(name)
    and not name.has('\n')
    and not name.has('\r')
    and not system.has_escapes(name)
}

// Returns none if the entry is left out. A lookup that fails may only have met a swap, so it takes
// one during which the links and folders on the way to the entry stayed the same.
fn line_for(root: Path, folder: Str, name: Str, pause: fn() fails Refusal) -> Text? fails Refusal {
  claim if succeeds and result is none {
    last Way.is_surely_same_as(_, _) returned true
      or (last Way.has_same_approach(_, _) returned true
        and (last Way.has_same_end(_, _) returned true or last is_dead_end(_, _) returned true))
  }

  path = if folder.is_empty() { name } else { "{folder}/{name}" }
  if look_up(root, path, name, pause) is some(line) { return line }

  var earlier = shelf.way_to(root, path, pause), misses = 0, needed = enough_looks, changes = 0
  while changes < max_tries {
    invariant misses < needed <= enough_doubtful_looks

    real = shelf.real_name(root, path, earlier) catch :not_found { none }
    if real is some(found) and look_up(root, found, name, pause) is some(line) { return line }
    was_dead_end = is_dead_end(root, real)
    _ = reopen(root, folder, pause)
    pause()
    way = shelf.way_to(root, path, pause)

    // A file that comes, goes or is replaced is no swap. At worst, the look has shown nothing.
    if not way.has_same_approach(earlier) {
      (misses, changes) = (0, changes + 1)
    } else if was_dead_end or way.has_same_end(earlier) {
      misses += 1
      if way.may_have_misled_system(earlier) { needed = enough_doubtful_looks }
    }

    if way.is_surely_same_as(earlier) or misses == needed { return none }
    earlier = way
  }

  Log.line("couldn't list {folder}: the way to {name} keeps changing")
  fail :unavailable
}

// Whether a way was seen to end in nothing that's served. Unlike a lookup that fails, that can't
// come of a file being exchanged for a folder.
fn is_dead_end(root: Path, real_name: Text?) -> Bool fails Refusal {
  real_name is not some(real) or shelf.is_withheld(root, real)
}

// An entry is looked up as a request for it would be, from the root. So it has the size and version
// that STAT gives, and isn't found if it leads to nothing that the mirror serves.
fn look_up(root: Path, path: Str, name: Str, pause: fn() fails Refusal) -> Text? fails Refusal {
  {
    file = shelf.open(root, path, pause)
    return protocol.file_line(file.edition.size, file.edition.version, name)
  } catch :not_found {}

  _ = shelf.open_folder(root, path, pause) catch :not_found { return none }
  protocol.folder_line(name)
}
