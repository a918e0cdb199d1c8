// Makes the lines of a folder's listing, a few at a time.
//
// A large folder's names wouldn't fit in a connection's memory, so it's read again for each window
// of them. Each window begins where the last one ended, so no name comes twice.
import system
import ./protocol { Refusal }
import ./ranges
import ./shelf
import ./window { Window }

// The work grows with the square of a folder's size. Hidden entries count too.
const max_entries = 100_000

// These bound the work and the memory of one call. The size leaves room in a piece for a last line.
const max_lookups = 1500
const enough_bytes = ranges.piece_size - 2000

pub type Listing {
  folder: Text,
  room: Size,               // for names, in bytes
  names: List<Text> = [],   // of the present window
  position: Size = 0,       // of the next of those to look up
  next_window: Text? = "",  // where it begins, if there is one
  pub readonly has_ended: Bool = false,
}

pub fn Listing.new(folder: Str, room: Size) -> Listing { Listing { folder, room } }

// Returns about a piece's worth, or fewer if many names are left out. The last line of all is END.
// It calls `pause` after each small step.
pub fn Listing.next_lines(edit self, root: Path, pause: fn() fails Refusal) -> Text fails Refusal {
  if @position == @names.size and @next_window is some(from) {
    @names = []
    window = read_window(root, @folder, from, @room, pause)
    (@position, @next_window, @names) = (0, window.until, window.names)
  }

  var lines = ""
  for name in @names[@position..].first_items(max_lookups) {
    if lines.size >= enough_bytes { break }
    if line_for(root, @folder, name) is some(line) { lines.add(line) }
    @position += 1
    pause()
  }

  @has_ended = @position == @names.size and @next_window is none
  if @has_ended { lines.add(protocol.end_line) }
  lines
}

fn read_window(root: Path, folder: Str, from: Str, room: Size, pause: fn() fails Refusal) -> Window
    fails Refusal {
  var window = Window(from, room)
  offer_names(shelf.open_folder(root, folder), folder, edit window, pause)
  window.trim()
  pause()
  window
}

fn offer_names(
  opened: shelf.OpenFolder,
  folder: Str,
  edit window: Window,
  pause: fn() fails Refusal,
) fails Refusal {
  var count = 0
  loop {
    names = opened.read_names(is_first: count == 0)
    if names.is_empty() { return }
    count += names.size
    if count > max_entries {
      Log.line("couldn't list {folder}: it has over {max_entries} entries")
      fail :unavailable
    }

    for bytes in names {
      if bytes.utf8() is some(name) and window.covers(name) and can_be_asked_for(name) {
        window.offer(name)
      }
    }

    pause()
  }
}

// In a request, an escape stands for a byte that isn't UTF-8, and so names some other file.
fn can_be_asked_for(name: Str) -> Bool {
  not name.has('\n') and not name.has('\r') and not system.has_escapes(name)
}

// An entry is looked up as a request for it would be, from the root. So it has the size and version
// that STAT gives, and is left out if it's hidden or leads nowhere that the mirror serves.
fn line_for(root: Path, folder: Str, name: Str) -> Text? fails Refusal {
  path = if folder.is_empty() { name } else { "{folder}/{name}" }
  {
    file = shelf.open(root, path)
    return protocol.file_line(file.edition.size, file.edition.version, name)
  } catch :not_found {}

  _ = shelf.open_folder(root, path) catch :not_found { return none }
  protocol.folder_line(name)
}
