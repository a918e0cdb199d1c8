// The files and folders that the mirror serves. They're read in place, so a sync may change them at
// any time.
import codec
import file_details
import io
import sha256
import system
import unix { FileInfo }
import ./protocol { Refusal }
import ./ranges { Range }
import ./way { Way }

// One version of one file, under its real name.
pub data Edition { name: Text, version: Text, size: Size }

pub type OpenFile { pub readonly edition: Edition, file: io.File, when_opened: unix.Metadata }
pub type OpenFolder { folder: io.Folder }

// Opens the file that `name` leads to, once its links have been followed.
pub fn open(root: Path, name: Str, pause: fn() fails Refusal) -> OpenFile fails Refusal {
  // A file is only ever reached through the root folder, and never by a hidden name.
  claim never uses files except [
    io.Folder.open_to_read,
    io.Folder.stat,
    io.Folder.open,
    file_details.metadata_of,
    way.trace,
    io.real_path,
  ]
  claim before io.Folder.open_to_read(path) { path == root }
  claim before io.Folder.open(_, opened) {
    not name.starts_with(".")
      and not name.contains("/.")
      and not opened.starts_with(".")
      and not opened.contains("/.")
      and (opened == name or last real_name(root, name, _) returned opened)
  }

  // A Folder follows no link, so the name that's counted has none in it.
  claim if succeeds {
    last io.Folder.open(_, opened) returned _ and result.edition.name == as_listed(opened)
  }

  through_links(root, name, pause, (top, path) => open_without_links(top, path))
}

// Opens the folder that `name` leads to, by the same rules. The empty name is the root's.
pub fn open_folder(root: Path, name: Str, pause: fn() fails Refusal) -> OpenFolder fails Refusal {
  claim never uses files except [
    io.Folder.open_to_read,
    io.Folder.subfolder,
    way.trace,
    io.real_path,
  ]
  claim before io.Folder.open_to_read(path) { path == root }
  claim if succeeds { not name.starts_with(".") and not name.contains("/.") }
  claim before io.Folder.subfolder(_, opened) {
    not opened.starts_with(".")
      and not opened.contains("/.")
      and (opened == name or last real_name(root, name, _) returned opened)
  }

  through_links(root, name, pause, (top, path) => open_folder_without_links(top, path))
}

// `try_open` returns none if it meets a link, and is then given the real name.
fn through_links<T: Owned>(
  root: Path,
  name: Str,
  pause: fn() fails Refusal,
  try_open: fn(take io.Folder, Str) -> T? fails Refusal,
) -> T fails Refusal {
  if is_hidden(name) { fail :not_found }
  if try_open(open_root(root), name) is some(opened) { return opened }

  // A sync may point a link elsewhere, or swap the root, between finding a file and opening it.
  // That mustn't make a name that's there before and after look missing.
  for _ in 0..3 {
    {
      top = open_root(root)
      real = real_name(root, name, trace(root, top, name, pause))
      if not is_hidden(real) and try_open(top, real) is some(opened) { return opened }
    } catch :not_found {}

    pause()
  }

  fail :not_found
}

// It's opened for each request, so that the operator can swap in a new one. A missing root isn't
// `not_found`, which could make another mirror delete its copies.
fn open_root(root: Path) -> io.Folder fails Refusal {
  io.Folder.open_to_read(root) catch error { fail log_as_unavailable(error) }
}

// Returns none if `name` has a link in it. A Folder follows no link and no `..`, so nothing leads
// out of the root, whatever changes meanwhile.
fn open_without_links(top: io.Folder, name: Str) -> OpenFile? fails Refusal {
  {
    // Look before opening, because opening a device or a pipe can block or have an effect.
    kind = top.stat(name)?.kind
    if kind == :link { return none }
    if kind != :file { fail Refusal.not_found }
    file = top.open(name)
    details = file_details.metadata_of(file)
    edition = Edition { name: as_listed(name), version: version_of(details), size: details.size }
    OpenFile { edition, file, when_opened: details }
  } catch io.Error(error) {
    if error.reason is :link { return none }
    fail refusal_for(error)
  }
}

fn open_folder_without_links(take top: io.Folder, name: Str) -> OpenFolder? fails Refusal {
  if name.is_empty() { return OpenFolder { folder: top } }

  folder = top.subfolder(name) catch error {
    if error.reason is :link { return none }
    fail refusal_for(error)
  }

  OpenFolder { folder }
}

// Whether that real name is hidden, or is there but is unreadable or a special file.
pub fn is_withheld(root: Path, real: Str) -> Bool fails Refusal {
  claim never uses files except [io.Folder.open_to_read, io.Folder.stat, io.Folder.open]
  claim before io.Folder.open_to_read(path) { path == root }
  claim before io.Folder.open(_, opened) {
    not opened.starts_with(".") and not opened.contains("/.")
  }

  if is_hidden(real) { return true }
  top = open_root(root)
  {
    kind = top.stat(real)?.kind else return false
    if kind is :file { _ = top.open(real) }
    kind is not (:file | :folder | :link)
  } catch io.Error(error) {
    if refusal_for(error) is :unavailable { fail Refusal.unavailable }
    error.reason is :denied
  }
}

pub fn way_to(root: Path, name: Str, pause: fn() fails Refusal) -> Way fails Refusal {
  claim never uses files except [io.Folder.open_to_read, way.trace]

  trace(root, open_root(root), name, pause)
}

fn trace(root: Path, top: io.Folder, name: Str, pause: fn() fails Refusal) -> Way fails Refusal {
  way.trace(root, top, name, pause) catch io.Error(error) { fail log_as_unavailable(error) }
}

// Returns the path below `root` that `name` leads to. Its links may leave the root and come back,
// which takes `any_links`. That path is only resolved, and must never be opened.
pub fn real_name(root: Path, name: Str, traced: Way) -> Text fails Refusal {
  claim never uses files except [io.real_path]

  path = root.inside(name) else fail :not_found
  match traced.end {
    :at(real) => return real
    :nowhere => fail :not_found
    :out_of_sight => {}
  }

  real_root = io.real_path(root) catch error { fail log_as_unavailable(error) }
  target = io.real_path(path.any_links()) catch error { fail refusal_for(error) }
  below(real_root, target) else fail :not_found
}

// Returns the rest of `path`, if it's `folder` or is inside it. Both are real paths.
fn below(folder: Str, path: Str) -> Text? {
  if path == folder { return "" }
  try path.strip_prefix(if folder == "/" { "/" } else { "{folder}/" })
}

expect below("/srv/pub", "/srv/pub/a/b") == "a/b" and below("/", "/a/b") == "a/b"
expect below("/srv/pub", "/srv/pub") == "" and below("/", "/") == ""
expect below("/srv/pub", each("/srv/pub-old/a", "/srv", "/x/srv/pub/a")) is none

// Returns bytes of the edition that was opened. If the file has been replaced by a rename, they
// can still be read. If it has been written in place they can't, and this fails.
pub fn OpenFile.read(self, range: Range) -> List<u8> fails Refusal {
  claim if succeeds { result.size == range.size() }

  // The bytes are from that place in the file, and it was seen to be unwritten after they were
  // read.
  claim if succeeds {
    last io.File.read_exact(_, range.start, _) returned some(bytes)
      and bytes == result
      and last io.File.stat(_) returned stat
      and stat.size == @when_opened.size
      and stat.modified == @when_opened.modified
  }

  claim before io.File.read_exact(_, _, _) { not io.File.stat called }

  {
    bytes = @file.read_exact(range.start, range.size()) else fail Refusal.changed

    // This comes after the read, so that it also sees a write that was made during the read. It
    // can't compare versions, since being replaced changes the old file's too.
    now = @file.stat()
    if now.size != @when_opened.size or now.modified != @when_opened.modified {
      fail Refusal.changed
    }

    bytes
  } catch io.Error(error) {
    fail refusal_for(error)
  }
}

pub fn OpenFolder.metadata(self) -> unix.Metadata fails Refusal {
  file_details.metadata_of(@folder) catch error { fail log_as_unavailable(error) }
}

// Returns some more of the folder's names, in no order, or an empty list after the last. io's
// listings hold all of them at once, which every connection can't afford.
pub fn OpenFolder.read_names(self, is_first: Bool) -> List<List<u8>> fails Refusal {
  match FileInfo.read_names(@folder.handle, is_first) {
    :ok(entries) => entries.map(entry => entry.name)
    :failed(:missing) => []  // The folder has been removed.
    :failed(reason) => fail log_as_unavailable(@folder.error("", reason))
  }
}

// A sync keeps its unfinished files under names that begin with a dot.
pub fn is_hidden(name: Str) -> Bool { name.starts_with(".") or name.contains("/.") }

// A Folder takes two spellings of U+FFFD, which mustn't be counted apart.
fn as_listed(name: Str) -> Text { system.decode_file_name(system.raw_name_bytes(name)) }

// A disk reuses inodes, and a sync can set any size and modification time, but only the system sets
// `changed`. A file that's removed as it's opened can share even that with its inode's next file,
// and then `links` tells them apart. The device is left out, since a reboot can renumber it.
fn version_of(file: unix.Metadata) -> Text {
  identity = "{file.inode} {file.size} {file.modified} {file.changed} {file.links}"
  codec.hex(sha256.sha256(identity)[..8])
}

fn refusal_for(error: io.Error) -> Refusal {
  match error.reason {
    :missing | :not_folder | :not_file | :is_folder | :link | :invalid | :denied => :not_found
    else => log_as_unavailable(error)
  }
}

fn log_as_unavailable(error: io.Error) -> Refusal {
  Log.line("couldn't read a file: {error}")
  :unavailable
}
