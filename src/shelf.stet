// The files that the mirror serves. They're read in place, so a sync may change them at any time.
import codec
import io
import sha256
import ./protocol { Refusal }
import ./ranges { Range }

// One version of one file.
pub data Edition { name: Text, version: Text, size: Size }

pub type OpenFile { pub readonly edition: Edition, file: io.File }

// A Folder follows no link and no `..`, so no name leads out of `root`. It's opened for each
// request, so that the operator can swap in a new one.
pub fn open(root: Path, name: Str) -> OpenFile fails Refusal {
  claim if succeeds { result.edition.name == name }

  // A file is only ever reached through the root folder, and never by a hidden name.
  claim never uses files except [
    io.Folder.open_to_read,
    io.Folder.stat,
    io.Folder.open,
    io.File.stat,
  ]
  claim before io.Folder.open_to_read(path) { path == root }
  claim before io.Folder.open(_, opened) {
    opened == name and not name.starts_with(".") and not name.contains("/.")
  }

  if is_hidden(name) { fail :not_found }

  // A missing root isn't `not_found`, which could make another mirror delete its copies.
  folder = io.Folder.open_to_read(root) catch error { fail log_as_unavailable(error) }

  {
    // Look before opening, because opening a device or a pipe can block or have an effect.
    if folder.stat(name)?.kind != :file { fail Refusal.not_found }
    file = folder.open(name)
    stat = file.stat()
    OpenFile { edition: Edition { name, version: version_of(stat), size: stat.size }, file }
  } catch io.Error(error) {
    fail refusal_for(error)
  }
}

// Returns bytes of the edition that was opened. If the file has been replaced by a rename, they
// can still be read. If it has been written in place they can't, and this fails.
pub fn OpenFile.read(self, range: Range) -> List<u8> fails Refusal {
  claim if succeeds { result.size == range.size() }

  // The bytes are from that place in the file, and it was still this edition after they were read.
  claim if succeeds {
    last io.File.read_exact(_, range.start, _) returned some(bytes)
      and bytes == result
      and last io.File.stat(_) returned stat
      and version_of(stat) == @edition.version
  }

  claim before io.File.read_exact(_, _, _) { not io.File.stat called }

  {
    bytes = @file.read_exact(range.start, range.size()) else fail Refusal.changed

    // This comes after the read, so that it also sees a write that was made during the read.
    if version_of(@file.stat()) != @edition.version { fail Refusal.changed }
    bytes
  } catch io.Error(error) {
    fail refusal_for(error)
  }
}

// A sync keeps its unfinished files under names that begin with a dot.
fn is_hidden(name: Str) -> Bool { name.starts_with(".") or name.contains("/.") }

fn version_of(stat: io.Stat) -> Text {
  codec.hex(sha256.sha256("{stat.inode} {stat.size} {stat.modified}")[..8])
}

fn refusal_for(error: io.Error) -> Refusal {
  match error.reason {
    :missing | :not_folder | :not_file | :is_folder | :link | :invalid | :denied => :not_found
    else => log_as_unavailable(error)
  }
}

fn log_as_unavailable(error: io.Error) -> Refusal {
  Log.line("couldn't read a file: {error}")
  :unavailable
}
