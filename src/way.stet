// Follows a name's links, and notes all that it passes. The server can't hold the disk still, but
// comparing two ways shows whether anything on them changed in between.
import file_details
import io
import system
import unix
import ./protocol { Refusal }

// The system's limits also count the links and the bytes of the root's own path. So near those
// limits it's the system that decides.
const max_links = 40
const safe_links = 32
const safe_size = 3000

// A file, folder or link, as it was when it was passed. The stop after a folder is inside it.
type Stop {
  device: Int,
  inode: Int,
  kind: system.FileKind,
  changed: system.FileTime,
  modified: system.FileTime,
}

pub type End =
  | at(real_name: Text)
  | nowhere
  | out_of_sight  // It left the root, or is a case for the system.

pub type Way { pub readonly end: End, stops: List<Stop>, began: Moment }

// `top` is the root, opened. Nothing outside it is looked at.
pub fn trace(root: Path, top: io.Folder, name: Str, pause: fn() fails Refusal) -> Way
    fails Refusal | io.Error {
  // It only looks at names and links, and opens no file.
  claim never uses files except [
    file_details.metadata,
    file_details.metadata_of,
    file_details.metadata_in,
    file_details.link_target_in,
  ]

  var way = Way { stops: [], end: :nowhere, began: Clock.now() }
  if file_details.metadata(root, follow: false) is some(details) { way.pass(details) }
  way.pass(file_details.metadata_of(top))
  way.end = way.follow(top, name, safe_size - root.display().size, pause) catch io.Error(error) {
    if error.reason is not (:missing | :not_folder | :link | :invalid | :denied) { fail error }
    End.out_of_sight
  }

  way
}

fn Way.follow(edit self, top: io.Folder, name: Str, max_size: Int, pause: fn() fails Refusal) -> End
    fails Refusal | io.Error {
  var real = "", ahead: Text? = name, links = 0, is_near_limits = false, has_searched = true
  while ahead is some(rest) {
    if real.size + rest.size > max_size or links > safe_links { is_near_limits = true }
    (part, after) = rest.cut('/')
    path = if real.is_empty() { part } else { "{real}/{part}" }
    var next: Text? = after
    if part == "." or part == ".." {
      // Even these take the right to search a folder.
      if not has_searched or (part == ".." and real.is_empty()) { return :out_of_sight }
      if part == ".." { real.truncate(real.find_last('/') else 0) }
    } else if not part.is_empty() {
      details = file_details.metadata_in(top, path) else return :nowhere
      @pass(details)
      if @stops.size % 64 == 0 { pause() }
      has_searched = details.kind is :link
      if details.kind is :link {
        links += 1
        if links > max_links { return :nowhere }
        target = system.decode_file_name(file_details.link_target_in(top, path))
        if target.starts_with("/") { return :out_of_sight }
        next = if after is some(tail) { "{target}/{tail}" } else { target }
      } else if details.kind is :folder or after is none {
        real = path
      } else {
        return :nowhere
      }
    }

    ahead = next
  }

  if is_near_limits { :out_of_sight } else { :at(real) }
}

fn Way.pass(edit self, details: unix.Metadata) {
  @stops.push(Stop {
    device: details.device,
    inode: details.inode,
    kind: details.kind,
    changed: details.changed,
    modified: details.modified,
  })
}

// The folders and links. Anything else is a file, which can only be the last stop.
fn Way.approach(self) -> [Stop] {
  ends_in_file = @stops.last() is some(stop) and stop.kind is not (:folder | :link)
  @stops[..@stops.size - if ends_in_file { 1 } else { 0 }]
}

// Whether no folder or link on the way was seen to be replaced. The folders may have been written
// in, and a file at the end may have been added, replaced or removed.
pub fn Way.has_same_approach(self, earlier: Way) -> Bool {
  if @approach().size != earlier.approach().size { return false }
  for i, stop in @approach() {
    was = earlier.stops[i]
    if (stop.device, stop.inode) != (was.device, was.inode) { return false }
    if stop.kind is :link and stop.changed != was.changed { return false }
  }

  true
}

// The system starts from the root at each step, so a folder that's moved away and back can make it
// fail every time. That changes its parent, and its own `changed` but not its `modified`. But so
// does a sync that writes in both, and puts their times back.
pub fn Way.may_have_misled_system(self, earlier: Way) -> Bool {
  require @has_same_approach(earlier)

  if @end is not :out_of_sight and earlier.end is not :out_of_sight { return false }
  var is_in_changed_folder = true
  for i, stop in @approach() {
    has_changed = stop.changed != earlier.stops[i].changed
    if has_changed and is_in_changed_folder and stop.changed != stop.modified { return true }
    is_in_changed_folder = has_changed or stop.kind is :link
  }

  false
}

// Whether it ends as the earlier one did, and at the same untouched file if there is one.
pub fn Way.has_same_end(self, earlier: Way) -> Bool {
  @end == earlier.end and @stops[@approach().size..] == earlier.stops[earlier.approach().size..]
}

// Whether it's certain that nothing changed, since all of the way was seen and any change would
// show.
pub fn Way.is_surely_same_as(self, earlier: Way) -> Bool {
  @end is not :out_of_sight
    and @end == earlier.end
    and @stops == earlier.stops
    and @stops.all(stop => is_settled(stop.changed, earlier.began))
}

// Whether a change after `moment` would show, by leaving a time other than this one. A disk's clock
// ticks at least every 10 ms, unless it keeps only seconds.
pub fn is_settled(changed: system.FileTime, moment: Moment) -> Bool {
  changed.moment() < moment - if changed.subsecond_nanos == 0 { 2s } else { 20ms }
}
