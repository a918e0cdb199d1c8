// The requests that an operator can send.
import addr { Net }
import system
import time
import ./callers { ListedNetwork }
import ./marks { Machines }

const max_reason_size = 200
const max_time = 3650 * 24h
const blank = ascii_set(" \t")

pub type Command =
  | slowed
  | why(host: Net)
  | mark(block: ListedNetwork, machines: Machines, duration: Duration?, reason: Text)
  | unmark(block: ListedNetwork)
  | marks
  | pardon(block: ListedNetwork, reason: Text)

pub fn parse(line: [u8]) -> Command? {
  match line.utf8_lossy().words().list() {
    ["SLOWED"] => :slowed
    // A caller can be named by an address, or as SLOWED shows it.
    ["WHY", word] => :why(try parse_caller(word.cut('/').0))
    ["MARK", block, count, length, ..] => {
      machines = try Machines.of(try count.to_u64())
      duration = if length == "forever" { none } else { some(try parse_time(length)) }
      :mark(try parse_block(block), machines, duration, try reason_after(4, line))
    }
    ["UNMARK", block] => :unmark(try parse_block(block))
    ["MARKS"] => :marks
    ["PARDON", block, ..] => :pardon(try parse_block(block), try reason_after(2, line))
    else => none
  }
}

fn parse_caller(word: Str) -> Net? { callers.identify(try addr.parse(word), []).host }

fn parse_block(word: Str) -> ListedNetwork? {
  ListedNetwork.of(try if word.has('/') { addr.parse_net(word) } else { parse_caller(word) })
}

fn parse_time(word: Str) -> Duration? {
  duration = try time.parse_duration(word)
  if 1s <= duration <= max_time { duration } else { none }
}

// A reason runs to the end of the line. It's decoded as a file's name is, to be shown as one is.
fn reason_after(word_count: Size, line: [u8]) -> Text? {
  var rest = line
  for _ in 0..word_count { rest = try rest.trim_start().cut_in(blank).1 }
  if not (1 <= rest.size <= max_reason_size) { return none }
  system.decode_file_name(rest)
}
