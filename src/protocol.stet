// The requests that a caller can send, and the replies to them.

pub const max_request_size = 4200  // room for the longest path that Linux allows

pub type Request = stat(name: Text)

// Why a request wasn't met. The caller is told the case's name.
pub type Refusal = bad_request | not_found | unavailable | full

// A name comes last and runs to the end of the line, so that it may have spaces.
pub fn parse_request(line: [u8]) -> Request? {
  (command, rest) = (try line.utf8()).cut(' ')
  match command {
    "STAT" => :stat(try rest)
    else => none
  }
}

pub fn file_reply(size: Int, version: Str) -> Text { "FILE {size} {version}\n" }

pub fn Refusal.reply(self) -> Text { "ERR {@name}\n" }

expect parse_request("STAT a b/c") == :stat("a b/c")
expect parse_request(each("", "STAT", "stat a", "EAT a")) is none
