// The requests that a caller can send, and the replies to them.
import codec
import sha256
import ./ranges

pub const max_request_size = 4200  // room for the longest path that Linux allows

// No reply's line is longer than this, outside a listing. Only DATA has anything after its line.
pub const max_reply_line_size = 100
pub const max_reply_size = max_reply_line_size + ranges.piece_size
pub type ReplySize = Int where 0 < it <= max_reply_size

pub type Request =
  | stat(name: Text)
  | get(name: Text, version: Text, offset: u64, length: u64)
  | list(folder: Text)  // The root's name is empty.

// Why a request wasn't met. The caller is told the case's name.
pub type Refusal = bad_request | not_found | bad_range | changed | unavailable | full

// A name comes last and runs to the end of the line, so that it may have spaces.
pub fn parse_request(line: [u8]) -> Request? {
  (command, arguments) = try split_word(try line.utf8())
  match command {
    "STAT" => :stat(arguments)
    "GET" => {
      (version, after_version) = try split_word(arguments)
      (offset, after_offset) = try split_word(after_version)
      (length, name) = try split_word(after_offset)
      :get(name, version, try offset.to_u64(), try length.to_u64())
    }
    "LIST" => :list(arguments.trim_suffix("/"))
    else => none
  }
}

fn split_word(text: Str) -> (Str, Str)? {
  (word, rest) = text.cut(' ')
  (word, try rest)
}

pub fn file_reply(size: Int, version: Str) -> Text { "FILE {size} {version}\n" }

pub fn data_reply(offset: Int, bytes: [u8]) -> List<u8> {
  concat(["DATA {offset} {bytes.size} {codec.hex(sha256.sha256(bytes))}\n", bytes])
}

pub fn file_line(size: Int, version: Str, name: Str) -> Text { "FILE {size} {version} {name}\n" }

pub fn folder_line(name: Str) -> Text { "FOLDER {name}\n" }

pub const end_line = "END\n"

pub fn Refusal.reply(self) -> Text { "ERR {@name}\n" }

expect parse_request("STAT a b/c") == :stat("a b/c")
expect parse_request("GET v 0 12 a b") == :get("a b", "v", 0, 12)
expect parse_request(each("LIST a b/c", "LIST a b/c/")) == :list("a b/c")

expect parse_request(each("LIST /", "LIST ")) == :list("")
  and parse_request("LIST a//") == :list("a/")

expect parse_request(each("", "STAT", "LIST", "stat a", "EAT a", "GET v 0 1")) is none
expect parse_request("GET v {each("-1", "+1", "x", "", "18446744073709551616")} 1 a") is none

test "the longest DATA reply fits" {
  expect data_reply(1 << 56, List.filled(ranges.piece_size, u8(0))).size <= max_reply_size
}
