// A fading count of how much of each part of each file went to one caller.
//
// It counts bytes, and not requests. So however a caller cuts a file into ranges, and in whatever
// order, one fetch of it adds exactly each part's size to that part's count.
import ./ranges { Range }
import ./shelf { Edition }

// How many more times a caller may be sent each part, after the first.
pub type Retries = Int where 0 <= it <= 100

// A new version of a file has new parts, so fetching it isn't repetition.
pub data Part { edition: Edition, range: Range }

// Both are in bytes.
pub data Count { sent: Size, allowed: Size }

pub fn Count.repeated(self) -> Size { max(@sent - @allowed, 0) }

// How much a count is worth keeping: first by its repetition, and then by its bytes.
pub fn Count.weight(self) -> (Int, Int) { (@repeated(), @sent) }

pub type History {
  pub readonly counts: Map<Part, Count> = Map(),
  pub readonly repeated: Int = 0,  // the bytes that were sent beyond what's allowed, in all parts
}

pub fn History.new() -> History { History {} }

// Counts a piece, as `Range.split_piece` cuts them, that's been sent.
pub fn History.record(edit self, edition: Edition, piece: Range, retries: Retries) {
  part = Part { edition, range: ranges.part_around(piece.start, edition.size) }
  allowed = (1 + retries) * part.range.size()
  edit count = @counts.get_or_insert(part, Count { sent: 0, allowed })
  repeated_before = count.repeated()
  count.sent += piece.size()
  @repeated += count.repeated() - repeated_before
}

// Halves every count, and forgets those that have fallen below a sixteenth of a fetch.
pub fn History.fade(edit self) {
  for _, edit count in @counts { count.sent /= 2 }
  @counts.retain((part, count) => 16 * count.sent >= part.range.size())
  @counts.shrink_to_fit()
  @repeated = total_repeated(@counts)
}

pub fn History.forget_up_to(edit self, weight: (Int, Int)) {
  @counts.retain((_, count) => count.weight() > weight)
  @counts.shrink_to_fit()
  @repeated = total_repeated(@counts)
}

fn total_repeated(counts: Map<Part, Count>) -> Int {
  counts.values().sum(count => count.repeated())
}

// Returns up to `limit` of the parts that were repeated, worst first.
pub fn History.worst_parts(self, limit: Size) -> List<(Part, Count)> {
  var positions = List<Int>()
  for at in 0..@counts.size {
    if @counts.value_at(at).repeated() > 0 { positions.push(at) }
  }

  positions.sort_by_int(at => -@counts.value_at(at).repeated())
  positions.first_items(limit).map(at => (@counts.key_at(at), @counts.value_at(at)))
}
