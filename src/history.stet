// A fading count of how much of each part of each file went to one caller.
//
// It counts bytes, and not requests. So however a caller cuts a file into ranges, and in whatever
// order, one fetch of it adds exactly each part's size to that part's count.
import ./ranges { Range }
import ./shelf { Edition }

// How many more times a caller may be sent each part, after the first.
pub type Retries = Int where 0 <= it <= 100

// How many times in all a caller may be sent each part before that's repetition.
pub type Allowance = Int where 1 <= it <= 101 * 10_000

// A new version of a file has new parts, so fetching it isn't repetition.
pub data Part { edition: Edition, range: Range }

// Both are in bytes.
pub data Count { sent: Size, allowed: Size }

pub fn Count.repeated(self) -> Size {
  claim if @sent > @allowed { @allowed + result == @sent } else { result == 0 }

  max(@sent - @allowed, 0)
}

// If the allowance falls, the count loses the bytes that were within the old one and are beyond the
// new one, which would otherwise turn into repetition.
fn Count.allow(edit self, allowed: Size) {
  claim @allowed == allowed and @sent == old @sent - max(min(old @sent, old @allowed) - allowed, 0)
  claim @repeated() <= (old self).repeated()
  claim allowed > old @allowed or @repeated() == (old self).repeated()

  if allowed < @allowed { @sent = min(@sent, allowed) + @repeated() }
  @allowed = allowed
}

// How much a count is worth keeping: first by its repetition, and then by its bytes.
pub fn Count.weight(self) -> (Int, Int) { (@repeated(), @sent) }

pub type History {
  pub readonly allowance: Allowance,
  pub readonly counts: Map<Part, Count> = Map(),
  pub readonly repeated: Int = 0,  // the bytes that were sent beyond what's allowed, in all parts
}
  claim @repeated == @counts.values().sum(count => count.repeated())
  claim every part, count in @counts { count.allowed == @allowance * part.range.size() }

// The bytes of `part` that this caller is on record as having been sent.
pub spec fn History.sent(self, part: Part) -> Int { @counts.get(part)?.sent else 0 }

// How many of a piece's bytes count toward `part`.
pub spec fn bytes_toward(part: Part, edition: Edition, piece: Range) -> Int {
  start = piece.start / ranges.part_size * ranges.part_size
  is_its_part = part.edition == edition
    and part.range.start == start
    and part.range.end == min(start + ranges.part_size, edition.size)
  if is_its_part { piece.end - piece.start } else { 0 }
}

// What's left of a count of `part` when its allowance changes.
pub spec fn kept_of(sent: Int, part: Part, before: Int, after: Int) -> Int {
  sent - max(min(sent, before * part.range.size()) - after * part.range.size(), 0)
}

// A caller has no repetition unless some part has been sent more often than is allowed.
pub proof fn only_excess_is_repetition(history: History) {
  claim (history.repeated == 0)
    == every part, count in history.counts { count.sent <= history.allowance * part.range.size() }
}

pub fn History.new(allowance: Allowance) -> History { History { allowance } }

// Counts a piece, as `Range.split_piece` cuts them, that's been sent.
pub fn History.record(edit self, edition: Edition, piece: Range) {
  require piece.end <= edition.size

  // The piece's bytes are added to the part that it's in, and nothing else is added anywhere.
  claim every other: Part {
    @sent(other) == (old self).sent(other) + bytes_toward(other, edition, piece)
  }

  claim old @counts.size <= @counts.size <= old @counts.size + 1
  claim @allowance == old @allowance

  part = Part { edition, range: ranges.part_around(piece.start, edition.size) }
  allowed = @allowance * part.range.size()
  edit count = @counts.get_or_insert(part, Count { sent: 0, allowed })
  repeated_before = count.repeated()
  count.sent += piece.size()
  @repeated += count.repeated() - repeated_before
}

pub fn History.set_allowance(edit self, allowance: Allowance) {
  // Each count loses the bytes that were within the old allowance and are beyond the new one.
  claim every part: Part {
    @sent(part) == kept_of((old self).sent(part), part, old @allowance, allowance)
  }

  claim @repeated <= old @repeated and (allowance > old @allowance or @repeated == old @repeated)
  claim @allowance == allowance and @counts.size == old @counts.size

  if allowance == @allowance { return }
  for part, edit count in @counts {
    spec size = part.range.size()
    prove count.allowed == @allowance * size
    prove allowance > @allowance or allowance * size <= count.allowed
    count.allow(allowance * part.range.size())
  }

  @allowance = allowance
  @repeated = total_repeated(@counts)
}

// Halves every count, and forgets those that have fallen below a sixteenth of a fetch.
pub fn History.fade(edit self) {
  claim every part: Part {
    half = (old self).sent(part) / 2
    @sent(part) == if 16 * half >= part.range.size() { half } else { 0 }
  }

  claim 2 * @repeated <= old @repeated and @counts.size <= old @counts.size
  claim @allowance == old @allowance

  for _, edit count in @counts { count.sent /= 2 }
  @counts.retain((part, count) => 16 * count.sent >= part.range.size())
  @counts.shrink_to_fit()
  @repeated = total_repeated(@counts)
}

pub fn History.forget_up_to(edit self, weight: (Int, Int)) {
  claim every part: Part { @sent(part) == (old self).sent(part) or @sent(part) == 0 }
  claim @repeated <= old @repeated
  claim @counts.size == (old @counts).values().count(count => count.weight() > weight)
  claim @allowance == old @allowance

  @counts.retain((_, count) => count.weight() > weight)
  @counts.shrink_to_fit()
  @repeated = total_repeated(@counts)
}

fn total_repeated(counts: Map<Part, Count>) -> Int {
  counts.values().sum(count => count.repeated())
}

// `worst` has the most repeated parts, each once and with its real count, worst first. It leaves
// out a repeated part only if it already has `limit` that are as bad.
pub spec fn History.has_as_worst(self, worst: [(Part, Count)], limit: Int) -> Bool {
  worst.size <= limit
    and (every (part, count) in worst { @counts.get(part) == count and count.sent > count.allowed })
    and (every j in 0..worst.size {
      every i in 0..j {
        worst[i].0 != worst[j].0 and worst[i].1.repeated() >= worst[j].1.repeated()
      }
    })
    and every part, count in @counts {
      count.sent <= count.allowed
        or worst.has((part, count))
        or (worst.size == limit
          and every (_, listed) in worst { listed.repeated() >= count.repeated() })
    }
}

// Returns up to `limit` of the parts that were repeated, worst first.
pub fn History.worst_parts(self, limit: Size) -> List<(Part, Count)> {
  claim @has_as_worst(result, limit)

  var positions = List<Int>()
  for at in 0..@counts.size {
    invariant every earlier in positions {
      0 <= earlier < at and @counts.value_at(earlier).repeated() > 0
    }

    invariant every earlier in 0..at {
      @counts.value_at(earlier).repeated() == 0 or positions.has(earlier)
    }

    invariant positions.all_distinct(earlier => earlier)

    if @counts.value_at(at).repeated() > 0 { positions.push(at) }
  }

  positions.sort_by_int(at => -@counts.value_at(at).repeated())
  positions.first_items(limit).map(at => (@counts.key_at(at), @counts.value_at(at)))
}
