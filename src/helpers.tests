import addr
import ./callers { Caller }
import ./marks { Machines, Mark, Marks }
import ./ranges { Range }
import ./shelf { Edition }

pub fn block_of(text: Str) -> callers.ListedNetwork {
  callers.ListedNetwork.of(addr.parse_net(text) else panic("bad network")) else panic("too narrow")
}

pub fn caller_at(address: Str, listed: [Str] = []) -> Caller {
  callers.identify(addr.parse(address) else panic("bad address"), listed.map(block_of))
}

pub fn mark_of(block: Str, machines: Machines) -> Mark {
  Mark { block: block_of(block), machines, until: none, operator: "olga", reason: "lab" }
}

pub fn marks_of(blocks: [(Str, Int)]) -> Marks {
  var all = Marks()
  for (block, machines) in blocks { all = all.after(:mark(mark_of(block, machines))) }
  all
}

pub fn edition_of(name: Str, size: Size) -> Edition { Edition { name, version: "1", size } }

// Returns the pieces that the server would send these bytes in.
pub fn pieces_of(start: Size, end: Size) -> List<Range> {
  var pieces = List<Range>(), unsent = ranges.within(end, u64(start), u64(end - start))
  while unsent is some(range) {
    (piece, rest) = range.split_piece()
    pieces.push(piece)
    unsent = rest
  }

  pieces
}
