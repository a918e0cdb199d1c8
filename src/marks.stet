// The blocks of addresses that the operator has marked as being shared by several machines.
import addr { Net }
import time
import ./callers { ListedNetwork }

pub const max_marks = 1000

pub type Machines = Int where 1 <= it <= 10_000

pub data Mark {
  block: ListedNetwork,
  machines: Machines,
  until: Moment?,  // none if it never ends
  operator: Text,
  reason: Text,
}

pub fn Mark.summary(self, heading: LogLine = "MARK") -> LogLine {
  until = @until.map(end => time.Timestamp.of(end + 500ms).format_fixed(0)) else "never"
  "{heading} {@block} machines={@machines} until={until} by={@operator} reason={@reason}"
}

pub type Change = mark(Mark) | unmark(block: Net, operator: Text)

// Why a change wasn't made. The operator is told the case's name.
pub type Refusal = not_found | full | unavailable

pub type Marks { by_block: addr.Table<Mark> = addr.Table.new() }

pub fn Marks.new() -> Marks { Marks {} }

// Returns the narrowest mark that holds the caller.
pub fn Marks.applying_to(self, host: Net) -> read Mark? { @by_block.longest_match(host.first) }

pub fn Marks.machines_at(self, host: Net) -> Machines { @applying_to(host)?.machines else 1 }

// IPv4 comes first, then the lower address, and then the wider block.
pub fn Marks.in_order(self) -> List<Mark> {
  var listed = @by_block.all.values()
  listed.sort_with((a, b) => a.block.is_before(b.block))
  listed
}

pub fn Marks.ended_by(self, now: Moment) -> List<Mark> {
  @by_block.all.filter_map((_, mark) => if mark.until is some(end) and end <= now {
    mark
  } else {
    none
  })
}

pub fn Marks.refusal_of(self, change: Change) -> Refusal? {
  all = @by_block.all
  match change {
    :mark(mark) => if all.size >= max_marks and not all.has(mark.block) { :full } else { none }
    :unmark(block, _) => if all.has(block) { none } else { :not_found }
  }
}

pub fn Marks.after(take self, change: Change) -> Marks {
  // The change is made to its block's own mark, and to no other.
  claim every block: Net {
    result.by_block.all.get(block) == match change {
      :mark(mark) if mark.block == block => some(mark)
      :unmark(unmarked, _) if unmarked == block => none
      else => (old self).by_block.all.get(block)
    }
  }

  match change {
    :mark(mark) => _ = @by_block.put(mark.block, mark)
    :unmark(block, _) => _ = @by_block.remove(block)
  }

  self
}
