// Decides whose lookup goes on next, and when lookups have to leave time for sending.
//
// A short reply can take far longer to look up than to send, so its bytes don't pay for it. Lookups
// are timed instead, and that time is shared by a scheduler of its own, by the same rules as bytes.
// A connection works for a slice, and then waits for turns until it has paid for that.
must only panic explicitly

import addr { Net }
import ./callers { Caller }
import ./protocol
import ./turns { Class, Ticket, Turns }

// Tickets are in bytes. At this price a round's credit is about a millisecond, and the smallest
// ticket is a slice.
const bytes_per_micro = 64
const slice = 64 * bytes_per_micro

// One step can't be interrupted. Sending makes up for this much of a delay by its burst, so only a
// longer one has to be followed by a real rest. That's taken even if no reply is waiting, since a
// download may only be waiting for its socket.
const harmless_delay = 10ms

// A step that takes longer has met a disk or a machine that stalled, which nobody should pay for.
const longest_step = 1s

pub type Shifts {
  turns: Turns = Turns(),
  unpaid: Map<Int, Int> = Map(),  // each connection's time, in bytes
  rest: Duration = 0s,  // how much longer lookups have had than everything else
  since: MonotonicTime = MonotonicTime.distant_past(),  // when those were brought up to date
}

pub fn Shifts.new() -> Shifts { Shifts {} }

// The time since the last call went on something other than a lookup.
pub fn Shifts.add_rest(edit self, now: MonotonicTime) {
  @rest = max(@rest - (now - @since), 0s)
  @since = now
}

// The time since the last call went on this connection's lookup.
pub fn Shifts.add_work(edit self, connection_id: Int, now: MonotonicTime) {
  work = min(now - @since, longest_step)
  @unpaid.get_or_insert(connection_id, 0) += work.micros() * bytes_per_micro
  @rest += work
  @since = now
}

// Asks for a turn, unless the connection may go on without one. Returns whether it asked.
pub fn Shifts.ask(edit self, caller: Caller, connection_id: Int) -> Bool {
  unpaid = @unpaid.get(connection_id) else 0
  if unpaid < slice and @rest <= harmless_delay { return false }
  @turns.ask(caller, Ticket { connection_id, size: unpaid.clamp(slice, protocol.max_reply_size) })
  true
}

// Whether lookups have had no more than half of the time, and so go before a reply that's due.
pub fn Shifts.is_rested(self) -> Bool { @rest == 0s }

// How long it is until lookups may use the time that's spare between replies.
pub fn Shifts.rest_left(self) -> Duration { @rest - harmless_delay }

// Any rest that's still owed is given up, since sending has no use for it.
pub fn Shifts.next(edit self, class_of: fn(Net) -> Class) -> Ticket? {
  ticket = (try @turns.next(class_of)).ticket
  @unpaid.get_or_insert(ticket.connection_id, 0) -= ticket.size
  @rest = 0s
  ticket
}

pub fn Shifts.leave(edit self, caller: Caller, connection_id: Int) {
  @turns.withdraw(caller, connection_id)
  _ = @unpaid.swap_remove(connection_id)
}
