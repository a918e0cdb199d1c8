// Decides whose lookup goes on next, and when lookups have to leave time for sending.
//
// A short reply can take far longer to look up than to send, so its bytes don't pay for it. Lookups
// are timed instead, and that time is shared by a scheduler of its own, by the same rules as bytes.
// A connection works for a slice, and then waits for turns until it has paid for that.
import addr { Net }
import ./callers { Caller }
import ./protocol
import ./turns { Class, Ticket, Turns }

// Tickets are in bytes. At this price a round's credit is about a millisecond, and the smallest
// ticket is a slice.
const bytes_per_micro = 64
const slice = 64 * bytes_per_micro

// About what it takes to read a request and send a short reply. That can't be timed, since it may
// wait for the socket, but it's as much as a quick lookup takes.
const overhead = 10 * bytes_per_micro

// One step can't be interrupted. Sending makes up for this much of a delay by its burst, so only a
// longer one has to be followed by a real rest. That's taken even if no reply is waiting, since a
// download may only be waiting for its socket.
const harmless_delay = 10ms

// A step that takes longer has met a disk or a machine that stalled, which nobody should pay for.
const longest_step = 1s

type Account {
  unpaid: Int = 0,              // its time, in bytes
  asked_in: Int = 0,            // the gap in which it last asked for a turn
  passed_over_in: Int? = none,  // the last gap that began while it waited for one
}

pub type Shifts {
  turns: Turns = Turns(),
  accounts: Map<Int, Account> = Map(),  // by connection
  gap: Int = 0,  // how many have begun, each with a reply that's sent on time
  rest: Duration = 0s,  // how much longer lookups have had than everything else
  since: MonotonicTime = MonotonicTime.distant_past(),  // when those were brought up to date
}

pub fn Shifts.new() -> Shifts { Shifts {} }

fn Shifts.account(edit self, connection_id: Int) -> edit Account {
  @accounts.get_or_insert(connection_id, Account {})
}

// The time since the last call went on something other than a lookup.
pub fn Shifts.add_rest(edit self, now: MonotonicTime) {
  @rest = max(@rest - (now - @since), 0s)
  @since = now
}

pub fn Shifts.begin_lookup(edit self, connection_id: Int) {
  @account(connection_id).unpaid += overhead
}

// The time since the last call went on this connection's lookup.
pub fn Shifts.add_work(edit self, connection_id: Int, now: MonotonicTime) {
  work = min(now - @since, longest_step)
  @account(connection_id).unpaid += work.micros() * bytes_per_micro
  @rest += work
  @since = now
}

// Asks for a turn, unless the connection may go on without one. Returns whether it asked.
pub fn Shifts.ask(edit self, caller: Caller, connection_id: Int) -> Bool {
  // A connection goes on only while it owes less than 64 microseconds.
  claim result or (@accounts.get(connection_id)?.unpaid else 0) < 64 * bytes_per_micro

  unpaid = @account(connection_id).unpaid
  if unpaid < slice and @rest <= harmless_delay { return false }
  @account(connection_id).asked_in = @gap
  @turns.ask(caller, Ticket { connection_id, size: unpaid.clamp(slice, protocol.max_reply_size) })
  true
}

// Whether lookups have had no more than half of the time, and so go before a reply that's due.
pub fn Shifts.is_rested(self) -> Bool { @rest == 0s }

// How long it is until lookups may use the time that's spare between replies.
pub fn Shifts.rest_left(self) -> Duration { @rest - harmless_delay }

// Any rest that's still owed is given up, since sending has no use for it.
pub fn Shifts.next(edit self, class_of: fn(Net) -> Class) -> Ticket? {
  ticket = (try @turns.next(class_of)).ticket
  @rest = 0s
  gap = @gap
  edit account = @account(ticket.connection_id)
  account.unpaid -= ticket.size
  if account.asked_in < gap { account.passed_over_in = gap }
  ticket
}

pub fn Shifts.begin_gap(edit self) { @gap += 1 }

// Whether the present gap began while this connection had a request, but was looking it up.
pub fn Shifts.was_passed_over(self, connection_id: Int) -> Bool {
  @accounts.get(connection_id)?.passed_over_in == @gap
}

pub fn Shifts.leave(edit self, caller: Caller, connection_id: Int) {
  @turns.withdraw(caller, connection_id)
  _ = @accounts.swap_remove(connection_id)
}
