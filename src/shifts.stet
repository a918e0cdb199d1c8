// Decides whose lookup goes on next, and when lookups have to leave time for sending.
//
// A short reply can take far longer to look up than to send, so its bytes don't pay for it. Lookups
// are timed instead, and that time is shared by a scheduler of its own, by the same rules as bytes.
// A caller's connections work until it owes a slice, and then wait until its turns have paid that.
import addr { Net }
import ./callers { Caller }
import ./protocol
import ./rota
import ./turns { Class, Ticket, Turn, Turns }

// Tickets are in bytes. At this price a round's credit is about a millisecond, and the smallest
// ticket is a slice.
const bytes_per_micro = 64
const slice = 64 * bytes_per_micro

// About what it takes to read a request and send a short reply. That can't be timed, since it may
// wait for the socket, but it's as much as a quick lookup takes.
const overhead = 10us

// One step can't be interrupted. Sending makes up for this much of a delay by its burst, so only a
// longer one has to be followed by a real rest. That's taken even if no reply is waiting, since a
// download may only be waiting for its socket.
const harmless_delay = 10ms

// A step that takes longer has met a disk or a machine that stalled, which nobody should pay for.
const longest_step = 1s

// Paying for a step takes no time, so a rival that's away for a moment would miss all of the rounds
// that pay for a long one. Those rounds are spaced out, if callers have lately been taking turns.
const long_step = 256us
const lately = 250ms

// It outlasts its caller's connections until it's paid, so hanging up is no way out of it.
type Debt {
  unpaid: Int = 0,  // in bytes
  has_ticket: Bool = false,
  waiting: Deque<Int> = Deque(),  // connections, oldest first
}

// Each reply that's sent on time begins a gap.
type Gaps {
  asked_in: Int,                // the one in which a connection last began to wait
  passed_over_in: Int? = none,  // the last one that began while it waited
}

pub type Shifts {
  turns: Turns = Turns(),
  debts: Map<Caller, Debt> = Map(),
  rest: Duration = 0s,  // how much longer lookups have had than everything else
  hold: Duration = 0s,  // how long it is until there may be new credit
  askers: List<Caller> = [],  // who has asked during the hold
  since: MonotonicTime = MonotonicTime.distant_past(),  // when those were brought up to date
  last_payer: Caller? = none,
  payer_changed: MonotonicTime = MonotonicTime.distant_past(),
  gap: Int = 0,
  gaps: Map<Int, Gaps> = Map(),  // by connection
}

pub fn Shifts.new() -> Shifts { Shifts {} }

// The time since the last call went on something other than a lookup.
pub fn Shifts.add_rest(edit self, now: MonotonicTime) {
  @rest = max(@rest - (now - @since), 0s)
  @hold = max(@hold - (now - @since), 0s)
  @since = now
}

pub fn Shifts.begin_lookup(edit self, caller: Caller) { @bill(caller, overhead) }

// The time since the last call went on this caller's lookup.
pub fn Shifts.add_work(edit self, caller: Caller, now: MonotonicTime) {
  work = min(now - @since, longest_step)
  @bill(caller, work)
  @rest += work
  if work < long_step { @hold = max(@hold - work, 0s) }
  @since = now
}

fn Shifts.bill(edit self, caller: Caller, time: Duration) {
  @debts.get_or_insert(caller, Debt {}).unpaid += time.micros() * bytes_per_micro
  @ask_if_needed(caller)
}

// A caller has one ticket in line, for as long as it owes a slice or has a connection waiting.
fn Shifts.ask_if_needed(edit self, caller: Caller) {
  edit debt = @debts.get(caller) else return
  if debt.has_ticket or (debt.unpaid < slice and debt.waiting.is_empty()) { return }
  debt.has_ticket = true
  size = debt.unpaid.clamp(slice, protocol.max_reply_size)
  @turns.ask(caller, Ticket { connection_id: 0, size })
  if @hold > 0s { @askers.push(caller) }
}

// Puts the connection in line, unless it may go on at once. Returns whether it has to wait.
pub fn Shifts.ask(edit self, caller: Caller, connection_id: Int) -> Bool {
  // It goes on at once only while its caller owes less than 64 microseconds.
  claim result or (@debts.get(caller)?.unpaid else 0) < 64 * bytes_per_micro

  if (@debts.get(caller)?.unpaid else 0) < slice and @rest <= harmless_delay { return false }
  @debts.get_or_insert(caller, Debt {}).waiting.push_back(connection_id)
  @gaps.get_or_insert(connection_id, Gaps { asked_in: @gap }).asked_in = @gap
  @ask_if_needed(caller)
  true
}

// Whether lookups have had no more than half of the time, and so go before a reply that's due.
pub fn Shifts.is_rested(self) -> Bool { @rest == 0s }

// Returns the connection that goes on next. Any rest that's still owed is then given up, since
// sending has no use for it.
pub fn Shifts.next(edit self, class_of: fn(Net) -> Class) -> Int? {
  if @hold == 0s { @askers.clear() }
  while @rest <= harmless_delay and (@hold == 0s or @turns.can_any_pay(edit @askers)) {
    connection_id = @pay(try @turns.next(class_of)) else continue
    @rest = 0s
    edit gaps = @gaps.get(connection_id) else panic("whoever is waiting has asked")
    if gaps.asked_in < @gap { gaps.passed_over_in = @gap }
    return connection_id
  }

  none
}

// How long it is until `next` may find someone, if nobody else asks meanwhile.
pub fn Shifts.delay(self) -> Duration {
  if @rest > harmless_delay { @rest - harmless_delay } else if @hold > 0s { @hold } else { forever }
}

// Returns the caller's first connection in line, if that's enough for it to go on.
fn Shifts.pay(edit self, turn: Turn) -> Int? {
  if @last_payer != turn.caller { (@last_payer, @payer_changed) = (turn.caller, @since) }
  edit debt = @debts.get(turn.caller) else panic("a debt is kept while it has a ticket")
  if debt.unpaid >= long_step.micros() * bytes_per_micro and @since - @payer_changed < lately {
    @hold += turn.cost / bytes_per_micro * 1us
  }

  // Each connection in line takes a turn, which pays ahead for at most a round's work.
  debt.unpaid = max(debt.unpaid - turn.ticket.size, -rota.quantum)
  debt.has_ticket = false
  connection_id = if debt.unpaid < slice { debt.waiting.pop_front() } else { none }
  @ask_if_needed(turn.caller)
  if connection_id is none { @forget_if_paid(turn.caller) }
  connection_id
}

fn Shifts.forget_if_paid(edit self, caller: Caller) {
  if @debts.get(caller)?.has_ticket == false { _ = @debts.swap_remove(caller) }
}

pub fn Shifts.leave(edit self, caller: Caller, connection_id: Int) {
  if edit @debts.get(caller) is some(debt) { debt.waiting.retain(id => id != connection_id) }
  @forget_if_paid(caller)
  _ = @gaps.swap_remove(connection_id)
}

pub fn Shifts.begin_gap(edit self) { @gap += 1 }

// Whether the present gap began while this connection had a request, but was looking it up.
pub fn Shifts.was_passed_over(self, connection_id: Int) -> Bool {
  @gaps.get(connection_id)?.passed_over_in == @gap
}
