// The state that all connections share, and the task that hands out turns at the server's rate.
//
// Only one turn is out at a time. Tasks switch only when they wait, so a connection that's given a
// turn reads, sends and asks again before the next one is chosen. That's what lets one connection
// take all of its caller's share. If its socket is full it waits instead, and the others go on.
//
// A turn is either to send a reply or to go on with a lookup, and a connection waits for only one.
import addr { Net }
import net
import tasks
import server/config
import server/listener
import server/slots
import ./callers { Caller }
import ./evidence { Evidence, Standing }
import ./history { Part, bytes_toward }
import ./ledger { Ledger, Policy }
import ./marks { Change, Marks }
import ./places { Places }
import ./protocol { Refusal, ReplySize }
import ./ranges { Range }
import ./shelf { Edition }
import ./shifts { Shifts }
import ./turns { Class, Ticket, Turns }

// Bytes per second. The upper limit is a Bucket's.
pub type Rate = Int where 1 <= it <= 2_000_000_000

const dispatcher_needed = tasks.Notify.new()
const news = tasks.Notify.new()     // A connection has been given its turn, or has been put out.
const put_out = tasks.Notify.new()  // Only the second of those.
const someone_left = tasks.Notify.new()

// How long a connection without a place may keep its slot in the listener. Few slots are set aside
// for those, so this limits how fast newcomers can come.
const time_to_leave = 2s

data Leaver { socket: net.ConnId, deadline: MonotonicTime }

// The turn that the dispatcher has given, or else the longest that it may wait for someone to ask.
type Choice = send(Ticket) | work(connection_id: Int) | wait(Duration)

pub shared port Hub = State {
  admit,
  has_place,
  set_busy,
  ask,
  give_turn,
  has_turn,
  take_turn,
  leave,
  next_leaver,
  begin_lookup,
  resume_work,
  add_work,
  ask_to_work,
  record,
  fade,
  pardon,
  marks,
  change_marks,
  end_marks,
  set_needs_save,
  class_of,
  slowed,
  evidence,
}

pub type State {
  ledger: Ledger,
  places: Places,
  sockets: Map<Int, net.ConnId> = Map(),  // of the connections that have a place
  leavers: Deque<Leaver> = Deque(),
  turns: Turns = Turns(),
  turn: Ticket? = none,  // the turn that has been given, until its connection wakes
  shifts: Shifts = Shifts(),
  passed_over: List<Caller> = [],  // who would have had a reply waiting, but for its lookup
  needs_save: Bool = false,        // whether the saved marks may differ from those in force
}

pub fn State.new(policy: Policy, max_connections: Size, take marks: Marks = Marks()) -> State {
  State { ledger: Ledger(policy, marks), places: Places(max_connections) }
}

fn State.admit(edit self, caller: Caller, socket: net.ConnId) -> Int? {
  // Whoever is put out leaves no turn behind, however long it takes to close.
  claim every id: Int {
    if (old self).has_place(id) and not @has_place(id) { not @has_turn(id) }
  }

  admission = @places.admit(caller) else {
    @close_soon(socket)
    return none
  }

  @sockets[admission.connection_id] = socket
  if admission.put_out is some(place) {
    @leave(place.caller, place.connection_id)
    news.derive(place.connection_id).wake_all()
    put_out.derive(place.connection_id).wake_all()
  }

  admission.connection_id
}

fn State.close_soon(edit self, socket: net.ConnId) {
  @leavers.push_back(Leaver { socket, deadline: Clock.monotonic() + time_to_leave })
  someone_left.wake_all()
}

fn State.next_leaver(edit self) -> Leaver? { @leavers.pop_front() }

fn State.has_place(self, connection_id: Int) -> Bool { @places.has(connection_id) }

fn State.set_busy(edit self, connection_id: Int, is_busy: Bool) {
  @places.set_busy(connection_id, is_busy)
}

fn State.ask(edit self, caller: Caller, ticket: Ticket) {
  claim @turns.line(caller) == (old @turns).line(caller) + [ticket]

  @turns.ask(caller, ticket)
  if @shifts.was_passed_over(ticket.connection_id) { @passed_over.push(caller) }
  dispatcher_needed.wake_all()
}

// While both kinds of turn are wanted, each gets half of the time. Lookups also get what's spare.
fn State.give_turn(edit self, pace: Pace) -> Choice {
  now = Clock.monotonic()
  @shifts.add_rest(now)
  if @shifts.is_rested() and @give_work_turn() is some(id) { return :work(id) }

  if now >= pace.paid_until {
    @shifts.begin_gap()
    @passed_over.clear()
  }

  // A caller that was passed over needn't wait out the piece that took its place, so long as it has
  // credit. Otherwise one connection would get only one reply for each of its rivals' pieces.
  lead = if @turns.can_any_pay(edit @passed_over) { pace.longest_gap() } else { 0s }
  due = pace.paid_until - lead
  if now >= due and @give_send_turn() is some(ticket) { return :send(ticket) }
  if @give_work_turn() is some(id) { return :work(id) }
  :wait(if now < due { min(due - now, @shifts.delay()) } else { @shifts.delay() })
}

fn State.give_send_turn(edit self) -> Ticket? {
  @hand_over((try @turns.next(host => @ledger.class_of(host))).ticket)
}

// Only a turn to send has any use for its ticket's size.
fn State.give_work_turn(edit self) -> Int? {
  connection_id = try @shifts.next(host => @ledger.class_of(host))
  @hand_over(Ticket { connection_id, size: 1 }).connection_id
}

fn State.hand_over(edit self, ticket: Ticket) -> Ticket {
  @turn = ticket
  news.derive(ticket.connection_id).wake_all()
  ticket
}

fn State.has_turn(self, connection_id: Int) -> Bool { @turn?.connection_id == connection_id }

fn State.take_turn(edit self, connection_id: Int) -> Ticket? {
  // A connection takes only the turn that was given to it, and only once.
  claim if result is some(ticket) {
    old @turn == ticket and ticket.connection_id == connection_id and @turn is none
  }

  if not @has_turn(connection_id) { return none }
  dispatcher_needed.wake_all()
  @turn.take()
}

fn State.leave(edit self, caller: Caller, connection_id: Int) {
  // The dispatcher would wait for ever on a turn that was left behind.
  claim not @has_turn(connection_id)
  claim every ticket in @turns.line(caller) { ticket.connection_id != connection_id }

  @places.release(connection_id)
  if @sockets.swap_remove(connection_id) is some(socket) { @close_soon(socket) }
  @turns.withdraw(caller, connection_id)
  @shifts.leave(caller, connection_id)
  _ = @take_turn(connection_id)
}

fn State.begin_lookup(edit self, caller: Caller) { @shifts.begin_lookup(caller) }

fn State.resume_work(edit self) { @shifts.add_rest(Clock.monotonic()) }

fn State.add_work(edit self, caller: Caller) { @shifts.add_work(caller, Clock.monotonic()) }

fn State.ask_to_work(edit self, caller: Caller, connection_id: Int) -> Bool {
  if not @shifts.ask(caller, connection_id) { return false }
  @turns.expect_soon(caller)
  dispatcher_needed.wake_all()
  true
}

fn State.record(edit self, caller: Caller, edition: Edition, piece: Range) -> Evidence? {
  // The piece is added to this caller's count of its part, and no other count rises. None is lost
  // unless the ledger is full or memory is short.
  claim every host: Net {
    every part: Part {
      added = if host == caller.host { bytes_toward(part, edition, piece) } else { 0 }
      @ledger.sent(host, part) == (old @ledger).sent(host, part) + added
        or (@ledger.sent(host, part) == added
          and ((old @ledger).is_full() or config.has_memory_for_growth(_) returned false))
    }
  }

  claim if (old @ledger).class_of(caller.host) is :normal
      and @ledger.class_of(caller.host) is :slowed {
    result is not none
  }

  claim if result is some(evidence) { @ledger.is_evidence_on(caller.host, evidence, 5) }

  // Under a tight memory limit, it's better to lose light counts than to end downloads.
  if not config.has_memory_for_growth(@ledger.bytes_needed_to_grow()) {
    @ledger.forget_lighter_half()
  }

  @ledger.record(caller.host, edition, piece)
}

fn State.fade(edit self) { @ledger.fade() }

// The counts will be gone, so the log keeps each slowed caller's standing as it was.
fn State.pardon(edit self, block: Net, operator: Str, reason: Str) {
  Log.line("PARDONED {block} by={operator} reason={reason}")
  for standing in @ledger.pardon(block) { Log.line(standing.summary()) }
}

fn State.marks(self) -> Marks { @ledger.marks }

fn State.change_marks(edit self, change: Change) {
  claim identical(@ledger.marks, (old @ledger.marks).after(change))

  @ledger.set_marks(@ledger.marks.after(change))
  Log.line(match change {
    :mark(mark) => mark.summary("MARKED")
    :unmark(block, operator) => "UNMARKED {block} by={operator}"
  })
}

fn State.end_marks(edit self, now: Moment) {
  ended = @ledger.marks.ended_by(now)
  if ended.is_empty() { return }

  var marks = @ledger.marks
  for mark in ended {
    marks = marks.after(:unmark(mark.block, mark.operator))
    Log.line(mark.summary("EXPIRED"))
  }

  @ledger.set_marks(marks)
  @needs_save = true
}

// Returns what it was before.
fn State.set_needs_save(edit self, needs_save: Bool) -> Bool {
  replace(edit @needs_save, needs_save)
}

fn State.class_of(self, host: Net) -> Class { @ledger.class_of(host) }

fn State.slowed(self) -> List<Standing> { @ledger.slowed() }

fn State.evidence(self, host: Net, max_parts: Size) -> Evidence {
  @ledger.evidence(host, max_parts)
}

// A connection's place, and its right to ask for turns. However the connection ends, it frees the
// place and leaves no turn behind.
pub unique type Seat { pub readonly caller: Caller, connection_id: Int }
  cleanup Hub.leave(caller, connection_id)

// Returns none if there's no place for this caller.
pub fn Seat.new(caller: Caller, socket: net.ConnId) -> Seat? {
  Seat { caller, connection_id: try Hub.admit(caller, socket) }
}

pub fn Seat.class(self) -> Class { Hub.class_of(@caller.host) }

fn Seat.is_lost(self) -> Bool { not Hub.has_place(@connection_id) }

// Ends a connection that has been put out. The listener would reset one that seemed to be partway
// through a reply, and lose pieces that have been counted.
fn Seat.leave_if_lost(self, edit connection: listener.Connection) {
  if not @is_lost() { return }
  connection.mark_idle()
  fail listener.EndReason.full
}

// `read_line_or` won't do here, since it counts the time of a download as silence.
pub fn Seat.wait_for_request(self, edit connection: listener.Connection) -> List<u8> {
  @leave_if_lost(edit connection)
  Hub.set_busy(@connection_id, false)
  line = tasks.cancel_on_wake(put_out.derive(@connection_id), () => {
    connection.read_line(protocol.max_request_size)
  }) catch reason {
    @leave_if_lost(edit connection)
    fail reason
  }

  @leave_if_lost(edit connection)
  Hub.set_busy(@connection_id, true)
  line
}

// Waits until the connection may send a reply, and returns how large that may be. It's `size`, or
// enough for a small piece if the caller has been slowed meanwhile.
pub fn Seat.wait_for_turn(
  self,
  edit connection: listener.Connection,
  size: ReplySize,
) -> ReplySize {
  // It asks once, for all of the reply, and returns only when it has taken this connection's turn.
  claim before Hub.ask(caller, ticket) {
    caller == @caller and ticket == Ticket { connection_id: @connection_id, size }
  }

  // A connection that has been put out would never take its turn, and would hold up everyone.
  claim before Hub.ask(_, _) { last Hub.has_place(@connection_id) returned true }

  claim if succeeds {
    Hub.ask.calls.size == 1
      and last Hub.take_turn(@connection_id) returned some(ticket)
      and result == ticket.size
  }

  id = @connection_id
  @leave_if_lost(edit connection)
  Hub.ask(@caller, Ticket { connection_id: id, size })

  // A client that has closed its sending side may still be reading. A reset fails the wait.
  loop {
    if Hub.take_turn(id) is some(ticket) { return ticket.size }
    _ = connection.wait_for(news.derive(id), forever, () => Hub.has_turn(id) or @is_lost())
    @leave_if_lost(edit connection)
  }
}

// Runs a lookup on the disk, and puts its time down to the caller, even if it's refused. It mustn't
// wait, except by calling `pause`, which a long one has to do after each small step.
pub fn Seat.look_up<T: Owned>(self, work: fn() -> T fails Refusal) -> T fails Refusal {
  Hub.begin_lookup(@caller)
  @wait_to_work()
  found = work() catch refusal {
    Hub.add_work(@caller)
    fail refusal
  }

  Hub.add_work(@caller)
  found
}

pub fn Seat.pause(self) fails Refusal {
  Hub.add_work(@caller)
  @wait_to_work()
}

// A connection that has been put out learns so when it asks for its refusal's turn.
fn Seat.wait_to_work(self) fails Refusal {
  claim if succeeds {
    last Hub.ask_to_work(@caller, @connection_id) returned false
      or last Hub.take_turn(@connection_id) returned some(_)
  }

  id = @connection_id
  if @is_lost() { fail :unavailable }
  Hub.resume_work()
  if not Hub.ask_to_work(@caller, id) { return }
  _ = news.derive(id).wait_until(() => Hub.has_turn(id) or @is_lost())
  has_turn = Hub.take_turn(id) is not none
  Hub.resume_work()
  if not has_turn { fail :unavailable }
}

// Runs `work` once the caller's other connections in that line have finished theirs.
pub fn Seat.wait_in_line(self, line: Str, work: fn() -> Text fails Refusal) -> Text fails Refusal {
  if @is_lost() { fail :unavailable }
  tasks.cancel_on_wake(put_out.derive(@connection_id), () => {
    slots.run_when_free("{line} {@caller.host}", () => 1, forever, f: work)
      else fail Refusal.unavailable
  })
}

// The counts will fade, so the log keeps the evidence as it stood when the slowdown began.
pub fn Seat.record(self, edition: Edition, piece: Range) {
  claim never uses network.io
  claim after Hub.record(_, _, _) returned some(_) { Log.line called }

  evidence = Hub.record(@caller, edition, piece) else return
  for line in evidence.lines() { Log.line(line) }
}

// A client that stops reading, or keeps sending, could otherwise hold on to its slot for longer.
// Most of these sockets have been closed already.
pub fn close_leavers() {
  while someone_left.wait_for_item(() => Hub.next_leaver()) is :ok(leaver) {
    if tasks.sleep(leaver.deadline - Clock.monotonic()) is not :woke { return }
    net.Net.close(leaver.socket)
  }
}

pub fn fade_counts(half_life: Duration) {
  while tasks.sleep(half_life) is :woke { Hub.fade() }
}

// Hands out turns until it's canceled. Each is paid for afterward, so that the next one goes to
// whoever is due by the time that there's room for it.
pub fn dispatch(rate: Rate) {
  var pace = Pace { rate }
  loop {
    match Hub.give_turn(pace) {
      :send(ticket) => {
        if not is_taken(ticket.connection_id) { return }
        pace.pay(ticket.size, Clock.monotonic())
      }
      :work(connection_id) => {
        // Without the sleep, a request that has arrived waits another millisecond to be read.
        if not is_taken(connection_id) or tasks.sleep(0s) is not :woke { return }
      }
      :wait(time) => {
        // A Notify's own timeout is in whole milliseconds, which would close up the gaps.
        _ = tasks.cancel_on_wake(dispatcher_needed, () => tasks.sleep(time))
        if tasks.is_canceled() { return }
      }
    }
  }
}

// Waits for that, and returns false if it's canceled first.
fn is_taken(connection_id: Int) -> Bool {
  dispatcher_needed.wait_until(() => not Hub.has_turn(connection_id))
}

// A rate_limit.Bucket waits for whole milliseconds. A fast server would then send several pieces in
// a row, with no gap in which a caller that waits for each reply could ask again.
type Pace {
  rate: Rate,
  paid_until: MonotonicTime = MonotonicTime.distant_past(),
  remainder: Size = 0,  // millionths of a byte that didn't make up a whole microsecond
}

fn Pace.longest_gap(self) -> Duration { 1s * protocol.max_reply_size / @rate }

fn Pace.pay(edit self, size: ReplySize, now: MonotonicTime) {
  // The burst makes up for a sleep that ends late.
  burst = 20ms + @longest_gap()
  owed = 1_000_000 * size + @remainder
  @paid_until = max(@paid_until, now - burst) + owed / @rate * 1us
  @remainder = owed % @rate
}
