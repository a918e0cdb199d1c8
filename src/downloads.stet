// Handles one caller's connection.
import net
import tasks
import server/listener
import server/slots
import ./callers
import ./listing { Listing }
import ./operator
import ./protocol { Refusal, Request }
import ./ranges { Range }
import ./sharing { Hub, Seat }
import ./shelf { OpenFile }

const connection_options: listener.Options = listener.Options {
  // A client's system reports its reading in steps of up to 360 KB, so a slow reader looks stalled
  // for a long time. Cutting it off would use up its retries.
  write_timeout: 1h,
  // A request can look like HTTP. A browser still gets no further than its first bad line.
  http: true,
  // The listener would end a silent connection even if it's its caller's only one.
  evict_when_full: :never,
  shutdown_timeout: 4s,
  files_per_connection: 2,                       // a file, and its folder while it's being opened
  memory_per_connection: 4 * ranges.piece_size,  // a piece, its reply, and requests that wait
  limits: tasks.Limits { cpu: :per_slice(10s), memory: 4 * extra_room },
}

// The bytes that a listing may keep for names. With a piece's worth of lines, the usual room fits
// in a connection's memory. A few listings at a time get more, and read a large folder less often.
const usual_room = 96 << 10
const extra_room = 2 << 20

// Runs `list` and returns true, if there's extra room for it. A caller gets that for one listing at
// a time, and a network gets only half of it, so that nobody's connections can take it all.
fn with_extra_room<E>(caller: callers.Caller, list: fn() fails E) -> Bool fails E {
  total = max_connections() / 64
  for_caller = slots.Limit { name: "a caller's roomy listings", max_per_key: 1 }
  for_network = slots.Limit { name: "a network's roomy listings", max_per_key: total.ceil_div(2) }
  for_all = slots.Limit { name: "roomy listings", max_per_key: total }
  slots.try_run(for_caller, "{caller.host}", () => {
    slots.try_run(for_network, "{caller.network}", () => {
      slots.try_run(for_all, "", list) is not none
    }) == true
  }) == true
}

// How many connections there's room for. The operator's listener takes up to half of what fits.
pub fn max_connections() -> Size {
  fitting = connection_options.effective_max_connections()
  fitting - min(operator.max_connections, fitting / 2)
}

// A connection that's been refused has no place in the Hub, but can keep its slot in the listener
// for two seconds while it closes. The listener's own limit for an address covers those, and by
// default leaves out private addresses.
pub fn options() -> listener.Options {
  listener.Options { ..connection_options, max_per_address: max(max_connections() / 2, 1) }
}

pub fn handle_connection(
  edit connection: listener.Connection,
  root: Path,
  networks: [callers.ListedNetwork],
) {
  // Turns, pieces and time are all put down to whoever this connection's address belongs to.
  claim before Hub.ask(caller, _) { is_peer(caller, networks) }
  claim before Hub.record(caller, _, _) { is_peer(caller, networks) }
  claim before answer(_, asker, _, _) { is_peer(asker.caller, networks) }

  address = connection.address() else fail listener.EndReason.closed
  seat =
    Seat(callers.identify(address, networks), connection.socket) else fail listener.EndReason.full
  loop {
    connection.mark_idle()
    line = seat.wait_for_request(edit connection)

    // A bad line closes the connection, since the client may be speaking some other protocol.
    request = protocol.parse_request(line) else {
      connection.send(Refusal.bad_request.reply())
      return connection.flush()
    }

    answer(edit connection, seat, root, request) catch Refusal(refusal) {
      send_line(edit connection, seat, refusal.reply())
    }
  }
}

spec fn is_peer(caller: callers.Caller, networks: [callers.ListedNetwork]) -> Bool {
  last listener.Connection.address(_) returned some(address)
    and last callers.identify(address, networks) returned caller
}

fn answer(edit connection: listener.Connection, seat: Seat, root: Path, request: Request) {
  claim never uses listener.Connection.send except [send_line, send_range, send_lines]

  // Whether or not a name is found, the time that it took is put down to the caller.
  claim before Hub.add_work(caller) { caller == seat.caller }
  claim before Hub.ask_to_work(caller, _) { caller == seat.caller }
  claim after shelf.open(_, _, _) returned _ { Hub.add_work called }
  claim after shelf.open(_, _, _) failed { Hub.add_work called }

  // A GET sends the range that it asked for, once, from the version that it named.
  claim before send_range(_, _, file, range) {
    request is :get(name, version, offset, length)
      and file.edition.version == version
      and range.start == offset
      and range.end == offset + length
      and any shelf.open(folder, asked, _) returned opened {
        folder == root and asked == name and opened.edition == file.edition
      }
  }

  claim send_range.calls.size <= 1
  claim if succeeds and request is :get(_, _, _, _) { send_range returned _ }

  match request {
    :stat(name) => {
      file = seat.look_up(() => shelf.open(root, name, () => seat.pause()))
      send_line(edit connection, seat, protocol.file_reply(file.edition.size, file.edition.version))
    }
    :get(name, version, offset, length) => {
      file = seat.look_up(() => shelf.open(root, name, () => seat.pause()))
      if file.edition.version != version { fail Refusal.changed }
      range = ranges.within(file.edition.size, offset, length) else fail Refusal.bad_range
      send_range(edit connection, seat, file, range)
    }
    :list(folder) => {
      is_sent = with_extra_room(seat.caller, () => {
        send_listing(edit connection, seat, root, Listing(folder, extra_room))
      })

      if not is_sent {
        send_listing(edit connection, seat, root, Listing(folder, usual_room))
      }
    }
  }
}

// Short replies wait their turn too, or a flood of them would be a way around the shares.
fn send_line(edit connection: listener.Connection, seat: Seat, line: Str) {
  require line.size <= protocol.max_reply_line_size
  claim before listener.Connection.send(_, reply) {
    last Seat.wait_for_turn(_, _, asked) returned _ and reply.size <= asked
  }

  _ = seat.wait_for_turn(edit connection, protocol.max_reply_line_size)
  connection.send(line)
  connection.flush()
}

fn send_range(edit connection: listener.Connection, seat: Seat, file: OpenFile, range: Range) {
  // The pieces that are counted make up the range, in order and once each, and each is in one part.
  claim before Hub.record(caller, edition, piece) {
    caller == seat.caller
      and edition == file.edition
      and piece.start == range.start + bytes_recorded()
      and piece.end <= range.end
      and piece.start / ranges.part_size == (piece.end - 1) / ranges.part_size
  }

  claim if succeeds { bytes_recorded() == range.size() }

  // Each piece has a turn of its own, and is then counted, and then sent.
  claim before Hub.record(_, _, _) {
    Seat.wait_for_turn.calls.size == Hub.record.calls.size + 1
      and listener.Connection.send.calls.size == Hub.record.calls.size
  }

  claim before listener.Connection.send(_, reply) {
    Hub.record.calls.size == listener.Connection.send.calls.size + 1
      and last Hub.record(_, _, piece) returned _
      and last OpenFile.read(_, piece) returned bytes
      and last protocol.data_reply(piece.start, bytes) returned reply
  }

  // The turn was asked for all of the piece and its line. If it was cut, the piece is a small one.
  claim before Hub.record(_, _, piece) {
    last Seat.wait_for_turn(_, _, asked) returned given
      and protocol.max_reply_line_size + piece.size() <= asked
      and (given >= asked or piece.size() <= ranges.small_piece_size)
  }

  // However it ends, even by being put out, no piece has been counted and then held back.
  claim listener.Connection.send.calls.size == Hub.record.calls.size

  var unsent = range
  loop {
    invariant unsent.start == range.start + bytes_recorded() and unsent.end == range.end
    invariant Seat.wait_for_turn.calls.size == Hub.record.calls.size
    invariant listener.Connection.send.calls.size == Hub.record.calls.size

    var piece_size = seat.class().piece_size
    wanted = protocol.max_reply_line_size + unsent.split_piece(piece_size).0.size()
    if seat.wait_for_turn(edit connection, wanted) < wanted { piece_size = ranges.small_piece_size }
    (piece, rest) = unsent.split_piece(piece_size)
    reply = protocol.data_reply(piece.start, file.read(piece))

    // Only a piece that has had its turn is counted, so the rest of a broken range is free to
    // resume. It's counted before the send, so that hanging up can't keep it off the books.
    seat.record(file.edition, piece)
    connection.send(reply)
    connection.flush()
    unsent = rest else return
  }
}

spec fn bytes_recorded() -> Int {
  Hub.record.calls.sum(call => call.args.piece.end - call.args.piece.start)
}

fn send_listing(
  edit connection: listener.Connection,
  seat: Seat,
  root: Path,
  take listing: Listing,
) {
  // A caller's listings with the usual room go one at a time. If they all shared its time with the
  // roomy one, most of that would go on reading their folders again.
  while not listing.has_ended {
    lines = seat.wait_in_line(if listing.room == extra_room { "roomy" } else { "usual" }, () => {
      seat.look_up(() => listing.next_lines(root, () => seat.pause()))
    })

    send_lines(edit connection, seat, lines)
  }
}

// Lines go in pieces as a range does. Each is whole lines, so that an ERR can follow any of them.
fn send_lines(edit connection: listener.Connection, seat: Seat, lines: [u8]) {
  // Each piece has a turn of its own, which was asked for all of it. If that was cut, it's small.
  claim before listener.Connection.send(_, piece) {
    Seat.wait_for_turn.calls.size == listener.Connection.send.calls.size + 1
      and last Seat.wait_for_turn(_, _, asked) returned given
      and piece.size <= asked
      and (given >= asked or piece.size <= ranges.small_piece_size)
  }

  // No piece ends partway through a line.
  claim before listener.Connection.send(_, piece) { piece.last() == '\n' }

  var unsent = lines
  while not unsent.is_empty() {
    var piece = whole_lines(unsent, seat.class().piece_size)
    if seat.wait_for_turn(edit connection, piece.size) < piece.size {
      piece = whole_lines(piece, ranges.small_piece_size)
    }

    connection.send(piece)
    connection.flush()
    unsent = unsent[piece.size..]
  }
}

// Returns as many of the first lines as fit in `size`.
fn whole_lines(lines: [u8], size: ranges.PieceSize) -> [u8] {
  end = lines.first_items(size).find_last('\n') else panic("a line is far shorter than a piece")
  lines[..end + 1]
}

pub fn send_goodbye(socket: net.Conn, reason: listener.EndReason) {
  match reason {
    :full => _ = Net.write(socket, Refusal.full.reply())
    :too_long => _ = Net.write(socket, Refusal.bad_request.reply())
    :draining | :idle | :stopped(_) | :closed | :aborted => {}
  }
}
