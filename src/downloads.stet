// Handles one caller's connection.
import net
import tasks
import server/listener
import ./callers
import ./protocol { Refusal, Request }
import ./ranges { Range }
import ./sharing { Seat }
import ./shelf { OpenFile }

pub const options: listener.Options = listener.Options {
  shutdown_timeout: 4s,
  files_per_connection: 2,                       // a file, and its folder while it's being opened
  memory_per_connection: 4 * ranges.piece_size,  // a piece, its reply, and requests that wait
  limits: tasks.Limits { cpu: :per_slice(10s), memory: 2 << 20 },
}

pub fn handle_connection(
  edit connection: listener.Connection,
  root: Path,
  networks: [callers.ListedNetwork],
) {
  address = connection.address() else fail listener.EndReason.closed
  seat = Seat(callers.identify(address, networks))
  loop {
    connection.mark_idle()
    line = connection.read_line(protocol.max_request_size)

    // A bad line closes the connection, since the client may be speaking some other protocol.
    request = protocol.parse_request(line) else return connection.send(Refusal.bad_request.reply())
    answer(edit connection, seat, root, request) catch Refusal(refusal) {
      send_line(edit connection, seat, refusal.reply())
    }
  }
}

fn answer(edit connection: listener.Connection, seat: Seat, root: Path, request: Request) {
  match request {
    :stat(name) => {
      file = shelf.open(root, name)
      send_line(edit connection, seat, protocol.file_reply(file.edition.size, file.edition.version))
    }
    :get(name, version, offset, length) => {
      file = shelf.open(root, name)
      if file.edition.version != version { fail Refusal.changed }
      range = ranges.within(file.edition.size, offset, length) else fail Refusal.bad_range
      send_range(edit connection, seat, file, range)
    }
  }
}

// Short replies wait their turn too, or a flood of them would be a way around the shares.
fn send_line(edit connection: listener.Connection, seat: Seat, line: Str) {
  _ = seat.wait_for_turn(edit connection, protocol.max_reply_line_size)
  connection.send(line)
  connection.flush()
}

fn send_range(edit connection: listener.Connection, seat: Seat, file: OpenFile, range: Range) {
  var unsent = range
  loop {
    var piece_size = seat.class().piece_size
    wanted = protocol.max_reply_line_size + unsent.split_piece(piece_size).0.size()
    if seat.wait_for_turn(edit connection, wanted) < wanted { piece_size = ranges.small_piece_size }
    (piece, rest) = unsent.split_piece(piece_size)
    reply = protocol.data_reply(piece.start, file.read(piece))

    // Only a piece that has had its turn is counted, so the rest of a broken range is free to
    // resume. It's counted before the send, so that hanging up can't keep it off the books.
    seat.record(file.edition, piece)
    connection.send(reply)
    connection.flush()
    unsent = rest else return
  }
}

pub fn send_goodbye(socket: net.Conn, reason: listener.EndReason) {
  match reason {
    :full => _ = Net.write(socket, Refusal.full.reply())
    :too_long => _ = Net.write(socket, Refusal.bad_request.reply())
    :draining | :idle | :stopped(_) | :closed | :aborted => {}
  }
}
