// Handles one caller's connection.
import net
import tasks
import server/listener
import ./protocol { Refusal, Request }
import ./shelf

pub const options: listener.Options = listener.Options {
  shutdown_timeout: 4s,
  limits: tasks.Limits { cpu: :per_slice(10s), memory: 2 << 20 },
}

pub fn handle_connection(edit connection: listener.Connection, root: Path) {
  loop {
    connection.mark_idle()
    line = connection.read_line(protocol.max_request_size)

    // A bad line closes the connection, since the client may be speaking some other protocol.
    request = protocol.parse_request(line) else return connection.send(Refusal.bad_request.reply())
    answer(edit connection, root, request) catch Refusal(refusal) {
      connection.send(refusal.reply())
    }
  }
}

fn answer(edit connection: listener.Connection, root: Path, request: Request) {
  match request {
    :stat(name) => {
      open_file = shelf.open(root, name)
      edition = open_file.edition
      connection.send(protocol.file_reply(edition.size, edition.version))
    }
  }
}

pub fn send_goodbye(socket: net.Conn, reason: listener.EndReason) {
  match reason {
    :full => _ = Net.write(socket, Refusal.full.reply())
    :too_long => _ = Net.write(socket, Refusal.bad_request.reply())
    :draining | :idle | :stopped(_) | :closed | :aborted => {}
  }
}
