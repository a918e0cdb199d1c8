// The operator's port, which shows who is slowed and why. It has a listener of its own and takes no
// turns, so it still answers when the mirror is full.
import addr
import net
import server/auth_throttle
import server/config
import server/listener
import ./callers
import ./sharing { Hub }

pub const max_connections = 32

const max_line_size = 512
const max_parts_shown = 100

pub const options: listener.Options = listener.Options {
  max_connections,
  files_per_connection: 0,
  shutdown_timeout: 4s,
}

// The evidence says who fetched what, so nothing is read from the Hub before a token is accepted.
pub fn handle_connection(edit connection: listener.Connection, tokens: config.Tokens) {
  claim before answer(_) { is_operator(_, _, _) returned true }

  connection.mark_idle()
  greeting = connection.read_line(max_line_size).utf8_lossy()
  if not is_operator(connection.socket, greeting, tokens) { return connection.send("ERR denied\n") }
  connection.send("OK\n")

  loop {
    connection.mark_idle()
    lines = answer(connection.read_line(max_line_size).utf8_lossy())
      else return connection.send("ERR bad_request\n")
    for line in lines { connection.send("{line}\n") }
    connection.send("END\n")
  }
}

fn is_operator(socket: net.Conn, greeting: Str, tokens: config.Tokens) -> Bool {
  claim result == auth_throttle.verify_token_text(_, _, tokens) returned :valid(_)

  token = greeting.strip_prefix("AUTH ") else return false
  auth_throttle.verify_token_text(socket, token, tokens) is :valid(_)
}

fn answer(request: Str) -> List<LogLine>? {
  match request.words().list() {
    ["SLOWED"] => Hub.slowed().map(standing => standing.summary())
    ["WHY", word] => {
      // A caller can be named by an address, or as SLOWED shows it.
      host = callers.identify(try addr.parse(word.cut('/').0), []).host
      Hub.evidence(host, max_parts_shown).lines()
    }
    else => none
  }
}

pub fn send_goodbye(socket: net.Conn, reason: listener.EndReason) {
  if reason is :full { _ = Net.write(socket, "ERR full\n") }
}
