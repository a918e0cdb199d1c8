// The operator's port, which shows who is slowed and why, and takes marks and pardons. It has a
// listener of its own and takes no turns, so it still answers when the mirror is full.
import net
import server/auth_throttle
import server/config
import server/listener
import ./commands { Command }
import ./marking
import ./marks { Change, Mark }
import ./sharing { Hub }

pub const max_connections = 32

const max_line_size = 512
const max_parts_shown = 100

pub const options: listener.Options = listener.Options {
  max_connections,
  files_per_connection: 0,
  shutdown_timeout: 4s,
}

// The evidence says who fetched what, so the Hub isn't reached before a token is accepted.
pub fn handle_connection(
  edit connection: listener.Connection,
  tokens: config.Tokens,
  state: Path?,
) {
  claim before answer(_, name, _) { sign_in(_, _, _) returned some(name) }

  connection.mark_idle()
  greeting = connection.read_line(max_line_size).utf8_lossy()
  name = sign_in(connection.socket, greeting, tokens) else return connection.send("ERR denied\n")
  connection.send("OK\n")

  loop {
    connection.mark_idle()
    request = commands.parse(connection.read_line(max_line_size)) catch :too_long { none }
    command = request else return connection.send("ERR bad_request\n")
    for line in answer(command, name, state) { connection.send("{line}\n") }
  }
}

// Returns the name of the operator whose token the greeting has.
fn sign_in(socket: net.Conn, greeting: Str, tokens: config.Tokens) -> Text? {
  claim match result {
    some(name) => auth_throttle.verify_token_text(_, _, tokens) returned :valid(name)
    none => auth_throttle.verify_token_text(_, _, tokens) never returned :valid(_)
  }

  token = try greeting.strip_prefix("AUTH ")
  :valid(name) = auth_throttle.verify_token_text(socket, token, tokens) else return none
  name
}

fn answer(command: Command, operator: Str, state: Path?) -> List<LogLine> {
  match command {
    :slowed => with_end(Hub.slowed().map(standing => standing.summary()))
    :why(host) => with_end(Hub.evidence(host, max_parts_shown).lines())
    :mark(block, machines, duration, reason) => {
      until = duration.map(length => Clock.now() + length)
      [reply_to(:mark(Mark { block, machines, until, operator, reason }), state)]
    }
    :unmark(block) => [reply_to(:unmark(block, operator), state)]
    :marks => with_end(Hub.marks().in_order().map(mark => mark.summary()))
    :pardon(block, reason) => {
      Hub.pardon(block, operator, reason)
      ["OK"]
    }
  }
}

fn reply_to(change: Change, state: Path?) -> LogLine {
  marking.make(change, state) catch refusal { return "ERR {refusal.name}" }
  "OK"
}

fn with_end(take lines: List<LogLine>) -> List<LogLine> {
  lines.push("END")
  lines
}

pub fn send_goodbye(socket: net.Conn, reason: listener.EndReason) {
  if reason is :full { _ = Net.write(socket, "ERR full\n") }
}
