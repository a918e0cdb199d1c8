// Starts the mirror's download server. README.md describes its options and its protocol.
import cli
import io
import net
import semaphore
import tasks
import server/config
import server/listener
import ./callers
import ./downloads
import ./history
import ./ledger
import ./mark_file
import ./marking { Saving }
import ./marks { Marks }
import ./operator
import ./sharing { Hub }
import ./shelf

// Serves a folder's files, and shares the bandwidth by network and caller.
data Options is cli.Cli {
  listen: net.Address,  // where callers connect
  root: cli.File,  // the folder to serve
  rate: sharing.Rate,  // bytes per second to send in all, a little under what the link can carry
  operator: net.Address?,  // where operators connect, with a token from OPERATORS
  state: cli.File?,  // the folder that keeps the operator's marks, outside the root
  network: List<callers.ListedNetwork>,  // a block of addresses that counts as one network
  retries: history.Retries = 2,  // how often each part may be fetched again
  slow_after: ledger.Threshold = 67_108_864,  // bytes of repetition that slow a caller
  half_life: Duration = 6h,  // how often the counts are halved
  max_counts: ledger.Capacity = 1_000_000,  // how many counts of parts to keep, for all callers
} where half_life >= 1s, "--half-life is under a second"

// Only a download adds to the counts, so the claims on it cover all that's counted.
claim never uses Hub.record except [downloads.send_range]

// The evidence goes only to the log, and to a connection that has shown an operator's token.
claim never uses Hub.record except [sharing.Seat.record]
claim never uses Hub.evidence except [operator.answer]
claim never uses Hub.slowed except [operator.answer]
claim never uses operator.answer except [operator.handle_connection]

// Only an operator pardons or changes marks, and a change is made only by the function that saves
// it.
claim never uses Hub.pardon except [operator.answer]
claim never uses marking.make except [operator.answer]
claim never uses Hub.change_marks except [marking.make]

// Only the shelf reads files, apart from the one that keeps the marks.
claim never uses files except [
  shelf.open,
  shelf.OpenFile.read,
  shelf.open_folder,
  shelf.is_withheld,
  shelf.way_to,
  shelf.real_name,
  shelf.OpenFolder.metadata,
  shelf.OpenFolder.read_names,
  io.Folder.open_to_read,
  reserve_state,
  mark_file.load,
  mark_file.save,
]

// The exit code is 2 for a bad option, and 1 for any other failure.
fn main() {
  options = cli.read<Options>("mirror")
  root = options.root.path()
  _ = io.Folder.open_to_read(root)  // A wrong folder should stop the start, and not each request.

  tokens = if options.operator is none {
    config.empty_tokens()
  } else {
    config.tokens_from_env("OPERATORS")
  }

  policy = ledger.Policy {
    retries: options.retries,
    slow_after: options.slow_after,
    max_counts: options.max_counts,
  }

  state = options.state.map(folder => folder.path())
  _lock = state.map(folder => reserve_state(folder, root))
  marks = state.map(folder => mark_file.load(folder)) else Marks()

  with Hub = sharing.State(policy, downloads.max_connections(), marks),
      Saving = semaphore.Semaphore.new(1) {
    Hub.end_marks(Clock.now())  // Some may have run out while the server was down.
    _ = tasks.all(
      () => serve_callers(options, root),
      () => {
        if options.operator is some(address) { serve_operators(address, tokens, state) }
      },
    )
  }
}

// Two servers would overwrite each other's marks. The wait is for one that's shutting down.
fn reserve_state(state: Path, root: Path) -> io.Lock {
  _ = io.Folder.open_to_read(state)
  if io.is_within(state, root) {
    fail config.invalid("--state", "can't be the root, or inside it")
  }

  io.lock("{state}/", wait: 5s)
}

fn serve_callers(options: Options, root: Path) {
  has_listened = listener.serve(
    options.listen.host,
    options.listen.port,
    downloads.options(),
    port => Console.line("listening on {options.listen.line_with_port(port)}"),
    connection => downloads.handle_connection(edit connection, root, options.network),
    downloads.send_goodbye,
    background: () => {
      _ = tasks.all(
        () => sharing.dispatch(options.rate),
        () => sharing.close_leavers(),
        () => sharing.fade_counts(options.half_life),
        () => {
          if options.state is some(folder) { marking.keep_up(folder.path()) }
        },
      )
    },
  )
  if not has_listened { tasks.quit(1) }
}

fn serve_operators(address: net.Address, tokens: config.Tokens, state: Path?) {
  has_listened = listener.serve(
    address.host,
    address.port,
    operator.options,
    port => Console.line("listening for operators on {address.line_with_port(port)}"),
    connection => operator.handle_connection(edit connection, tokens, state),
    operator.send_goodbye,
  )
  if not has_listened { tasks.quit(1) }
}
