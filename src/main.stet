// Starts the mirror's download server. README.md describes its options and its protocol.
import cli
import io
import net
import tasks
import server/listener
import ./callers
import ./downloads
import ./sharing { Hub }

// Serves a folder's files, and shares the bandwidth by network and caller.
data Options is cli.Cli {
  listen: net.Address,  // where callers connect
  root: cli.File,  // the folder to serve
  rate: sharing.Rate,  // bytes per second to send in all, a little under what the link can carry
  network: List<callers.ListedNetwork>,  // a block of addresses that counts as one network
}

// The exit code is 2 for a bad option, and 1 for any other failure.
fn main() {
  options = cli.read<Options>("mirror")
  root = options.root.path()
  _ = io.Folder.open_to_read(root)  // A wrong folder should stop the start, and not each request.

  with Hub = sharing.State() {
    has_listened = listener.serve(
      options.listen.host,
      options.listen.port,
      downloads.options,
      port => Console.line("listening on {options.listen.line_with_port(port)}"),
      connection => downloads.handle_connection(edit connection, root, options.network),
      downloads.send_goodbye,
      background: () => sharing.dispatch(options.rate),
    )
    if not has_listened { tasks.quit(1) }
  }
}
