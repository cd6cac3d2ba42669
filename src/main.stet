// paginator --listen HOST:PORT
//
// Turns plain text into pages. README.md describes the protocol.

import cli
import net
import tasks
import server/listener
import ./paginator { Paginator }
import ./talk

// So no page is made without being sent.
claim never uses Paginator.next_page except [talk.send_pages]

data Options is cli.Cli {
  listen: net.Address,  // where callers connect
}

// The exit code is 2 for a bad option, and 1 for any other failure.
fn main() {
  Options { listen: address } = cli.read<Options>("paginator")
  has_listened = listener.serve(
    address.host,
    address.port,
    talk.options,
    port => Console.line("listening on {address.line_with_port(port)}"),
    connection => talk.handle_connection(edit connection),
    talk.send_goodbye,
  )
  if not has_listened { tasks.quit(1) }
}
