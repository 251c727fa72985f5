// room-to-breathe --listen HOST:PORT [--turn-seconds N]
//
// A race of narwhals under pack ice, for players with a plain line-by-line client.

import cli
import net
import tasks
import server/listener
import ./lobby { Shared }
import ./session

type TurnSeconds = Int where 1 <= it <= 900

data Options is cli.Cli {
  listen: net.Address,              // where players connect
  turn_seconds: TurnSeconds = 300,  // how long a player has for a turn
}

// The exit code is 2 for a bad option, and 1 for any other failure.
fn main() {
  Options { listen: address, turn_seconds } = cli.read<Options>("room-to-breathe")
  with Shared = lobby.new(Duration.from_seconds(turn_seconds)) {
    has_listened = listener.serve(
      address.host,
      address.port,
      session.options,
      port => Console.line("listening on {address.line_with_port(port)}"),
      connection => session.handle_connection(edit connection),
      session.send_goodbye,
      background: lobby.keep_time,
    )
    if not has_listened { tasks.quit(1) }
  }
}
