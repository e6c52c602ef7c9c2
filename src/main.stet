// press --listen HOST:PORT [--speed N]
//
// Serves one simulated injection molding press over TCP. README.md describes the protocol.

import cli
import net
import tasks
import server/listener
import ./floor { Floor }
import ./talk

data Options is cli.Cli {
  listen: net.Address,      // where technicians connect
  speed: floor.Speed = 10,  // how many seconds pass on the press in each real one
}

// The exit code is 2 for a bad option, and 1 for any other failure.
fn main() {
  Options { listen: address, speed } = cli.read<Options>("press")
  with Floor = floor.new() {
    has_listened = listener.serve(
      address.host,
      address.port,
      talk.options,
      port => Console.line("listening on {address.line_with_port(port)}"),
      connection => talk.handle_connection(edit connection),
      talk.send_goodbye,
      background: () => floor.keep_time(speed),
    )
    if not has_listened { tasks.quit(1) }
  }
}
