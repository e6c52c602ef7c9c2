// Handles one connection: it reads each line, carries out the command, and sends the reply.
import net
import shared_state
import tasks
import server/listener
import ./command { Command }
import ./floor { Floor }
import ./reply

const max_line_size = 1024  // A `set` of every setting takes about a quarter of this.

pub const options: listener.Options = listener.Options {
  idle_timeout: 30m,  // A technician may study a shot for a good while.
  read_timeout: 60s,
  shutdown_timeout: 4s,
  files_per_connection: 0,
  limits: tasks.Limits { cpu: :per_slice(10s), memory: 2 << 20 },
}

pub fn handle_connection(edit connection: listener.Connection) {
  connection.send(reply.greeting)
  var has_sent_command = false
  loop {
    connection.mark_idle()  // A shutdown doesn't wait for a connection that is between requests.
    line = connection.read_line(max_line_size).utf8_lossy()
    if line.is_blank() { continue }

    request = command.parse(line) catch problem {
      connection.send(reply.bad_command(problem))

      // A client that opens with something else may be speaking another protocol, with commands
      // smuggled into it. Later on, it's only a slip of the fingers.
      if problem is :unknown_command and not has_sent_command { return }
      continue
    }

    has_sent_command = true
    connection.send(carry_out(request) catch refusal { reply.refusal(refusal) })
    if request is :quit { return }
  }
}

fn carry_out(request: Command) -> Text {
  match request {
    :set(changes) => {
      shared_state.change(Floor, (press, _) => press.set(changes))
      "ok\n"
    }
    :settings => shared_state.read(Floor, press => reply.settings(press))
    :heat(is_on) => {
      shared_state.change(Floor, (press, _) => press.switch_heaters(is_on))
      "ok\n"
    }
    :status => shared_state.read(Floor, press => reply.status(press))
    :quit => "ok bye\n"
  }
}

// The listener calls this whenever a connection ends, unless handle_connection returned normally.
pub fn send_goodbye(socket: net.Conn, reason: listener.EndReason) {
  goodbye = match reason {
    :full => reply.error("full", "too many clients are connected")
    :too_long => reply.error("too_long", "a line has at most {max_line_size} bytes")
    :draining | :idle | :stopped(_) | :closed | :aborted => return
  }

  _ = Net.write(socket, goodbye)
}
