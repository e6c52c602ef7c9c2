// Handles one connection: it reads each line, carries out the command, and sends the reply.
import net
import shared_state
import tasks
import server/listener
import ./command { Command }
import ./floor { Floor }
import ./press { Press, Refusal }
import ./reply

const max_line_size = 1024  // A `set` of every setting takes about a quarter of this.
const shutdown_check_interval = 500ms

pub const options: listener.Options = listener.Options {
  idle_timeout: 30m,  // A technician may study a shot for a good while.
  read_timeout: 60s,
  shutdown_timeout: 4s,
  files_per_connection: 0,
  limits: tasks.Limits { cpu: :per_slice(10s), memory: 2 << 20 },
}

pub fn handle_connection(edit connection: listener.Connection) {
  // A line that's refused never reaches the press, and one that's accepted is carried out as read.
  claim never uses Floor except [carry_out]
  claim before command.parse(line) {
    last listener.Connection.read_line returned bytes and line == bytes.utf8_lossy()
  }

  claim before carry_out(_, request) { last command.parse returned parsed and parsed == request }

  connection.send(reply.greeting)
  var has_sent_command = false
  loop {
    connection.mark_idle()  // A shutdown doesn't wait for a connection that is between requests.
    line = connection.read_line(max_line_size).utf8_lossy()
    if line.is_blank() { continue }

    request = command.parse(line) catch problem {
      connection.send(reply.bad_command(problem))

      // A client that opens with something else may be speaking another protocol, with commands
      // smuggled into it. Later on, it's only a slip of the fingers.
      if problem is :unknown_command and not has_sent_command { return }
      continue
    }

    has_sent_command = true
    connection.send(carry_out(edit connection, request))
    if request is :quit { return }
  }
}

// Returns the reply, or for `wait` the end of it.
fn carry_out(edit connection: listener.Connection, request: Command) -> Text {
  claim before Press.set(_, changes) { request is :set(asked) and asked == changes }
  claim before Press.start_study(_, plan) { request is :start_study(asked) and asked == plan }
  claim before Press.purge(_, charges) { request is :purge(asked) and asked == charges }

  match request {
    :set(changes) => change_or_refuse(press => {
      press.set(changes)
      reply.accepted(press)
    })
    :heat(is_on) => change_or_refuse(press => {
      press.switch_heaters(is_on)
      "ok\n"
    })
    :run(cycles) => change_or_refuse(press => {
      press.run(cycles)
      reply.ok_with_progress(press)
    })
    :start_study(plan) => change_or_refuse(press => {
      press.start_study(plan)
      reply.ok_with_progress(press)
    })
    :purge(charges) => change_or_refuse(press => {
      press.purge(charges)
      "ok charges={charges}\n"
    })
    :replace_valve => change_or_refuse(press => {
      press.replace_valve()
      "ok\n"
    })
    :damage_valve => {
      shared_state.change(Floor, (press, _) => press.damage_valve())
      "ok\n"
    }
    :stop => shared_state.change(Floor, (press, tx) => {
      press.stop()
      tx.wake_all(floor.progressed)
      reply.ok_with_progress(press)
    })
    :wait => follow_run(edit connection)
    :settings => shared_state.read(Floor, press => reply.settings(press))
    :status => shared_state.read(Floor, press => reply.status(press))
    :counts => shared_state.read(Floor, press => reply.counts(press))
    :history => shared_state.read(Floor, press => reply.history(press))
    :show_study => shared_state.read(Floor, press => reply.study(press))
    :show(view, shot) => shared_state.read(Floor, press => reply.show(press, view, shot))
    :defects => reply.defects()
    :help => reply.help()
    :quit => "ok bye\n"
  }
}

// Changes the press and returns the reply that `change` gives, or if the press refuses, its reason.
fn change_or_refuse(change: pure fn(edit Press) -> Text fails Refusal) -> Text {
  shared_state.change(Floor, (press, _) => {
    change(edit press) catch refusal { reply.refusal(refusal) }
  })
}

// Sends a line for each shot that comes out, and returns the closing line once the press is idle.
fn follow_run(edit connection: listener.Connection) -> Text {
  var seen = shared_state.read(Floor, press => press.tally.shots)
  while not listener.is_draining() {
    (news, shots, closing) = shared_state.read(Floor, press => {
      last_line = if press.is_running() { none } else { reply.ok_with_progress(press) }
      (reply.shots_after(press, seen), press.tally.shots, last_line)
    })

    connection.send(news)
    if closing is some(line) { return line }

    seen = shots
    connection.flush()

    // A client that has closed its sending side, as a piped script does, may still be reading.
    _ = connection.wait_for(floor.progressed, shutdown_check_interval, () => {
      shared_state.read(Floor, press => press.tally.shots > seen or not press.is_running())
    })
  }

  reply.error("shutdown", "the server is stopping")
}

// The listener calls this whenever a connection ends, unless handle_connection returned normally.
pub fn send_goodbye(socket: net.Conn, reason: listener.EndReason) {
  goodbye = match reason {
    :full => reply.error("full", "too many clients are connected")
    :too_long => reply.error("too_long", "a line has at most {max_line_size} bytes")
    :draining | :idle | :stopped(_) | :closed | :aborted => return
  }

  _ = Net.write(socket, goodbye)
}
