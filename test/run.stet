// Runs the built server at its top speed, with its longest shots, for a hundred clients at once,
// and then with its largest study and its largest purge. It also has a client close its sending
// side, which a scenario can't do.
// PROGRAM is its path, and PORT is a free port.
import exec
import net
import settings
import unix

const longest_shots = "set shot_size=100 transfer=0 inject_speed=20 hold_time=10 cool_time=0"
const quickest_shots = "set shot_size=50 screw_speed=300 inject_speed=200 hold_time=0"
const largest_study = "study clamp_force 2500 1300 50 settle=100 shots=100"
const largest_purge = "set shot_size=100 screw_speed=30 back_pressure=250\npurge 20"

fn main() {
  program = Env.get("PROGRAM") else panic("PROGRAM isn't set")
  port = settings.port("PORT") else panic("PORT isn't set")
  command = exec.any_program(program, ["--listen", "127.0.0.1:{port}", "--speed", "1000"])
  :started(server) = exec.start(command, exec.Start { output: :pipe, error: :inherit })
    else panic("the server didn't start")
  if Exec.stream(server, :output)?.next() is none { panic("the server didn't start") }

  setup = read_to_end(open(port, "heat on\n{longest_shots}\nrun 20\nwait"))
  if not setup.contains("ok phase=idle shots=20 ") { panic("the first run didn't finish") }

  var clients = List<net.Conn>()
  for _ in 0..100 { clients.push(open(port, "run\nwait\nshot\ncurve\nplot")) }
  for client in clients {
    received = read_to_end(client)
    if received.count("\ncup ") != 6 { panic("a shot lacks a cup") }
    if received.count("\nsample ") != 301 { panic("a curve doesn't cover its 15 s") }
  }

  totals = read_to_end(open(port, "history\ncounts"))
  if totals.count("\nshot ") != 100 { panic("the history isn't the latest hundred shots") }
  if cups_per_cavity(totals) != List.filled(6, 120) { panic("the counts don't add up") }

  study = read_to_end(open(port, "{quickest_shots}\n{largest_study}\nwait\nstudy\nsettings"))
  if not study.contains("ok phase=idle shots=5120 ") { panic("the study lacks a cycle") }
  if not study.contains(" state=done\n") { panic("the study isn't done") }
  if study.count(" shots=100 good=") != 25 { panic("a value lacks a scored shot") }
  if not study.contains("setting clamp_force=1500 ") { panic("the setting isn't back") }

  purge = read_to_end(open(port, "{largest_purge}\ncounts"))
  if not purge.contains("\nok charges=20\n") { panic("the purge wasn't done") }
  if cups_per_cavity(purge) != List.filled(6, 5120) { panic("the purge changed the counts") }

  expect_unfinished_line_dropped(port)

  // On Windows, :term is a kill.
  stopped = exec.stop(server, :term, 10s)
  if stopped is not :exited(0) and Process.system() is not :windows {
    panic("the server didn't stop cleanly")
  }
}

fn expect_unfinished_line_dropped(port: net.Port) {
  client = net.connect("127.0.0.1", port)
  client.add("set cool_time=8\nset cool_time=9".bytes)
  Net.shutdown(client)
  if read_to_end(client).lines()[1..] != ["ok effective=now"] {
    panic("only the finished line should have a reply")
  }

  if not read_to_end(open(port, "settings")).contains("setting cool_time=8 ") {
    panic("only the finished line should be carried out")
  }
}

// Connects, and sends the lines and then `quit`.
fn open(port: net.Port, lines: Str) -> net.Conn {
  client = net.connect("127.0.0.1", port)
  client.add("{lines}\nquit\n".bytes)
  client
}

fn read_to_end(client: net.Conn) -> Text {
  var received = List<u8>()
  while client.next() is some(bytes) { received.extend(bytes) }
  received.utf8_lossy()
}

// Adds up each line such as "cavity 1 good=3 short=1".
fn cups_per_cavity(counts: Str) -> List<Int> {
  lines = counts.lines().filter(line => line.starts_with("cavity "))
  lines.map(line => line.words().filter_map(field => field.cut('=').1?.to_int()).sum())
}
