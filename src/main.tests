// These tests run the real main on a simulated network and clock.
import tasks
import server/scenarios { checkpoint, close, send_sigterm, wait, write_bytes, write_bytes_until }
import ./helpers { Dials, runniest }
import ./inspection { Defect }
import ./recipe { Setting, Value }
import ./reply

// Sends a line on the named connection, and returns what comes back, without any greeting.
fn send(connection: Str, line: Str) -> Text {
  write_bytes(connection, "{line}\n", 1s).bytes().utf8_lossy().trim_prefix(reply.greeting)
}

// Sends the lines and then `wait`, and returns what comes back until the press is idle.
fn send_and_wait(connection: Str, lines: Str) -> Text {
  answer = write_bytes_until(
    connection,
    "{lines}\nwait\n",
    5m,
    so_far => so_far.bytes().contains("ok phase=idle"),
  )
  answer.bytes().utf8_lossy().trim_prefix(reply.greeting)
}

// Sends each line on a connection of its own, all at once, and returns the replies. A test that
// calls this runs many times, with the lines arriving in different orders.
fn race(lines: [Text]) -> List<Text> {
  simulate(only: [], () => tasks.map_index(lines.size, at => send("client-{at}", lines[at])))
}

// How far a new press is brought before a test begins. Each includes those before it.
type Start = cold | heating | soaked | after_one_shot

// Starts a server, makes any `settings` on its cold press, and brings that to `start`.
fn with_press(start: Start, settings: Str = "", scenario: fn()) {
  scenarios.run(main, settings: ["--listen", "127.0.0.1:8090"], () => {
    if not settings.is_empty() { expect send("ann", "set {settings}") == "ok effective=now\n" }
    if start is not :cold { expect send("ann", "heat on") == "ok\n" }
    if start is :soaked { soak() }
    if start is :after_one_shot {
      expect send_and_wait("ann", "run").ends_with("ok phase=idle shots=1 queued=0\n")
    }

    scenario()
  })
}

// Waits until the barrel has soaked. It asks seldom, since a race pays for this in every run.
fn soak() {
  loop {
    shown = send("ann", "status").words().filter_map(word => word.strip_prefix("soak_left="))
    left = Value.read(shown[0]) else panic("soak_left is a number")
    if left == 0 { return }
    wait(left.units * 10ms)  // At the default speed, a tenth of the press's second takes 10 ms.
  }
}

fn shot_lines(answer: Str) -> List<Text> {
  answer.lines().filter(line => line.starts_with("shot ")).map(line => Text(line))
}

// Sends the lines, and returns the line of each shot that comes out until the press is idle.
fn shots_from(lines: Str) -> List<Text> { shot_lines(send_and_wait("ann", lines)) }

// Sends a purge and straight after it a `run`, and returns that shot's line.
fn shot_after(purge: Str) -> Text {
  answer = send_and_wait("ann", "{purge}\nrun")
  expect answer.starts_with("ok charges=")
  shot_lines(answer)[0]
}

// Returns the verdicts in a shot's line.
fn cups_of(shot: Str) -> Text { shot.cut_text(" cups=").1 else panic("a shot has cups") }

// Sends a `set`, runs 20 shots, and returns the verdicts of the last.
fn cups_after_set(written: Str) -> Text {
  shots = shots_from("set {written}\nrun 20")
  expect shots.size == 20
  cups_of(shots[19])
}

fn six(verdict: Str) -> Text { List.filled(6, verdict).join(",") }

// --- The program and its connections ---

test "a bad option exits with 2, and a port that's in use with 1" with scenarios {
  with_press(:cold, () => {
    for options in [
      "--listen 127.0.0.1:8091 --speed 0",
      "--listen 127.0.0.1:8091 --speed 1001",
      "",
    ] {
      expect scenarios.run_command(options).exit_code == 2
    }

    expect scenarios.run_command("--listen 127.0.0.1:8090").exit_code == 1
    expect send("ann", "heat on") == "ok\n"
  })
}

test "the press explains its commands and its defects" with scenarios {
  with_press(:cold, () => {
    help = send("ann", "help")
    expect help.contains("command heat on|off ")
    expect help.contains("command study NAME FROM TO STEP [settle=N] [shots=N] ")
    expect help.contains("command purge [1..20] ")
    expect help.contains(" explain each defect, its cures and the risk\n")
    expect send("ann", "defects").contains("defect flash     raise=clamp_force risk=burn ")
  })
}

test "an unknown command closes only a connection that opens with it" with scenarios {
  with_press(:cold, () => {
    before = send("ann", "settings")
    expect write_bytes("mailer", "EHLO there\nset hold_time=9\n", 1s).is_closed()
    expect send("ann", "setings").starts_with("error unknown_command:")
    expect send("ann", "\r\nsettings\r") == before
    expect write_bytes("ann", "quit\n", 1s).is_closed()
  })
}

test "a line that is too long is refused" with scenarios {
  with_press(:cold, () => {
    expect send("ann", "set hold_time=3".pad_end(1024)) == "ok effective=now\n"
    expect send("ann", "set hold_time=3".pad_end(1025)).starts_with("error too_long:")
  })
}

test "a client that stalls partway through a line is dropped after a minute" with scenarios {
  with_press(:cold, () => {
    _ = send("ann", "")  // This takes the greeting.
    early = write_bytes("ann", "stat", 59s)
    expect early.bytes().is_empty() and not early.is_closed()
    late = write_bytes("ann", "", 2s)
    expect late.bytes().is_empty() and late.is_closed()
  })
}

test "a shutdown doesn't wait for an idle client, or for a run" with scenarios {
  with_press(:cold, () => {
    _ = send("bob", "heat on\nrun 5\nwait")
    _ = send("ann", "settings")
    since = checkpoint()
    send_sigterm()
    expect since.exit_codes() == [0]
    expect checkpoint().at - since.at < 1000
  })
}

// --- Settings ---

test "technicians share one press" with scenarios {
  with_press(:cold, () => {
    expect send("ann", "set hold_time=3.5 hold_pressure=450") == "ok effective=now\n"
    listed = send("bob", "settings")
    expect listed.contains("setting hold_time=3.5 unit=s range=0..10\n")
    expect listed.contains("setting hold_pressure=450 unit=bar range=0..1000\n")
  })
}

test "a change during a cycle is shown as pending until that cycle ends" with scenarios {
  with_press(:soaked, () => {
    _ = send("ann", "run 1")
    expect send("bob", "set cool_time=8") == "ok effective=next_cycle\n"
    expect send("bob", "settings").contains("cool_time=5 unit=s range=0..60 next=8\n")

    shots = send_and_wait("ann", "run 1")
    expect shots.contains("shot 1 cycle=13.7 ") and shots.contains("shot 2 cycle=16.2 ")
    expect send("bob", "settings").contains("cool_time=8 unit=s range=0..60\n")
  })
}

test "a set with one bad value changes nothing" with scenarios {
  with_press(:cold, () => {
    before = send("ann", "settings")
    expect send("ann", "set hold_time=3 cool_time=61")
      == "error bad_value: cool_time takes 0..60 s, in steps of 0.1\n"
    expect send("ann", "settings") == before
  })
}

// Each way for one word to spoil a `set`.
table Slip     | word: Str          | code: Str {
  too_high     | "cool_time=60.1"   | "bad_value"
  too_low      | "front_temp=179.9" | "bad_value"
  too_fine     | "hold_time=2.55"   | "bad_value"
  not_a_number | "transfer=soon"    | "bad_value"
  no_value     | "transfer="        | "bad_value"
  no_sign      | "transfer"         | "usage"
  no_such_name | "color=3"          | "unknown_setting"
}

test "no refused set changes anything, on an idle press or in a cycle" with scenarios {
  with_press(:soaked, () => {
    is_in_cycle = each(false, true)
    if is_in_cycle {
      _ = send("ann", "set cool_time=60 screw_speed=30\nrun")  // This cycle outlasts the test.
      expect send("ann", "set cool_time=8") == "ok effective=next_cycle\n"
    }

    before = send("bob", "settings")
    for slip in Slip.all {
      for at in 0..=2 {
        var words: List<Text> = ["hold_time=3", "rear_temp=290"]
        words.insert(at, slip.word)
        expect send("ann", "set {words.join(" ")}").starts_with("error {slip.code}:")
        expect send("bob", "settings") == before
      }
    }

    expect send("cy", "set rear_temp=290".pad_end(1025)).starts_with("error too_long:")
    _ = write_bytes("di", "set rear_temp=290 hold_pressure=45", 100ms)  // It never ends its line.
    close("di")
    expect send("bob", "settings") == before
    expect send("bob", "status").contains(" soak_left=0.0\n")
    expect send("bob", "status").contains("phase=idle") != is_in_cycle
  })
}

data Attempt { dials: Dials, slip: Slip?, slip_at: u8 }
type Attempts = List<Attempt> where it.size <= 6

test "the settings are those of the sets that were accepted" (attempts: Attempts) with scenarios {
  with_press(:cold, () => {
    var model = Map.of(Setting.all, setting => (setting, setting.standard))
    for attempt in attempts {
      asked = attempt.dials.changes().first_items(40)  // More wouldn't fit on a line.
      var words = asked.map(change => "{change.setting.name}={change.value}")
      if attempt.slip is some(slip) {
        words.insert(Int(attempt.slip_at) % (words.size + 1), slip.word)
      }

      is_valid = attempt.slip is none and not asked.is_empty()
      expect send("ann", "set {words.join(" ")}")
        .starts_with(if is_valid { "ok " } else { "error " })
      if is_valid {
        for change in asked { model[change.setting] = change.value }
      }

      listed = send("bob", "settings")
      for setting, value in model {
        expect listed.contains("setting {setting.name}={value.text().without_trailing_zeros()} ")
      }
    }
  })
}

// --- Heating, runs and shots ---

test "the barrel heats and soaks as time passes" with scenarios {
  with_press(:cold, () => {
    expect send("ann", "status")
      .contains("heat=off rear=20.0 middle=20.0 front=20.0 soak_left=300.0")
    expect send("ann", "heat on") == "ok\n"
    wait(70s)  // That's 700 s on the press, and heating and soaking take about 650.
    expect send("ann", "status")
      .contains("heat=on rear=210.0 middle=225.0 front=235.0 soak_left=0.0")
  })
}

test "a run is refused while cold, waits for the soak, and then reports each shot" with scenarios {
  with_press(:cold, () => {
    expect send("ann", "run 2").starts_with("error heaters_off:")
    expect send("ann", "heat on\nrun 2") == "ok\nok phase=soaking shots=0 queued=2\n"
    expect send("ann", "heat off").starts_with("error running:")
    expect send("ann", "status").contains("screw revolutions=0.0 ")
    expect send_and_wait("ann", "set clamp_force=1200") == """
      ok effective=now
      shot 1 cycle=13.7 cushion=10.04 valve=sound cups=good,flash,good,good,good,good
      shot 2 cycle=13.2 cushion=10.01 valve=sound cups=good,flash,good,good,good,good
      ok phase=idle shots=2 queued=0

      """

    counts = send("ann", "counts")
    expect counts.contains("cavity 2 good=0 short=0 flash=2 crack=0 ")
    expect counts.contains("total shots=2 good=10 short=0 flash=2 crack=0 ")
  })
}

test "`wait` on an idle press ends at once, and orders add up until a stop" with scenarios {
  with_press(:cold, () => {
    expect send("ann", "wait") == "ok phase=idle shots=0 queued=0\n"
    _ = send("ann", "heat on\nrun 1000000")
    expect send("ann", "run 1000000") == "ok phase=soaking shots=0 queued=2000000\n"
    expect send("ann", "stop") == "ok phase=idle shots=0 queued=0\n"
    expect send("ann", "quit") == "ok bye\n"
  })
}

test "one technician's stop ends another's wait" with scenarios {
  with_press(:cold, () => {
    _ = send("ann", "heat on\nrun 5\nwait")
    expect send("bob", "stop") == "ok phase=idle shots=0 queued=0\n"
    expect send("ann", "") == "ok phase=idle shots=0 queued=0\n"
  })
}

test "a shot has a verdict for every cup, and a pressure curve" with scenarios {
  with_press(:soaked, () => {
    _ = send_and_wait("ann", "set clamp_force=1200\nrun")
    cups = send("ann", "shot 1")
      .lines()
      .filter_map(line => line.strip_prefix("cup ")?.cut_text(" filled").0)
    expect cups.join(" ").replace("verdict=", "") == "1 good 2 flash 3 good 4 good 5 good 6 good"

    curve = send("ann", "curve")
    expect curve.contains("sample time=0.00 screw=70.00 nozzle=0 cavities=0,0,0,0,0,0\n")
    expect curve.count("sample ") == 67  // Filling and packing take just under 3.3 s.
    expect send("ann", "plot").contains("*****")
    expect send("ann", "history").lines().size == 2
  })
}

test "the first shot of the standard recipe has exact readings" with scenarios {
  with_press(:after_one_shot, () => {
    shown = send("ann", "shot")
    expect shown.contains(
      "\nreadings fill_time=0.80 peak_pressure=1045 melt_temp=228.7 weight=70.55\n"
    )
    expect shown.contains(
      "\ncup 5 verdict=good filled=100% weight=12.43 peak_pressure=343 eject_temp=47.9\n"
    )
  })
}

// --- Defects and their cures ---

// Settings on either side of an edge of a window, and the cups that the second gives.
const edges: List<(Text, Text, Text)> = [
  ("inject_pressure=1600", "inject_pressure=1650", "good,flash,good,good,good,good"),
  ("coolant_temp=11", "coolant_temp=10", "good,good,good,good,good,flow_mark"),
  ("cool_time=17", "cool_time=18", "good,crack,good,good,crack,good"),
  ("shot_size=88 transfer=35", "shot_size=90 transfer=37", "sink,sink,good,sink,good,sink"),
  ("back_pressure=120", "back_pressure=150", "good,flash,good,good,good,good"),
  ("screw_speed=60", "screw_speed=55", "good,good,good,good,good,flow_mark"),
  ("rear_temp=194", "rear_temp=192", six("unmelt")),
]

test "cups are good just inside a setting's window, and spoiled just outside it" with scenarios {
  (inside, outside, spoiled) = each(edges)
  (written, cups) = each((inside, six("good")), (outside, spoiled))
  with_press(:heating, written, () => { expect cups_of(shots_from("run 20")[19]) == cups })
}

test "README.md's technician spoils a cup, finds the cure and gets six good cups" with scenarios {
  with_press(:cold, () => {
    expect send_and_wait("ann", "set clamp_force=1200\nheat on\nrun 3") == """
      ok effective=now
      ok
      ok phase=soaking shots=0 queued=3
      shot 1 cycle=13.7 cushion=10.04 valve=sound cups=good,flash,good,good,good,good
      shot 2 cycle=13.2 cushion=10.01 valve=sound cups=good,flash,good,good,good,good
      shot 3 cycle=13.2 cushion=9.99 valve=sound cups=good,flash,good,good,good,good
      ok phase=idle shots=3 queued=0

      """

    expect send("ann", "defects").contains("\ndefect flash     raise=clamp_force risk=burn ")
    expect shots_from("set clamp_force=1500\nrun")
      == ["shot 4 cycle=13.2 cushion=9.98 valve=sound cups={six("good")}"]
  })
}

test "a technician who follows a cure gets good cups, and then its risk" with scenarios {
  with_press(:soaked, () => {
    (line, setting, faulty, spoiled, cured, overdone, risk) = each(
      ("streak lower=rear_temp", "rear_temp", 300, six("streak"), 210, 180, "unmelt"),
      ("short raise=inject_pressure", "inject_pressure", 200, six("short"), 1400, 2000, "flash"),
      ("crack lower=cool_time", "cool_time", 60, six("crack"), 5, 0, "warp"),
      (
        "burn lower=clamp_force",
        "clamp_force",
        2500,
        "good,good,good,burn,good,good",
        1500,
        500,
        "flash",
      ),
    )

    expect cups_after_set("{setting}={faulty}") == spoiled
    expect send("ann", "defects").contains("\ncure {line} risk={risk}\n")
    expect cups_after_set("{setting}={cured}") == six("good")
    expect cups_after_set("{setting}={overdone}") == six(risk)
  })
}

test "the list of cures is the same on a cold press and in the middle of a run" with scenarios {
  with_press(:cold, () => {
    listed = send("ann", "defects")
    expect listed.lines().count(line => line.starts_with("defect ")) == 9
    expect listed.ends_with("\nok\n")

    _ = send("ann", "heat on\nset hold_pressure=700\nrun 100")
    soak()
    wait(15s)  // about ten cycles
    status = send("ann", "status")
    expect not status.contains("phase=idle") and not status.contains("shots=0 ")
    expect send("ann", "defects") == listed
  })
}

test "low back pressure marks a cup after a purge, and `defects` has the cure" with scenarios {
  with_press(:soaked, "back_pressure=20", () => {
    expect shot_after("purge")
      == "shot 1 cycle=13.1 cushion=10.05 valve=sound cups=good,good,good,good,good,flow_mark"
    expect send("ann", "defects").contains("""
      cure flow_mark raise=screw_speed risk=unmelt
      cure flow_mark raise=back_pressure risk=flash
      cure flow_mark raise=inject_pressure risk=flash
      """)
  })
}

test "more back pressure cures a flow mark after a purge, and too much flashes" with scenarios {
  with_press(:soaked, "back_pressure=20", () => {
    expect cups_of(shot_after("purge\nset back_pressure=80")) == six("good")
    expect cups_after_set("back_pressure=250") == six("flash")
  })
}

test "a purge uncovers a warp from too much front heat, and `defects` has the cure" with scenarios {
  with_press(:soaked, "front_temp=300", () => {
    // These are sent together, since even a short pause would let the mold cool.
    lines = "run 50\nwait\npurge\nrun\nwait\n"
    _ = write_bytes_until("ann", lines, 5m, so_far => so_far.bytes().contains("idle shots=51 "))
    expect send("ann", "shot 50").count(" verdict=streak ") == 6
    expect send("ann", "shot 51").contains("\ncup 3 verdict=warp ")
    expect send("ann", "defects").contains("\ncure warp lower=front_temp risk=flow_mark\n")
  })
}

// --- The valve ---

test "a leak creeps in on the standard recipe" with scenarios {
  with_press(:after_one_shot, () => {
    shots = shots_from("valve damage\nrun 5")
    expect shots[0].starts_with("shot 2 ") and shots[0].contains(" valve=sound ")
    expect shots[4].starts_with("shot 6 ") and shots[4].contains(" valve=leaking ")
  })
}

test "the press reports a leaking valve until it's replaced" with scenarios {
  with_press(:soaked, () => {
    expect send("instructor", "valve damage") == "ok\n"
    expect send("ann", "status").contains("valve=sound")
    shots = send_and_wait("ann", "run 6")
    expect ["sound", "suspect", "leaking"].all(diagnosis => shots.count("valve={diagnosis} ") == 2)
    expect send("ann", "status").contains("valve=leaking")
    expect send("ann", "valve replace") == "ok\n"
    expect send("ann", "status").contains("valve=sound")
  })
}

test "damaging a damaged valve doesn't start its wear again" with scenarios {
  with_press(:heating, () => {
    _ = send_and_wait("ann", "valve damage\nrun 3")
    _ = send_and_wait("ann", "valve damage\nrun 2")
    diagnoses =
      send("ann", "history").words().filter_map(word => word.strip_prefix("valve=")).join(" ")
    expect diagnoses == "sound sound suspect suspect leaking"
  })
}

test "a purge doesn't clear the valve's alarm" with scenarios {
  with_press(:after_one_shot, () => {
    _ = send_and_wait("ann", "valve damage\nrun 20")
    expect send("ann", "status").contains(" valve=leaking\n")
    expect send("ann", "purge 20") == "ok charges=20\n"
    status = send("ann", "status")
    expect status.contains(" valve=leaking\n") and status.contains(" shots=21 ")
  })
}

// With this transfer position, the runniest melt only just fills the mold.
const lean_fill = "{runniest} inject_pressure=2000 transfer=19.2"

const in_a_hot_mold = "shot_size=55 transfer=4.4 coolant_temp=80 cool_time=0"

test "a lean fill's leak is reported by the 30th shot, even with a purge before each"
    with scenarios {
  (others, purge) = each(("", "purge 20"), ("", "purge"), (in_a_hot_mold, "purge 20"))
  with_press(:soaked, "{lean_fill} {others}", () => {
    expect send("instructor", "valve damage") == "ok\n"
    for _ in 1..30 { _ = shot_after(purge) }
    last = shot_after(purge)
    expect last.starts_with("shot 30 ") and last.contains(" valve=leaking ")
  })
}

test "a lean fill after each purge has no short cup, and a sound valve isn't blamed"
    with scenarios {
  with_press(:soaked, "{lean_fill} {each("", in_a_hot_mold)}", () => {
    for _ in 0..30 {
      line = shot_after("purge 20")
      expect line.contains(" valve=sound ") and not line.contains("short")
    }
  })
}

// --- Studies ---

// Returns the reply to `study`, without the counts that are 0.
fn read_study() -> Text {
  var shown = send("ann", "study")
  for verdict in ["good"] + Defect.all.map(defect => defect.name) {
    shown = shown.replace(" {verdict}=0 ", " ")
  }

  shown
}

// Runs a study that has this many cycles to its end, and reads it.
fn finish_study(arguments: Str, cycles: Int) -> Text {
  expect send("ann", "study {arguments}").ends_with(" queued={cycles}\n")
  expect shots_from("").size == cycles
  read_study()
}

test "a study that is refused changes nothing" with scenarios {
  with_press(:heating, () => {
    before = send("ann", "settings")
    expect send("ann", "study colour 1 2 1").starts_with("error unknown_setting:")
    expect send("ann", "study cool_time 0 61 5").starts_with("error bad_value:")
    for rest in ["0 10 0", "5 5 1", "0 25 1", "0 10 5 shots=0"] {
      expect send("ann", "study cool_time {rest}").starts_with("error usage:")
    }

    _ = send("ann", "run")
    expect send("ann", "study cool_time 0 10 5").starts_with("error running:")
    expect send("ann", "stop\nheat off") == "ok phase=idle shots=0 queued=0\nok\n"
    expect send("ann", "study cool_time 0 10 5").starts_with("error heaters_off:")
    expect send("ann", "settings") == before
    expect send("ann", "status").starts_with("press phase=idle shots=0 queued=0 ")
    expect send("ann", "study").starts_with("error no_study:")
  })
}

test "a study holds the settings against every connection until it's stopped" with scenarios {
  with_press(:heating, () => {
    before = send("bob", "settings")
    expect send("ann", "study front_temp 190 290 25") == "ok phase=soaking shots=0 queued=75\n"
    during = before.replace("front_temp=235", "front_temp=190")
    expect send("bob", "settings") == during

    for connection in ["ann", "bob"] {
      expect send(connection, "set cool_time=4").starts_with("error studying:")
      expect send(connection, "run").starts_with("error studying:")
      expect send(connection, "study cool_time 4 6 1").starts_with("error running:")
    }

    expect send("bob", "settings") == during
    expect send("bob", "stop") == "ok phase=idle shots=0 queued=0\n"
    expect send("bob", "settings") == before
    expect send("bob", "study") == "study setting=front_temp state=stopped\nwindow none\nok\n"
  })
}

test "a study goes on after its technician has left, and its shots are ordinary" with scenarios {
  with_press(:heating, () => {
    _ = send("ann", "study hold_pressure 300 500 100 settle=1 shots=1")
    close("ann")
    shots = send_and_wait("bob", "")
    expect shot_lines(shots).size == 6
    expect shots == send("bob", "history").replace("ok\n", "ok phase=idle shots=6 queued=0\n")
    expect send("bob", "counts").contains("total shots=6 good=36 ")
  })
}

test "a study scores every value, even by shots that the history has dropped" with scenarios {
  with_press(:heating, () => {
    expect finish_study("hold_pressure 100 700 100", cycles: 105) == """
      study setting=hold_pressure state=done
      step value=100 shots=5 short=5 sink=25 good_per_hour=0 valve=sound
      step value=200 shots=5 sink=30 good_per_hour=0 valve=sound
      step value=300 shots=5 good=30 good_per_hour=1648 valve=sound
      step value=400 shots=5 good=30 good_per_hour=1636 valve=sound
      step value=500 shots=5 good=30 good_per_hour=1636 valve=sound
      step value=600 shots=5 good=10 flash=10 crack=10 good_per_hour=541 valve=sound
      step value=700 shots=5 flash=30 good_per_hour=0 valve=sound
      window low=300 high=500 below=sink above=flash
      ok

      """

    expect send("ann", "study").contains(
      "\nstep value=600 shots=5 good=10 short=0 flash=10 crack=10 burn=0 streak=0 unmelt=0 warp=0"
        + " sink=0 flow_mark=0 good_per_hour=541 valve=sound\n"
    )
    expect send("ann", "counts").contains("total shots=105 ")
    expect send("ann", "shot 105").contains(" hold_pressure=700 ")
    expect send("ann", "settings").contains(" hold_pressure=400 ")
  })
}

test "a study that goes down lists its steps in the order in which they ran" with scenarios {
  with_press(:heating, () => {
    expect finish_study("cool_time 20 0 5", cycles: 75) == """
      study setting=cool_time state=done
      step value=20 shots=5 good=5 crack=25 good_per_hour=127 valve=sound
      step value=15 shots=5 good=30 good_per_hour=931 valve=sound
      step value=10 shots=5 good=30 good_per_hour=1186 valve=sound
      step value=5 shots=5 good=30 good_per_hour=1636 valve=sound
      step value=0 shots=5 warp=30 good_per_hour=0 valve=sound
      window low=5 high=15 below=warp above=crack
      ok

      """
  })
}

test "a study runs on the technician's other settings, and leaves them" with scenarios {
  with_press(:heating, () => {
    _ = send("ann", "set clamp_force=1000")
    steps = finish_study("hold_pressure 300 500 100", cycles: 45).lines().map(line => "{line}")
    expect steps[1].starts_with("step value=300 shots=5 good=25 flash=5 good_per_hour=")
    expect steps[2].starts_with("step value=400 shots=5 good=20 flash=10 good_per_hour=")
    expect steps[3].starts_with("step value=500 shots=5 flash=30 good_per_hour=")
    expect steps[4] == "window none"

    listed = send("ann", "settings")
    expect listed.contains(" clamp_force=1000 ") and listed.contains(" hold_pressure=400 ")
  })
}

test "each step has the valve's diagnosis at its latest shot" with scenarios {
  with_press(:heating, () => {
    _ = send("ann", "valve damage")
    shown = finish_study("clamp_force 1500 1600 100 settle=0 shots=3", cycles: 6)
    steps = shown.lines().filter(line => line.starts_with("step "))
    expect steps.size == 2 and steps.all(step => step.contains(" shots=3 good=18 good_per_hour="))
    expect steps[0].ends_with(" valve=suspect") and steps[1].ends_with(" valve=leaking")
  })
}

test "the latest study is shown until another is accepted" with scenarios {
  with_press(:heating, () => {
    shown = finish_study("hold_time 2.5 3 0.5 settle=0 shots=1", cycles: 2)
    expect shown.contains("\nstep value=2.5 ") and shown.contains("\nstep value=3 ")
    _ = send_and_wait("ann", "set hold_time=0\nrun 2")
    _ = send("ann", "stop\nvalve replace\nheat off\nstudy cool_time 4 6 1\nstudy cool_time 4 4 1")
    expect read_study() == shown

    _ = send("ann", "heat on\nstudy cool_time 4 6 1")
    expect read_study() == "study setting=cool_time state=running\nwindow none\nok\n"
  })
}

test "without settling shots, a mold that has yet to warm gives too wide a window" with scenarios {
  with_press(:heating, () => {
    expect finish_study("coolant_temp 35 60 15 shots=1 settle=0", cycles: 2)
      .ends_with("\nwindow low=35 high=50 below=untried above=untried\nok\n")
  })
}

test "settling shots let the mold warm before a value is scored" with scenarios {
  with_press(:heating, () => {
    shown = finish_study("coolant_temp 35 60 15", cycles: 30)
    expect shown.contains("\nstep value=50 shots=5 good=5 warp=25 good_per_hour=")
    expect shown.ends_with("\nwindow low=35 high=35 below=untried above=warp\nok\n")
  })
}

test "a study soaks before each new heat, which costs nothing from its rate" with scenarios {
  with_press(:heating, () => {
    _ = send("ann", "study front_temp 190 290 25")
    var soaks = List<Int>()
    while not read_study().contains("state=done") {
      status = send("bob", "status")
      for made in 0..75 {
        if status.contains("phase=soaking shots={made} ") { soaks.push_unique(made) }
      }

      expect not send("bob", "settings").contains("next=")
      wait(10s)
    }

    expect soaks == [0, 15, 30, 45, 60]
    shown = read_study()
    expect shown.contains("\nstep value=240 shots=5 good=30 good_per_hour=1636 ")
    expect shown.contains("\nstep value=265 shots=5 good=30 good_per_hour=1636 ")
    expect shown.ends_with("\nwindow low=240 high=265 below=flow_mark above=streak\nok\n")
  })
}

// --- Purges ---

test "a purge is no shot, and leaves the next cycle a whole charge to make" with scenarios {
  with_press(:after_one_shot, () => {
    before = send("ann", "counts\nhistory\nsettings")
    expect send("ann", "purge 2") == "ok charges=2\n"
    status = send("ann", "status")
    expect status.contains(" shots=1 ") and status.contains(" revolutions=28.0 ")
    expect send("ann", "counts\nhistory\nsettings") == before

    shots = shots_from("run 2")
    expect shots.size == 2 and shots.all(line => line.ends_with(" valve=sound cups={six("good")}"))
    expect shots[0].starts_with("shot 2 cycle=13.7 ") and shots[1].starts_with("shot 3 cycle=13.2 ")
  })
}

test "a purge uses the settings in force" with scenarios {
  with_press(:after_one_shot, () => {
    _ = send("ann", "purge 2\nset shot_size=50")
    expect send("ann", "purge 3") == "ok charges=3\n"
    expect send("ann", "status").contains(" revolutions=49.0 ")
  })
}

test "a purge clears spoiled melt, if it has enough charges" with scenarios {
  with_press(:after_one_shot, () => {
    for heat in [300, 235] {
      expect cups_of(shots_from("set front_temp={heat}\nrun")[0]) == six("streak")
    }

    (line, charges, verdict, good, streaked) =
      each(("purge", 10, "good", 12, 12), ("purge 1", 1, "streak", 6, 18))

    expect send("ann", line) == "ok charges={charges}\n"
    expect cups_of(shots_from("run")[0]) == six(verdict)
    expect send("ann", "counts")
      .contains("total shots=4 good={good} short=0 flash=0 crack=0 burn=0 streak={streaked} ")
  })
}

test "once the barrel has soaked, a purge before each shot keeps streaks away" with scenarios {
  with_press(:after_one_shot, () => {
    _ = send("ann", "set front_temp=300")
    expect send("ann", "purge").starts_with("error not_soaked:")
    soak()
    for number in 2..=4 {
      line = shot_after("purge")
      expect line.starts_with("shot {number} ") and cups_of(line) == six("good")
    }
  })
}

test "a malformed purge doesn't turn the screw" with scenarios {
  with_press(:after_one_shot, () => {
    for rest in ["0", "21", "1.5", "all", "2 2"] {
      expect send("ann", "purge {rest}") == "error usage: purge [1..20]\n"
      expect send("ann", "status").contains(" revolutions=9.8 ")
    }
  })
}

test "a purge is refused until the barrel has soaked" with scenarios {
  with_press(:cold, () => {
    expect send("ann", "purge").starts_with("error heaters_off:")
    _ = send("ann", "heat on")
    expect send("ann", "purge").starts_with("error not_soaked:")
    _ = send("ann", "run")
    expect send("ann", "purge").starts_with("error running:")
    _ = send("ann", "stop")
    expect send("ann", "status").contains(" revolutions=0.0 ")

    soak()
    expect send("ann", "purge") == "ok charges=10\n"
    _ = send("ann", "set front_temp=200")
    expect send("ann", "purge").starts_with("error not_soaked:")
    expect send("ann", "status").contains(" revolutions=97.5 ")
  })
}

test "a purge is refused until a run has ended" with scenarios {
  with_press(:after_one_shot, () => {
    _ = send("ann", "run 1000")
    expect send("ann", "purge").starts_with("error running:")
    expect send("ann", "purge 0").starts_with("error usage:")
    _ = send_and_wait("ann", "stop")
    expect send("ann", "purge") == "ok charges=10\n"
  })
}

test "a purge is refused during a study, and leaves its scores afterward" with scenarios {
  with_press(:after_one_shot, () => {
    _ = send("ann", "study hold_pressure 300 500 100")
    expect send("ann", "purge").starts_with("error running:")
    _ = send_and_wait("ann", "")
    before = send("ann", "study")
    expect before.contains(" state=done\n")
    expect send("ann", "purge") == "ok charges=10\n"
    expect send("ann", "study") == before
  })
}

// --- Several technicians at once ---

test "technicians who act at once lose none of each other's changes or orders" with scenarios {
  with_press(:soaked, () => {
    wishes = ["hold_time=3", "cool_time=6", "transfer=18"]
    _ = race(wishes.map(wish => "set {wish}\nrun"))
    expect send_and_wait("ann", "").ends_with("ok phase=idle shots=3 queued=0\n")

    listed = send("ann", "settings")
    expect wishes.all(wish => listed.contains("setting {wish} "))
  })
}

test "when a run races with switching the heaters off, exactly one is refused" with scenarios {
  with_press(:heating, () => {
    replies = race(["run", "heat off"])
    expect replies.count(answer => answer.starts_with("ok")) == 1
    expect replies.count(answer => answer.starts_with("error")) == 1

    status = send("ann", "status")
    expect status.contains("heat=on") == status.contains("queued=1")
  })
}

test "when a study races with a run or another study, exactly one is refused" with scenarios {
  with_press(:heating, () => {
    replies = race(["study cool_time 4 6 1", each("run", "study hold_time 2 3 1")])
    accepted = replies.filter_map(answer => answer.strip_prefix("ok ")?.trim())
    expect accepted.size == 1 and replies.count(answer => answer.starts_with("error")) == 1
    expect send("ann", "status").starts_with("press {accepted[0]} ")
  })
}

test "a purge that races with a run is done whole before it, or refused" with scenarios {
  with_press(:soaked, () => {
    _ = send("ann", "set cool_time=60")  // The cycle outlasts the race.
    replies = race(["purge 2", "run"])
    has_purged = replies[0] == "ok charges=2\n"
    expect has_purged or replies[0].starts_with("error running:")
    expect shots_from("").size == 1
    expect send("ann", "status").contains(" revolutions={if has_purged { 29.3 } else { 9.8 }} ")
  })
}
