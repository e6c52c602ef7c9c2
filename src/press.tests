import ./helpers { Dials, changes, plan_of, recipe_with, run_out, soak, soaked_press }
import ./inspection { Defect, Verdict }
import ./mold { Cavity }

fn Press.pass(edit self, time: Duration) {
  for _ in 0..time / tick { @advance() }
}

fn Press.advance_to(edit self, phase: Phase) {
  while @phase() != phase { @advance() }
}

test "a cycle charges, fills, packs, cools and ejects" {
  var press = soaked_press(""), phases = List<Phase>()
  press.run(1)
  for _ in 0..200 {
    phases.push(press.phase())
    press.advance()
  }

  phases.dedup()
  expect phases == [:starting, :charging, :filling, :packing, :cooling, :ejecting, :idle]
  expect press.reports.map(report => report.cycle_time) == [13.7s]
}

test "changes in any phase leave that shot alone, and all reach the next" {
  var press = soaked_press(""), untouched = soaked_press("")
  run_out(edit untouched, 1)

  press.run(1)
  press.advance_to(each(:charging, :filling, :packing, :cooling, :ejecting))
  press.set(changes("shot_size=80 coolant_temp=60 front_temp=240"))
  press.set(changes("transfer=27 cool_time=20"))
  run_out(edit press, 1)

  expect press.reports[0] == untouched.reports[0]
  wanted = changes("shot_size=80 coolant_temp=60 front_temp=240 transfer=27 cool_time=20")
  expect press.reports[1].shot.recipe == Recipe.standard().changed(wanted)
}

test "from cold, the screw stays still until the barrel has soaked" {
  var press = Press()
  expect press.run(1) fails :heaters_off
  press.switch_heaters(true)
  press.run(1)
  press.pass(645s)  // The rear zone takes 348 s to come within ten degrees, and then soaks for 300.
  expect press.barrel.celsius(:rear) == 210.0
  expect press.phase() is :soaking and press.screw.revolutions == 0.0

  press.pass(20s)
  expect press.tally.shots == 1
}

test "a large change of heat pauses a run until the barrel has soaked again" {
  var press = soaked_press("")
  press.run(2)
  press.advance_to(:filling)
  press.set(changes("front_temp={each(200, 270)}"))
  revolutions = press.screw.revolutions
  press.pass(5m)
  expect press.tally.shots == 1 and press.screw.revolutions == revolutions

  press.pass(5m)
  expect press.tally.shots == 2
}

test "a stop lets the cycle end, and the heaters stay on until it has" {
  var press = soaked_press("")
  press.run(5)
  press.advance_to(each(:charging, :cooling))
  press.stop()
  expect press.switch_heaters(false) fails :running
  press.pass(1m)
  expect press.tally.shots == 1
  press.switch_heaters(false)
}

test "heat builds up from shot to shot, until the worst cooled cavity warps" {
  var press = soaked_press("cool_time=3.8")
  run_out(edit press, 30)
  expect press.reports[0].shot.cups.all(cup => cup.verdict is :good)
  expect press.reports[29].shot.cups[2].verdict == :reject(:warp)

  press.pass(10m)
  run_out(edit press, 1)
  expect press.reports[30].shot.cups.all(cup => cup.verdict is :good)
}

test "at the standard heat, melt on an idle press spoils between 8 and 12 hours" {
  (idle, first) = each((8h, Verdict.good), (12h, Verdict.reject(:streak)))
  var press = Press()
  press.switch_heaters(true)
  press.pass(idle)
  run_out(edit press, 3)
  for at, verdict in [first, :good, :good] {
    expect press.reports[at].shot.cups.all(cup => cup.verdict == verdict)
  }
}

test "the standard settings make only good cups, and the latest hundred reports are kept" {
  var press = soaked_press("")
  run_out(edit press, 103)
  expect Cavity.all.all(cavity => press.tally.counts(cavity).good == 103)
  expect press.reports.map(report => report.number) == List.filled_by(100, at => at + 4)
}

type Action = set(Dials) | heat(Bool) | run | stop | purge(Charges) | pass(ticks: u8)

test "whatever technicians do, the counts match the cups that came out" (actions: List<Action>) {
  var press = soaked_press("")
  for action in actions.first_items(shots_kept / 2) {
    match action {
      :set(dials) => press.set(dials.changes())
      :heat(is_on) => press.switch_heaters(is_on) catch :running {}
      :run => press.run(2) catch :heaters_off {}
      :stop => press.stop()
      :purge(charges) => press.purge(charges) catch :running | :heaters_off | :not_soaked {}
      :pass(ticks) => press.pass(tick * Int(ticks))
    }
  }

  press.advance_to(:idle)
  expect press.reports.size == press.cycles_started
  for cavity in Cavity.all {
    verdicts = press.reports.map(report => report.shot.cups[Int(cavity)].verdict)
    counts = press.tally.counts(cavity)
    expect counts.good == verdicts.count(verdict => verdict is :good)
    for defect in Defect.all {
      expect counts.of(:reject(defect)) == verdicts.count(verdict => verdict == :reject(defect))
    }
  }
}

// Starts a study of two shots at each of 200, 230 and 260 °C, which soaks before each value.
fn studying_press() -> Press {
  var press = soaked_press("hold_time=3")
  press.start_study(plan_of("front_temp=200 front_temp=260", 30, settle: 1, shots: 1))
  press
}

fn Press.advance_to_shot(edit self, number: Int) {
  while @tally.shots < number { @advance() }
}

test "a study makes each value's shots in turn, and then the setting is back" {
  var press = studying_press()
  expect press.recipe == recipe_with("hold_time=3 front_temp=200") and press.queued == 6

  press.advance_to_shot(2)
  expect press.recipe == recipe_with("hold_time=3 front_temp=230") and press.phase() is :soaking

  press.advance_to(:idle)
  expect press.reports.map(report => report.shot.recipe)
    == [200, 200, 230, 230, 260, 260].map(heat => recipe_with("hold_time=3 front_temp={heat}"))
  expect press.study?.state == :done and press.recipe == recipe_with("hold_time=3")
}

test "a stop ends a study with the cycle under way, and it's done only if that was its last" {
  var press = studying_press()
  number = each(1..=6)
  press.advance_to_shot(number - 1)
  press.advance_to(each(:charging, :ejecting))
  press.stop()
  expect press.is_studying() and press.recipe != recipe_with("hold_time=3")
  expect press.run(1) fails :studying

  press.advance_to(:idle)
  expect press.tally.shots == number and press.recipe == recipe_with("hold_time=3")
  expect press.study?.state == if number == 6 { :done } else { :stopped }
}

test "a stop between cycles ends a study at once, and leaves a finished one done" {
  var press = studying_press()
  made = each(0..=6)
  press.advance_to_shot(made)
  press.stop()
  expect press.phase() is :idle and press.recipe == recipe_with("hold_time=3")
  expect press.study?.state == if made == 6 { :done } else { :stopped }
}

test "a stopped study doesn't spoil the soak for a value that it will never run" {
  var press = soaked_press("")
  press.start_study(plan_of("front_temp=235 front_temp=285", 50, settle: 0, shots: 1))
  press.advance_to(:filling)
  press.stop()
  press.advance_to(:idle)
  expect press.barrel.is_soaked()
}

test "nothing else may disturb a study, and the press is free again after it" {
  var press = studying_press()
  press.advance_to(each(:soaking, :starting, :cooling))
  before = press
  expect press.set(changes("cool_time=4")) fails :studying
  expect press.run(1) fails :studying
  expect press.start_study(plan_of("cool_time=4 cool_time=6", 1, 0, 1)) fails :running
  expect press.switch_heaters(false) fails :running
  expect press.replace_valve() fails :running
  expect press.purge(1) fails :running
  expect press == before

  press.advance_to(:idle)
  press.set(changes("cool_time=4"))
  run_out(edit press, 1)
  expect press.reports[6].shot.recipe == recipe_with("hold_time=3 cool_time=4")
}

test "a cycle that a stop lets finish is scored if it was due to be" {
  var press = studying_press()
  (number, scored) = each((1, [0, 0, 0]), (2, [1, 0, 0]), (3, [1, 0, 0]), (4, [1, 1, 0]))
  press.advance_to_shot(number - 1)
  press.advance_to(:filling)
  press.stop()
  press.advance_to(:idle)
  expect press.study?.steps.map(step => step.tally.shots) == scored
}

// Checks that a purge turns the screw as a cycle's charge would, and leaves it empty.
fn expect_charge_like_a_cycle(press: Press) {
  var purged = copy press, cycled = copy press
  purged.purge(1)
  cycled.run(1)
  cycled.advance_to(:filling)
  expect purged.screw.revolutions == cycled.screw.revolutions
  expect purged.screw.position == 0.0
}

test "a purge tops up the screw as a cycle does" (last: Dials, next: Dials) {
  var press = soaked_press("")
  press.set(last.changes())
  run_out(edit press, 1)
  press.set(next.changes())
  soak(edit press)
  expect_charge_like_a_cycle(press)
}

test "a purge tops up as a cycle does even when the cushion is more than a charge" {
  var press = soaked_press("shot_size=100 inject_pressure=200 hold_time=0")
  run_out(edit press, 1)
  press.set(changes("shot_size=50"))
  expect press.screw.position > 50.0
  expect_charge_like_a_cycle(press)
}

test "a purge is its charges one by one, and changes only the screw" (charges: Charges) {
  var press = studying_press()
  press.damage_valve()
  press.advance_to(:idle)
  soak(edit press)

  var at_once = copy press, one_by_one = copy press
  at_once.purge(charges)
  for _ in 0..charges { one_by_one.purge(1) }
  expect at_once == one_by_one and at_once.screw != press.screw
  expect at_once == Press { ..press, screw: at_once.screw }
}

test "a purge flushes out as much spoiled melt as a cycle's charge does" {
  var press = soaked_press("screw_speed={each(30, 300)} shot_size={each(50, 100)} front_temp=300")
  press.set(changes("front_temp=235"))
  soak(edit press)

  var purged = copy press, cycled = copy press
  purged.purge(1)
  run_out(edit cycled, 1)
  expect purged.screw.melt.degraded < 0.85 * press.screw.melt.degraded

  // The cycle's melt spoils a trace more, in the time that its charge takes.
  expect 0.0 <= cycled.reports[0].shot.melt.degraded - purged.screw.melt.degraded < 0.001
}

test "a purge can't turn the screw until the barrel has soaked, from cold or for a new heat" {
  var press = Press()
  expect press.purge(1) fails :heaters_off
  press.switch_heaters(true)
  for heat in [235, 300, 235] {
    press.set(changes("front_temp={heat}"))
    revolutions = press.screw.revolutions
    while not press.barrel.is_soaked() {
      expect press.purge(1) fails :not_soaked
      press.advance()
    }

    expect press.screw.revolutions == revolutions
    press.purge(1)
    expect press.screw.revolutions == revolutions + 9.75  // a whole charge
  }

  press.switch_heaters(false)  // The barrel is still hot.
  expect press.purge(1) fails :heaters_off
}
