import ./helpers { Dials, changes, run_out, soaked_press }
import ./inspection { Defect }
import ./mold { Cavity }

fn Press.pass(edit self, time: Duration) {
  for _ in 0..time / tick { @advance() }
}

fn Press.advance_to(edit self, phase: Phase) {
  while @phase() != phase { @advance() }
}

test "a cycle charges, fills, packs, cools and ejects" {
  var press = soaked_press(""), phases = List<Phase>()
  press.run(1)
  for _ in 0..200 {
    phases.push(press.phase())
    press.advance()
  }

  phases.dedup()
  expect phases == [:starting, :charging, :filling, :packing, :cooling, :ejecting, :idle]
  expect press.reports.map(report => report.cycle_time) == [13.7s]
}

test "changes in any phase leave that shot alone, and all reach the next" {
  var press = soaked_press(""), untouched = soaked_press("")
  run_out(edit untouched, 1)

  press.run(1)
  press.advance_to(each(:charging, :filling, :packing, :cooling, :ejecting))
  press.set(changes("shot_size=80 coolant_temp=60 front_temp=240"))
  press.set(changes("transfer=27 cool_time=20"))
  run_out(edit press, 1)

  expect press.reports[0] == untouched.reports[0]
  wanted = changes("shot_size=80 coolant_temp=60 front_temp=240 transfer=27 cool_time=20")
  expect press.reports[1].shot.recipe == Recipe.standard().changed(wanted)
}

test "from cold, the screw stays still until the barrel has soaked" {
  var press = Press()
  expect press.run(1) fails :heaters_off
  press.switch_heaters(true)
  press.run(1)
  press.pass(645s)  // The rear zone takes 348 s to come within ten degrees, and then soaks for 300.
  expect press.barrel.celsius(:rear) == 210.0
  expect press.phase() is :soaking and press.screw.revolutions == 0.0

  press.pass(20s)
  expect press.tally.shots == 1
}

test "a large change of heat pauses a run until the barrel has soaked again" {
  var press = soaked_press("")
  press.run(2)
  press.advance_to(:filling)
  press.set(changes("front_temp={each(200, 270)}"))
  revolutions = press.screw.revolutions
  press.pass(5m)
  expect press.tally.shots == 1 and press.screw.revolutions == revolutions

  press.pass(5m)
  expect press.tally.shots == 2
}

test "a stop lets the cycle end, and the heaters stay on until it has" {
  var press = soaked_press("")
  press.run(5)
  press.advance_to(each(:charging, :cooling))
  press.stop()
  expect press.switch_heaters(false) fails :running
  press.pass(1m)
  expect press.tally.shots == 1
  press.switch_heaters(false)
}

test "heat builds up from shot to shot, until the worst cooled cavity warps" {
  var press = soaked_press("cool_time=3.8")
  run_out(edit press, 30)
  expect press.reports[0].shot.cups.all(cup => cup.verdict is :good)
  expect press.reports[29].shot.cups[2].verdict == :reject(:warp)

  press.pass(10m)
  run_out(edit press, 1)
  expect press.reports[30].shot.cups.all(cup => cup.verdict is :good)
}

test "the standard settings make only good cups, and the latest hundred reports are kept" {
  var press = soaked_press("")
  run_out(edit press, 103)
  expect Cavity.all.all(cavity => press.tally.counts(cavity).good == 103)
  expect press.reports.map(report => report.number) == List.filled_by(100, at => at + 4)
}

type Action = set(Dials) | heat(Bool) | run | stop | pass(ticks: u8)

test "whatever technicians do, the counts match the cups that came out" (actions: List<Action>) {
  var press = soaked_press("")
  for action in actions.first_items(shots_kept / 2) {
    match action {
      :set(dials) => press.set(dials.changes())
      :heat(is_on) => press.switch_heaters(is_on) catch :running {}
      :run => press.run(2) catch :heaters_off {}
      :stop => press.stop()
      :pass(ticks) => press.pass(tick * Int(ticks))
    }
  }

  press.advance_to(:idle)
  expect press.reports.size == press.cycles_started
  for cavity in Cavity.all {
    verdicts = press.reports.map(report => report.shot.cups[Int(cavity)].verdict)
    counts = press.tally.counts(cavity)
    expect counts.good == verdicts.count(verdict => verdict is :good)
    for defect in Defect.all {
      expect counts.of(:reject(defect)) == verdicts.count(verdict => verdict == :reject(defect))
    }
  }
}
