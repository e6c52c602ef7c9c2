import ./helpers { Dials, Purging, changes, run_out, run_with_purges, runniest, soaked_press }
import ./press { Order, Press }
import ./recipe { Value }

fn diagnosis_after(shortfalls: [F64]) -> Diagnosis {
  var monitor = Monitor()
  for shortfall in shortfalls { monitor.observe(shortfall) }
  monitor.diagnosis()
}

expect diagnosis_after([]) == :sound
expect diagnosis_after([1.0, 1.0, 1.0]) == :sound
expect diagnosis_after([2.0, 2.0, 0.0, 2.0, 2.0]) == :suspect
expect diagnosis_after([1.1, 1.1, 1.1, 0.0]) == :leaking

// --- How a leak shows ---

test "a leak shrinks the cushion, and is recognized before it spoils a cup" {
  var press = soaked_press("")
  press.damage_valve()
  run_out(edit press, 50)  // The valve is then worn out.

  reports = press.reports
  expect reports.map(report => report.shot.molding.cushion()).reversed().is_sorted()
  alarm = reports.find_where(report => report.diagnosis is :leaking) else panic("no alarm")
  expect reports[..alarm + 1].all(report => report.shot.cups.all(cup => cup.verdict is :good))
  expect reports[49].shot.molding.cushion() == 0.0
  expect reports[49].shot.cups.all(cup => cup.verdict is not :good)
}

test "a leak is recognized while the technician chases it with more melt" {
  var press = soaked_press("")
  press.damage_valve()
  for added in 0..6 {
    press.set(changes("shot_size={70 + added} transfer={17 + added}"))
    run_out(edit press, 1)
  }

  expect press.monitor.diagnosis() is :leaking
}

test "a shot that barely starts to fill the mold hides a leak, until one fills it" {
  var press = soaked_press("shot_size=50 transfer=45 hold_time=0")
  press.damage_valve()
  run_out(edit press, 60)
  expect press.reports.all(report => report.diagnosis is :sound)

  press.set(changes("shot_size=70 transfer=17 hold_time=2.5"))
  run_out(edit press, 3)
  expect press.reports[60..].map(report => report.diagnosis) == [:suspect, :suspect, :leaking]
}

// --- The alarm comes in time (rule 4 in NOTES.md) ---
//
// The rule allows 30 shots, on settings that fill the mold: those that give no short cup with a
// sound valve. The first three tests take the settings as they come, and so also try many that
// don't fill it. The last two cut the fill back until it only just does, which is the worst case.

// Damages the valve, and returns the diagnosis after this many more shots.
fn diagnosis_after_damage(take press: Press, shots: Order, purging: Purging? = none) -> Diagnosis {
  press.damage_valve()
  run_with_purges(edit press, shots, purging)
  press.monitor.diagnosis()
}

test "the alarm takes at most 15 shots with any one setting at either end of its range" {
  setting = each(recipe.Setting.all)
  press = soaked_press("{setting.name}={each(setting.low, setting.high)}")
  expect diagnosis_after_damage(press, 15) is :leaking
}

test "the alarm is in time on any settings whose first shot fills even one cup" (dials: Dials) {
  var press = soaked_press("")
  press.set(dials.changes())
  run_out(edit press, 1)
  if press.reports[0].shot.cups.all(cup => cup.verdict == :reject(:short)) { return }

  expect diagnosis_after_damage(press, 30) is :leaking
}

test "the alarm is in time with full heat and no holding, at the ends of speed and pressure" {
  hot = "rear_temp=300 middle_temp=300 front_temp=300 coolant_temp=80"
  fill = "inject_speed={each(20, 200)} inject_pressure={each(200, 2000)}"
  expect diagnosis_after_damage(soaked_press("{hot} {fill} hold_time=0"), 30) is :leaking
}

// Whether the next 30 shots, with this transfer position and a sound valve, have no short cup.
fn fills_the_mold(press: Press, transfer: Value, purging: Purging?) -> Bool {
  var sound = copy press
  sound.set(changes("transfer={transfer}"))
  run_with_purges(edit sound, 30, purging)
  cups = sound.reports.last_items(30).flat_map(report => report.shot.cups.map(cup => cup.verdict))
  not cups.has(:reject(:short))
}

// Cuts the fill back until the mold only just fills, which gives a leak the least time to show, and
// then damages the valve. Returns none if no transfer position fills the mold.
fn diagnosis_on_leanest_fill(take press: Press, purging: Purging?) -> Diagnosis? {
  transfers = List.filled_by(recipe.Setting.transfer.high.units + 1, tenths => Value.units(tenths))
  filling = transfers.partition_point(transfer => fills_the_mold(press, transfer, purging))
  if filling == 0 { return none }

  press.set(changes("transfer={transfers[filling - 1]}"))

  // The first of the 30 may have been in the mold already.
  diagnosis_after_damage(press, 29, purging)
}

const runniest_in_a_hot_mold = "{runniest} coolant_temp=80"

test "the alarm is in time on the leanest fill of the runniest melt" {
  others = "shot_size={each(55, 70)} inject_pressure={each(800, 2000)} cool_time={each(0, 4)}"
  var press = soaked_press("{runniest_in_a_hot_mold} {others}")
  if each(false, true) { run_out(edit press, 100) }  // The mold is then at its hottest.
  purging: Purging? = each(none, Purging { charges: 20, interval: 1 })
  expect diagnosis_on_leanest_fill(press, purging) == :leaking
}

test "the alarm is in time on the leanest fill of any settings, however I purge" (
  dials: Dials,
  is_runny: Bool,
  purging: Purging?,
) {
  var press = soaked_press(if is_runny { runniest_in_a_hot_mold } else { "" })
  press.set(dials.changes())
  if diagnosis_on_leanest_fill(press, purging) is some(diagnosis) { expect diagnosis is :leaking }
}

// --- A sound valve is never blamed (rule 4) ---

test "a cushion that the technician shrinks isn't blamed on the valve" {
  var press = soaked_press("")
  for turn in 0..12 {
    press.set(changes("shot_size={70 - turn} hold_pressure={400 + 50 * turn}"))
    run_out(edit press, 1)
  }

  expect press.reports[11].shot.molding.cushion() == 0.0
  expect press.reports.all(report => report.diagnosis is :sound)
}

test "a screw that touches bottom and is pushed back isn't blamed on the valve" {
  var press = soaked_press(
    each(
      "shot_size=62 transfer=0 hold_pressure=1000 front_temp=280",
      "shot_size=61 transfer=0 hold_pressure=800 front_temp=300",
    )
  )
  run_out(edit press, 5)
  expect press.reports.all(report => report.diagnosis is :sound)
}

test "no settings make a sound valve suspect" (adjustments: [Dials; 3], purging: Purging?) {
  var press = soaked_press("")
  for dials in adjustments {
    press.set(dials.changes())
    run_with_purges(edit press, 1, purging)
    expect press.monitor.diagnosis() is :sound
  }
}

test "a new valve, fitted while the press is idle, clears the alarm and restores the cups" {
  var press = soaked_press("")
  press.damage_valve()
  run_out(edit press, 30)
  press.run(1)
  expect press.replace_valve() fails :running

  press.stop()
  press.replace_valve()
  run_out(edit press, 10)
  expect press.monitor.diagnosis() is :sound
  expect press.reports[39].shot.cups.all(cup => cup.verdict is :good)
}
