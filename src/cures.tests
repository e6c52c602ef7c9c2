import ./helpers {
  Percent, Purging, changes, part_way, recipe_with, run_out, run_with_purges, soaked_press,
}
import ./press { Press }
import ./recipe { Value }

// Makes `settle` shots and then `shots` more, and returns the main defects of the latter.
fn main_defects(
  edit press: Press,
  settle: Int,
  shots: Int,
  purging: Purging? = none,
) -> List<Defect> {
  run_with_purges(edit press, settle + shots, purging)
  press.reports.last_items(shots).flat_map(report => {
    report.shot.cups.filter_map(cup => if cup.verdict is :reject(main) { main } else { none })
  })
}

// The main defects that these settings give in a new press's 20th shot, when its heat has settled.
fn rejects(written: Str) -> List<Defect> {
  var press = soaked_press(written)
  main_defects(edit press, settle: 19, shots: 1)
}

fn all_cures(defect: Defect) -> List<Adjustment> {
  usual: List<Adjustment> = [usual_cure(defect)]
  usual + other_cures(defect)
}

fn moving(setting: Setting, from: Value, to: Value) -> Adjustment {
  Adjustment { direction: if from < to { :raise } else { :lower }, setting }
}

// The setting at the end of its range that this adjustment moves toward.
fn Adjustment.overdone(self) -> Text {
  "{@setting.name}={if @direction is :raise { @setting.high } else { @setting.low }}"
}

// The value at each tenth of the setting's range, from low to high.
fn tenths(setting: Setting) -> List<Value> {
  List.filled_by(11, tenth => part_way(setting, 10 * tenth))
}

// --- No adjustment is free (rule 6 in NOTES.md) ---

// Each row has settings that spoil cups, their defect, the setting that cures it, a value that
// does, a value that goes too far, and the defect that this brings on.
const lessons: List<(Text, Defect, Setting, Value, Value, Defect)> = [
  // The usual cures, in the order of the defects.
  ("shot_size=52", :short, :shot_size, 70, 76, :flash),
  ("clamp_force=1200", :flash, :clamp_force, 1500, 2400, :burn),
  ("hold_pressure=600", :crack, :hold_pressure, 400, 250, :sink),
  ("inject_speed=110", :burn, :inject_speed, 70, 45, :flow_mark),
  ("rear_temp=230 middle_temp=240 front_temp=300", :streak, :front_temp, 230, 195, :flow_mark),
  ("screw_speed=260 clamp_force=1330 back_pressure=50", :unmelt, :back_pressure, 80, 250, :flash),
  ("cool_time=3", :warp, :cool_time, 5, 40, :crack),
  ("hold_pressure=250", :sink, :hold_pressure, 400, 600, :flash),
  ("inject_speed=45", :flow_mark, :inject_speed, 70, 110, :burn),

  // Others, each taken to the end of its range.
  ("back_pressure=0", :unmelt, :back_pressure, 80, 250, :flash),
  ("back_pressure=0", :unmelt, :screw_speed, 100, 30, :flow_mark),
  ("back_pressure=0", :unmelt, :rear_temp, 250, 300, :streak),
  ("inject_speed=45", :flow_mark, :middle_temp, 260, 300, :streak),
  ("inject_speed=45", :flow_mark, :front_temp, 260, 300, :streak),
  ("rear_temp=300", :streak, :rear_temp, 210, 180, :unmelt),
  ("hold_time=0", :short, :hold_time, 3, 10, :crack),
  ("coolant_temp=40", :warp, :coolant_temp, 20, 5, :flow_mark),
  ("inject_pressure=200", :short, :inject_pressure, 1400, 2000, :flash),

  // These cracks last, while those from cold coolant alone are only in the first shots.
  ("cool_time=18", :crack, :coolant_temp, 35, 80, :warp),
]

test "an adjustment cures one defect, and brings on its risk if it's taken too far" {
  at = each(0..lessons.size)
  (faulty, defect, setting, cured, overdone, risk) = lessons[at]
  cure = moving(setting, recipe_with(faulty).value(setting), cured)
  expect cure == moving(setting, cured, overdone) and cure.risk() == risk
  if at < Defect.all.size {
    expect defect == Defect.all[at] and cure == usual_cure(defect)
  }

  expect rejects(faulty).has(defect)
  expect rejects("{faulty} {setting.name}={cured}").is_empty()
  expect rejects("{faulty} {setting.name}={overdone}").has(risk)
}

test "from the standard recipe, each adjustment brings on its risk at the end of its range" {
  adjustment = Adjustment { direction: each(Direction.all), setting: each(Setting.all) }
  expect rejects(adjustment.overdone()).has(adjustment.risk())
}

test "when one wrong setting spoils cups, none at the end of its range is a cure for free" {
  set_time_limit(120s)
  wrong = each(Setting.all)
  faulty = "{wrong.name}={each(tenths(wrong))}"
  if rejects(faulty).is_empty() { return }

  ends = Setting.all.flat_map(setting => {
    [setting.low, setting.high].map(end => "{faulty} {setting.name}={end}")
  })

  expect ends.filter(written => rejects(written).is_empty()) == []
}

test "whichever setting caused a defect, a listed cure that works has the risk that it warns of" {
  set_time_limit(120s)
  wrong = each(Setting.all)
  faulty = "{wrong.name}={each(tenths(wrong))}"
  for cure in Set.of(rejects(faulty).flat_map(defect => all_cures(defect))) {
    setting = cure.setting
    expect rejects("{faulty} {cure.overdone()}").has(cure.risk())
      or not tenths(setting).any(tried => rejects("{faulty} {setting.name}={tried}").is_empty())
  }
}

test "an adjustment can be free where another setting caps it" {
  expect rejects("inject_pressure=630").has(:flow_mark)
  expect rejects("inject_pressure=630 inject_speed=200") == []
}

// --- Putting one wrong setting back is a listed cure (rule 7) ---

// Each of these gives a defect that its setting gives in no 20th shot at a tenth of its range.
const narrow_faults: List<(Setting, Value)> = [
  (:middle_temp, 195.5),    // flow_mark
  (:front_temp, 188),       // sink
  (:coolant_temp, 8),       // crack, in the first shots after it has chilled the mold
  (:inject_speed, 30),      // sink
  (:inject_pressure, 420),  // sink
  (:transfer, 43),          // sink
]

fn wrong_values(setting: Setting) -> List<Value> {
  narrow = narrow_faults.filter(fault => fault.0 == setting).map(fault => fault.1)
  narrow + tenths(setting)
}

fn putting_back(setting: Setting, value: Value) -> Adjustment {
  moving(setting, value, setting.standard)
}

// When the setting goes wrong, which decides how warm the mold is for the first shots.
type Onset = before_heating | after_soak | after_a_run

// A purge fills the barrel with fresh melt, which is hotter or colder than melt that has waited,
// and has no streaks to hide a lesser defect. These meet a cold mold, and one at its hottest.
const purgings: List<Purging?> = [
  none,
  Purging { charges: 20, interval: 1 },
  Purging { charges: 20, interval: 50 },
]

// Returns the main defects that are seen, and whose cures don't include putting the setting back.
fn misleading_defects(
  setting: Setting,
  value: Value,
  onset: Onset,
  purging: Purging?,
) -> List<Defect> {
  faulty = "{setting.name}={value}"
  var press = soaked_press(if onset is :before_heating { faulty } else { "" })
  if onset is :after_a_run { run_out(edit press, 10) }
  press.set(changes(faulty))
  seen = main_defects(edit press, settle: 0, shots: 60, purging)
  seen.filter(defect => not all_cures(defect).has(putting_back(setting, value)))
}

test "when one wrong setting spoils cups, putting it back is a cure for each main defect" {
  set_time_limit(120s)
  setting = each(Setting.all)
  value = each(wrong_values(setting))
  onset: Onset = each(:before_heating, :after_soak)
  expect misleading_defects(setting, value, onset, each(purgings)) == []
}

test "putting a setting back is a cure from anywhere in its range, whenever it went wrong" (
  setting: Setting,
  percent: Percent,
  onset: Onset,
  purging: Purging?,
) {
  expect misleading_defects(setting, part_way(setting, percent), onset, purging) == []
}

test "with every setting put back, no purge spoils a cup" (purging: Purging) {
  var press = soaked_press("")
  expect main_defects(edit press, settle: 0, shots: 60, purging) == []
}

// --- Every listed cure works, and has its risk (rule 8) ---

test "each cure turns its defect into six good cups, and then into its risk" {
  defect = each(Defect.all)
  cure = each(all_cures(defect))
  setting = cure.setting
  for purging in purgings {
    for value in wrong_values(setting).filter(value => putting_back(setting, value) == cure) {
      var press = soaked_press("{setting.name}={value}")
      if not main_defects(edit press, settle: 0, shots: 60, purging).has(defect) { continue }

      press.set(changes("{setting.name}={setting.standard}"))
      expect main_defects(edit press, settle: 19, shots: 1) == []
      press.set(changes(cure.overdone()))
      expect main_defects(edit press, settle: 19, shots: 1).has(cure.risk())
      return
    }
  }

  panic("no wrong value of {setting.name} gives {defect.name}")
}

test "a defect's cures are listed once each, in the order of the settings, and risk another" {
  defect = each(Defect.all)
  cures = all_cures(defect)
  expect Set.of(cures).size == cures.size
  expect other_cures(defect).map(cure => Int(cure.setting)).is_sorted()
  expect cures.all(cure => cure.risk() != defect)
}
