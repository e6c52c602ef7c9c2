import ./helpers { Percent, Purging, changes, part_way, run_out, run_with_purges, soaked_press }
import ./press { Press }
import ./recipe { Value }
import ./shot { Shot }

// Other settings to start from, and then three values for the setting that cures the defect: one
// that has the defect, one that cures it, and one that goes too far.
table lesson(defect: Defect) -> (Str, Int, Int, Int) {
  :short     => ("", 52, 70, 76)
  :flash     => ("", 1200, 1500, 2400)
  :crack     => ("", 600, 400, 250)
  :burn      => ("", 110, 70, 45)
  :streak    => ("rear_temp=230 middle_temp=240", 300, 230, 195)
  :unmelt    => ("screw_speed=260 clamp_force=1330", 50, 80, 250)
  :warp      => ("", 3, 5, 40)
  :sink      => ("", 250, 400, 600)
  :flow_mark => ("", 45, 70, 110)
}

fn main_defects(shot: Shot) -> List<Defect> {
  shot.cups.filter_map(cup => if cup.verdict is :reject(main) { main } else { none })
}

// Returns the main defects of a shot, once the press's heat has settled.
fn rejects(written: Str) -> List<Defect> {
  var press = soaked_press(written)
  run_out(edit press, 20)
  main_defects(press.reports[19].shot)
}

// Changes the settings, and returns the main defects of each of the next 20 shots.
fn shots_after_set(edit press: Press, written: Str) -> List<List<Defect>> {
  press.set(changes(written))
  run_out(edit press, 20)
  press.reports.last_items(20).map(report => main_defects(report.shot))
}

fn all_cures(defect: Defect) -> List<Adjustment> {
  usual: List<Adjustment> = [usual_cure(defect)]
  usual + other_cures(defect)
}

test "each remedy cures its defect, and brings on another if it's taken too far" {
  defect = each(Defect.all)
  Adjustment { direction, setting } = usual_cure(defect)
  (others, faulty, cured, overdone) = lesson(defect)
  expect if direction is :raise { faulty < cured < overdone } else { faulty > cured > overdone }

  expect rejects("{others} {setting.name}={faulty}").has(defect)
  expect rejects("{others} {setting.name}={cured}").is_empty()
  expect rejects("{others} {setting.name}={overdone}").has(usual_cure(defect).risk())
}

// Each row has settings that spoil cups, the setting that cures them, and the end of its range.
test "an adjustment cures one defect, and at the end of its range brings on another" {
  (faulty, defect, setting, cured, end, risk) = each(
    ("back_pressure=0", Defect.unmelt, "back_pressure", 80, 250, Defect.flash),
    ("back_pressure=0", Defect.unmelt, "screw_speed", 100, 30, Defect.flow_mark),
    ("back_pressure=0", Defect.unmelt, "rear_temp", 250, 300, Defect.streak),
    ("inject_speed=45", Defect.flow_mark, "middle_temp", 260, 300, Defect.streak),
    ("inject_speed=45", Defect.flow_mark, "front_temp", 260, 300, Defect.streak),
    ("rear_temp=300", Defect.streak, "rear_temp", 210, 180, Defect.unmelt),
    ("hold_time=0", Defect.short, "hold_time", 3, 10, Defect.crack),
    ("coolant_temp=40", Defect.warp, "coolant_temp", 20, 5, Defect.flow_mark),
    ("inject_pressure=200", Defect.short, "inject_pressure", 1400, 2000, Defect.flash),
  )

  expect rejects(faulty).has(defect)
  expect rejects("{faulty} {setting}={cured}").is_empty()
  expect rejects("{faulty} {setting}={end}").has(risk)
}

test "no setting makes six good cups at either end of its range" {
  setting = each(Setting.all)
  expect not rejects("{setting.name}={each(setting.low, setting.high)}").is_empty()
}

// The setting at the end of its range that this adjustment moves toward.
fn Adjustment.overdone(self) -> Text {
  "{@setting.name}={if @direction is :raise { @setting.high } else { @setting.low }}"
}

test "from the standard recipe, each adjustment brings on its risk at the end of its range" {
  adjustment = Adjustment { direction: each(Direction.all), setting: each(Setting.all) }
  expect rejects(adjustment.overdone()).has(adjustment.risk())
}

// The setting at each tenth of its range, from low to high.
fn tenths(setting: Setting) -> List<Text> {
  List.filled_by(11, tenth => "{setting.name}={part_way(setting, 10 * tenth)}")
}

test "when one wrong setting spoils cups, none at the end of its range is a cure for free" {
  set_time_limit(120s)
  faulty = each(tenths(each(Setting.all)))
  if rejects(faulty).is_empty() { return }

  ends = Setting.all.flat_map(setting => {
    [setting.low, setting.high].map(end => "{faulty} {setting.name}={end}")
  })

  expect ends.filter(written => rejects(written).is_empty()) == []
}

test "an adjustment can be free where another setting caps it" {
  expect rejects("inject_pressure=630").has(:flow_mark)
  expect rejects("inject_pressure=630 inject_speed=200") == []
}

test "whichever setting caused a defect, a remedy that cures it has the risk that it warns of" {
  set_time_limit(120s)
  faulty = each(tenths(each(Setting.all)))
  for cure in Set.of(rejects(faulty).flat_map(defect => all_cures(defect))) {
    expect rejects("{faulty} {cure.overdone()}").has(cure.risk())
      or not tenths(cure.setting).any(tried => rejects("{faulty} {tried}").is_empty())
  }
}

// Each of these gives a defect that its setting gives in no 20th shot at a tenth of its range.
const narrow_faults: List<(Setting, Value)> = [
  (:middle_temp, 195.5),    // flow_mark
  (:front_temp, 188),       // sink
  (:coolant_temp, 8),       // crack, in the first shots after it has chilled the mold
  (:inject_speed, 30),      // sink
  (:inject_pressure, 420),  // sink
  (:transfer, 43),          // sink
]

fn wrong_values(setting: Setting) -> List<Value> {
  narrow = narrow_faults.filter(fault => fault.0 == setting).map(fault => fault.1)
  narrow + List.filled_by(11, tenth => part_way(setting, 10 * tenth))
}

fn putting_back(setting: Setting, value: Value) -> Adjustment {
  Adjustment { direction: if value < setting.standard { :raise } else { :lower }, setting }
}

// When the setting goes wrong, which decides how warm the mold is for the first shots.
type Onset = before_heating | after_soak | after_a_run

// A purge fills the barrel with fresh melt, which is hotter or colder than melt that has waited,
// and has no streaks to hide a lesser defect. These meet a cold mold, and one at its hottest.
const purgings: List<Purging?> = [
  none,
  Purging { charges: 20, interval: 1 },
  Purging { charges: 20, interval: 50 },
]

// Returns the main defects of the next 60 shots.
fn defects_seen(edit press: Press, purging: Purging?) -> List<Defect> {
  run_with_purges(edit press, 60, purging)
  press.reports.last_items(60).flat_map(report => main_defects(report.shot))
}

// Returns the main defects that are seen, and whose cures don't include putting the setting back.
fn misleading_defects(
  setting: Setting,
  value: Value,
  onset: Onset,
  purging: Purging?,
) -> List<Defect> {
  faulty = "{setting.name}={value}"
  var press = soaked_press(if onset is :before_heating { faulty } else { "" })
  if onset is :after_a_run { run_out(edit press, 10) }
  press.set(changes(faulty))
  seen = defects_seen(edit press, purging)
  seen.filter(defect => not all_cures(defect).has(putting_back(setting, value)))
}

test "when one wrong setting spoils cups, putting it back is a cure for each main defect" {
  set_time_limit(120s)
  setting = each(Setting.all)
  value = each(wrong_values(setting))
  onset: Onset = each(:before_heating, :after_soak)
  expect misleading_defects(setting, value, onset, each(purgings)) == []
}

test "putting a setting back is a cure from anywhere in its range, whenever it went wrong" (
  setting: Setting,
  percent: Percent,
  onset: Onset,
  purging: Purging?,
) {
  expect misleading_defects(setting, part_way(setting, percent), onset, purging) == []
}

test "with every setting put back, no purge spoils a cup" (purging: Purging) {
  var press = soaked_press("")
  expect defects_seen(edit press, purging) == []
}

test "each cure turns its defect into six good cups, and then into its risk" {
  defect = each(Defect.all)
  cure = each(all_cures(defect))
  setting = cure.setting
  for purging in purgings {
    for value in wrong_values(setting).filter(value => putting_back(setting, value) == cure) {
      var press = soaked_press("{setting.name}={value}")
      if not defects_seen(edit press, purging).has(defect) { continue }

      expect shots_after_set(edit press, "{setting.name}={setting.standard}")[19] == []
      expect shots_after_set(edit press, cure.overdone())[19].has(cure.risk())
      return
    }
  }

  panic("no wrong value of {setting.name} gives {defect.name}")
}

// Cold coolant by itself cracks cups only in the first shots.
test "warmer coolant also cures cracks that last" {
  expect rejects("cool_time=18").has(:crack)
  expect rejects("cool_time=18 coolant_temp=35") == []
  expect rejects("cool_time=18 coolant_temp=80").has(:warp)
}

test "a defect's cures are listed once each, in the order of the settings, and risk another" {
  defect = each(Defect.all)
  cures = all_cures(defect)
  expect Set.of(cures).size == cures.size
  expect other_cures(defect).map(cure => Int(cure.setting)).is_sorted()
  expect cures.all(cure => cure.risk() != defect)
}
