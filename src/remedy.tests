import ./helpers { part_way, run_out, soaked_press }

// Other settings to start from, and then three values for the setting that cures the defect: one
// that has the defect, one that cures it, and one that goes too far.
table lesson(defect: Defect) -> (Str, Int, Int, Int) {
  :short     => ("", 52, 70, 76)
  :flash     => ("", 1200, 1500, 2400)
  :crack     => ("", 600, 400, 250)
  :burn      => ("", 110, 70, 45)
  :streak    => ("rear_temp=230 middle_temp=240", 300, 230, 195)
  :unmelt    => ("screw_speed=260 clamp_force=1330", 50, 80, 250)
  :warp      => ("", 3, 5, 40)
  :sink      => ("", 250, 400, 600)
  :flow_mark => ("", 45, 70, 110)
}

// Returns the main defects of a shot, once the press's heat has settled.
fn rejects(written: Str) -> List<Defect> {
  var press = soaked_press(written)
  run_out(edit press, 20)
  press.reports[19].shot.cups.filter_map(cup => if cup.verdict is :reject(main) {
    main
  } else {
    none
  })
}

test "each remedy cures its defect, and brings on another if it's taken too far" {
  defect = each(Defect.all)
  Adjustment { direction, setting } = usual_cure(defect)
  (others, faulty, cured, overdone) = lesson(defect)
  expect if direction is :raise { faulty < cured < overdone } else { faulty > cured > overdone }

  expect rejects("{others} {setting.name}={faulty}").has(defect)
  expect rejects("{others} {setting.name}={cured}").is_empty()
  expect rejects("{others} {setting.name}={overdone}").has(usual_cure(defect).risk())
}

// Each row has settings that spoil cups, the setting that cures them, and the end of its range.
test "an adjustment cures one defect, and at the end of its range brings on another" {
  (faulty, defect, setting, cured, end, risk) = each(
    ("back_pressure=0", Defect.unmelt, "back_pressure", 80, 250, Defect.flash),
    ("back_pressure=0", Defect.unmelt, "screw_speed", 100, 30, Defect.flow_mark),
    ("back_pressure=0", Defect.unmelt, "rear_temp", 250, 300, Defect.streak),
    ("inject_speed=45", Defect.flow_mark, "middle_temp", 260, 300, Defect.streak),
    ("inject_speed=45", Defect.flow_mark, "front_temp", 260, 300, Defect.streak),
    ("rear_temp=300", Defect.streak, "rear_temp", 210, 180, Defect.unmelt),
    ("hold_time=0", Defect.short, "hold_time", 3, 10, Defect.crack),
    ("coolant_temp=40", Defect.warp, "coolant_temp", 20, 5, Defect.flow_mark),
    ("inject_pressure=200", Defect.short, "inject_pressure", 1400, 2000, Defect.flash),
  )

  expect rejects(faulty).has(defect)
  expect rejects("{faulty} {setting}={cured}").is_empty()
  expect rejects("{faulty} {setting}={end}").has(risk)
}

test "no setting makes six good cups at either end of its range" {
  setting = each(Setting.all)
  expect not rejects("{setting.name}={each(setting.low, setting.high)}").is_empty()
}

// The setting at the end of its range that this adjustment moves toward.
fn Adjustment.overdone(self) -> Text {
  "{@setting.name}={if @direction is :raise { @setting.high } else { @setting.low }}"
}

test "from the standard recipe, each adjustment brings on its risk at the end of its range" {
  adjustment = Adjustment { direction: each(Direction.all), setting: each(Setting.all) }
  expect rejects(adjustment.overdone()).has(adjustment.risk())
}

// The setting at each tenth of its range, from low to high.
fn tenths(setting: Setting) -> List<Text> {
  List.filled_by(11, tenth => "{setting.name}={part_way(setting, 10 * tenth)}")
}

test "when one wrong setting spoils cups, none at the end of its range is a cure for free" {
  set_time_limit(120s)
  faulty = each(tenths(each(Setting.all)))
  if rejects(faulty).is_empty() { return }

  ends = Setting.all.flat_map(setting => {
    [setting.low, setting.high].map(end => "{faulty} {setting.name}={end}")
  })

  expect ends.filter(written => rejects(written).is_empty()) == []
}

test "whichever setting caused a defect, a remedy that cures it has the risk that it warns of" {
  set_time_limit(120s)
  faulty = each(tenths(each(Setting.all)))
  for defect in Set.of(rejects(faulty)) {
    cure = usual_cure(defect)
    expect rejects("{faulty} {cure.overdone()}").has(cure.risk())
      or not tenths(cure.setting).any(tried => rejects("{faulty} {tried}").is_empty())
  }
}
