import ./helpers { run_out, soaked_press }

// Other settings to start from, and then three values for the setting that cures the defect: one
// that has the defect, one that cures it, and one that goes too far.
table lesson(defect: Defect) -> (Str, Int, Int, Int) {
  :short     => ("", 52, 70, 76)
  :flash     => ("", 1200, 1500, 2400)
  :crack     => ("", 600, 400, 250)
  :burn      => ("", 110, 70, 45)
  :streak    => ("rear_temp=230 middle_temp=240", 300, 230, 195)
  :unmelt    => ("screw_speed=260 clamp_force=1330", 50, 80, 250)
  :warp      => ("", 3, 5, 40)
  :sink      => ("", 250, 400, 600)
  :flow_mark => ("", 45, 70, 110)
}

// Returns the main defects of a shot, once the press's heat has settled.
fn rejects(written: Str) -> List<Defect> {
  var press = soaked_press(written)
  run_out(edit press, 20)
  press.reports[19].shot.cups.filter_map(cup => if cup.verdict is :reject(main) {
    main
  } else {
    none
  })
}

test "each remedy cures its defect, and brings on another if it's taken too far" {
  defect = each(Defect.all)
  (direction, setting, risk) = for_defect(defect)
  (others, faulty, cured, overdone) = lesson(defect)
  expect if direction is :raise { faulty < cured < overdone } else { faulty > cured > overdone }

  expect rejects("{others} {setting.name}={faulty}").has(defect)
  expect rejects("{others} {setting.name}={cured}").is_empty()
  expect rejects("{others} {setting.name}={overdone}").has(risk)
}
