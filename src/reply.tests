import ./helpers { Dials, run_out, soaked_press }

test "a client that falls behind is told how many shots it missed" {
  var press = soaked_press("")
  run_out(edit press, 103)
  expect shots_after(press, 1).starts_with("skipped shots=2\nshot 4 ")
  expect shots_after(press, 3).starts_with("shot 4 ")
  expect shots_after(press, 103) == ""
}

test "a shot can be shown only while it's kept" {
  var press = soaked_press("")
  expect show(press, :cups, none).starts_with("error no_such_shot:")
  run_out(edit press, 101)
  expect show(press, :cups, none).starts_with("shot 101 ")
  expect show(press, :cups, 2).starts_with("shot 2 ")
  expect show(press, :cups, 1).starts_with("error no_such_shot:")
  expect show(press, :cups, 102).starts_with("error no_such_shot:")
}

test "a cup's lesser defects are listed after its verdict" {
  var press = soaked_press("transfer=30 hold_time=0 cool_time=0")
  run_out(edit press, 1)
  line = cup_line(press.reports[0].shot.cups[0])
  expect line.starts_with("cup 1 verdict=short ") and line.ends_with(" also=warp,sink")
}

test "any settings give real numbers, and a plot that fits a terminal" (dials: Dials) {
  var press = soaked_press("")
  press.set(dials.changes())
  run_out(edit press, 2)
  for view in View.all {
    shown = show(press, view, none).lower_ascii()
    expect not ["nan", "inf", "=-", ",-"].any(wrong => shown.contains(wrong))
  }

  expect show(press, :plot, none).lines()[1..].all(line => line.size <= 80)
}

test "each defect has a line with its usual cure, that cure's risk and its meaning" {
  lines = defects().lines().filter(line => line.starts_with("defect ")).map(line => "{line}")
  usual = [
    "short     raise=shot_size risk=flash        ",
    "flash     raise=clamp_force risk=burn       ",
    "crack     lower=hold_pressure risk=sink     ",
    "burn      lower=inject_speed risk=flow_mark ",
    "streak    lower=front_temp risk=flow_mark   ",
    "unmelt    raise=back_pressure risk=flash    ",
    "warp      raise=cool_time risk=crack        ",
    "sink      raise=hold_pressure risk=flash    ",
    "flow_mark raise=inject_speed risk=burn      ",
  ]

  expect lines == Defect.all.map(defect => "defect {usual[Int(defect)]} {defect.meaning}")
}

test "each defect's other cures come directly under its line" {
  lines = defects().lines()
  var at = 0
  for defect in Defect.all {
    expect lines[at].starts_with("defect {defect.name} ")
    at += 1
    for cure in cures.other_cures(defect) {
      expect lines[at]
        == "cure {defect.name} {cure.direction.name}={cure.setting.name} risk={cure.risk().name}"
      at += 1
    }
  }

  expect lines[at..] == ["ok"]
}

test "a streak's cures name each zone, and a crack's don't repeat the usual one" {
  listed = defects()
  expect listed.contains("""
    {Defect.streak.meaning}
    cure streak lower=rear_temp risk=unmelt
    cure streak lower=middle_temp risk=unmelt
    defect unmelt
    """)
  expect not listed.lines().any(line => {
    line.starts_with("cure crack ") and line.contains("hold_pressure")
  })
}
