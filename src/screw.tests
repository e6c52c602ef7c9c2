import ./helpers { recipe_with, soaked_barrel }

// Charges a screw whose melt has settled at the barrel's heat. Returns it, and the time that took.
fn charged(written: Str) -> (Screw, Duration) {
  recipe = recipe_with(written)
  barrel = soaked_barrel(recipe)
  var screw = Screw(wall_heat(barrel)), time = 0s
  while not screw.is_charged(recipe) {
    screw.turn(recipe, barrel)
    time += tick
  }

  (screw, time)
}

expect charged("shot_size=83.5").0.position == 83.5

test "back pressure melts better, but heats the melt and slows the charge" {
  (gentle, gentle_time) = charged("back_pressure=20")
  (hard, hard_time) = charged("back_pressure=200")
  expect hard.melt.unmelted < gentle.melt.unmelted
  expect hard.melt.temperature > gentle.melt.temperature
  expect hard_time > gentle_time
}

test "melt spoils in a hot barrel, and fresh melt dilutes it" {
  recipe = recipe_with("rear_temp=280 middle_temp=290 front_temp=300")
  barrel = soaked_barrel(recipe)
  var screw = Screw(290.0)
  for _ in 0..5m / tick { screw.dwell(barrel) }
  spoiled = screw.melt.degraded
  expect spoiled > 0.5

  screw.turn(recipe, barrel)
  expect screw.melt.degraded < spoiled
}
