import ./helpers { recipe_with, soaked_barrel }

fn Barrel.pass(edit self, time: Duration) {
  for _ in 0..time / tick { @advance() }
}

test "the soak ends five minutes after the slowest zone comes within ten degrees" {
  var barrel = Barrel(recipe_with("rear_temp={each(180, 300)} front_temp={each(180, 300)}"))
  barrel.switch_heaters(true)
  while Zone.all.any(zone => barrel.temperature(zone) < barrel.target(zone) - 10_000) {
    barrel.advance()
  }

  barrel.pass(5m - 100ms)
  expect not barrel.is_soaked()
  barrel.pass(100ms)
  expect barrel.is_soaked()
}

test "a barrel with its heaters off never soaks" {
  var barrel = Barrel(Recipe.standard())
  barrel.pass(20m)
  expect barrel.soaked_for == 0s and barrel.celsius(:front) == 20.0
}

test "switching the heaters off, however briefly, starts the soak again" {
  var barrel = soaked_barrel(Recipe.standard())
  barrel.switch_heaters(false)
  barrel.switch_heaters(true)
  expect barrel.soaked_for == 0s
}

test "a change of up to ten degrees keeps the soak, and a larger one starts it again" {
  (front, keeps_soak) = each(("245", true), ("225", true), ("245.1", false), ("224.9", false))
  var barrel = soaked_barrel(Recipe.standard())
  barrel.aim(recipe_with("front_temp={front}"))
  expect barrel.is_soaked() == keeps_soak

  barrel.pass(6m)
  expect barrel.is_soaked() and barrel.temperature(:front) == barrel.target(:front)
}

test "a zone that's raised in steps of ten degrees keeps its soak" {
  var barrel = soaked_barrel(Recipe.standard())
  for front in 245..=295 by 10 {
    barrel.aim(recipe_with("front_temp={front}"))
    expect barrel.is_soaked()
    barrel.pass(1m)
    expect barrel.is_soaked() and barrel.temperature(:front) == barrel.target(:front)
  }
}
