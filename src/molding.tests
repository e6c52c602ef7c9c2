import ./helpers { Dials, recipe_with }
import ./valve { Valve }

fn molded(written: Str) -> Molding { Molding(recipe_with(written), Mold(38.0), 230.0) }

// What a valve leaks on this shot after it's damaged. It's worn out by the 50th.
fn leak_on_shot(number: Int) -> F64 {
  var damaged = Valve()
  damaged.damage()
  for _ in 1..number { damaged.endure_shot() }
  damaged.leak()
}

fn expect_no_melt_lost(recipe: Recipe) {
  molding = Molding(recipe, Mold(recipe.number(:coolant_temp)), recipe.number(:front_temp))
  stroke = molding.weight() / 0.74 / 1.59
  expect (stroke + molding.cushion() - recipe.number(:shot_size)).abs() < 1e-6
  expect molding.cushion() >= 0.0
}

test "all of the charge ends up in the cups or in the cushion" (dials: Dials) {
  expect_no_melt_lost(dials.recipe())
}

// Generated settings seldom make the screw touch bottom in a mold that is only just full.
test "no melt is lost when the cups push a screw back off the end of the barrel" {
  pressure = each(0, 400, 800, 1000)
  written = "shot_size={each(55..=68)} transfer=0 hold_pressure={pressure}"
  expect_no_melt_lost(recipe_with("{written} front_temp={each(235, 300)}"))
}

test "the nozzle's pressure stays within its limits" (dials: Dials) {
  recipe = dials.recipe()
  molding = Molding(recipe, Mold(recipe.number(:coolant_temp)), recipe.number(:front_temp))
  expect molding.peak_pressure
    <= max(recipe.number(:inject_pressure), recipe.number(:hold_pressure))
  expect molding.curve.all(sample => 0.0 <= sample.nozzle <= molding.peak_pressure)
}

test "the pressure climbs while the mold fills, and then settles at the hold pressure" {
  molding = molded("")
  filling = molding.curve.filter(sample => sample.time <= molding.fill_time)
  for at in 1..filling.size { expect filling[at - 1].nozzle < filling[at].nozzle }
  expect molding.curve[molding.curve.size - 1].nozzle.round() == 400.0
}

test "the curve covers the whole shot, and has every peak that the shot reports" (
  dials: Dials,
  is_leaking: Bool,
) {
  recipe = dials.recipe()
  mold = Mold(recipe.number(:coolant_temp))
  leak = if is_leaking { leak_on_shot(20) } else { 0.0 }
  molding = Molding(recipe, mold, recipe.number(:front_temp), leak)
  curve = molding.curve
  expect curve.map(sample => sample.nozzle).max() == molding.peak_pressure
  for at, part in molding.parts {
    expect curve.map(sample => sample.cavities[at]).max() == part.peak_pressure
  }

  for at, sample in curve { expect sample.time == at * 50ms }
  end = curve[curve.size - 1]
  expect end.time - 50ms < molding.fill_time + recipe.hold_time() <= end.time
  expect end.position == molding.cushion()
}

test "the curve shows the pressure that builds in the last moments of a fill" {
  molding = molded("transfer=14 hold_time=0")
  shown = molding.curve.map(sample => sample.cavities[1]).max()
  expect shown == molding.parts[1].peak_pressure
}

test "the curve shows the nozzle's peak at transfer, which falls between two samples" {
  molding = molded("inject_speed=100 inject_pressure=2000 transfer=12")
  expect molding.curve.map(sample => sample.nozzle).max() == molding.peak_pressure
}

test "a starved shot leaves the cavity with the longest runner emptiest" {
  molding = molded("transfer=30 hold_time=0")
  expect molding.parts.all(part => part.filled < 1.0)
  expect molding.parts.min_by(part => part.filled)?.cavity == :six
}

test "holding adds weight only until the gates freeze" {
  expect molded("hold_time=1").weight() < molded("hold_time=2").weight()
  expect molded("hold_time=5").weight() == molded("hold_time=10").weight()
}

test "a screw with no cushion can't hold the pressure" {
  molding = molded("shot_size=56 transfer=3 hold_time=10")
  expect molding.cushion() == 0.0
  expect molding.curve.all(sample => sample.time < 2s or sample.nozzle == 0.0)
}

test "a fill that stalls ends after five seconds" {
  expect molded("inject_pressure=200 transfer=0").fill_time == 5s
}

test "no mix of extremes upsets the flow" {
  written = [
    "shot_size={each(50, 100)} transfer={each(0, 45)} inject_speed={each(20, 200)}",
    "inject_pressure={each(200, 2000)} hold_pressure={each(0, 1000)} hold_time=10",
  ]

  (steel, melt) = each((5.0, 160.0), (150.0, 340.0))
  leak = each(0.0, leak_on_shot(40), leak_on_shot(50))  // sound, badly worn and worn out
  molding = Molding(recipe_with(written.join(" ")), Mold(steel), melt, leak)
  expect 0.0 <= molding.cushion() <= 100.0
  expect molding.curve.all(sample => 0.0 <= sample.nozzle <= 2000.0)
  expect molding.parts.all(
    part => part.weight() > 0.0 and part.peak_pressure <= molding.peak_pressure
  )
}
