expect per_cavity(cavity => cavity) == Cavity.all

test "the cavity with the poorest water channel keeps a shot's heat longest" {
  var mold = Mold(25.0)
  for cavity in Cavity.all { mold.absorb(cavity, 12.0, 160.0) }
  mold.circulate(25.0, 15s)
  expect Cavity.all.all(cavity => mold.temperature(cavity) > 25.0)
  expect Cavity.all.max_by(cavity => mold.temperature(cavity)) == :three

  mold.circulate(25.0, 20m)
  expect mold.temperature(:three) < 25.01
}
