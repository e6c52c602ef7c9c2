import ./helpers { plan_of, recipe_with }
import ./mold { Mold }
import ./screw { Melt }
import ./shot { Shot }

// Shots to score, each written as a letter: all good, one flash, one burn, or six short.
table Kind | settings: Str {
  g        | ""
  f        | "clamp_force=1200"
  b        | "clamp_force=2400"
  s        | "transfer=30 hold_time=0"
}

// Finds the window of a study of the values 1 to 6, with two shots at each, as far as it has got.
fn window_after(shots: Str, is_falling: Bool = false) -> Window? {
  ends = if is_falling { "cool_time=6 cool_time=1" } else { "cool_time=1 cool_time=6" }
  var study = Study(plan_of(ends, 1, settle: 0, shots: 2))
  for letter in shots.replace(" ", "").chars {
    kind = Kind.from_name("{letter}") else panic("the test has a bad letter")
    shot = Shot(recipe_with(kind.settings), Mold(38.0), Melt { temperature: 230.0 })
    study.record(shot.cups, 10s, :sound)
  }

  find(study)
}

test "one bad cup fails a value, and the longest run of the others is the window" {
  expect window_after("gg gf gg gg bg gg")
    == Window { low: 3, high: 4, below: :flash, above: :burn }
  expect window_after("gg gg gg gg gg gg") == Window { low: 1, high: 6, below: none, above: none }
  expect window_after("fg gf bg gb ss gs") is none
}

test "of equal runs the lowest is the window, whichever way the study went" {
  shots = "gg gg ff bb gg gg"
  expect window_after(shots) == Window { low: 1, high: 2, below: none, above: :flash }
  expect window_after(shots, is_falling: true)
    == Window { low: 1, high: 2, below: none, above: :burn }
}

test "a value doesn't pass before its last shot, but its rejects count at once" {
  expect window_after(each("", "g")) is none
  expect window_after(each("gg", "gg g")) == Window { low: 1, high: 1, below: none, above: none }
  expect window_after("gg f") == Window { low: 1, high: 1, below: none, above: :flash }
  expect window_after("gg f", is_falling: true)
    == Window { low: 6, high: 6, below: :flash, above: none }
}

test "each side names the commonest defect of the next value alone, and the first in a tie" {
  expect window_after("ss bf gg fb ss") == Window { low: 3, high: 3, below: :flash, above: :flash }
  expect window_after("ff bs gg bb ff") == Window { low: 3, high: 3, below: :short, above: :burn }
}
