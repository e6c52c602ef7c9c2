import ./helpers { recipe_with }
import ./mold { Mold }
import ./screw { Melt }
import ./shot { Shot }

test "each cup is counted once, under its own cavity and its main defect" {
  var tally = Tally()
  for written in ["", "clamp_force=1200", "transfer=30 hold_time=0 cool_time=0"] {
    tally.record(Shot(recipe_with(written), Mold(38.0), Melt { temperature: 230.0 }).cups)
  }

  expect tally.shots == 3
  expect tally.counts(:one) == Counts { good: 2, rejects: [1, 0, 0, 0, 0, 0, 0, 0, 0] }
  expect tally.counts(:two) == Counts { good: 1, rejects: [1, 1, 0, 0, 0, 0, 0, 0, 0] }
}
