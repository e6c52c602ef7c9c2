import ./helpers { recipe_with }
import ./mold { Mold }
import ./molding { Molding }

// Returns the marks in the row whose label is nearest to this pressure.
fn marks_at(pressure: F64, plot: [Text]) -> Text {
  rows = plot.filter_map(line => {
    (label, marks) = line.cut('|')
    (try label.trim().to_float(), Text(try marks))
  })

  nearest = rows.min_by(((level, _)) => (level - pressure).abs()) else panic("a plot has rows")
  nearest.1
}

test "a long shot's plot shows a cavity's peak that comes just after the nozzle's" {
  molding = Molding(recipe_with("transfer=11 inject_speed=100 hold_time=10"), Mold(38.0), 230.0)
  marks = marks_at(molding.parts[1].peak_pressure, draw(molding.curve))
  expect marks.has('2') or marks.has('#')
}
