import ./helpers { recipe_with }
import ./mold { Mold }
import ./molding { Molding }

// Returns the marks in the row whose label is nearest to this pressure.
fn marks_at(pressure: F64, plot: [Text]) -> Text {
  rows = plot.filter_map(line => {
    (label, marks) = line.cut('|')
    (try label.trim().to_float(), Text(try marks))
  })

  nearest = rows.min_by(((level, _)) => (level - pressure).abs()) else panic("a plot has rows")
  nearest.1
}

test "a long shot's plot shows a cavity's peak that comes just after the nozzle's" {
  molding = Molding(recipe_with("transfer=11 inject_speed=100 hold_time=10"), Mold(38.0), 230.0)
  marks = marks_at(molding.parts[1].peak_pressure, draw(molding.curve))
  expect marks.has('2') or marks.has('#')
}

type Spike = Int where 600 <= it <= 1800

test "a spike in any cavity is drawn at its height, however brief it is and however long the shot" (
  cavity: Cavity,
  spike: Spike,
  before: u8,
  after: u8,
) {
  var curve = List.filled_by(Int(before) + 1 + Int(after), at => Sample {
    time: at * 50ms,
    position: 10.0,
    nozzle: if at == 0 { 2000.0 } else { 400.0 },
    cavities: [0.0; 6],
  })

  curve[before].cavities[Int(cavity)] = F64(spike)
  expect marks_at(F64(spike), draw(curve)).trim() == "{cavity.number()}"
}
