// Draws a pressure curve in characters, for a technician who has only a terminal.
import ./mold { Cavity }
import ./molding { Sample }

const height = 16
const max_width = 70
const label_spacing = 10  // columns from one time on the axis to the next
const scale_step = 25.0   // A row's height is a multiple of this many bar.

// The nozzle is drawn as `*`, and each cavity as its number. Where cavities overlap, it's `#`.
pub fn draw(curve: [Sample]) -> List<Text> {
  // Where a column stands for several samples it shows each pressure's highest, so that no spike
  // is lost.
  samples_per_column = curve.size.ceil_div(max_width)
  columns = curve.chunks(samples_per_column).map(samples => highest(samples))
  top = highest(curve).nozzle
  bar_per_row = ((top / F64(height) / scale_step).floor() + 1.0) * scale_step

  var lines = List<Text>()
  for row in reverse 0..=height {
    level = F64(row) * bar_per_row
    if level > top + bar_per_row / 2.0 { continue }

    marks = columns.map(sample => mark(sample, row, bar_per_row)).join("")
    lines.push("{level.to_fixed(0).pad_start(5)} |{marks.trim_end()}")
  }

  times = curve.chunks(samples_per_column * label_spacing)
    .map(samples => samples[0].time.float_seconds().to_fixed(1).pad_end(label_spacing))
  lines.push("  bar +{"-".repeat(columns.size)}")
  lines.push("    s  {times.join("").trim_end()}")
  lines
}

fn highest(samples: [Sample]) -> Sample {
  var peaks = samples.first() else panic("a curve begins with a sample at time 0")
  for sample in samples[1..] { peaks = peaks.merged(sample) }
  peaks
}

fn mark(sample: Sample, row: Int, bar_per_row: F64) -> Text {
  if is_in_row(sample.nozzle, row, bar_per_row) { return "*" }
  match Cavity.all.filter(cavity => is_in_row(sample.cavities[Int(cavity)], row, bar_per_row)) {
    [] => " "
    [cavity] => "{cavity.number()}"
    else => "#"
  }
}

fn is_in_row(pressure: F64, row: Int, bar_per_row: F64) -> Bool {
  (pressure / bar_per_row).round() == F64(row)
}
