// Works out what one charge of melt does in the mold. The screw fills at a set speed as far as the
// transfer position, and then packs at a set pressure. The gates shut, and the cups cool. All the
// cavities draw on one nozzle, so each takes what its own resistance allows.
import ./lag { approach }
import ./mold { Mold, cavity_count, per_cavity }
import ./part { Part, melt_density }
import ./recipe { Recipe }

pub const screw_area = 1.59  // cm³ of melt for each mm of stroke

const step = 2ms
const sample_interval = 50ms
const max_fill_time = 5s    // A screw that can't reach the transfer position then packs anyway.
const hydraulic_lag = 0.04  // the time constant of a change in speed or pressure, in seconds

const rounding_error = 1e-9  // A screw that's within this many mm of the end has reached it.
const firm_shot_size = 80.0  // A larger charge is spongy, and passes on less of the hold pressure.
const hold_lost_per_mm = 0.04

// A stretch of the pressure curve, which ends at `time`. It has the highest that each pressure
// was, in bar, and the screw's `position` at the end, in mm.
pub data Sample { time: Duration, position: F64, nozzle: F64, cavities: [F64; cavity_count] }

// Returns one sample that stands for this one and the next.
pub fn Sample.merged(self, next: Sample) -> Sample {
  Sample {
    ..next,
    nozzle: max(@nozzle, next.nozzle),
    cavities: per_cavity(cavity => max(@cavities[Int(cavity)], next.cavities[Int(cavity)])),
  }
}

pub type Molding {
  pub readonly parts: [Part; cavity_count],
  pub readonly curve: List<Sample> = [],
  pub readonly fill_time: Duration = 0s,
  pub readonly peak_pressure: F64 = 0.0,
  shot_size: F64,
  leak: F64,
  leaked: F64 = 0.0,  // how many mm of the charge have slipped back past the valve
  time: Duration = 0s,
  pressure: F64 = 0.0,
}
  claim if @leak == 0.0 { identical(@leaked, 0.0) }
  claim every method { identical((@shot_size, @leak), old (@shot_size, @leak)) }

// `leak` is how many cm³/s slip back past the screw's valve for each bar.
pub fn Molding.new(recipe: Recipe, mold: Mold, melt_temperature: F64, leak: F64 = 0.0) -> Molding {
  claim identical((result.shot_size, result.leak), (recipe.number(:shot_size), leak))

  var molding = Molding {
    parts: per_cavity(cavity => Part(cavity, mold.temperature(cavity), melt_temperature)),
    shot_size: recipe.number(:shot_size),
    leak,
  }

  molding.record()
  molding.fill(recipe)
  molding.pack(recipe)
  for edit part in molding.parts { part.cool(recipe.cool_time()) }
  molding
}

// How many mm of melt are in front of the screw, which at the end is the reserve that's left. It's
// whatever hasn't gone into the cups or past the valve, so no slip in the flow can lose melt.
pub fn Molding.cushion(self) -> F64 {
  left = @shot_size - @weight() / melt_density / screw_area - @leaked
  if left < rounding_error { 0.0 } else { left }
}

// What the whole shot weighs, in grams.
pub fn Molding.weight(self) -> F64 { @parts.sum(part => part.weight()) }

fn Molding.fill(edit self, recipe: Recipe) {
  var speed = 0.0
  while @cushion() > recipe.number(:transfer) and @time < max_fill_time {
    speed = approach(speed, recipe.number(:inject_speed), hydraulic_lag, step)
    @push(speed, recipe.number(:inject_pressure))
  }

  @fill_time = @time
}

fn Molding.pack(edit self, recipe: Recipe) {
  share_lost = hold_lost_per_mm * max(recipe.number(:shot_size) - firm_shot_size, 0.0)
  hold_pressure = recipe.number(:hold_pressure) * (1.0 - share_lost)
  var pressure = @pressure
  while @time < @fill_time + recipe.hold_time() {
    pressure = approach(pressure, hold_pressure, hydraulic_lag, step)
    @push(recipe.number(:inject_speed), pressure)
  }
}

// Moves the screw for one step, as fast as both limits allow. A screw that has reached the end of
// the barrel can't go on, and so can't keep up the pressure. But cups whose pressure is above its
// limit can push it back.
fn Molding.push(edit self, max_speed: F64, max_pressure: F64) {
  (seconds, position) = (step.float_seconds(), @cushion())
  var conductance = @leak, pushback = 0.0
  for part in @parts {
    gate = part.conductance()
    conductance += gate
    pushback += gate * part.pressure()
  }

  stroke_at_max_pressure = (conductance * max_pressure - pushback) * seconds / screw_area
  stroke = min(min(max_speed * seconds, position), stroke_at_max_pressure)

  @pressure = if stroke < stroke_at_max_pressure {
    (stroke * screw_area / seconds + pushback) / conductance
  } else if position > 0.0 or stroke < 0.0 {
    max_pressure
  } else {
    0.0
  }

  if @leak > 0.0 { @leaked += @leak * @pressure * seconds / screw_area }
  for edit part in @parts { part.feed(@pressure, step) }

  @time += step
  @peak_pressure = max(@peak_pressure, @pressure)
  @record()
}

// Adds this moment to the curve's sample for the interval that it falls in.
fn Molding.record(edit self) {
  sample = Sample {
    time: @time.ms().round_up(sample_interval.ms()) * 1ms,
    position: @cushion(),
    nozzle: @pressure,
    cavities: per_cavity(cavity => @parts[Int(cavity)].pressure()),
  }

  if edit @curve.last() is some(last) and last.time == sample.time {
    last = last.merged(sample)
  } else {
    @curve.push(sample)
  }
}
