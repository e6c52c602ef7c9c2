// Works out what one charge of melt does in the mold. The screw fills at a set speed as far as the
// transfer position, and then packs at a set pressure. The gates shut, and the cups cool. All the
// cavities draw on one nozzle, so each takes what its own resistance allows.
import ./lag { approach }
import ./mold { Mold, cavity_count, per_cavity }
import ./part { Part }
import ./recipe { Recipe }

pub const screw_area = 1.59  // cm³ of melt for each mm of stroke

const step = 2ms
const sample_interval = 50ms
const max_fill_time = 5s    // A screw that can't reach the transfer position then packs anyway.
const hydraulic_lag = 0.04  // the time constant of a change in speed or pressure, in seconds

const firm_shot_size = 80.0  // A larger charge is spongy, and passes on less of the hold pressure.
const hold_lost_per_mm = 0.04

// A point on the pressure curve. `position` is the screw's, in mm, and the pressures are in bar.
pub data Sample { time: Duration, position: F64, nozzle: F64, cavities: [F64; cavity_count] }

pub type Molding {
  pub readonly parts: [Part; cavity_count],
  pub readonly curve: List<Sample> = [],
  pub readonly fill_time: Duration = 0s,
  pub readonly peak_pressure: F64 = 0.0,
  leak: F64,
  time: Duration = 0s,
  position: F64,
  pressure: F64 = 0.0,
}

// `leak` is how many cm³/s slip back past the screw's valve for each bar.
pub fn Molding.new(recipe: Recipe, mold: Mold, melt_temperature: F64, leak: F64 = 0.0) -> Molding {
  var molding = Molding {
    parts: per_cavity(cavity => Part(cavity, mold.temperature(cavity), melt_temperature)),
    leak,
    position: recipe.number(:shot_size),
  }

  molding.take_sample()
  molding.fill(recipe)
  molding.pack(recipe)
  for edit part in molding.parts { part.cool(recipe.cool_time()) }
  molding
}

// The reserve of melt that is left in front of the screw, in mm.
pub fn Molding.cushion(self) -> F64 { @position }

// What the whole shot weighs, in grams.
pub fn Molding.weight(self) -> F64 { @parts.sum(part => part.weight()) }

fn Molding.fill(edit self, recipe: Recipe) {
  var speed = 0.0
  while @position > recipe.number(:transfer) and @time < max_fill_time {
    speed = approach(speed, recipe.number(:inject_speed), hydraulic_lag, step)
    @push(speed, recipe.number(:inject_pressure))
  }

  @fill_time = @time
}

fn Molding.pack(edit self, recipe: Recipe) {
  share_lost = hold_lost_per_mm * max(recipe.number(:shot_size) - firm_shot_size, 0.0)
  hold_pressure = recipe.number(:hold_pressure) * (1.0 - share_lost)
  var pressure = @pressure
  while @time < @fill_time + recipe.hold_time() {
    pressure = approach(pressure, hold_pressure, hydraulic_lag, step)
    @push(recipe.number(:inject_speed), pressure)
  }
}

// Moves the screw for one step, as fast as both limits allow. A screw that has reached the end of
// the barrel can't go on, and so can't keep up the pressure. But cups whose pressure is above its
// limit can push it back.
fn Molding.push(edit self, max_speed: F64, max_pressure: F64) {
  seconds = step.float_seconds()
  conductance = @leak + @parts.sum(part => part.conductance())
  pushback = @parts.sum(part => part.conductance() * part.pressure())
  stroke_at_max_pressure = (conductance * max_pressure - pushback) * seconds / screw_area
  stroke = min(min(max_speed * seconds, @position), stroke_at_max_pressure)

  @pressure = if stroke < stroke_at_max_pressure {
    (stroke * screw_area / seconds + pushback) / conductance
  } else if @position > 0.0 or stroke < 0.0 {
    max_pressure
  } else {
    0.0
  }

  @position -= stroke
  for edit part in @parts { part.feed(@pressure, step) }

  @time += step
  @peak_pressure = max(@peak_pressure, @pressure)
  if @time % sample_interval == 0s { @take_sample() }
}

fn Molding.take_sample(edit self) {
  cavities = per_cavity(cavity => @parts[Int(cavity)].pressure())
  @curve.push(Sample { time: @time, position: @position, nozzle: @pressure, cavities })
}
