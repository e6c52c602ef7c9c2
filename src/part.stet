// The plastic in one cavity, as it flows in, is squeezed and cools. Volumes are in cm³, pressures
// in bar and temperatures in °C. The numbers are roughly those of polypropylene.
import ./lag { approach }
import ./mold { Cavity }

pub const melt_density = 0.74  // g/cm³, at `reference_temperature`

const reference_temperature = 230.0
const freezing_temperature = 130.0
const shrinkage_per_degree = 0.001
const stiffness = 8000.0  // the pressure that a cavity would have with twice the melt that fits
const runner_resistance = 22.0  // bar for each cm³/s
const wall_resistance = 26.0  // the same, along the whole of a wall that's 1 mm thick
const venting_from = 0.85  // Once a cavity is this full, its air can leave only by the vent.
const early_venting = 0.6  // Until then, this share of it does.

pub type Part {
  pub readonly cavity: Cavity,
  steel_temperature: F64,
  melt_temperature: F64,
  pub readonly temperature: F64,
  melt: F64 = 0.0,  // how much has entered, measured at `reference_temperature`
  pub readonly filled: F64 = 0.0,  // how far the front has come, where 1 is the rim
  pub readonly front_temperature: F64,  // the temperature when the front last moved
  pub readonly venting_rate: F64 = 0.0,  // the fastest that air was driven to the vent, in cm³/s
  pub readonly peak_pressure: F64 = 0.0,
  pub readonly gate_strain: F64 = 0.0,  // the nozzle's pressure on the frozen gate, in bar-seconds
}

pub fn Part.new(cavity: Cavity, steel_temperature: F64, melt_temperature: F64) -> Part {
  Part {
    cavity,
    steel_temperature,
    melt_temperature,
    temperature: melt_temperature,
    front_temperature: melt_temperature,
  }
}

// In grams.
pub fn Part.weight(self) -> F64 { @melt * melt_density }

// How much melt went in, compared with the cavity's volume. A cup needs well over 1, since it
// shrinks.
pub fn Part.packing(self) -> F64 { @melt / @cavity.volume() }

// How much room the plastic would take now if nothing held it in, where 1 is the whole cavity.
fn Part.bulk(self) -> F64 {
  @packing() * (1.0 - shrinkage_per_degree * (reference_temperature - @temperature))
}

pub fn Part.pressure(self) -> F64 { stiffness * max(@bulk() - 1.0, 0.0) }

// How many cm³/s flow in for each bar by which the nozzle's pressure is above the cavity's.
pub fn Part.conductance(self) -> F64 {
  if @temperature <= freezing_temperature { return 0.0 }
  warmth = (@temperature - freezing_temperature) / (reference_temperature - freezing_temperature)
  resistance = runner_resistance * @cavity.runner + wall_resistance * @filled / @cavity.wall.powi(3)
  warmth * warmth.sqrt() / resistance
}

// Lets melt flow for a short time. It flows back out if the cavity has the higher pressure.
pub fn Part.feed(edit self, nozzle_pressure: F64, time: Duration) {
  rate = @conductance() * (nozzle_pressure - @pressure())
  added = rate * time.float_seconds()
  @melt += added
  if added > 0.0 {
    @temperature += (@melt_temperature - @temperature) * added / @melt
  }

  if @temperature <= freezing_temperature { @gate_strain += nozzle_pressure * time.float_seconds() }

  @cool(time)

  reached = min(@bulk(), 1.0)
  if reached > @filled {
    @filled = reached
    @front_temperature = @temperature
    vented_share = if reached > venting_from { 1.0 } else { early_venting }
    @venting_rate = max(@venting_rate, rate * vented_share)
  }

  @peak_pressure = max(@peak_pressure, @pressure())
}

pub fn Part.cool(edit self, time: Duration) {
  @temperature = approach(@temperature, @steel_temperature, @cavity.cooling_time(), time)
}
