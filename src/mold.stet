// The mold: its six unequal cavities, and the heat that their steel keeps from shot to shot.
import ./lag { approach }

// `wall` is the cup's thickness in mm. The other columns compare a cavity with a perfect one: how
// hard it is to push melt down its `runner`, and how well its water channel, its air vent and the
// seal of its parting line work.
pub table Cavity | wall: F64 | runner: F64 | cooling: F64 | vent: F64 | seal: F64 {
  one            | 1.20      | 1.00        | 1.00         | 1.00      | 1.00
  two            | 1.20      | 0.94        | 1.00         | 1.10      | 0.85
  three          | 1.21      | 1.00        | 0.60         | 1.00      | 1.00
  four           | 1.19      | 0.98        | 0.95         | 0.70      | 0.95
  five           | 1.27      | 1.04        | 0.95         | 0.95      | 1.00
  six            | 1.15      | 1.12        | 1.10         | 0.90      | 1.00
}

pub const cavity_count = Cavity.all.size

const volume_per_wall = 11.7      // cm³ for each mm of wall
const steel_time_constant = 60.0  // seconds
const warming_per_heat = 0.0018   // degrees of steel for each degree that a gram of plastic loses

// Technicians count cavities from 1.
pub fn Cavity.number(self) -> Int { Int(self) + 1 }

// In cm³.
pub fn Cavity.volume(self) -> F64 { @wall * volume_per_wall }

// The time constant, in seconds, with which plastic in this cavity cools toward the steel.
pub fn Cavity.cooling_time(self) -> F64 { 2.2 * @wall * @wall }

// Returns an array that has `f`'s value for each cavity.
pub fn per_cavity<T: Owned>(f: fn(Cavity) -> T) -> [T; cavity_count] {
  [f(:one), f(:two), f(:three), f(:four), f(:five), f(:six)]
}

pub type Mold { steel: [F64; cavity_count] }

pub fn Mold.new(temperature: F64) -> Mold { Mold { steel: [temperature; cavity_count] } }

pub fn Mold.temperature(self, cavity: Cavity) -> F64 { @steel[Int(cavity)] }

// Takes in the heat of `grams` of plastic that cooled by `degrees`.
pub fn Mold.absorb(edit self, cavity: Cavity, grams: F64, degrees: F64) {
  @steel[Int(cavity)] += grams * degrees * warming_per_heat
}

// Lets the water carry heat away, or bring it, for a while.
pub fn Mold.circulate(edit self, coolant: F64, time: Duration) {
  for cavity in Cavity.all {
    edit steel = @steel[Int(cavity)]
    steel = approach(steel, coolant, steel_time_constant / cavity.cooling, time)
  }
}
