// The screw, which melts pellets as it turns, and the melt that waits in the barrel for its shot.
import ./barrel { Barrel, Zone, degree, tick }
import ./lag { approach }
import ./recipe { Recipe }

const melting_point = 165 * degree
const barrel_capacity = 250.0      // all the melt along the screw, in mm of stroke
const melt_time_constant = 40.0    // how slowly the melt follows the barrel's heat, in seconds
const stroke_per_revolution = 9.0  // mm, with no back pressure
const stalling_pressure = 400.0    // bar of back pressure at which the screw would deliver nothing
const seconds_per_minute = 60.0

// Cold pellets draw heat from fresh melt, and shearing them puts heat back.
const pellet_chill = 25.0        // degrees
const shear_heat_per_rpm = 0.1   // degrees
const shear_heat_per_bar = 0.15  // degrees, for each bar of back pressure

// Heat spoils the melt.
const rated_life = 200_000.0          // the time constant of that, in seconds
const rated_life_temperature = 230.0  // °C at which it has that life
const degrees_to_halve_life = 4.0

// A screw at its melting speed leaves 1% of the pellets solid. Back pressure kneads them, and so
// raises that speed.
const unkneaded_melting_rpm = 120.0  // with no back pressure
const melting_rpm_per_bar = 1.9
const rated_melting_heat = 217.5  // °C, the mean of the rear and middle zones at which those hold
const melting_heat_scale = 50.0   // Each drop of this many degrees leaves e times as much solid.

// The rest are there so that no end of a range is free (rule 6 in NOTES.md), and none affects the
// standard recipe's cups.
//
// Any one hot zone spoils the melt, since all of it passes that zone's wall.
const wall_film_lag = 25.0  // how many degrees cooler than a zone the melt on its wall stays

// A low `rear_temp` or `middle_temp` lets pellets through, however they're kneaded.
const coolest_melting_zone = 200.0  // °C
const unmelted_per_degree = 0.05    // percent, for each degree below that

// A high `back_pressure` breaks up the plastic's molecules, which thins the melt.
const gentle_back_pressure = 120.0  // bar
const thinning_pressure = 130.0     // how many bar above that make it twice as runny

// A low `screw_speed` mixes poorly, and leaves cold spots.
const slowest_mixing_rpm = 60.0
const cold_spots_per_rpm = 1.0  // degrees, for each rpm below that

// The last three describe the latest charge.
pub data Melt {
  temperature: F64,
  degraded: F64 = 0.0,    // the share that heat has spoiled
  unmelted: F64 = 0.0,    // the percentage that is still solid
  thinning: F64 = 0.0,    // how much kneading has thinned it, where 1 is twice as runny
  cold_spots: F64 = 0.0,  // how many degrees colder than the rest its unmixed parts are
}

pub type Screw {
  pub readonly position: F64 = 0.0,  // how many mm of melt are in front of it
  pub readonly revolutions: F64 = 0.0,
  pub readonly melt: Melt,
}
  claim every method except [turn, purge] { identical(@revolutions, old @revolutions) }

pub fn Screw.new(temperature: F64) -> Screw { Screw { melt: Melt { temperature } } }

pub fn Screw.is_charged(self, recipe: Recipe) -> Bool { @position >= recipe.number(:shot_size) }

// Leaves the melt in the barrel's heat for one tick. It spoils at the pace of its hottest part.
pub fn Screw.dwell(edit self, barrel: Barrel) {
  @melt.temperature = approach(@melt.temperature, wall_heat(barrel), melt_time_constant, tick)
  var hottest = @melt.temperature
  for zone in Zone.all { hottest = max(hottest, barrel.celsius(zone) - wall_film_lag) }
  life = rated_life / F64(2.0).pow((hottest - rated_life_temperature) / degrees_to_halve_life)
  @melt.degraded = approach(@melt.degraded, 1.0, life, tick)
}

// Turns for one tick, which gathers fresh melt in front of the screw, up to the shot size. If the
// last cushion is more than that already, the excess is dropped.
pub fn Screw.turn(edit self, recipe: Recipe, barrel: Barrel) {
  proved require barrel.soaked_for >= 5m

  // What the soak is for: solid plastic anywhere in the barrel would snap the screw.
  proved require every zone: Zone { barrel.temperature(zone) > melting_point }

  (rpm, back_pressure) = (recipe.number(:screw_speed), recipe.number(:back_pressure))
  revolutions = rpm / seconds_per_minute * tick.float_seconds()
  gathered = revolutions * stroke_per_revolution * (1.0 - back_pressure / stalling_pressure)
  @revolutions += revolutions
  @position = min(@position + gathered, recipe.number(:shot_size))
  @melt.mix_in_fresh(gathered / barrel_capacity, rpm, back_pressure, barrel)
}

// Replaces a share of the melt with what the screw has just made from pellets.
fn Melt.mix_in_fresh(edit self, share: F64, rpm: F64, back_pressure: F64, barrel: Barrel) {
  chilled = wall_heat(barrel) - pellet_chill
  fresh_temperature = chilled + shear_heat_per_rpm * rpm + shear_heat_per_bar * back_pressure
  @temperature += (fresh_temperature - @temperature) * share
  @degraded *= 1.0 - share
  @unmelted = unmelted(rpm, back_pressure, barrel)
  @thinning = max(back_pressure - gentle_back_pressure, 0.0) / thinning_pressure
  @cold_spots = cold_spots_per_rpm * max(slowest_mixing_rpm - rpm, 0.0)
}

// Leaves the screw where an injection ended.
pub fn Screw.discharge(edit self, cushion: F64) { @position = cushion }

// Makes one charge, by the same turns as a cycle would, and pushes all of it out as waste.
pub fn Screw.purge(edit self, recipe: Recipe, barrel: Barrel) {
  // These are what `turn` requires. Only the press can prove them, so they're passed on to it.
  proved require barrel.soaked_for >= 5m
  proved require every zone: Zone { barrel.temperature(zone) > melting_point }

  @turn(recipe, barrel)  // A cycle turns once even if the last cushion is a whole charge.
  while not @is_charged(recipe) { @turn(recipe, barrel) }
  @discharge(0.0)
}

// The temperature that the melt would settle at. Each zone has a share in it, and the last that
// the melt passes has the largest.
fn wall_heat(barrel: Barrel) -> F64 {
  0.15 * barrel.celsius(:rear) + 0.3 * barrel.celsius(:middle) + 0.55 * barrel.celsius(:front)
}

// The percentage of fresh melt that is still solid. Pellets survive if they're hurried through cool
// zones with little pressure to knead them.
fn unmelted(rpm: F64, back_pressure: F64, barrel: Barrel) -> F64 {
  (rear, middle) = (barrel.celsius(:rear), barrel.celsius(:middle))
  melting_heat = (rear + middle) / 2.0
  melting_rpm = melting_rpm_per_bar * back_pressure + unkneaded_melting_rpm
  hurried = rpm / melting_rpm * ((rated_melting_heat - melting_heat) / melting_heat_scale).exp()
  hurried + unmelted_per_degree * max(coolest_melting_zone - min(rear, middle), 0.0)
}
