// The screw, which melts pellets as it turns, and the melt that waits in the barrel for its shot.
import ./barrel { Barrel, Zone, degree, tick }
import ./lag { approach }
import ./recipe { Recipe }

const melting_point = 165 * degree
const barrel_capacity = 250.0      // all the melt along the screw, in mm of stroke
const melt_time_constant = 40.0    // how slowly the melt follows the barrel's heat, in seconds
const stroke_per_revolution = 9.0  // mm, with no back pressure
const stalling_pressure = 400.0    // the back pressure at which the screw would deliver nothing

const wall_film_lag = 25.0  // how many degrees cooler than a zone the melt on its wall stays
const coolest_melting_zone = 200.0  // A cooler zone lets pellets through, however they're kneaded.
const gentle_back_pressure = 120.0  // More than this breaks up the plastic's molecules.
const slowest_mixing_rpm = 60.0

// The last three describe the latest charge.
pub data Melt {
  temperature: F64,
  degraded: F64 = 0.0,    // the share that heat has spoiled
  unmelted: F64 = 0.0,    // the percentage that is still solid
  thinning: F64 = 0.0,    // how much kneading has thinned it, where 1 is twice as runny
  cold_spots: F64 = 0.0,  // how many degrees colder than the rest its unmixed parts are
}

pub type Screw {
  pub readonly position: F64 = 0.0,  // how many mm of melt are in front of it
  pub readonly revolutions: F64 = 0.0,
  pub readonly melt: Melt,
}
  claim every method except [turn, purge] { identical(@revolutions, old @revolutions) }

pub fn Screw.new(temperature: F64) -> Screw { Screw { melt: Melt { temperature } } }

pub fn Screw.is_charged(self, recipe: Recipe) -> Bool { @position >= recipe.number(:shot_size) }

// Leaves the melt in the barrel's heat for one tick. It spoils twice as fast for each 4 degrees,
// and one hot zone is enough, since all of it passes that zone's wall.
pub fn Screw.dwell(edit self, barrel: Barrel) {
  @melt.temperature = approach(@melt.temperature, wall_heat(barrel), melt_time_constant, tick)
  var hottest = @melt.temperature
  for zone in Zone.all { hottest = max(hottest, barrel.celsius(zone) - wall_film_lag) }
  life = 200_000.0 / F64(2.0).pow((hottest - 230.0) / 4.0)
  @melt.degraded = approach(@melt.degraded, 1.0, life, tick)
}

// Turns for one tick, which gathers fresh melt in front of the screw, up to the shot size. If the
// last cushion is more than that already, the excess is purged.
pub fn Screw.turn(edit self, recipe: Recipe, barrel: Barrel) {
  proved require barrel.soaked_for >= 5m

  // What the soak is for: solid plastic anywhere in the barrel would snap the screw.
  proved require every zone: Zone { barrel.temperature(zone) > melting_point }

  (rpm, back_pressure) = (recipe.number(:screw_speed), recipe.number(:back_pressure))
  revolutions = rpm / 60.0 * tick.float_seconds()
  gathered = revolutions * stroke_per_revolution * (1.0 - back_pressure / stalling_pressure)
  @revolutions += revolutions
  @position = min(@position + gathered, recipe.number(:shot_size))

  // Cold pellets draw heat from the melt, and shearing them puts heat back.
  fresh_temperature = wall_heat(barrel) - 25.0 + 0.1 * rpm + 0.15 * back_pressure
  fresh_share = gathered / barrel_capacity
  @melt.temperature += (fresh_temperature - @melt.temperature) * fresh_share
  @melt.degraded *= 1.0 - fresh_share
  @melt.unmelted = unmelted(rpm, back_pressure, barrel)
  @melt.thinning = max(back_pressure - gentle_back_pressure, 0.0) / 130.0
  @melt.cold_spots = max(slowest_mixing_rpm - rpm, 0.0)
}

// Leaves the screw where an injection ended.
pub fn Screw.discharge(edit self, cushion: F64) { @position = cushion }

// Makes one charge, by the same turns as a cycle would, and pushes all of it out as waste.
pub fn Screw.purge(edit self, recipe: Recipe, barrel: Barrel) {
  proved require barrel.soaked_for >= 5m
  proved require every zone: Zone { barrel.temperature(zone) > melting_point }

  @turn(recipe, barrel)  // A cycle turns once even if the last cushion is a whole charge.
  while not @is_charged(recipe) { @turn(recipe, barrel) }
  @discharge(0.0)
}

// The temperature that the melt would settle at. The last zone that it passes counts most.
fn wall_heat(barrel: Barrel) -> F64 {
  0.15 * barrel.celsius(:rear) + 0.3 * barrel.celsius(:middle) + 0.55 * barrel.celsius(:front)
}

// Pellets survive if they're hurried through cool zones with little pressure to knead them.
fn unmelted(rpm: F64, back_pressure: F64, barrel: Barrel) -> F64 {
  (rear, middle) = (barrel.celsius(:rear), barrel.celsius(:middle))
  melting_heat = (rear + middle) / 2.0
  hurried = rpm / (1.9 * back_pressure + 120.0) * ((217.5 - melting_heat) / 50.0).exp()
  hurried + 0.05 * max(coolest_melting_zone - min(rear, middle), 0.0)
}
