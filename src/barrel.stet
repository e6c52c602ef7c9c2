// The heated barrel, and how long it has soaked. Its temperatures are whole thousandths of a degree
// Celsius, so that the rule about soaking is exact.
import ./recipe { Recipe, Setting }

pub const tick = 100ms  // The press's time passes in steps of this length.
pub const soak_time = 5m
pub const degree = 1000
pub const room_temperature = 20 * degree

const soak_band = 10 * degree
const ticks_to_cool = 12_000  // Each tick, a zone loses one part in this many of its heat.

// `heater` is how much a zone's heater can warm it in a tick.
pub table Zone | setting: Setting | heater: Int {
  rear         | :rear_temp       | 60
  middle       | :middle_temp     | 70
  front        | :front_temp      | 90
}

const zone_count = Zone.all.size

type Temperature = Int where room_temperature <= it <= 300 * degree

pub type Barrel {
  pub readonly is_heating: Bool = false,
  temperatures: [Temperature; zone_count] = [room_temperature; zone_count],
  targets: [Temperature; zone_count],
  pub readonly soaked_for: Duration = 0s,
}
  claim 0s <= @soaked_for <= soak_time

  // Any moment away from temperature starts the soak again, and only time adds to it.
  claim if @soaked_for > 0s {
    @is_heating and every zone: Zone {
      -10 * degree <= @temperatures[Int(zone)] - @targets[Int(zone)] <= 10 * degree
    }
  }
  claim every method except [advance] { @soaked_for <= old @soaked_for }

fn targets_of(recipe: Recipe) -> [Temperature; zone_count] {
  [target_of(recipe, :rear), target_of(recipe, :middle), target_of(recipe, :front)]
}

fn target_of(recipe: Recipe, zone: Zone) -> Temperature {
  recipe.value(zone.setting).units * (degree / 10)
}

pub fn Barrel.new(recipe: Recipe) -> Barrel { Barrel { targets: targets_of(recipe) } }

pub fn Barrel.temperature(self, zone: Zone) -> Int { @temperatures[Int(zone)] }
pub fn Barrel.target(self, zone: Zone) -> Int { @targets[Int(zone)] }
pub fn Barrel.celsius(self, zone: Zone) -> F64 { F64(@temperature(zone)) / F64(degree) }
pub fn Barrel.is_soaked(self) -> Bool { @soaked_for >= soak_time }

pub fn Barrel.switch_heaters(edit self, is_on: Bool) {
  @is_heating = is_on
  if not is_on { @soaked_for = 0s }
}

// Points the heaters at the recipe's temperatures.
pub fn Barrel.aim(edit self, recipe: Recipe) {
  @targets = targets_of(recipe)
  if not is_in_band(@temperatures, @targets) { @soaked_for = 0s }
}

// Lets one tick pass.
pub fn Barrel.advance(edit self) {
  claim @soaked_for <= old @soaked_for + tick
  claim if (old self).is_soaked() { @is_soaked() }
  claim @targets == old @targets

  was_in_band = is_in_band(@temperatures, @targets)
  for zone in Zone.all {
    edit temperature = @temperatures[Int(zone)]
    cooled = temperature - (temperature - room_temperature).ceil_div(ticks_to_cool)
    wanted = @targets[Int(zone)] - cooled
    temperature = if @is_heating { cooled + wanted.clamp(0, zone.heater) } else { cooled }
  }

  is_soaking = @is_heating and was_in_band and is_in_band(@temperatures, @targets)
  @soaked_for = if is_soaking { min(@soaked_for + tick, soak_time) } else { 0s }
}

fn is_in_band(temperatures: [Temperature; zone_count], targets: [Temperature; zone_count]) -> Bool {
  every at in 0..zone_count { (temperatures[at] - targets[at]).abs() <= soak_band }
}
