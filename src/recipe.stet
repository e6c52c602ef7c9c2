// The settings that a technician can change, and a recipe, which has a value for each of them.

pub type Value = Decimal(1)

// The standard values make good cups in every cavity. The ranges of `transfer` and `shot_size`
// don't overlap, so the screw always starts behind the point where it switches to holding.
pub table Setting | unit: Str | low: Value | high: Value | standard: Value {
  rear_temp       | "C"       | 180        | 300         | 210
  middle_temp     | "C"       | 180        | 300         | 225
  front_temp      | "C"       | 180        | 300         | 235
  coolant_temp    | "C"       | 5          | 80          | 25
  shot_size       | "mm"      | 50         | 100         | 70
  screw_speed     | "rpm"     | 30         | 300         | 150
  back_pressure   | "bar"     | 0          | 250         | 80
  inject_speed    | "mm/s"    | 20         | 200         | 70
  inject_pressure | "bar"     | 200        | 2000        | 1400
  transfer        | "mm"      | 0          | 45          | 17
  hold_pressure   | "bar"     | 0          | 1000        | 400
  hold_time       | "s"       | 0          | 10          | 2.5
  cool_time       | "s"       | 0          | 60          | 5
  clamp_force     | "kN"      | 500        | 2500        | 1500
}

const setting_count = Setting.all.size

pub type Change { pub readonly setting: Setting, pub readonly value: Value }
  claim @setting.low <= @value <= @setting.high

// Returns none if the value is outside the setting's range.
pub fn Change.of(setting: Setting, value: Value) -> Change? {
  claim (result is not none) == (setting.low <= value <= setting.high)
  claim if result is some(change) { change.setting == setting and change.value == value }

  if setting.low <= value <= setting.high { Change { setting, value } } else { none }
}

pub type Recipe { values: [Value; setting_count] }
  claim every setting: Setting { setting.low <= @values[Int(setting)] <= setting.high }

pub fn Recipe.standard() -> Recipe {
  var values = [Value(0); setting_count]
  for setting in Setting.all { values[Int(setting)] = setting.standard }
  Recipe { values }
}

pub fn Recipe.value(self, setting: Setting) -> Value { @values[Int(setting)] }

pub fn Recipe.number(self, setting: Setting) -> F64 { F64(@value(setting)) }

pub fn Recipe.hold_time(self) -> Duration { @value(:hold_time).units * 100ms }

pub fn Recipe.cool_time(self) -> Duration { @value(:cool_time).units * 100ms }

// Returns this recipe with all of the changes made. The last change to a setting wins.
pub fn Recipe.changed(self, changes: [Change]) -> Recipe {
  claim every setting: Setting {
    result.value(setting) == last_value(changes, setting, @value(setting))
  }

  var recipe = self
  for change in changes { recipe.values[Int(change.setting)] = change.value }

  recipe
}

spec fn last_value(changes: [Change], setting: Setting, before: Value) -> Value {
  change = changes.last() else return before
  if change.setting == setting { return change.value }
  last_value(changes[..changes.size - 1], setting, before)
}
