// The non-return valve at the tip of the screw, and the monitor that recognizes when it leaks. The
// monitor never sees the valve. It has only what a real press could measure.
import ./molding { screw_area }
import ./part { melt_density }

// This has to raise the alarm within 30 shots even where a leak costs least: when freshly purged
// melt at its hottest only just fills a hot mold. There the alarm comes on about the 26th.
const leak_added_per_shot = 0.0005

const shots_to_wear_out = 50
const shortfall_allowed = 1.0  // mm
const low_shots_for_alarm = 3

// Once the valve is damaged, the melt that rushes past wears it further with every shot.
pub type Valve { wear: Int = 0 }

pub fn Valve.new() -> Valve { Valve {} }

pub fn Valve.is_damaged(self) -> Bool { @wear != 0 }

pub fn Valve.damage(edit self) { @wear = max(@wear, 1) }

pub fn Valve.endure_shot(edit self) {
  if 0 < @wear < shots_to_wear_out { @wear += 1 }
}

// How many cm³/s slip back past the valve for each bar in front of it.
pub fn Valve.leak(self) -> F64 { F64(@wear) * leak_added_per_shot }

// Returns how many mm smaller the cushion is than the weight of the cups explains. Harder packing
// or a smaller shot size shrinks the cushion too, but leaves no shortfall.
pub fn cushion_shortfall(shot_size: F64, cushion: F64, weight: F64) -> F64 {
  shot_size - weight / melt_density / screw_area - cushion
}

pub type Diagnosis = sound | suspect | leaking

pub type Monitor { low_shots_in_a_row: Int = 0 }
  claim 0 <= @low_shots_in_a_row <= low_shots_for_alarm

pub fn Monitor.new() -> Monitor { Monitor {} }

pub fn Monitor.diagnosis(self) -> Diagnosis {
  if @low_shots_in_a_row == 0 { return :sound }
  if @low_shots_in_a_row < low_shots_for_alarm { :suspect } else { :leaking }
}

pub fn Monitor.observe(edit self, shortfall: F64) {
  // Gentle settings can hide a leak but not mend it, so the alarm stays on.
  claim if (old self).diagnosis() is :leaking { @diagnosis() is :leaking }

  if @diagnosis() is :leaking { return }
  @low_shots_in_a_row = if shortfall > shortfall_allowed { @low_shots_in_a_row + 1 } else { 0 }
}

pub fn Monitor.after_shot(self, shortfall: F64) -> Monitor {
  var monitor = self
  monitor.observe(shortfall)
  monitor
}

// Three shots in a row that are over 1 mm short raise the alarm, whatever came before them.
pub proof fn three_low_shots_raise_the_alarm(
  monitor: Monitor,
  first: F64,
  second: F64,
  third: F64,
) {
  require first > 1.0, second > 1.0, third > 1.0
  claim monitor.after_shot(first).diagnosis() is not :sound
  claim monitor.after_shot(first).after_shot(second).after_shot(third).diagnosis() is :leaking
}
