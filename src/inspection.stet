// Inspects each cup, and gives it one verdict.
import ./mold { cavity_count }
import ./part { Part }
import ./recipe { Recipe }
import ./screw { Melt }

// What a good cup has to meet. Packing is the melt that went in, compared with the cavity's volume.
const max_degraded = 0.1             // the share of the melt that heat has spoiled
const max_unmelted = 1.0             // the percentage of it that is still solid
const max_eject_temperature = 75.0   // °C
const min_front_temperature = 190.0  // °C
const min_packing = 1.11
const max_packing_when_cold = 1.097       // for a cup that's ejected at 0 °C
const packing_allowed_per_degree = 0.001  // how much more a warmer one can have

const projected_area = 45.0  // cm² of each cup, over which its pressure pries the mold open
const bar_cm2_per_kn = 100.0
const open_vent_capacity = 52.0  // cm³/s of air, with no clamp force
const vent_lost_per_kn = 0.012   // cm³/s

// The rest are there so that no end of a range is free (rule 6 in NOTES.md). Each group gives one
// setting a cost, and none affects the standard recipe's cups.
//
// A high `inject_pressure` jolts the mold at transfer, even if the nozzle never reaches it.
const smooth_inject_pressure = 1500.0  // bar
const jolt_per_bar = 0.25              // kN on each cavity, for each bar above that

// A low `coolant_temp` makes the mold sweat, and the damp chills the front.
const dew_point = 12.0             // °C
const damp_chill_per_degree = 6.0  // degrees off the front, for each degree below that

// A long `cool_time` lets a cup shrink onto its core, however warm the mold is.
const harmless_cool_time = 15.0        // seconds
const packing_lost_per_second = 0.001  // off the most packing allowed, for each second over that

// A long `hold_time` strains the gate after it has frozen.
const max_gate_strain = 1500.0  // bar-seconds

// A cup that has several of these is counted under the first, which is its main defect.
pub table Defect | meaning: Str {
  short          | "the melt didn't reach the rim"
  flash          | "melt squeezed out between the halves of the mold"
  crack          | "the cup gripped its core or was strained, and the ejector broke it"
  burn           | "trapped air scorched the rim"
  streak         | "the melt was spoiled by too much heat for too long"
  unmelt         | "solid bits of pellet are in the wall"
  warp           | "the cup was still soft when it was ejected"
  sink           | "too little was packed in to make up for shrinkage"
  flow_mark      | "the front had nearly frozen when it reached the rim"
}

pub type Verdict = good | reject(Defect)

pub fn Verdict.name(self) -> Str {
  match self {
    :good => "good"
    :reject(defect) => defect.name
  }
}

pub type Cup {
  pub readonly part: Part,
  pub readonly defects: List<Defect>,
  pub readonly verdict: Verdict,
}
  claim (@verdict is :good) == @defects.is_empty()
  claim if @verdict is :reject(main) {
    @defects.has(main) and every other in @defects { Int(main) <= Int(other) }
  }

pub fn inspect(part: Part, melt: Melt, recipe: Recipe) -> Cup {
  defects = Defect.all.filter(defect => has_defect(defect, part, melt, recipe))
  verdict: Verdict = if defects.min_by(defect => Int(defect)) is some(main) {
    :reject(main)
  } else {
    :good
  }

  Cup { part, defects, verdict }
}

fn has_defect(defect: Defect, part: Part, melt: Melt, recipe: Recipe) -> Bool {
  clamp_force = recipe.number(:clamp_force)
  match defect {
    :short => part.filled < 1.0  // 1 is the rim.
    :flash => clamp_needed(part, melt, recipe) > clamp_force / F64(cavity_count) * part.cavity.seal
    :crack => part.packing() > cracking_limit(part, recipe) or part.gate_strain > max_gate_strain
    :burn => part.venting_rate > vent_capacity(clamp_force) * part.cavity.vent
    :streak => melt.degraded > max_degraded
    :unmelt => melt.unmelted > max_unmelted
    :warp => part.temperature > max_eject_temperature
    :sink => part.packing() < min_packing
    :flow_mark => coldest_front(part, melt, recipe) < min_front_temperature
  }
}

// How many kN keep a perfect seal from flashing. Thin melt gets through a narrower gap.
fn clamp_needed(part: Part, melt: Melt, recipe: Recipe) -> F64 {
  opening_force = part.peak_pressure * projected_area / bar_cm2_per_kn
  jolt = jolt_per_bar * max(recipe.number(:inject_pressure) - smooth_inject_pressure, 0.0)
  opening_force * (1.0 + melt.thinning) + jolt
}

// The temperature of the coldest melt in the front, when that last moved.
fn coldest_front(part: Part, melt: Melt, recipe: Recipe) -> F64 {
  damp_chill = damp_chill_per_degree * max(dew_point - recipe.number(:coolant_temp), 0.0)
  part.front_temperature - melt.cold_spots - damp_chill
}

// How many cm³ of air a perfect vent passes in a second. A hard clamp squeezes it shut.
fn vent_capacity(clamp_force: F64) -> F64 { open_vent_capacity - vent_lost_per_kn * clamp_force }

// The most packing that a cup can be ejected with. It shrinks tighter onto its core as it cools,
// and goes on shrinking if it's left there.
fn cracking_limit(part: Part, recipe: Recipe) -> F64 {
  overstay = max(recipe.number(:cool_time) - harmless_cool_time, 0.0)
  limit = max_packing_when_cold + packing_allowed_per_degree * part.temperature
  limit - packing_lost_per_second * overstay
}
