// Inspects each cup, and gives it one verdict.
import ./mold { cavity_count }
import ./part { Part }
import ./recipe { Recipe }
import ./screw { Melt }

const projected_area = 45.0  // cm² of each cup, over which its pressure pries the mold open
const max_gate_strain = 1500.0  // bar-seconds
const smooth_inject_pressure = 1500.0  // With a higher limit, the ram jolts the mold at transfer.
const dew_point = 12.0  // Colder coolant makes the mold sweat, and the damp chills the front.

// A cup that has several of these is counted under the first, which is its main defect.
pub table Defect | meaning: Str {
  short          | "the melt didn't reach the rim"
  flash          | "melt squeezed out between the halves of the mold"
  crack          | "the cup gripped its core or was strained, and the ejector broke it"
  burn           | "trapped air scorched the rim"
  streak         | "the melt was spoiled by too much heat for too long"
  unmelt         | "solid bits of pellet are in the wall"
  warp           | "the cup was still soft when it was ejected"
  sink           | "too little was packed in to make up for shrinkage"
  flow_mark      | "the front had nearly frozen when it reached the rim"
}

pub type Verdict = good | reject(Defect)

pub fn Verdict.name(self) -> Str {
  match self {
    :good => "good"
    :reject(defect) => defect.name
  }
}

pub type Cup {
  pub readonly part: Part,
  pub readonly defects: List<Defect>,
  pub readonly verdict: Verdict,
}
  claim (@verdict is :good) == @defects.is_empty()
  claim if @verdict is :reject(main) {
    @defects.has(main) and every other in @defects { Int(main) <= Int(other) }
  }

pub fn inspect(part: Part, melt: Melt, recipe: Recipe) -> Cup {
  defects = Defect.all.filter(defect => has_defect(defect, part, melt, recipe))
  verdict: Verdict = if defects.min_by(defect => Int(defect)) is some(main) {
    :reject(main)
  } else {
    :good
  }

  Cup { part, defects, verdict }
}

fn has_defect(defect: Defect, part: Part, melt: Melt, recipe: Recipe) -> Bool {
  clamp_force = recipe.number(:clamp_force)
  match defect {
    :short => part.filled < 1.0
    :flash => clamp_needed(part, melt, recipe) > clamp_force / F64(cavity_count) * part.cavity.seal
    :crack => part.packing() > cracking_limit(part, recipe) or part.gate_strain > max_gate_strain
    :burn => part.venting_rate > vent_capacity(clamp_force) * part.cavity.vent
    :streak => melt.degraded > 0.1
    :unmelt => melt.unmelted > 1.0
    :warp => part.temperature > 75.0
    :sink => part.packing() < 1.11
    :flow_mark => coldest_front(part, melt, recipe) < 190.0
  }
}

// How many kN keep a perfect seal from flashing. Thin melt gets through a narrower gap.
fn clamp_needed(part: Part, melt: Melt, recipe: Recipe) -> F64 {
  opening_force = part.peak_pressure * projected_area / 100.0
  jolt = 0.25 * max(recipe.number(:inject_pressure) - smooth_inject_pressure, 0.0)
  opening_force * (1.0 + melt.thinning) + jolt
}

// The temperature of the coldest melt in the front, when that last moved.
fn coldest_front(part: Part, melt: Melt, recipe: Recipe) -> F64 {
  damp_chill = 6.0 * max(dew_point - recipe.number(:coolant_temp), 0.0)
  part.front_temperature - melt.cold_spots - damp_chill
}

// How many cm³ of air a perfect vent passes in a second. A hard clamp squeezes it shut.
fn vent_capacity(clamp_force: F64) -> F64 { 52.0 - 0.012 * clamp_force }

// The most packing that a cup can be ejected with. It shrinks tighter onto its core as it cools,
// and goes on shrinking if it's left there, however warm the mold is.
fn cracking_limit(part: Part, recipe: Recipe) -> F64 {
  overstay = max(recipe.number(:cool_time) - 15.0, 0.0)
  1.097 + 0.001 * part.temperature - 0.001 * overstay
}
