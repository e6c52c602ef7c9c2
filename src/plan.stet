// What a study is to try: some values of one setting, and how many shots to make at each.
import ./recipe { Change, Setting, Value }

pub type Settling = Int where 0 <= it <= 100
pub type Scored = Int where 1 <= it <= 100

pub const default_settle: Settling = 10
pub const default_shots: Scored = 5

const min_values = 2
const max_values = 25

pub type Plan {
  pub readonly setting: Setting,
  pub readonly changes: List<Change>,  // one for each value, in the order in which they run
  pub readonly settle: Settling,       // shots at each value that aren't scored
  pub readonly shots: Scored,          // shots after those, which are
}
  claim min_values <= @changes.size <= max_values
  claim every change in @changes { change.setting == @setting }

// Plans values that go from `from` toward `to`. Returns none if the step isn't above 0, or if it
// gives too few values or too many.
pub fn Plan.of(from: Change, to: Change, step: Value, settle: Settling, shots: Scored) -> Plan? {
  require from.setting == to.setting

  // The values start at `from`, are a step apart, and go as far as they can without passing `to`.
  spec span = (to.value - from.value).abs()
  claim (result is not none) == (0 < step <= span < step * 25)
  claim if result is some(plan) {
    step * (plan.changes.size - 1) <= span < step * plan.changes.size
      and every at, change in plan.changes {
        change.value
          == if from.value < to.value { from.value + step * at } else { from.value - step * at }
      }
  }

  if step <= 0 { return none }
  count = (to.value - from.value).abs().units / step.units + 1
  if not (min_values <= count <= max_values) { return none }

  stride = if to.value < from.value { -step } else { step }
  changes = List.filled_by(count, at => {
    Change.of(from.setting, from.value + stride * at) else panic("both ends are within the range")
  })

  Plan { setting: from.setting, changes, settle, shots }
}

pub fn Plan.cycles_per_value(self) -> Int { @settle + @shots }

pub fn Plan.cycles(self) -> Int { @changes.size * @cycles_per_value() }
