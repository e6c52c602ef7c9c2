// A study, which takes one setting through the values of a plan, and scores the cups at each.
import ./inspection { Cup }
import ./mold { cavity_count }
import ./plan { Plan }
import ./recipe { Change, Recipe, Setting, Value }
import ./tally { Tally, adds_one_shot }
import ./valve { Diagnosis }

pub type State = running | done | stopped

// What one value's scored shots have come to so far.
pub data Step {
  value: Value,
  tally: Tally = Tally(),
  cycle_time: Duration = 0s,      // of them all together
  diagnosis: Diagnosis = :sound,  // at the latest
}

pub fn Step.good_per_hour(self) -> Int {
  require @cycle_time > 0s

  1h * @tally.total(:good) / @cycle_time
}

pub type Study {
  pub readonly plan: Plan,
  pub readonly steps: List<Step>,  // one for each of the plan's values
  pub readonly state: State = :running,
  pub readonly at: Int = 0,    // which of the plan's values it has reached
  pub readonly made: Int = 0,  // how many shots have been made with that value
}
  claim 0 <= @at < @steps.size == @plan.changes.size
  claim every at, step in @steps { step.value == @plan.changes[at].value }

  // Each value gets the plan's shots, of which only those after settling are scored.
  claim if @state is :done {
    @at == @steps.size - 1 and @made == @plan.settle + @plan.shots
  } else {
    0 <= @made < @plan.settle + @plan.shots
  }
  claim every at, step in @steps {
    step.tally.shots
      == if at < @at { @plan.shots } else if at == @at { max(@made - @plan.settle, 0) } else { 0 }
  }

pub fn Study.new(plan: Plan) -> Study {
  Study { plan, steps: plan.changes.map(change => Step { value: change.value }) }
}

pub fn Study.change(self) -> Change { @plan.changes[@at] }

// Scores a shot that has come out, unless it was only for settling. After a value's last shot, it
// moves on to the next value.
pub fn Study.record(
  edit self,
  cups: [Cup; cavity_count],
  cycle_time: Duration,
  diagnosis: Diagnosis,
) {
  require @state is :running
  claim scores_one_shot(old self, self, cups)

  if @made >= @plan.settle {
    edit step = @steps[@at]
    step.tally.record(cups)
    step.cycle_time += cycle_time
    step.diagnosis = diagnosis
  }

  @made += 1
  if @made < @plan.cycles_per_value() { return }

  if @at + 1 < @plan.changes.size {
    @at += 1
    @made = 0
  } else {
    @state = :done
  }
}

// Ends the study, unless it has ended already.
pub fn Study.stop(edit self) {
  if @state is :running { @state = :stopped }
}

// Whether a recipe has this step's value, and the technicians' own for every other setting.
pub spec fn Study.is_recipe_of(self, step: Step, recipe: Recipe, own: Recipe) -> Bool {
  every setting: Setting {
    recipe.value(setting) == if setting == @plan.setting { step.value } else { own.value(setting) }
  }
}

// Whether `after` is `before` with these cups added once, to the value that it had reached, unless
// that was still settling.
pub spec fn scores_one_shot(before: Study, after: Study, cups: [Cup; cavity_count]) -> Bool {
  after.steps.size == before.steps.size and every at, step in before.steps {
    if at == before.at and before.made >= before.plan.settle {
      adds_one_shot(step.tally, after.steps[at].tally, cups)
    } else {
      after.steps[at] == step
    }
  }
}
