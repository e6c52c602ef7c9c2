// A study, which takes one setting through the values of a plan, and scores the cups at each.
import ./inspection { Cup }
import ./mold { cavity_count }
import ./plan { Plan }
import ./recipe { Change, Value }
import ./tally { Tally }
import ./valve { Diagnosis }

pub type State = running | done | stopped

// What one value's scored shots have come to so far.
pub data Step {
  value: Value,
  tally: Tally = Tally(),
  cycle_time: Duration = 0s,      // of them all together
  diagnosis: Diagnosis = :sound,  // at the latest
}

pub fn Step.good_per_hour(self) -> Int {
  require @cycle_time > 0s

  1h * @tally.total(:good) / @cycle_time
}

pub type Study {
  pub readonly plan: Plan,
  pub readonly steps: List<Step>,  // one for each of the plan's values
  pub readonly state: State = :running,
  pub readonly at: Int = 0,    // which of the plan's values it has reached
  pub readonly made: Int = 0,  // how many shots have been made with that value
}
  claim 0 <= @at < @steps.size == @plan.changes.size

pub fn Study.new(plan: Plan) -> Study {
  Study { plan, steps: plan.changes.map(change => Step { value: change.value }) }
}

pub fn Study.change(self) -> Change { @plan.changes[@at] }

// Scores a shot that has come out, unless it was only for settling. After a value's last shot, it
// moves on to the next value.
pub fn Study.record(
  edit self,
  cups: [Cup; cavity_count],
  cycle_time: Duration,
  diagnosis: Diagnosis,
) {
  require @state is :running

  if @made >= @plan.settle {
    edit step = @steps[@at]
    step.tally.record(cups)
    step.cycle_time += cycle_time
    step.diagnosis = diagnosis
  }

  @made += 1
  if @made < @plan.cycles_per_value() { return }

  if @at + 1 < @plan.changes.size {
    @at += 1
    @made = 0
  } else {
    @state = :done
  }
}

// Ends the study, unless it has ended already.
pub fn Study.stop(edit self) {
  if @state is :running { @state = :stopped }
}
