// A study, which takes one setting through the values of a plan.
import ./plan { Plan }
import ./recipe { Change }

pub type State = running | done | stopped

pub type Study {
  pub readonly plan: Plan,
  pub readonly state: State = :running,
  pub readonly at: Int = 0,    // which of the plan's values it has reached
  pub readonly made: Int = 0,  // how many shots have been made with that value
}
  claim 0 <= @at < @plan.changes.size

pub fn Study.new(plan: Plan) -> Study { Study { plan } }

pub fn Study.change(self) -> Change { @plan.changes[@at] }

// Counts a shot that has come out, and moves on to the next value if this one has had all of its.
pub fn Study.record(edit self) {
  require @state is :running

  @made += 1
  if @made < @plan.cycles_per_value() { return }

  if @at + 1 < @plan.changes.size {
    @at += 1
    @made = 0
  } else {
    @state = :done
  }
}

// Ends the study, unless it has ended already.
pub fn Study.stop(edit self) {
  if @state is :running { @state = :stopped }
}
