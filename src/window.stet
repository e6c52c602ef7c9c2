// Finds the window in a study: the values that make only good cups, and the defect on each side.
import ./inspection { Defect }
import ./recipe { Value }
import ./study { Step, Study }
import ./tally { Tally }

// `below` and `above` are none if the study has no scored reject at its next value on that side.
pub data Window { low: Value, high: Value, below: Defect?, above: Defect? }

// Returns none if no value passes.
pub fn find(study: Study) -> Window? {
  rising = study.steps.sorted_by(step => step.value)
  (start, end) = longest_run(rising.map(step => passes(step, study.plan.shots)))
  if start == end { return none }

  Window {
    low: rising[start].value,
    high: rising[end - 1].value,
    below: if start > 0 { commonest_defect(rising[start - 1].tally) } else { none },
    above: if end < rising.size { commonest_defect(rising[end].tally) } else { none },
  }
}

fn passes(step: Step, shots_due: Int) -> Bool {
  step.tally.shots == shots_due and commonest_defect(step.tally) is none
}

// Returns the start and end of the longest unbroken run of passes, and of equal runs the first.
fn longest_run(passed: [Bool]) -> (Int, Int) {
  claim is_longest_run(passed, result.0, result.1, up_to: passed.size)

  var start = 0, end = 0, run_start = 0
  for at, has_passed in passed {
    // It has the best run so far, and the start of the run that reaches this point.
    invariant is_longest_run(passed, start, end, up_to: at)
    invariant is_run(passed, run_start, at) and (run_start == 0 or not passed[run_start - 1])

    if not has_passed {
      run_start = at + 1
    } else if at + 1 - run_start > end - start {
      start = run_start
      end = at + 1
    }
  }

  (start, end)
}

spec fn is_run(passed: [Bool], start: Int, end: Int) -> Bool {
  0 <= start <= end <= passed.size and every at in start..end { passed[at] }
}

spec fn is_longest_run(passed: [Bool], start: Int, end: Int, up_to: Int) -> Bool {
  is_run(passed, start, end) and end <= up_to and every from in 0..up_to {
    every to in from + 1..up_to + 1 {
      if is_run(passed, from, to) {
        to - from < end - start or (to - from == end - start and start <= from)
      }
    }
  }
}

// A tie goes to the first in the table of defects. Returns none if there are no rejects.
fn commonest_defect(tally: Tally) -> Defect? {
  claim (result is none) == every defect: Defect { tally.total(:reject(defect)) <= 0 }
  claim if result is some(main) {
    every other: Defect {
      spec lead = tally.total(:reject(main)) - tally.total(:reject(other))
      lead > 0 or (lead == 0 and Int(main) <= Int(other))
    }
  }

  var commonest: Defect? = none, most = 0
  for defect in Defect.all {
    count = tally.total(:reject(defect))
    if count > most {
      commonest = defect
      most = count
    }
  }

  commonest
}
