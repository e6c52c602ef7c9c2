// Counts the cups of each cavity by their verdicts.
import ./inspection { Cup, Defect, Verdict }
import ./mold { Cavity, cavity_count, per_cavity }

const defect_count = Defect.all.size

pub type Counts { pub readonly good: Int = 0, rejects: [Int; defect_count] = [0; defect_count] }

pub fn Counts.of(self, verdict: Verdict) -> Int {
  match verdict {
    :good => @good
    :reject(defect) => @rejects[Int(defect)]
  }
}

spec fn Counts.total(self) -> Int { @good + @rejects.sum() }

fn Counts.with_one_more(self, verdict: Verdict) -> Counts {
  claim result.total() == @total() + 1
  claim every other: Verdict {
    result.of(other) == @of(other) + if other == verdict { 1 } else { 0 }
  }

  var counts = self
  match verdict {
    :good => counts.good += 1
    :reject(defect) => counts.rejects[Int(defect)] += 1
  }

  counts
}

pub type Tally {
  pub readonly shots: Int = 0,
  cavities: [Counts; cavity_count] = [Counts {}; cavity_count],
}
  // Each cavity has as many cups as there have been shots.
  claim every cavity: Cavity { @cavities[Int(cavity)].total() == @shots }

pub fn Tally.new() -> Tally { Tally {} }

pub fn Tally.counts(self, cavity: Cavity) -> Counts { @cavities[Int(cavity)] }

pub fn Tally.total(self, verdict: Verdict) -> Int {
  Cavity.all.sum(cavity => @counts(cavity).of(verdict))
}

pub fn Tally.record(edit self, cups: [Cup; cavity_count]) {
  claim adds_one_shot(old self, self, cups)

  @cavities = per_cavity(cavity => @counts(cavity).with_one_more(cups[Int(cavity)].verdict))
  @shots += 1
}

// Each cup adds one to the count for its own cavity and verdict, and no other count moves.
pub spec fn adds_one_shot(before: Tally, after: Tally, cups: [Cup; cavity_count]) -> Bool {
  after.shots == before.shots + 1 and every cavity: Cavity {
    every verdict: Verdict {
      added = if cups[Int(cavity)].verdict == verdict { 1 } else { 0 }
      after.counts(cavity).of(verdict) == before.counts(cavity).of(verdict) + added
    }
  }
}
