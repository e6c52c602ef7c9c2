import ./helpers { recipe_with }
import ./inspection { Verdict }

fn cups(written: Str, melt: Melt = Melt { temperature: 230.0 }) -> [Cup; cavity_count] {
  Shot(recipe_with(written), Mold(38.0), melt).cups
}

fn verdicts(written: Str) -> List<Verdict> { cups(written).map(cup => cup.verdict) }

expect verdicts("").all(verdict => verdict is :good)

test "each weak cavity is the first to fail in its own way" {
  expect verdicts("clamp_force=1200") == [:good, :reject(:flash), :good, :good, :good, :good]
  expect verdicts("clamp_force=2400") == [:good, :good, :good, :reject(:burn), :good, :good]
  expect verdicts("cool_time=3") == [:good, :good, :good, :good, :reject(:warp), :good]
  expect verdicts("inject_speed=45") == [:good, :good, :good, :good, :good, :reject(:flow_mark)]
}

test "bad melt spoils every cup" {
  expect cups("", Melt { temperature: 230.0, degraded: 0.2 }).all(cup => cup.defects == [:streak])
  expect cups("", Melt { temperature: 230.0, unmelted: 1.5 }).all(cup => cup.defects == [:unmelt])
}

test "a cup with several defects has the first as its verdict" {
  cup = cups("transfer=30 hold_time=0 cool_time=0")[0]
  expect cup.defects == [:short, :warp, :sink]
  expect cup.verdict == :reject(:short)
}
