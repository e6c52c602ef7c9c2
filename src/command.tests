test "each setting takes both ends of its range, and nothing beyond them" {
  setting = each(Setting.all)
  expect parse_change("{setting.name}={setting.low}").value == setting.low
  expect parse_change("{setting.name}={setting.high}").value == setting.high

  beyond = each(setting.low - 0.1, setting.high + 0.1)
  expect parse_change("{setting.name}={beyond}") fails :bad_value(_)
}

test "a value is a number with at most one decimal place" {
  value = each("", "soon", "nan", "inf", "2.55", "1e999", "99999999999999999999", "2=3")
  expect parse("set hold_time={value}") fails :bad_value(:hold_time)
}

expect parse("set") fails :usage(:set)
expect parse("set hold_time 3") fails :usage(:set)
expect parse("set color=3") fails :unknown_setting
expect parse("quit now") fails :usage(:quit)
expect parse("dance") fails :unknown_command

test "no line makes the parser panic" (verb: Verb, rest: Text) {
  _ = parse("{verb.name} {rest}") catch _ { return }
}

expect parse("run") == :run(1)
expect parse("run 1000000") == :run(1_000_000)
expect parse("run {each("0", "-1", "1000001", "2.5", "1 2")}") fails :usage(:run)

expect parse("purge") == :purge(10)
expect parse("purge 1") == :purge(1)
expect parse("purge 20") == :purge(20)
expect parse("purge {each("0", "-1", "21", "99999999999999999999")}") fails :usage(:purge)

expect parse("shot") == :show(:cups, none)
expect parse("curve 12") == :show(:curve, 12)
expect parse("plot {each("0", "last", "1 2", "99999999999999999999")}") fails :usage(:plot)

fn study_options(written: Str) -> (Int, Int)? {
  :start_study(plan) = parse("study cool_time 0 10 5 {written}") else return none
  (plan.settle, plan.shots)
}

test "a study's options may be left out, and come in either order" {
  expect study_options("") == (10, 5)
  expect study_options("settle=0") == (0, 5)
  expect study_options("shots=1") == (10, 1)
  expect study_options("settle=100 shots=7") == (100, 7)
  expect study_options("shots=100 settle=7") == (7, 100)
}

test "a study's option is known, in range and given once" {
  expect study_options(
    each(
      "settle=-1",
      "settle=101",
      "shots=0",
      "shots=101",
      "shots=2.5",
      "shots=",
      "shots",
      "5",
      "runs=5",
      "shots=5 shots=5",
      "settle=10 shots=2 settle=10",
    )
  ) fails :usage(:study)
}

expect parse("study") == :show_study
expect parse("study cool_time {each("", "0", "0 10")}") fails :usage(:study)

expect parse("study cool_time 0 10 {each("0", "-5", "0.55", "big", "shots=5")}") fails :usage(
  :study
)

expect parse("study cool_time {each("-1 10", "0 60.1", "0.05 10", "0 ten")} 5") fails :bad_value(
  :cool_time
)

// The first fault is the one that's reported.
expect parse("study colour 0 61 0") fails :unknown_setting
expect parse("study cool_time 0 61 0 shots=0") fails :bad_value(:cool_time)
