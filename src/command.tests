test "each setting takes both ends of its range, and nothing beyond them" {
  setting = each(Setting.all)
  expect parse_change("{setting.name}={setting.low}").value == setting.low
  expect parse_change("{setting.name}={setting.high}").value == setting.high

  beyond = each(setting.low - 0.1, setting.high + 0.1)
  expect parse_change("{setting.name}={beyond}") fails :bad_value(_)
}

test "a value is a number with at most one decimal place" {
  value = each("", "soon", "nan", "inf", "2.55", "1e999", "99999999999999999999", "2=3")
  expect parse("set hold_time={value}") fails :bad_value(:hold_time)
}

expect parse("set") fails :usage(:set)
expect parse("set hold_time 3") fails :usage(:set)
expect parse("set color=3") fails :unknown_setting
expect parse("quit now") fails :usage(:quit)
expect parse("dance") fails :unknown_command

test "no line makes the parser panic" (verb: Verb, rest: Text) {
  _ = parse("{verb.name} {rest}") catch _ { return }
}

expect parse("run") == :run(1)
expect parse("run 1000000") == :run(1_000_000)
expect parse("run {each("0", "-1", "1000001", "2.5", "1 2")}") fails :usage(:run)

expect parse("shot") == :show(:cups, none)
expect parse("curve 12") == :show(:curve, 12)
expect parse("plot {each("0", "last", "1 2", "99999999999999999999")}") fails :usage(:plot)
