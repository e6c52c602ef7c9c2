import ./helpers { run_out, soaked_press }

test "a client that falls behind is told how many shots it missed" {
  var press = soaked_press("")
  run_out(edit press, 103)
  expect shots_after(press, 1).starts_with("skipped shots=2\nshot 4 ")
  expect shots_after(press, 3).starts_with("shot 4 ")
  expect shots_after(press, 103) == ""
}
