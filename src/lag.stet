// Returns where a value is after `time`, if it moves toward `target` at a rate in proportion to the
// gap. `time_constant` is in seconds.
pub fn approach(value: F64, target: F64, time_constant: F64, time: Duration) -> F64 {
  target + (value - target) * (-time.float_seconds() / time_constant).exp()
}

expect approach(100.0, 20.0, 5.0, 0s) == 100.0
expect approach(100.0, 0.0, 5.0, 5s).to_fixed(1) == "36.8"
