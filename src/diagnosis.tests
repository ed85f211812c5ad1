fn verdict_for(slip_ms: Milliseconds, torque_phase_ms: Milliseconds) -> Verdict {
  judge(
    Durations { slip_ms, torque_phase_ms },
    Bounds { max_slip_ms: 50, min_torque_phase_ms: 80, max_torque_phase_ms: 250 },
  )
}

test "a duration that equals its bound is normal" {
  expect verdict_for(each(0, 50), each(80, 250)) == :normal
}

test "one millisecond past a bound is a fault" {
  expect verdict_for(51, 150) == :flare
  expect verdict_for(0, 251) == :tie_up
  expect verdict_for(0, 79) == :harsh
}

test "a flare takes precedence over a tie-up or a harsh shift" {
  expect verdict_for(51, each(0, 79, 251)) == :flare
}
