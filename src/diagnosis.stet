// Turns a shift's measured durations into its verdict.
import json { Json }

// A time since a log began, or a length of time. A log may run for up to 30 days.
pub type Milliseconds = Int where 0 <= it <= 2_592_000_000

pub data Durations { slip_ms: Milliseconds, torque_phase_ms: Milliseconds }

// What's acceptable for one gear pair. A duration that equals its bound is acceptable.
pub data Bounds {
  max_slip_ms: Milliseconds,
  min_torque_phase_ms: Milliseconds,
  max_torque_phase_ms: Milliseconds,
}
  where min_torque_phase_ms <= max_torque_phase_ms,
    "min_torque_phase_ms can't be more than max_torque_phase_ms"

// In order of precedence.
pub type Verdict = flare | tie_up | harsh | normal
pub Verdict is Json

spec fn applies(verdict: Verdict, durations: Durations, bounds: Bounds) -> Bool {
  match verdict {
    :flare => durations.slip_ms > bounds.max_slip_ms
    :tie_up => durations.torque_phase_ms > bounds.max_torque_phase_ms
    :harsh => durations.torque_phase_ms < bounds.min_torque_phase_ms
    :normal => true
  }
}

pub fn judge(durations: Durations, bounds: Bounds) -> Verdict uses nothing {
  claim never panics

  // The verdict is the first that applies.
  claim applies(result, durations, bounds)
  claim every other: Verdict {
    if applies(other, durations, bounds) { Int(result) <= Int(other) }
  }

  // No bad shift is passed as normal, and no good one is blamed.
  claim (result == :normal)
    == (durations.slip_ms <= bounds.max_slip_ms
      and bounds.min_torque_phase_ms <= durations.torque_phase_ms <= bounds.max_torque_phase_ms)

  if durations.slip_ms > bounds.max_slip_ms { return :flare }
  if durations.torque_phase_ms > bounds.max_torque_phase_ms { return :tie_up }
  if durations.torque_phase_ms < bounds.min_torque_phase_ms { return :harsh }
  :normal
}
