import ./diagnosis { Milliseconds }
import ./helpers { sampled }
import ./measurement { Gear, Ratio }

// The input shaft runs at twice the output's speed throughout.
fn upshift(from_gear: Gear, engaged_ms: Milliseconds, released_ms: Milliseconds) -> Shift {
  samples = sampled([(engaged_ms, 2000), (released_ms + 1, 2000)])
  Shift { from_gear, to_gear: from_gear + 1, engaged_ms, released_ms, samples }
}

fn read_log(
  shifts: [Shift],
  vin: Str = "1HGCM82633A004352",
  started_at: Str = "2027-01-05T09:30:00Z",
) -> Log? {
  json.try_decode<Log>(
    json.object().put("vin", vin).put("started_at", started_at).put("shifts", shifts).finish()
  )
}

fn exactly(ratio: Ratio) -> SpeedLimit { SpeedLimit { ratio, tolerance_rpm: 0 } }

fn calibrations() -> Map<GearPair, Calibration> {
  bounds = Bounds { max_slip_ms: 50, min_torque_phase_ms: 80, max_torque_phase_ms: 250 }
  first = Calibration { is_new_gear: false, limit: exactly(3), bounds }
  Map.of_pairs([
    (GearPair { from_gear: 1, to_gear: 2 }, first),
    (
      GearPair { from_gear: 2, to_gear: 3 },
      Calibration {
        ..first,
        limit: exactly(2),
        bounds: Bounds { ..bounds, max_torque_phase_ms: 150 },
      },
    ),
    (GearPair { from_gear: 3, to_gear: 4 }, Calibration { ..first, limit: exactly(1.5) }),
    (
      GearPair { from_gear: 2, to_gear: 1 },
      Calibration { is_new_gear: true, limit: exactly(2), bounds },
    ),
  ])
}

test "each shift is judged by its own gear pair's ratio and bounds" {
  log = read_log([upshift(1, 0, 200), upshift(2, 1500, 1700), upshift(3, 3000, 3200)])
    else panic("it's valid")
  found = log.diagnose(calibrations())
  expect found.map(shift => shift.verdict) == [:normal, :tie_up, :flare]
  expect found[1].engaged_at == log.started_at + 1500ms
}

test "a gear pair with no bounds gets no verdict" {
  log = read_log([upshift(1, 0, 200), upshift(4, 1000, 1200)]) else panic("it's valid")
  expect log.diagnose(calibrations()) fails :no_bounds(GearPair { from_gear: 4, to_gear: 5 })
}

// The middle one of three shifts slips from `start_ms` to `end_ms`. The shift before it releases at
// 200 ms, and the one after it engages at 3,000 ms.
fn diagnose_slipping(to_gear: Gear, start_ms: Milliseconds, end_ms: Milliseconds) -> List<Int> {
  speeds: [(Int, Int)] = [(0, 2000), (start_ms, 2001), (end_ms, 2000), (9000, 2000)]
  samples = sampled(speeds)
  middle = Shift { ..upshift(2, 1500, 1600), to_gear, samples }
  log = read_log([upshift(1, 0, 200), middle, upshift(1, 3000, 3200)]) else panic("it's valid")
  log.diagnose(calibrations()).map(shift => shift.durations.slip_ms)
}

test "a shift may slip from the previous release to the next engagement, and no further" {
  to_gear: Gear = each(1, 3)
  expect diagnose_slipping(to_gear, 200, 3000) == [0, 2800, 0]
  expect diagnose_slipping(to_gear, 199, 3000) fails :overlapping_samples(1)
  expect diagnose_slipping(to_gear, 200, 3001) fails :overlapping_samples(1)
}

test "a shift has to engage after the previous one has released" {
  expect read_log([upshift(1, 100, 200), upshift(2, 201, 300)]) is not none
  expect read_log([upshift(1, 100, 200), upshift(2, each(0, 100, 199, 200), 300)]) is none
}

test "a log needs a shift, a VIN and a plausible start" {
  shifts = [upshift(1, 0, 200)]
  expect read_log([]) is none
  expect read_log(shifts, vin: each("", "1hgcm82633a004352", "1HGCM82633A00435")) is none
  expect read_log(shifts, started_at: each("1970-01-01T00:00:00Z", "2999-12-31T23:59:59Z"))
    is not none
  expect read_log(shifts, started_at: each("1969-12-31T23:59:59Z", "3000-01-01T00:00:00Z")) is none
}

test "a VIN may have any digit or capital but I, O and Q, in any place" {
  for byte in 0..128 {
    is_allowed = "0123456789ABCDEFGHJKLMNPRSTUVWXYZ".has(u8(byte))
    for place in 0..17 {
      vin = "{"1".repeat(place)}{Char(u8(byte))}{"1".repeat(16 - place)}"
      expect (read_log([upshift(1, 0, 200)], vin) is not none) == is_allowed
    }
  }
}
