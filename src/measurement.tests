// At 1,000 rpm out, this allows 2,550 rpm in.
const limit = SpeedLimit { ratio: 2.5, tolerance_rpm: 50 }

// The clutches engage at 100 ms and release at 250 ms. Each speed is a time and the input's rpm.
fn slip_of(from_gear: Gear, to_gear: Gear, speeds: [(Milliseconds, Rpm)]) -> Int {
  samples = speeds.map(((at_ms, input_rpm)) => Sample { at_ms, input_rpm, output_rpm: 1000 })
  measure(Shift { from_gear, to_gear, engaged_ms: 100, released_ms: 250, samples }, limit).slip_ms
}

test "slip starts just past the ratio and its tolerance" {
  expect slip_of(1, 2, [(100, 2550), (300, 2550)]) == 0
  expect slip_of(1, 2, [(100, 2551), (300, 2550)]) == 200
}

test "an input shaft that's slower than the old gear isn't slipping" {
  expect slip_of(1, 2, [(100, 2500), (200, 1900), (300, 1500)]) == 0
}

test "separate spells of slip add up, and the last sample has no length" {
  expect slip_of(1, 2, [(50, 2700), (70, 2500), (260, 2700), (290, 2500), (400, 2700)]) == 50
}

test "a downshift's slip goes on after the old clutch releases" {
  expect slip_of(2, 1, [(0, 2500), (80, 3000), (200, 4000), (300, 4000), (500, 4000)]) == 420
}

type SmallMs = Int where 0 <= it <= 20
type NearLimit = Int where 2547 <= it <= 2556
type NearThousand = Int where 999 <= it <= 1001
data Step { gap: SmallMs, input_rpm: NearLimit, output_rpm: NearThousand }

test "slip matches a count of the slipping milliseconds" (
  first: Step,
  rest: List<Step>,
  is_downshift: Bool,
  release: u8,
) {
  var samples = List<Sample>(), at_ms = 0
  for step in [first] + rest + [first] {
    at_ms += step.gap + 1
    samples.push(Sample { at_ms, input_rpm: step.input_rpm, output_rpm: step.output_rpm })
  }

  engaged_ms = samples[0].at_ms
  released_ms = engaged_ms + Int(release) % (at_ms - engaged_ms + 1)
  var expected = 0
  for now in engaged_ms..at_ms {
    latest = samples.last_where(sample => sample.at_ms <= now) else panic("the first is no later")
    if F64(latest.input_rpm) > 2.5 * F64(latest.output_rpm) + 50.0 { expected += 1 }
  }

  to_gear: Gear = if is_downshift { 1 } else { 3 }
  shift = Shift { from_gear: 2, to_gear, engaged_ms, released_ms, samples }
  expect measure(shift, limit).slip_ms == expected
}

fn is_readable(to_gear: Int, engaged_ms: Int, released_ms: Int, times: [Int]) -> Bool {
  samples = times.map(at_ms => "\{\"at_ms\":{at_ms},\"input_rpm\":0,\"output_rpm\":0}").join(",")
  json.try_decode<Shift>("""
    \{"from_gear":1,"to_gear":{to_gear},"engaged_ms":{engaged_ms},"released_ms":{released_ms},
    "samples":[{samples}]}
    """)
    is not none
}

test "a shift's clutch can't release before the other engages" {
  expect is_readable(2, 10, 10, [0, 20])
  expect not is_readable(2, 10, 9, [0, 20])
}

test "a shift has to change gear, and have samples that are in order and cover it" {
  expect is_readable(2, 10, 20, [10, 15, 20])
  expect not is_readable(1, 10, 20, [10, 15, 20])
  expect not is_readable(2, 10, 20, [10, each(9, 10, 20, 21), 20])
  expect not is_readable(2, 10, 20, [11, 20])
  expect not is_readable(2, 10, 20, [10, 19])
  expect not is_readable(2, 10, 10, [10])
  expect not is_readable(2, 10, 10, [])
}

type Gap = Int where 298 <= it <= 301
type Gaps = List<Gap> where 1 <= it.size <= 5

test "a shift is read exactly if no gap is over 300 ms, before, during or after its clutch times" (
  gaps: Gaps,
  engagement: u16,
) {
  times = List.filled_by(gaps.size + 1, i => gaps[..i].sum())
  engaged_ms = Int(engagement) % gaps.sum()
  expect is_readable(2, engaged_ms, engaged_ms + 1, times) == gaps.all(gap => gap <= 300)
}
