// Measures a logged shift's slip and torque phase.
import json { Json }
import ./diagnosis { Durations, Milliseconds }

pub type Gear = Int where 1 <= it <= 99
pub type Rpm = Int where 0 <= it <= 100_000

pub type FourPlaces = Decimal(4)

// Turns of the input shaft for each turn of the output shaft.
pub type Ratio = FourPlaces where 0 < it <= 1000

// How fast a gear lets the input shaft run. The tolerance is for the sensors' noise.
pub data SpeedLimit { ratio: Ratio, tolerance_rpm: Rpm }

// The shafts' speeds, which are taken to hold until the next sample.
pub data Sample { at_ms: Milliseconds, input_rpm: Rpm, output_rpm: Rpm }

const max_gap_ms = 300

// The new gear's clutch engages, and then the old gear's releases. The samples have to cover that
// time with no long gap, or a shift that nobody watched would pass as having no slip.
pub data Shift {
  from_gear: Gear,
  to_gear: Gear,
  engaged_ms: Milliseconds,
  released_ms: Milliseconds,
  samples: List<Sample>,
}
  where from_gear != to_gear, "from_gear and to_gear have to differ",
    engaged_ms <= released_ms, "clutch times are out of order: released before engaged",
    every i in 1..samples.size { samples[i - 1].at_ms < samples[i].at_ms },
    "each sample has to be later than the one before",
    every i in 1..samples.size { samples[i].at_ms - samples[i - 1].at_ms <= max_gap_ms },
    "has a sample more than 300 ms after the one before",
    samples.size >= 2
      and samples[0].at_ms <= engaged_ms
      and released_ms <= samples[samples.size - 1].at_ms,
    "needs two or more samples, which run from engaged_ms or earlier to released_ms or later"

pub Shift is Json

// No shift goes unwatched: at each moment that it covers, some sample is under 300 ms old.
pub proof fn every_moment_is_watched(shift: Shift, now_ms: Int) {
  require shift.samples[0].at_ms <= now_ms <= shift.samples[shift.samples.size - 1].at_ms
  claim any sample in shift.samples { sample.at_ms <= now_ms < sample.at_ms + 300 }

  latest = shift.samples.find_last_where(sample => sample.at_ms <= now_ms) else return
  prove now_ms < shift.samples[latest].at_ms + 300
}

pub fn SpeedLimit.is_outrun(self, sample: Sample) -> Bool {
  // The comparison is exact. A Ratio's units are ten-thousandths.
  claim result
    == (sample.input_rpm * 10_000 > sample.output_rpm * @ratio.units + @tolerance_rpm * 10_000)

  FourPlaces(sample.input_rpm - @tolerance_rpm) > @ratio * sample.output_rpm
}

// Whether the shift ends more than twice the tolerance too fast. A Ratio's units are
// ten-thousandths.
pub spec fn ends_far_too_fast(shift: Shift, limit: SpeedLimit) -> Bool {
  last = shift.samples[shift.samples.size - 1]
  last.input_rpm * 10_000 > last.output_rpm * limit.ratio.units + 2 * limit.tolerance_rpm * 10_000
}

// Whether the last sample is too fast for noise to explain. It lasts no time, so it adds no slip.
pub fn Shift.ends_slipping(self, limit: SpeedLimit) -> Bool {
  claim result == ends_far_too_fast(self, limit)

  last = @samples[@samples.size - 1]
  FourPlaces(last.input_rpm - 2 * limit.tolerance_rpm) > limit.ratio * last.output_rpm
}

// The slip between sample `i` and the next.
pub spec fn slip_after(shift: Shift, limit: SpeedLimit, i: Int) -> Int {
  if i < 0 or i + 1 >= shift.samples.size { return 0 }
  if not limit.is_outrun(shift.samples[i]) { return 0 }
  shift.samples[i + 1].at_ms - shift.samples[i].at_ms
}

pub fn measure(shift: Shift, limit: SpeedLimit) -> Durations uses nothing {
  claim never panics
  claim result.torque_phase_ms == shift.released_ms - shift.engaged_ms
  claim result.slip_ms
    == range_list(0, shift.samples.size - 1).sum(i => slip_after(shift, limit, i))

  // Neither duration is negative, or longer than the recording.
  spec recorded_ms = shift.samples[shift.samples.size - 1].at_ms - shift.samples[0].at_ms
  claim 0 <= result.slip_ms <= recorded_ms and 0 <= result.torque_phase_ms <= recorded_ms

  // A shift that never outran the limit has no slip.
  claim if shift.samples.all(sample => not limit.is_outrun(sample)) { result.slip_ms == 0 }

  var slip_ms = 0
  for i in 0..shift.samples.size - 1 {
    (sample, next) = (shift.samples[i], shift.samples[i + 1])
    if limit.is_outrun(sample) { slip_ms += next.at_ms - sample.at_ms }
  }

  Durations { slip_ms, torque_phase_ms: shift.released_ms - shift.engaged_ms }
}

// Whether any of the time that `measure` counts as slip is before `start_ms`, or after `end_ms`.
pub fn Shift.slips_outside(self, limit: SpeedLimit, start_ms: Int, end_ms: Int) -> Bool {
  claim result == not every i, sample in @samples {
    if slip_after(self, limit, i) > 0 {
      start_ms <= sample.at_ms and sample.at_ms + slip_after(self, limit, i) <= end_ms
    }
  }

  for i in 0..@samples.size - 1 {
    (sample, next) = (@samples[i], @samples[i + 1])
    if (sample.at_ms < start_ms or next.at_ms > end_ms) and limit.is_outrun(sample) { return true }
  }

  false
}
