// A vehicle's log of shifts, and the diagnosis of a whole log.
import json { Json }
import ./calibration { Calibration, GearPair }
import ./diagnosis { Bounds, Durations, Verdict }
import ./measurement { SpeedLimit, Shift }

// Each vehicle has one spelling, so that the same shift is always recognized.
pub type Vin = Text
  where it.size == 17 and it.bytes.all(byte => byte is 'A'..='Z' | '0'..='9'),
    "has to be 17 capital letters and digits"

// No real VIN has these letters, which pass for 1 and 0. A shift that was saved earlier may.
type RealVin = Vin where it.bytes.all(byte => byte is not 'I' | 'O' | 'Q'), "can't have I, O or Q"

// This keeps each shift's date to four digits, however long its log is.
type StartTime = Moment
  where 0 <= it.ms() < 32_503_680_000_000, "has to be in the years 1970 to 2999"

// The shifts' times count from `started_at`.
pub data Log { vin: RealVin, started_at: StartTime, shifts: List<Shift> }
  where not shifts.is_empty(), "needs at least one shift",
    every i in 1..shifts.size { shifts[i - 1].released_ms < shifts[i].engaged_ms },
    "clutch times are out of order: a shift engaged before the previous one had released"

pub Log is Json

fn gears_of(shift: Shift) -> GearPair {
  GearPair { from_gear: shift.from_gear, to_gear: shift.to_gear }
}

// It keeps its limit and bounds, so that the verdict can be explained after the maker changes them.
pub data DiagnosedShift {
  vin: Vin,
  engaged_at: Moment,
  gears: GearPair,
  limit: SpeedLimit,
  bounds: Bounds,
  durations: Durations,
  verdict: Verdict,
}

// Why a log gets no verdicts.
pub type Refusal =
  // Nothing is stored for this gear pair.
  | no_bounds(GearPair)
  // The pair is stored without the gear to measure it against, as downshifts once were.
  | no_limit(GearPair)
  // This shift's samples reach into the shift before or after it, and would count as slip there.
  | overlapping_samples(shift_index: Int)
  // This shift was still slipping when its samples ended, and nothing says if it went on to flare.
  | cut_off(shift_index: Int)

// Whether all of shift `i`'s slip comes after the shift before it has released, and before the next
// engages. At any other time, the log itself says that the vehicle was in another gear or shift.
spec fn has_only_its_own_slip(log: Log, i: Int, limit: SpeedLimit) -> Bool {
  if i < 0 or i >= log.shifts.size { return false }
  shift = log.shifts[i]
  every k, sample in shift.samples {
    if measurement.slip_after(shift, limit, k) > 0 {
      (i == 0 or log.shifts[i - 1].released_ms <= sample.at_ms)
        and (i + 1 == log.shifts.size
          or sample.at_ms + measurement.slip_after(shift, limit, k) <= log.shifts[i + 1].engaged_ms)
    }
  }
}

// This makes three passes over the shifts, and their order decides which refusal a log with several
// faults gets. The first pass to find one names the first shift that has it.
pub fn Log.diagnose(self, calibrations: Map<GearPair, Calibration>) -> List<DiagnosedShift>
    uses nothing {
  // It only refuses a log if a gear pair has no bounds or limit, a shift's slip isn't all its own,
  // or a shift that isn't a flare ends far too fast.
  claim succeeds == every i, shift in @shifts {
    calibrations.get(gears_of(shift)) is some(stored)
      and stored.suits(gears_of(shift))
      and has_only_its_own_slip(self, i, stored.limit)
      and (measurement.measure(shift, stored.limit).slip_ms > stored.bounds.max_slip_ms
        or not measurement.ends_far_too_fast(shift, stored.limit))
  }

  // Each shift gets exactly one verdict, from its own durations and its own gear pair's bounds.
  claim if succeeds { result.size == @shifts.size }
  claim if succeeds {
    every i, found in result {
      found.vin == @vin
        and found.gears.from_gear == @shifts[i].from_gear
        and found.gears.to_gear == @shifts[i].to_gear
        and calibrations.get(found.gears) is some(stored)
        and stored.suits(found.gears)
        and stored.limit == found.limit
        and stored.bounds == found.bounds
        and found.durations == measurement.measure(@shifts[i], found.limit)
        and found.verdict == diagnosis.judge(found.durations, found.bounds)
    }
  }

  // A downshift whose input shaft never runs faster than the new gear allows is never a flare.
  claim if succeeds {
    every i, found in result {
      if found.gears.to_gear < found.gears.from_gear
          and calibrations.get(found.gears) is some(stored)
          and stored.is_new_gear
          and @shifts[i].samples.all(sample => not stored.limit.is_outrun(sample)) {
        found.verdict != :flare
      }
    }
  }

  // A shift that's still racing when its samples end never passes for anything but a flare.
  claim if succeeds {
    every i, found in result {
      found.verdict == :flare or not measurement.ends_far_too_fast(@shifts[i], found.limit)
    }
  }

  // No shift is blamed for how fast the input shaft ran in another gear, or during another shift.
  claim if succeeds {
    every i, found in result { has_only_its_own_slip(self, i, found.limit) }
  }

  // A shift's time is exactly when its clutch engaged, and nothing is rounded or clamped.
  claim if succeeds {
    every i, found in result {
      found.engaged_at.micros() == @started_at.micros() + 1000 * @shifts[i].engaged_ms
    }
  }

  // No two of a log's shifts are taken for the same one, which would have the log refused.
  claim if succeeds {
    every later in 0..result.size {
      every earlier in 0..later { result[earlier].engaged_at < result[later].engaged_at }
    }
  }

  // First, every shift needs a calibration to be judged by.
  diagnosed = @shifts.map(shift => {
    gears = gears_of(shift)
    stored = calibrations.get(gears) else fail Refusal.no_bounds(gears)
    if not stored.suits(gears) { fail Refusal.no_limit(gears) }
    durations = measurement.measure(shift, stored.limit)
    DiagnosedShift {
      vin: @vin,
      engaged_at: @started_at + Duration.from_ms(shift.engaged_ms),
      gears,
      limit: stored.limit,
      bounds: stored.bounds,
      durations,
      verdict: diagnosis.judge(durations, stored.bounds),
    }
  })

  prove every i, shift in @shifts {
    calibrations.get(gears_of(shift)) is some(stored)
      and stored.suits(gears_of(shift))
      and diagnosed[i].limit == stored.limit
      and (diagnosed[i].verdict == :flare)
        == (measurement.measure(shift, stored.limit).slip_ms > stored.bounds.max_slip_ms)
  }

  // Second, no shift may slip in its neighbors' time. It wouldn't do to ignore those samples and
  // accept the log. The input shaft takes a while to slow down after an upshift has released, and
  // that would still pass for the next shift's slip.
  for i, shift in @shifts {
    start_ms = if i > 0 { @shifts[i - 1].released_ms } else { 0 }
    end_ms = if i + 1 < @shifts.size { @shifts[i + 1].engaged_ms } else { Int.max_value() }
    if shift.slips_outside(diagnosed[i].limit, start_ms, end_ms) {
      fail Refusal.overlapping_samples(i)
    }
  }

  // Third, no shift's samples may end too soon to tell if it's a flare.
  for i, found in diagnosed {
    if found.verdict != :flare and @shifts[i].ends_slipping(found.limit) { fail Refusal.cut_off(i) }
  }

  diagnosed
}

// In a log that's accepted, each clutch time is in order with every other, and not just the next.
pub proof fn clutch_times_are_in_order(log: Log, earlier: Size, later: Size) {
  require earlier < later < log.shifts.size
  claim log.shifts[earlier].engaged_ms
    <= log.shifts[earlier].released_ms
    < log.shifts[later].engaged_ms
    <= log.shifts[later].released_ms

  if earlier + 1 < later { clutch_times_are_in_order(log, earlier, later - 1) }
}
