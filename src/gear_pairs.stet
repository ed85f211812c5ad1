// The maker's staff set each gear pair's ratio and bounds. Anyone who's signed in may read them.
import error
import json { Json }
import server/db { Tx }
import server/http { SignedIn, Staff }
import server/verbs { Verbs }
import ./access { CalibratedPair }
import ./measurement { Gear }
import ./shift_log { Calibration, GearPair }

pub fn add_routes(edit router: http.Router<Text>) {
  router.query("GET /gear-pairs", list)
  router.change("PUT /gear-pairs/:from_gear/:to_gear", set)
}

data ListedPair { gears: GearPair, calibration: Calibration }
data PairList is Json { items: List<ListedPair> }

fn list(_: SignedIn<Text>, edit tx: Tx) -> PairList {
  pairs = tx.all<CalibratedPair>("select * from {access.gear_pairs()} order by from_gear, to_gear")
  PairList {
    items: pairs.map(pair => ListedPair { gears: pair.gears, calibration: pair.calibration() }),
  }
}

fn set(staff: Staff<Text>, edit tx: Tx, from_gear: Gear, to_gear: Gear, new: Calibration) {
  if from_gear == to_gear {
    fail error.bad_request("A gear pair needs two different gears.")
  }

  (gears, bounds) = (GearPair { from_gear, to_gear }, new.bounds)
  limit = new.limit_for(gears) else fail wrong_gear(gears)
  if new.old_gear is not none and new.new_gear is not none { fail wrong_gear(gears) }

  tx.execute("""
    insert into {access.gear_pairs_for_staff(staff)}
      (from_gear, to_gear, is_new_gear, ratio, tolerance_rpm,
        max_slip_ms, min_torque_phase_ms, max_torque_phase_ms)
    values ({from_gear}, {to_gear}, {gears.is_downshift()}, {limit.ratio}, {limit.tolerance_rpm},
      {bounds.max_slip_ms}, {bounds.min_torque_phase_ms}, {bounds.max_torque_phase_ms})
    on conflict (from_gear, to_gear) do update set
      is_new_gear = excluded.is_new_gear,
      ratio = excluded.ratio,
      tolerance_rpm = excluded.tolerance_rpm,
      max_slip_ms = excluded.max_slip_ms,
      min_torque_phase_ms = excluded.min_torque_phase_ms,
      max_torque_phase_ms = excluded.max_torque_phase_ms
    """)
}

fn wrong_gear(gears: GearPair) -> error.Error {
  if gears.is_downshift() {
    return error.bad_request("A downshift takes new_gear, and not old_gear.")
  }

  error.bad_request("An upshift takes old_gear, and not new_gear.")
}
