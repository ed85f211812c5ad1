// The maker's staff set each gear pair's ratio and bounds. Anyone who's signed in may read them.
import error
import json { Json }
import server/db { Tx }
import server/http { SignedIn, Staff }
import server/verbs { Verbs }
import ./access { CalibratedPair }
import ./measurement { Gear }
import ./shift_log { Calibration }

pub fn add_routes(edit router: http.Router<Text>) {
  router.query("GET /gear-pairs", list)
  router.change("PUT /gear-pairs/:from_gear/:to_gear", set)
}

data PairList is Json { items: List<CalibratedPair> }

fn list(_: SignedIn<Text>, edit tx: Tx) -> PairList {
  PairList {
    items: tx.all<CalibratedPair>(
      "select * from {access.gear_pairs()} order by from_gear, to_gear"
    ),
  }
}

fn set(staff: Staff<Text>, edit tx: Tx, from_gear: Gear, to_gear: Gear, new: Calibration) {
  if from_gear == to_gear {
    fail error.bad_request("A gear pair needs two different gears.")
  }

  (old_gear, bounds) = (new.old_gear, new.bounds)
  tx.execute("""
    insert into {access.gear_pairs_for_staff(staff)}
      (from_gear, to_gear, ratio, tolerance_rpm,
        max_slip_ms, min_torque_phase_ms, max_torque_phase_ms)
    values ({from_gear}, {to_gear}, {old_gear.ratio}, {old_gear.tolerance_rpm},
      {bounds.max_slip_ms}, {bounds.min_torque_phase_ms}, {bounds.max_torque_phase_ms})
    on conflict (from_gear, to_gear) do update set
      ratio = excluded.ratio,
      tolerance_rpm = excluded.tolerance_rpm,
      max_slip_ms = excluded.max_slip_ms,
      min_torque_phase_ms = excluded.min_torque_phase_ms,
      max_torque_phase_ms = excluded.max_torque_phase_ms
    """)
}
