// The maker's staff set each gear pair's ratio and bounds. Anyone who's signed in may read them.
import error
import json { Json }
import server/db { Tx }
import server/http { SignedIn, Staff }
import server/verbs { Verbs }
import ./access
import ./calibration { CalibratedPair, Calibration, GearPair }
import ./diagnosis { Bounds }
import ./measurement { Gear, SpeedLimit }

pub fn add_routes(edit router: http.Router<Text>) {
  router.query("GET /gear-pairs", list)
  router.change("PUT /gear-pairs/:from_gear/:to_gear", set)
}

// A calibration's JSON, which names its limit after the gear. A caller can send both or neither.
data CalibrationJson is Json { old_gear: SpeedLimit?, new_gear: SpeedLimit?, bounds: Bounds }

fn to_json(stored: Calibration) -> CalibrationJson {
  if stored.is_new_gear {
    return CalibrationJson { old_gear: none, new_gear: stored.limit, bounds: stored.bounds }
  }

  CalibrationJson { old_gear: stored.limit, new_gear: none, bounds: stored.bounds }
}

fn from_json(sent: CalibrationJson, gears: GearPair) -> Calibration {
  limit = match (gears.is_downshift(), sent.old_gear, sent.new_gear) {
    (false, some(old_gear), none) => old_gear
    (true, none, some(new_gear)) => new_gear
    (false, _, _) => fail error.bad_request("An upshift takes old_gear, and not new_gear.")
    (true, _, _) => fail error.bad_request("A downshift takes new_gear, and not old_gear.")
  }

  Calibration { is_new_gear: gears.is_downshift(), limit, bounds: sent.bounds }
}

data ListedPair { gears: GearPair, calibration: CalibrationJson }
data PairList is Json { items: List<ListedPair> }

fn list(_: SignedIn<Text>, edit tx: Tx) -> PairList {
  pairs = tx.all<CalibratedPair>("select * from {access.gear_pairs()} order by from_gear, to_gear")
  PairList {
    items: pairs.map(pair => ListedPair {
      gears: pair.gears,
      calibration: to_json(pair.calibration),
    }),
  }
}

fn set(staff: Staff<Text>, edit tx: Tx, from_gear: Gear, to_gear: Gear, sent: CalibrationJson) {
  if from_gear == to_gear {
    fail error.bad_request("A gear pair needs two different gears.")
  }

  Calibration { is_new_gear, limit, bounds } = from_json(sent, GearPair { from_gear, to_gear })
  tx.execute("""
    insert into {access.gear_pairs_for_staff(staff)}
      (from_gear, to_gear, is_new_gear, ratio, tolerance_rpm,
        max_slip_ms, min_torque_phase_ms, max_torque_phase_ms)
    values ({from_gear}, {to_gear}, {is_new_gear}, {limit.ratio}, {limit.tolerance_rpm},
      {bounds.max_slip_ms}, {bounds.min_torque_phase_ms}, {bounds.max_torque_phase_ms})
    on conflict (from_gear, to_gear) do update set
      is_new_gear = excluded.is_new_gear,
      ratio = excluded.ratio,
      tolerance_rpm = excluded.tolerance_rpm,
      max_slip_ms = excluded.max_slip_ms,
      min_torque_phase_ms = excluded.min_torque_phase_ms,
      max_torque_phase_ms = excluded.max_torque_phase_ms
    """)
}
