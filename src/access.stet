// Who may reach which rows. A statement takes each table from one of these functions.
import json { Json }
import sql { Row }
import server/http { Staff }
import server/tables
import ./shift_log { Calibration, GearPair }

// ## Gear pairs
// The whole network shares these, and only the maker's staff change them.

pub type GearPairs {}
pub data CalibratedPair is Json, Row { gears: GearPair, calibration: Calibration }

GearPairs is tables.Unowned {
  name = "gear_pair"
  Public = CalibratedPair
}

pub fn gear_pairs() -> sql.Rows<CalibratedPair> { GearPairs.readable() }

pub fn gear_pairs_for_staff(staff: Staff<Text>) -> sql.Writable<GearPairs, sql.Everyone> {
  GearPairs.whole().for_staff(staff)
}
