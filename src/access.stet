// Who may reach which rows. A statement takes each table from one of these functions.
import json { Json }
import sql { Row }
import uuid { Uuid }
import server/auth
import server/http { Staff }
import server/row_ids
import server/tables
import ./shift_log { Calibration, GearPair }

// ## Gear pairs
// The whole network shares these, and only the maker's staff change them.

pub type GearPairs {}
pub data CalibratedPair is Json, Row { gears: GearPair, calibration: Calibration }

GearPairs is tables.Unowned {
  name = "gear_pair"
  Public = CalibratedPair
}

pub fn gear_pairs() -> sql.Rows<CalibratedPair> { GearPairs.readable() }

pub fn gear_pairs_for_staff(staff: Staff<Text>) -> sql.Writable<GearPairs, sql.Everyone> {
  GearPairs.whole().for_staff(staff)
}

// ## Dealers and their technicians

pub type Dealer {}
pub Dealer is auth.TenantKind { name = "dealer" }

pub type Dealers {}

Dealers is tables.OfTenant {
  Tenant = Dealer
  name = "dealer"
  tenant_column = "id"
}

pub Dealers is row_ids.Table {
  Key = Uuid
  fn column() -> row_ids.Column { Dealers.whole().ids_in("id") }
}

pub type Technicians {}

Technicians is tables.OfTenant {
  Tenant = Dealer
  name = "technician"
  tenant_column = "dealer_id"
  may_cross = ["member_id"]  // An account is no dealer's until this row gives it to one.
}

pub fn dealers_for_staff(staff: Staff<Text>) -> sql.Writable<Dealers, sql.Everyone> {
  Dealers.whole().for_staff(staff)
}

pub fn technicians_for_staff(staff: Staff<Text>) -> sql.Writable<Technicians, sql.Everyone> {
  tables.any_owner_references<Technicians>()
  Technicians.whole().for_staff(staff)
}
