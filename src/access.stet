// Who may reach which rows. A statement takes each table from one of these functions.
import error
import sql
import uuid { Uuid }
import server/auth
import server/db { Tx }
import server/http { MaybeStaff, SignedIn, Staff }
import server/owned
import server/row_ids { Id }
import server/tables
import server/verbs
import ./calibration { CalibratedPair }

// ## Gear pairs
// The whole network shares these, and only the maker's staff change them.

pub type GearPairs {}

GearPairs is tables.Unowned {
  name = "gear_pair"
  Public = CalibratedPair
}

pub fn gear_pairs() -> sql.Rows<CalibratedPair> { GearPairs.readable() }

pub fn gear_pairs_for_staff(staff: Staff<Text>) -> sql.Writable<GearPairs, sql.Everyone> {
  GearPairs.whole().for_staff(staff)
}

// ## Dealers and their technicians

pub type Dealer {}
pub Dealer is auth.TenantKind { name = "dealer" }

pub type Dealers {}

Dealers is tables.OfTenant {
  Tenant = Dealer
  name = "dealer"
  tenant_column = "id"
}

pub Dealers is row_ids.Table {
  Key = Uuid
  fn column() -> row_ids.Column { Dealers.whole().ids_in("id") }
}

pub type Technicians {}

Technicians is tables.OfTenant {
  Tenant = Dealer
  name = "technician"
  tenant_column = "dealer_id"
  may_cross = ["member_id"]  // An account is no dealer's until this row gives it to one.
}

Technicians is tables.Admits { member_column = "member_id" }

pub fn dealers_for_staff(staff: Staff<Text>) -> sql.Writable<Dealers, sql.Everyone> {
  Dealers.whole().for_staff(staff)
}

pub fn technicians_for_staff(staff: Staff<Text>) -> sql.Writable<Technicians, sql.Everyone> {
  tables.any_owner_references<Technicians>()
  Technicians.whole().for_staff(staff)
}

// A caller who works for a dealer. It comes from their account, and never from the request.
pub check Technician { dealer: owned.TenantOf<Dealer> }

pub Technician is verbs.Caller<Text> {
  checks = ["technician"]

  fn admit(take by: SignedIn<Text>, _given: (), edit tx: Tx) -> Technician {
    // Nobody gets in unless the library has found their own account among a dealer's technicians.
    claim if succeeds { tables.Admits.admit_in<Technicians> returned _ }
    claim before tables.Admits.admit_in<Technicians>(_, member, _, _) {
      any SignedIn<Text>.owner(caller) returned me { me.id == member.id and caller.id == by.id }
    }

    dealer_id = tx.one<Text>("select dealer_id from {Technicians.rows_naming(by.owner())}")
      else fail error.forbidden("Only a dealer's technician may do this.")
    (dealer, _) = Technicians.admit_in(edit tx, by.owner(), dealer_id)
    Technician { dealer }
  }
}

pub fn Technician.own_dealer(self) -> sql.Rows<Dealers> { Dealers.readable(@dealer) }

// ## Logs and their shifts
// The only way to these rows is through a Technician, and the library adds the condition on their
// dealer to every statement. Staff have no way to them.

pub type Logs {}

Logs is tables.OfTenant {
  Tenant = Dealer
  name = "log"
  tenant_column = "dealer_id"
}

pub Logs is row_ids.Table {
  Key = Uuid
  fn column() -> row_ids.Column { Logs.whole().ids_in("id") }
}

pub type Shifts {}

Shifts is tables.OfTenant {
  Tenant = Dealer
  name = "shift"
  tenant_column = "dealer_id"
}

pub fn Technician.shifts(self) -> sql.Rows<Shifts> { Shifts.readable(@dealer) }

// Transactions that lock the same vehicle for the same dealer run one at a time.
pub fn Technician.lock_vehicle(self, edit tx: Tx, vin: Str) {
  _ = tx.one<Text>(
    "select pg_advisory_xact_lock(hashtextextended({@dealer.id}::text || {vin}, 0))::text"
  )
}

// main.stet lists the functions that may call these two.
pub fn Technician.writable_logs(self) -> sql.Writable<Logs> { Logs.writable(@dealer) }
pub fn Technician.writable_shifts(self) -> sql.Writable<Shifts> { Shifts.writable(@dealer) }

// ## Warranty claims and their sheets
// A sheet has copies of its shifts. So staff can read those, and still have no way to the others.

pub type Claims {}

Claims is tables.OfTenant {
  Tenant = Dealer
  name = "claim"
  tenant_column = "dealer_id"
}

pub Claims is row_ids.Table {
  Key = Uuid
  fn column() -> row_ids.Column { Claims.whole().ids_in("id") }
}

pub type ClaimedShifts {}

ClaimedShifts is tables.OfTenant {
  Tenant = Dealer
  name = "claimed_shift"
  tenant_column = "dealer_id"
  outlives = ["log_id"]
}

// main.stet lists the functions that may call these four.
pub fn claims_for_staff(staff: Staff<Text>) -> sql.Writable<Claims, sql.Everyone> {
  Claims.whole().for_staff(staff)
}

pub fn Technician.writable_claims(self) -> sql.Writable<Claims> { Claims.writable(@dealer) }

pub fn Technician.writable_claimed_shifts(self) -> sql.Writable<ClaimedShifts> {
  ClaimedShifts.writable(@dealer)
}

// Has the claim hold those of the vehicle's shifts that engaged at these times, unless they're held
// already, and returns how many it took.
pub fn Technician.hold_shifts(self, edit tx: Tx, id: Id<Claims>, vin: Str, times: [Moment]) -> Int {
  tx.execute_and_count("""
    update {Shifts.writable(@dealer)} set claim_id = {id}
    where vin = {vin} and engaged_at = any({times}::timestamptz[]) and claim_id is null
    """)
}

type Reach = every_dealer(Staff<Text>) | own_dealer(Technician)

// A caller who may read claims.
pub check ClaimReader { reach: Reach }

pub ClaimReader is verbs.Caller<Text> {
  checks = ["staff or technician"]

  fn admit(take by: MaybeStaff<Text>, _given: (), edit tx: Tx) -> ClaimReader {
    if by.staff is some(staff) { return ClaimReader { reach: :every_dealer(staff) } }
    ClaimReader { reach: :own_dealer(Technician.admit(by.caller, (), edit tx)) }
  }
}

pub fn ClaimReader.claims(self) -> sql.Rows<Claims> {
  match @reach {
    :every_dealer(staff) => Claims.whole().for_staff(staff).read_only()
    :own_dealer(technician) => Claims.readable(technician.dealer)
  }
}

pub fn ClaimReader.claimed_shifts(self) -> sql.Rows<ClaimedShifts> {
  match @reach {
    :every_dealer(staff) => ClaimedShifts.whole().for_staff(staff).read_only()
    :own_dealer(technician) => ClaimedShifts.readable(technician.dealer)
  }
}
