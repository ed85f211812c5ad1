// Technicians file warranty claims, each of which holds some of their dealer's shifts, and the
// maker's staff decide them.
import error
import json { Json }
import sql { OneOwner, Row }
import server/db { Page, Tx }
import server/http { Created, Staff }
import server/owned
import server/row
import server/row_ids { Id }
import server/verbs { Verbs }
import ./access { ClaimReader, ClaimedShifts, Claims, Technician }
import ./database
import ./dealers
import ./shift_log { Vin }
import ./shift_search { Entry }
import ./shift_sheet { Sheet }

pub fn add_routes(edit router: http.Router<Text>) {
  // Its filter can be as slow as a search's.
  router.with(http.Options { time_limit: 30s }, group => group.change("POST /claims", file))
  router.change("POST /claims/:id/approve", approve)
  router.change("POST /claims/:id/reject", reject)
  router.change("POST /claims/:id/cancel", cancel)
  router.query("GET /claims", list)
  router.query("GET /claims/:id", show)
  router.query("GET /claims/:id/shifts.csv", export_sheet)
}

type Status = open | approved | rejected | cancelled
Status is Row

data Counts { flare: Int, tie_up: Int, harsh: Int, total: Int }

// The names are copies, so that they outlast their accounts.
data Claim is Json, Row {
  id: Id<Claims>,
  dealer: Text,
  vin: Text,
  repair_order: Text,
  complaint: Text,
  status: Status,
  filed_by: Text,
  filed_at: Moment,
  counts: Counts,
  earlier_claims: Int,  // Its row only counts the same dealer's. See `add_other_dealers`.
  closed_by: Text?,
  closed_at: Moment?,
  reason: Text?,
}

// Has claims written one at a time, by a lock that's kept until the commit. Holds don't rely on it.
// - Each filing and closing draws a commit number under it, so those are in the order of the
//   commits. The database keeps them in `filed_turn` and `closed_turn`, and draws them from
//   `claim_turn`. Despite their names, those have nothing to do with turns.stet.
// - Postgres sees a conflict between large claims that are written at once, even by different
//   dealers. With the lock, those that have to run again find that out before doing the work.
//   Otherwise their tries are too slow for the library to queue, and some get 503.
fn wait_to_write(edit tx: Tx) {
  _ = tx.one<Text>("select pg_advisory_xact_lock(hashtextextended('claims', 0))::text")
}

// ## Filing

type Filled = Text where not it.is_blank(), "can't be blank"
type RepairOrder = Filled where it.char_count() <= 40, "can have 40 characters at most"
type Statement = Filled where it.char_count() <= 2000, "can have 2,000 characters at most"

data NewClaim is Json { vin: Vin, repair_order: RepairOrder, complaint: Statement, filter: Text? }

const max_shifts = 10_000

fn file(technician: Technician, edit tx: Tx, new: NewClaim) -> Created<Claim> {
  // Its commit number is drawn under the lock.
  claim before add_claim(_, _, _, _) { wait_to_write returned _ }

  // It only saves a claim that counts the shifts it has just found, which are 1 to 10,000.
  claim before add_claim(_, _, _, counts) {
    any Tx.all<Entry>(_, _) returned found {
      1 <= found.size <= 10_000
        and counts.total == found.size
        and counts.flare == found.count(shift => shift.verdict == :flare)
        and counts.tie_up == found.count(shift => shift.verdict == :tie_up)
        and counts.harsh == found.count(shift => shift.verdict == :harsh)
    }
  }

  // It only succeeds if the database says that it held and copied every one of them for this claim.
  claim if succeeds {
    any Tx.all<Entry>(_, _) returned found {
      any Technician.hold_shifts(_, _, id, vin, times) returned held {
        id == result.value.id
          and vin == new.vin
          and times == found.map(shift => shift.engaged_at)
          and held == found.size
      }
    }
  }

  claim if succeeds {
    any Tx.all<Entry>(_, _) returned found {
      any Tx.insert_all<ClaimedShifts, OneOwner, Entry>(_, _, sheet, _) returned copied {
        sheet == found.map(shift => Entry { ..shift, claim_id: result.value.id.value })
          and copied == found.size
      }
    }
  }

  shifts = tx.all<Entry>("""
    select * from {shift_search.query(technician, new.filter else "").rows<Entry>()}
    where vin = {new.vin} and verdict <> 'normal' and claim_id is null
    order by engaged_at limit {max_shifts + 1}
    """)
  if shifts.is_empty() {
    fail error.new(
      422,
      "None of this vehicle's shifts matches the filter, isn't normal and isn't held.",
      code: "nothing_to_claim",
    )
  }

  if shifts.size > max_shifts {
    fail error.new(
      422,
      "A claim can have {max_shifts} shifts at most. Narrow the filter.",
      code: "too_many_rows",
    )
  }

  wait_to_write(edit tx)  // This comes after the filter, which may be slow.
  filed = add_claim(technician, edit tx, new, count(shifts))

  // If another transaction has just claimed or withdrawn one of these, this one is run again.
  held = technician.hold_shifts(edit tx, filed.id, new.vin, shifts.map(shift => shift.engaged_at))
  database.turn_off_jit(edit tx)
  copied = tx.insert_all(
    technician.writable_claimed_shifts(),
    shifts.map(shift => Entry { ..shift, claim_id: filed.id.value }),
  )

  if held != shifts.size or copied != shifts.size {
    panic("the shifts that a serializable transaction has read stay as they are")
  }

  Created(filed)
}

fn count(shifts: [Entry]) -> Counts {
  Counts {
    flare: shifts.count(shift => shift.verdict == :flare),
    tie_up: shifts.count(shift => shift.verdict == :tie_up),
    harsh: shifts.count(shift => shift.verdict == :harsh),
    total: shifts.size,
  }
}

// If a colleague has just filed for the same vehicle, the count misses that, and so this
// transaction is run again.
fn add_claim(technician: Technician, edit tx: Tx, new: NewClaim, counts: Counts) -> Claim {
  filed_by = dealers.callers_name(edit tx)
  row.required(tx.execute_one<Claim>("""
    insert into {technician.writable_claims()}
      (dealer, vin, repair_order, complaint, filed_by, filed_at, flare, tie_up, harsh, total,
        earlier_claims, filed_turn)
    values ((select name from {technician.own_dealer()}), {new.vin}, {new.repair_order},
      {new.complaint}, {filed_by}, now(),
      {counts.flare}, {counts.tie_up}, {counts.harsh}, {counts.total},
      (select count(*) from {technician.writable_claims().read_only()}
        where vin = {new.vin} and status <> 'cancelled'),
      nextval('claim_turn'))
    returning *
    """))
}

// ## Closing

fn approve(staff: Staff<Text>, edit tx: Tx, id: Id<Claims>) -> Claim {
  decide(staff, edit tx, id, :approved)
}

data Rejection is Json { reason: Statement }

fn reject(staff: Staff<Text>, edit tx: Tx, id: Id<Claims>, rejection: Rejection) -> Claim {
  decide(staff, edit tx, id, :rejected, rejection.reason)
}

fn decide(
  staff: Staff<Text>,
  edit tx: Tx,
  id: Id<Claims>,
  status: Status,
  reason: Str? = none,
) -> Claim {
  claims = access.claims_for_staff(staff)
  closed = close(claims, edit tx, id, status, reason)
  add_other_dealers(claims.read_only(), edit tx, [closed])[0]
}

fn cancel(technician: Technician, edit tx: Tx, id: Id<Claims>) -> Claim {
  close(technician.writable_claims(), edit tx, id, :cancelled)
}

// Unless the claim is approved, the database then frees its shifts.
fn close<W: sql.Ownership>(
  claims: sql.Writable<Claims, W>,
  edit tx: Tx,
  id: Id<Claims>,
  status: Status,
  reason: Str? = none,
) -> Claim {
  // Its commit number is drawn under the lock.
  claim before Tx.execute_one<Claim>(_, _) { wait_to_write returned _ }

  if error.found(tx.find<Claim>(claims, id)).status != :open {
    fail error.conflict("This claim is already closed.", code: "closed")
  }

  wait_to_write(edit tx)
  closed_by = dealers.callers_name(edit tx)
  row.required(tx.execute_one<Claim>("""
    update {claims}
    set status = {status}, closed_by = {closed_by}, closed_at = now(), reason = {reason},
      closed_turn = nextval('claim_turn')
    where id = {id} returning *
    """))
}

// ## Reading

data Narrowing { status: Status?, vin: Vin? }
Narrowing is http.Query { null_is_none = false }

fn list(
  reader: ClaimReader,
  edit tx: Tx,
  narrowing: Narrowing,
  paging: owned.Wanted<500>,
) -> Page<Claim> {
  var claims = reader.claims()
  if narrowing.status is some(status) { claims = claims.where("status = {status}") }
  if narrowing.vin is some(vin) { claims = claims.where("vin = {vin}") }

  // A page's `next` shows these keys. A serial number would tell how many claims others have filed.
  page = tx.page<Claim>(claims, "filed_at desc, id desc", paging.page())
  Page { ..page, items: add_other_dealers(reader.claims(), edit tx, page.items) }
}

// Another dealer's claim gets 404.
fn show(reader: ClaimReader, edit tx: Tx, id: Id<Claims>) -> Claim {
  found = error.found(tx.find<Claim>(reader.claims(), id))
  add_other_dealers(reader.claims(), edit tx, [found])[0]
}

fn export_sheet(reader: ClaimReader, edit tx: Tx, id: Id<Claims>) -> http.Response {
  found = error.found(tx.find<Claim>(reader.claims(), id))
  shifts = tx.all<Entry>(
    "select * from {reader.claimed_shifts()} where claim_id = {found.id} order by engaged_at"
  )

  var sheet = Sheet()
  sheet.add(shifts)
  sheet.download()
}

// ## Earlier claims at other dealers

data AtOtherDealers is Row { id: Id<Claims>, earlier: Int }

// Adds to each claim's `earlier_claims` those that other dealers had filed and not cancelled, if
// they're `visible`. So staff get the whole network's count, and a technician learns nothing of it.
// It goes by commit numbers, so nothing that comes after a filing can change what's added.
fn add_other_dealers(visible: sql.Rows<Claims>, edit tx: Tx, claims: [Claim]) -> List<Claim> {
  // This keeps running totals of filings less cancellations, so a page reads each vehicle's claims
  // once, and not once for each of them.
  rows = tx.all<AtOtherDealers>("""
    select id, earlier from (
      select id, change,
        sum(change) over (partition by vin order by commit_number)
          - sum(change) over (partition by vin, dealer_id order by commit_number) as earlier
      from {visible},
        lateral (values (claim.filed_turn, 1), (claim.closed_turn, -1))
          event (commit_number, change)
      where vin = any({claims.map(shown => shown.vin)}) and (change = 1 or status = 'cancelled')
    ) running
    where change = 1 and id = any({claims.map(shown => shown.id)})
    """)
  counts = Map.of(rows, found => (found.id, found.earlier))
  claims.map(shown => {
    others = counts.get(shown.id) else panic("a claim that's shown is visible")
    Claim { ..shown, earlier_claims: shown.earlier_claims + others }
  })
}
