// The database's own rules, tried with statements that no route sends.
import sql
import server/scenarios { TestClient }
import server/test_db
import ./diagnosis { Bounds, Durations, Verdict }
import ./helpers { log_of, refusal_of, sedan, technician, upshift, with_bounds, with_upgrade_from }

with scenarios

// Runs a scene in which a dealer has a log of two normal shifts.
fn with_log(scene: fn()) {
  with_bounds(() => {
    expect technician("ann").post("/logs", log_of([upshift(1), upshift(2)])).status() == 201
    scene()
  })
}

// A refusal ends with the name of the rule, the constraint or the column that was broken.
fn is_refused_by(rule: Str, statement: sql.Statement) -> Bool {
  refusal_of(statement) is some(refusal) and refusal.trim_suffix(")").ends_with(" {rule}")
}

const shift_rule: Str = "verdict_is_final_but_not_its_hold"
const claim_rule: Str = "claim_only_closes_and_keeps_its_count"

// Saves a log of one shift, whose bounds are 50 ms of slip and a torque phase of 80 to 250 ms.
fn add_log(slip_ms: Int, torque_phase_ms: Int, verdict: Verdict) -> sql.Statement {
  """
    with added as (
      insert into log (dealer_id, uploaded_at, vin, torque_phases)
      select id, now(), gen_random_uuid(), tstzmultirange(tstzrange(now(), now(), '[]'))
      from dealer returning *)
    insert into shift (dealer_id, log_id, vin, engaged_at, from_gear, to_gear, slip_ms,
      torque_phase_ms, verdict, ratio, tolerance_rpm,
      max_slip_ms, min_torque_phase_ms, max_torque_phase_ms)
    select dealer_id, id, vin, now(), 1, 2, {slip_ms},
      {torque_phase_ms}, {verdict.name}, 2.5, 50, 50, 80, 250
    from added
    """
}

test "the database takes the verdict that `judge` gives, and no other" {
  bounds = Bounds { max_slip_ms: 50, min_torque_phase_ms: 80, max_torque_phase_ms: 250 }
  with_log(() => {
    for slip_ms in [50, 51] {
      for torque_phase_ms in [79, 80, 250, 251] {
        expected = diagnosis.judge(Durations { slip_ms, torque_phase_ms }, bounds)
        for verdict in Verdict.all {
          statement = add_log(slip_ms, torque_phase_ms, verdict)
          if verdict == expected {
            expect refusal_of(statement) is none
          } else {
            expect is_refused_by("verdict_follows_from_bounds", statement)
          }
        }
      }
    }
  })
}

test "the database refuses a negative duration" {
  with_log(() => {
    expect is_refused_by("shift_slip_ms_check", add_log(-1, 150, :normal))
    expect is_refused_by("shift_torque_phase_ms_check", add_log(0, -1, :harsh))
  })
}

test "a saved shift can't be changed, even to one that's consistent" {
  with_log(() => {
    expect is_refused_by(shift_rule, "update shift set slip_ms = 99, verdict = 'flare'")
  })
}

test "the database refuses a log that overlaps another, or doesn't say when its shifts were" {
  with_log(() => {
    expect is_refused_by(
      "logs_never_overlap",
      """
        insert into log (dealer_id, uploaded_at, vin, torque_phases)
        select dealer_id, now(), vin, torque_phases from log
        """,
    )
    expect is_refused_by(
      "torque_phases",
      "insert into log (dealer_id, uploaded_at, vin) select dealer_id, now(), vin from log",
    )
  })
}

test "a database that already has verdicts takes the rules" {
  rows: [Sql] = [
    """
      insert into dealer (name) values ('North');
      insert into log (dealer_id, uploaded_at) select id, now() from dealer;
      insert into shift (dealer_id, log_id, vin, engaged_at, from_gear, to_gear, slip_ms,
        torque_phase_ms, verdict, ratio, tolerance_rpm,
        max_slip_ms, min_torque_phase_ms, max_torque_phase_ms)
      select dealer_id, id, 'V', now(), 1, 2, 51, 300, 'flare', 2.5, 50, 50, 80, 250 from log
      """,
  ]
  with_upgrade_from(:before_verdict_rules, rows, () => {
    expect is_refused_by(shift_rule, "update shift set slip_ms = 52")
  })
}

// ## Warranty claims

// Files a claim for all of the shifts that aren't normal, whether or not they're held.
fn add_claim() -> sql.Statement {
  """
    with added as (
      insert into claim (dealer_id, dealer, vin, repair_order, complaint, filed_by, filed_at,
        flare, tie_up, harsh, total, earlier_claims, filed_turn)
      select id, name, {sedan}, 'RO-1', 'Slips', 'ann', now(), 1, 0, 0, 1, 0, nextval('claim_turn')
      from dealer returning id),
    held as (update shift set claim_id = (select id from added) where verdict <> 'normal')
    insert into claimed_shift (dealer_id, claim_id, log_id, vin, date, engaged_at, from_gear,
      to_gear, slip_ms, torque_phase_ms, verdict, ratio, tolerance_rpm,
      max_slip_ms, min_torque_phase_ms, max_torque_phase_ms)
    select dealer_id, added.id, log_id, vin, date, engaged_at, from_gear,
      to_gear, slip_ms, torque_phase_ms, verdict, ratio, tolerance_rpm,
      max_slip_ms, min_torque_phase_ms, max_torque_phase_ms
    from shift, added where verdict <> 'normal'
    """
}

fn close_claims(status: Str) -> sql.Statement {
  reason: Text? = if status == "rejected" { "No road test" } else { none }
  """
    update claim set status = {status}, closed_by = 'bo', closed_at = now(), reason = {reason},
      closed_turn = nextval('claim_turn')
    """
}

fn approve_with(change: sql.Fragment<()>) -> sql.Statement {
  """
    update claim set status = 'approved', closed_by = 'bo', closed_at = now(),
      closed_turn = nextval('claim_turn'), {change}
    """
}

// Runs a scene in which an open claim holds a log's flare, and not its normal shift.
fn with_claim(scene: fn(TestClient)) {
  with_bounds(() => {
    ann = technician("ann")
    expect ann.post("/logs", log_of([upshift(1), upshift(2, slip_ms: 99)])).status() == 201
    expect refusal_of(add_claim()) is none
    scene(ann)
  })
}

test "the database lets nobody claim or withdraw a shift while an open or approved claim has it" {
  (status, is_held) =
    each(("open", true), ("approved", true), ("rejected", false), ("cancelled", false))
  with_claim(ann => {
    if status != "open" { expect refusal_of(close_claims(status)) is none }
    expect ann.get("/shifts").body.count("claim_id") == if is_held { 1 } else { 0 }
    if is_held {
      expect is_refused_by(shift_rule, add_claim())
      expect is_refused_by("held_shift_stays", "delete from log")
    } else {
      expect is_refused_by(
        "held_by_live_claim",
        "update shift set claim_id = (select id from claim)",
      )
      expect refusal_of("delete from log") is none
    }

    expect test_db.rows("select verdict from claimed_shift").size == 1
  })
}

test "the database lets a claim be closed once, and never changed in another way or deleted" {
  with_claim(_ => {
    expect is_refused_by(claim_rule, "update claim set status = 'open'")
    expect is_refused_by(claim_rule, approve_with("complaint = 'x'"))
    expect is_refused_by(claim_rule, approve_with("earlier_claims = 1"))
    expect is_refused_by(claim_rule, approve_with("filed_turn = 0"))
    expect is_refused_by(
      "closing_has_turn",
      "update claim set status = 'approved', closed_by = 'bo', closed_at = now()",
    )

    // This is Postgres's name for the check that a closed claim has a `closed_by`.
    expect is_refused_by("claim_check1", "update claim set status = 'approved'")
    expect is_refused_by("sheet_is_final", "update claimed_shift set slip_ms = 100")
    expect is_refused_by("sheet_is_kept", "delete from claimed_shift")

    expect refusal_of(close_claims("rejected")) is none
    expect is_refused_by(claim_rule, close_claims("approved"))
    expect is_refused_by(claim_rule, "update claim set reason = 'Another'")
    expect is_refused_by(
      "claim_is_kept",
      "with sheets as (delete from claimed_shift) delete from claim",
    )
  })
}

test "a shift can't be changed along with its hold" {
  with_claim(_ => {
    expect is_refused_by(
      shift_rule,
      "update shift set claim_id = null, slip_ms = 100 where verdict = 'flare'",
    )
  })
}
