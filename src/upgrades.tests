// Starts the server on a database that an earlier release wrote, with rows that it would now
// refuse.
import json
import sql
import server/scenarios { TestClient }
import ./helpers {
  Closing, admin, calibration, claim_of, earlier_listed, file_day, hire, log_of, racing_downshift,
  sedan, shown, signed_in, upload_flare, upshift, van, with_upgrade_from,
}

with scenarios

// That release measured a downshift against its old gear, and so called a smooth one a flare. It
// also took a VIN with an O, and shifts that overlap, one of which lasts for 30 days. The last
// log's shifts were deleted by hand.
const old_rows: [Sql] = [
  """
    insert into gear_pair values (1, 2, 2.5, 50, 50, 80, 250), (2, 1, 1.5, 50, 50, 80, 250);
    insert into dealer (name) values ('North');
    with sent as (
      select gen_random_uuid() as log_id, dealer.id as dealer_id, shifts.* from dealer, (values
        ('2FMDK3GC4BBA00001', '2027-01-05T09:30:01Z', 2, 1, 250, 150, 'flare', 1.5),
        ('1HGCM82633AO04352', '2026-11-01T00:00:00Z', 1, 2, 0, 150, 'normal', 2.5),
        ('1HGCM82633A004352', '2026-11-01T00:00:00Z', 1, 2, 0, 2592000000, 'tie_up', 2.5),
        ('1HGCM82633A004352', '2026-11-01T00:00:00.001Z', 1, 2, 0, 150, 'normal', 2.5)
      ) shifts (vin, engaged_at, from_gear, to_gear, slip_ms, torque_phase_ms, verdict, ratio)),
    logs as (insert into log select log_id, dealer_id, now() from sent)
    insert into shift (dealer_id, log_id, vin, engaged_at, from_gear, to_gear, slip_ms,
      torque_phase_ms, verdict, ratio, tolerance_rpm,
      max_slip_ms, min_torque_phase_ms, max_torque_phase_ms)
    select dealer_id, log_id, vin, engaged_at::timestamptz, from_gear, to_gear, slip_ms,
      torque_phase_ms, verdict, ratio, 50, 50, 80, 250
    from sent;
    insert into log (dealer_id, uploaded_at) select id, now() from dealer
    """,
]

// The scene gets a technician of the dealer that has those rows.
fn with_old_rows(scene: fn(TestClient)) {
  with_upgrade_from(:before_new_gears, old_rows, () => {
    dealer_id = admin().get("/dealers").text_at("items.0.id")
    expect hire("/dealers/{dealer_id}/technicians", "ann").status() == 201
    scene(signed_in("ann"))
  })
}

test "a downshift that was stored with its old gear isn't judged until staff set its new gear" {
  with_old_rows(ann => {
    log = log_of([racing_downshift(5000), upshift(2)])
    refused = ann.post("/logs", log)
    expect refused.status() == 422 and refused.text_at("code") == "no_bounds"
    expect refused.contains("new_gear") and refused.contains("PUT /gear-pairs/2/1")
    expect ann.get("/gear-pairs").json_at("items.1.calibration.old_gear")
      == `{"ratio":1.5000,"tolerance_rpm":50}`
    expect not ann.get("/gear-pairs").contains("new_gear")
    expect ann.post("/logs", log_of([upshift(3)])).status() == 201

    expect admin().put("/gear-pairs/2/1", calibration(gear: "new_gear")).status() == 204
    expect ann.post("/logs", log).json_at("verdicts") == `["flare","normal"]`
  })
}

test "a downshift's saved verdict stays as it is, even once its pair has a new gear" {
  with_old_rows(ann => {
    saved = ann.get("/shifts")
    expect saved.text_at("items.0.verdict") == "flare" and saved.int_at("items.0.slip_ms") == 250
    expect saved.json_at("items.0.ratio") == "1.5000"
    expect admin().put("/gear-pairs/2/1", calibration(gear: "new_gear")).status() == 204
    expect ann.get("/shifts").body == saved.body
  })
}

test "saved shifts that overlap, or whose VIN has an O, can still be found and withdrawn" {
  with_old_rows(ann => {
    for (vin, count) in [(sedan, 2), ("1HGCM82633AO04352", 1)] {
      found = ann.get("/shifts?filter=vin%3D'{vin}'")
      expect found.int_at("items.size") == count
      for i in 0..count {
        expect ann.delete("/logs/{found.text_at("items.{i}.log_id")}").status() == 204
      }
    }

    expect ann.get("/shifts/counts").int_at("total") == 1
  })
}

test "a log can't overlap the end of the longest saved shift, though a later one ended long before" {
  with_old_rows(ann => {
    expect ann.get("/shifts?sort=-torque_phase_ms").int_at("items.0.torque_phase_ms")
      == 2_592_000_000
    expect ann.post("/logs", log_of([upshift(0)], sedan, "2026-12-01T00:00:00Z")).status() == 409
    expect ann.post("/logs", log_of([upshift(0)], sedan, "2026-12-01T00:00:00.000001Z")).status()
      == 201
  })
}

test "a shift that an earlier release saved can be claimed, and is then held" {
  with_old_rows(ann => {
    expect not ann.get("/shifts").contains("claim_id")
    filed = ann.post("/claims", claim_of(none))
    expect filed.json_at("counts") == `{"flare":0,"tie_up":1,"harsh":0,"total":1}`
    held = ann.get("/shifts?filter=claim_id!%3Dnull")
    expect held.int_at("items.0.torque_phase_ms") == 2_592_000_000
    expect ann.delete("/logs/{held.text_at("items.0.log_id")}").text_at("code") == "claimed"
  })
}

// ## Claims from before `earlier_claims`

// The times are minutes after 09:00. North's claims for the sedan are, in order: one that was
// cancelled at once, one that was cancelled after the next was filed, and one that was approved.
// The van's first two were filed at the same time, and its third just as the first was cancelled.
// The clock had gone back when that third was cancelled.
const old_claims: [Sql] = [
  """
    insert into gear_pair values (1, 2, 2.5, 50, 50, 80, 250, false);
    insert into dealer (name) values ('North'), ('South');
    insert into claim (id, dealer_id, dealer, vin, repair_order, complaint, status, filed_by,
      filed_at, flare, tie_up, harsh, total, closed_by, closed_at, reason)
    select ('00000000-0000-4000-8000-00000000000' || number)::uuid, dealer.id, name, vin,
      'RO-' || number, 'Slips', status, 'al',
      '2027-01-07T09:00:00Z'::timestamptz + filed * interval '1 minute', 1, 0, 0, 1,
      case when status <> 'open' then 'bo' end,
      '2027-01-07T09:00:00Z'::timestamptz + closed * interval '1 minute',
      case when status = 'rejected' then 'No road test' end
    from dealer join (values
      (3, 'North', '1HGCM82633A004352', 'cancelled', 10, 11),
      (2, 'North', '1HGCM82633A004352', 'cancelled', 12, 14),
      (1, 'North', '1HGCM82633A004352', 'approved', 13, 15),
      (4, 'North', '2FMDK3GC4BBA00001', 'cancelled', 1, 3),
      (5, 'North', '2FMDK3GC4BBA00001', 'rejected', 1, 2),
      (6, 'North', '2FMDK3GC4BBA00001', 'cancelled', 3, 0),
      (7, 'South', '2FMDK3GC4BBA00001', 'open', 4, null),
      (8, 'North', '2FMDK3GC4BBA00001', 'open', 5, null)
    ) saved (number, name, vin, status, filed, closed) using (name)
    """,
]

// The scene gets a technician of North, and one of South.
fn with_old_claims(scene: fn(TestClient, TestClient)) {
  with_upgrade_from(:before_earlier_claims, old_claims, () => {
    dealers = admin().get("/dealers")
    for i, name in ["ann", "sam"] {
      expect hire("/dealers/{dealers.text_at("items.{i}.id")}/technicians", name).status() == 201
    }

    scene(signed_in("ann"), signed_in("sam"))
  })
}

test "a saved claim shows the count that it would have had, and its other fields as they were" {
  with_old_claims((ann, _) => {
    for client in [ann, admin()] { expect earlier_listed(client, "vin={sedan}") == [1, 0, 0] }
    expect ann.get("/claims").json_at("items.0")
      == json.object()
        .put("id", "00000000-0000-4000-8000-000000000001")
        .put("dealer", "North")
        .put("vin", sedan)
        .put("repair_order", "RO-1")
        .put("complaint", "Slips")
        .put("status", "approved")
        .put("filed_by", "al")
        .put("filed_at", "2027-01-07T09:13:00.000Z")
        .object(
          "counts",
          json.object().put("flare", 1).put("tie_up", 0).put("harsh", 0).put("total", 1),
        )
        .put("earlier_claims", 1)
        .put("closed_by", "bo")
        .put("closed_at", "2027-01-07T09:15:00.000Z")
        .finish()

    upload_flare(ann, 7)
    expect shown(file_day(ann, 7)) == 1
  })
}

test "saved claims are counted by dealer, even if their times tie, and can still be closed" {
  with_old_claims((ann, sam) => {
    expect earlier_listed(ann, "vin={van}") == [1, 2, 1, 0] and earlier_listed(sam) == [0]
    expect shown(Closing.cancel.send(sam, "00000000-0000-4000-8000-000000000007")) == 0
    upload_flare(sam, 7, van)
    expect shown(file_day(sam, 7, van)) == 0
    expect earlier_listed(admin(), "vin={van}") == [2, 2, 1, 2, 1, 0]
  })
}
