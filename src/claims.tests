// The scenes here start from the same two dealers and their logs.
import csv
import tasks
import time
import server/scenarios { Reply, TestClient, anonymous, wait }
import server/test_db
import ./helpers {
  Closing, Listed, ListedClaim, Network, calibration, claim_of, file_day, log_of, log_on, outcome,
  path_of, read_pages, sedan, sheet_of, technician, unknown_id, upload_flare, upshift, van,
  with_bounds, with_network,
}

with scenarios

// North has three logs of the sedan. The 5th's has a flare, a normal shift, a tie-up and a harsh
// shift, the 6th's a flare, and the 7th's a normal shift. It also has a flare of the van on the
// 5th. South has its own upload of the first log.
fn with_logs(scene: fn(Network)) {
  fifth = log_of([upshift(1, 80), upshift(2), upshift(3, 0, 300), upshift(4, 0, 20)])
  sixth = log_of([upshift(1, 80)], sedan, "2027-01-06T09:30:00Z")
  seventh = log_of([upshift(1)], sedan, "2027-01-07T09:30:00Z")
  with_network(network => {
    for log in [fifth, sixth, seventh, log_of([upshift(1, 80)], van)] {
      expect network.ann.post("/logs", log).status() == 201
    }

    expect network.sam.post("/logs", fifth).status() == 201
    scene(network)
  })
}

fn total(client: TestClient, filter: Str) -> Int {
  client.get("/shifts/counts?filter={filter.percent_encode()}").int_at("total")
}

fn is_just_now(text: Str) -> Bool { time.parse(text) is some(at) and 0s <= Clock.now() - at < 1s }

// ## Filing

test "a claim takes the vehicle's matching shifts that aren't normal, and holds them" {
  with_logs(network => {
    ann = network.ann
    filed = ann.post("/claims", claim_of())
    id = filed.text_at("id")
    expect filed.status() == 201
    expect filed.body
      == json.object()
        .put("id", id)
        .put("dealer", "North Motors")
        .put("vin", sedan)
        .put("repair_order", "RO-1")
        .put("complaint", "Slips from first to second")
        .put("status", "open")
        .put("filed_by", "ann")
        .put("filed_at", filed.text_at("filed_at"))
        .object(
          "counts",
          json.object().put("flare", 1).put("tie_up", 1).put("harsh", 1).put("total", 3),
        )
        .put("earlier_claims", 0)
        .finish()
    expect is_just_now(filed.text_at("filed_at"))
    expect ["claim_id = '{id}'", "claim_id = null", ""].map(filter => total(ann, filter))
      == [3, 4, 7]
    expect outcome(ann.post("/claims", claim_of())) == (422, "nothing_to_claim")

    rest = ann.post("/claims", claim_of(none))
    expect rest.status() == 201
    expect rest.json_at("counts") == `{"flare":1,"tie_up":0,"harsh":0,"total":1}`
    expect total(ann, "claim_id = '{rest.text_at("id")}' and date = 2027-01-06") == 1
  })
}

test "a claim that's mistaken or has nothing to take is refused, and saves nothing" {
  mistakes = [
    claim_of("verdict = 'tie-up'"),
    claim_of("vin = 'short'"),
    claim_of("color = 1"),
    claim_of("date ="),
    claim_of(vin: sedan.lower_ascii()),
    claim_of(repair_order: ""),
    claim_of(repair_order: "\t\u{a0}"),
    claim_of(repair_order: "R".repeat(41)),
    claim_of(complaint: "   "),
    claim_of(complaint: "s".repeat(2001)),
    claim_of(complaint: "Slips\u{0}"),
    claim_of().replace("filter", "fitler"),
    json.object().put("vin", sedan).put("repair_order", "RO-1").finish(),
  ]

  with_logs(network => {
    for body in mistakes { expect network.ann.post("/claims", body).status() == 400 }
    for body in [claim_of("verdict = 'normal'"), claim_of(vin: "0".repeat(17))] {
      expect outcome(network.ann.post("/claims", body)) == (422, "nothing_to_claim")
    }

    expect network.staff.post("/claims", claim_of()).status() == 403
    expect anonymous().post("/claims", claim_of()).status() == 401
    expect network.ann.get("/claims").body == `{"items":[]}`
  })
}

test "a claim's limits count characters, and a blank filter is no filter" {
  (repair_order, complaint) = ("é".repeat(40), "🚗".repeat(2000))
  with_logs(network => {
    filed = network.ann.post("/claims", claim_of("  ", sedan, repair_order, complaint))
    expect filed.text_at("repair_order") == repair_order and filed.text_at("complaint") == complaint
    expect filed.int_at("counts.total") == 4
  })
}

test "no filter brings another vehicle's shifts into a claim" {
  with_logs(network => {
    filed = network.ann.post("/claims", claim_of("vin = '{van}' or from_gear = 1"))
    expect filed.json_at("counts") == `{"flare":2,"tie_up":1,"harsh":1,"total":4}`
    expect total(network.ann, "claim_id != null and vin = '{sedan}'") == 4
  })
}

test "a filing is saved whole or not at all, whatever fails, and a retry gets its claim" {
  set_time_limit(120s)
  with_logs(network => {
    ann = network.ann.with_header("idempotency-key", "k")
    _ = simulate(() => ann.post("/claims", claim_of()))
    claim_count = test_db.rows("select id from claim").size
    expect (claim_count, test_db.rows("select vin from claimed_shift").size) is (0, 0) | (1, 3)

    filed = ann.post("/claims", claim_of())
    expect filed.status() == 201 and ann.post("/claims", claim_of()).body == filed.body
    expect total(ann, "claim_id = '{filed.text_at("id")}'") == 3
  })
}

// ## Held shifts

test "a log that has a held shift can't be withdrawn, and the refusal names the claim" {
  with_logs(network => {
    (ann, sam) = (network.ann, network.sam)
    id = ann.post("/claims", claim_of()).text_at("id")
    refused = ann.delete(log_on(ann, 5))
    expect outcome(refused) == (409, "claimed") and refused.text_at("error").contains(id)
    expect total(ann, "date = 2027-01-05 and vin = '{sedan}'") == 4
    expect ann.delete(log_on(ann, 6)).status() == 204

    // None of that shows to another dealer, even with the same shifts.
    expect sam.delete(log_on(ann, 5)).status() == 404
    expect sam.delete(log_on(sam, 5)).status() == 204
  })
}

test "of two colleagues who file the same claim at once, one gets all of its shifts" {
  with_logs(network => {
    senders = [network.ann, network.amy, network.sam]
    replies =
      simulate(only: [], () => tasks.map_index(3, i => senders[i].post("/claims", claim_of())))

    // Sam works for another dealer, so theirs make no difference to his.
    expect replies.map(reply => reply.status()) is [201, 422, 201] | [422, 201, 201]
    for i, reply in replies {
      if reply.status() == 422 { continue }
      expect reply.int_at("counts.total") == 3
      expect total(senders[i], "claim_id = '{reply.text_at("id")}'") == 3
    }
  })
}

test "a log that's claimed and withdrawn at once is either held or gone" {
  with_logs(network => {
    log = log_on(network.ann, 6)
    (filed, withdrawn) = simulate(
      only: [],
      () => tasks.all(
        () => network.ann.post("/claims", claim_of("date = 2027-01-06")),
        () => network.amy.delete(log),
      ),
    )

    left = total(network.ann, "date = 2027-01-06")
    expect (filed.status(), withdrawn.status(), left) is (201, 409, 1) | (422, 204, 0)
    if left == 1 {
      expect withdrawn.text_at("error").contains(filed.text_at("id"))
    }
  })
}

// ## Reading

test "a claim's sheet is the export of its shifts, oldest first, with its id in the last column" {
  with_logs(network => {
    ann = network.ann
    filed = ann.post("/claims", claim_of())
    (id, sheet) = (filed.text_at("id"), sheet_of(ann, filed))
    expect network.amy.get(path_of(filed)).body == filed.body
    expect csv.decode<Listed>(sheet, ',').map(row => row.verdict) == ["flare", "tie_up", "harsh"]
    expect sheet.lines()[0].ends_with(",log_id,claim_id") and sheet.count(",{id}\r\n") == 3
    expect sheet == ann.get("/shifts.csv?sort=engaged_at&filter=claim_id%3D'{id}'").body
    expect ann.get("/shifts.csv").body.count(",\r\n") == 4
  })
}

test "a VIN that's all digits is kept from rounding in a claim's sheet, but not in the claim" {
  vin = "12345678901234567"
  with_bounds(() => {
    ann = technician("ann")
    upload_flare(ann, 5, vin)
    filed = file_day(ann, 5, vin)
    lines = sheet_of(ann, filed).lines().map(line => "{line}")
    expect filed.text_at("vin") == vin
    expect lines.size == 2 and lines[1].starts_with(`"'12345678901234567"`)
  })
}

test "only its own dealer and staff can read a claim, and it doesn't hold another dealer's shifts" {
  with_logs(network => {
    (sam, staff) = (network.sam, network.staff)
    norths = network.ann.post("/claims", claim_of())
    for end in ["", "/shifts.csv"] {
      hidden = sam.get("{path_of(norths)}{end}")
      expect hidden.status() == 404
      expect hidden.body == sam.get("/claims/{unknown_id}{end}").body
      expect anonymous().get("{path_of(norths)}{end}").status() == 401
    }

    souths = sam.post("/claims", claim_of())
    expect souths.int_at("counts.total") == 3 and souths.text_at("dealer") == "South Motors"
    for (owner, filed, earlier) in [(network.ann, norths, 0), (sam, souths, 1)] {
      expect staff.get(path_of(filed)).body
        == filed.body.replace(`"earlier_claims":0`, "\"earlier_claims\":{earlier}")
      expect sheet_of(staff, filed) == sheet_of(owner, filed)
    }

    expect staff.get("/shifts").status() == 403
  })
}

test "a claim stays as it was through a new upload, new bounds and the removal of its filer" {
  with_logs(network => {
    (amy, staff) = (network.amy, network.staff)
    filed = network.ann.post("/claims", claim_of())
    sheet = sheet_of(amy, filed)
    later = amy.post("/logs", log_of([upshift(9, 80)])).text_at("id")
    expect staff.put("/gear-pairs/1/2", calibration(max_slip_ms: 99)).status() == 204
    expect staff.delete(network.anns_account).status() == 204

    expect amy.get(path_of(filed)).body == filed.body and sheet_of(amy, filed) == sheet
    listed = amy.get("/shifts?filter=log_id%3D'{later}'")
    expect listed.text_at("items.0.verdict") == "flare" and not listed.contains("claim_id")
  })
}

// ## Closing

// Closes the claim as staff or as Amy, whichever may.
fn Network.close(self, closing: Closing, filed: Reply) -> Reply {
  closing.send(if closing.is_for_staff { @staff } else { @amy }, filed.text_at("id"))
}

test "a claim is closed once, by whoever may, and then says who closed it and when" {
  closing = each(Closing.all)
  with_logs(network => {
    ann = network.ann
    filed = ann.post("/claims", claim_of())
    id = filed.text_at("id")
    expect closing.send(if closing.is_for_staff { ann } else { network.staff }, id).status() == 403
    expect Closing.cancel.send(network.sam, id).status() == 404

    wait(1m)
    closed = network.close(closing, filed)
    closed_at = closed.text_at("closed_at")
    added = json.object()
      .put("closed_by", if closing.is_for_staff { "admin" } else { "amy" })
      .put("closed_at", closed_at)
    ending = if closing == :reject {
      added.put("reason", "No road test").finish()
    } else {
      added.finish()
    }

    start = filed.body[..filed.body.size - 1].replace(`"open"`, "\"{closing.status}\"")
    expect closed.status() == 200 and closed.body == "{start},{ending[1..]}"
    expect is_just_now(closed_at)

    for again in Closing.all {
      expect outcome(network.close(again, filed)) == (409, "closed")
    }

    expect Closing.cancel.send(network.sam, id).status() == 404
    expect ann.get(path_of(filed)).body == closed.body
  })
}

test "an approved claim keeps holding its shifts" {
  with_logs(network => {
    ann = network.ann
    approved = network.close(:approve, ann.post("/claims", claim_of()))
    expect approved.status() == 200

    refused = ann.delete(log_on(ann, 5))
    message = "Claim {approved.text_at("id")} holds a shift in this log."
    expect refused.status() == 409
    expect refused.body == json.object().put("error", message).put("code", "claimed").finish()
    expect outcome(ann.post("/claims", claim_of())) == (422, "nothing_to_claim")
  })
}

test "a cancelled claim's log can be withdrawn, and the claim keeps its counts and its sheet" {
  with_logs(network => {
    ann = network.ann
    filed = ann.post("/claims", claim_of())
    sheet = sheet_of(ann, filed)
    cancelled = network.close(:cancel, filed)
    expect total(ann, "claim_id != null") == 0
    expect ann.delete(log_on(ann, 5)).status() == 204
    expect ann.get(path_of(filed)).body == cancelled.body and cancelled.int_at("counts.total") == 3
    expect sheet_of(ann, filed) == sheet
  })
}

test "a rejection needs a reason, and frees the shifts for another claim" {
  with_logs(network => {
    (ann, staff) = (network.ann, network.staff)
    first = ann.post("/claims", claim_of())
    (path, sheet) = (path_of(first), sheet_of(ann, first))
    too_long = json.object().put("reason", "r".repeat(2001)).finish()
    for body in ["", `{}`, `{"reason":null}`, `{"reason":" "}`, too_long] {
      expect staff.post("{path}/reject", body).status() == 400
    }

    expect ann.get(path).text_at("status") == "open"
    expect network.close(:reject, first).text_at("status") == "rejected"
    expect ann.get(path).text_at("reason") == "No road test"

    second = ann.post("/claims", claim_of())
    (first_id, second_id) = (first.text_at("id"), second.text_at("id"))
    expect second.status() == 201 and second_id != first_id
    expect sheet_of(ann, second) == sheet.replace(first_id, second_id)
    expect total(ann, "claim_id = '{second_id}'") == 3 and sheet_of(ann, first) == sheet
  })
}

test "a rejection without its reason gets 400, even if the claim is closed or doesn't exist" {
  with_logs(network => {
    staff = network.staff
    id = network.close(:approve, network.ann.post("/claims", claim_of())).text_at("id")
    for rejected in [id, "{unknown_id}"] {
      refused = staff.post("/claims/{rejected}/reject", `{}`)
      expect refused.status() == 400 and refused.text_at("field") == "reason"
    }

    expect outcome(Closing.reject.send(staff, id)) == (409, "closed")
    expect Closing.reject.send(staff, unknown_id).status() == 404
  })
}

test "a filing that's repeated under its key gets the first reply, even once the claim is closed" {
  with_logs(network => {
    ann = network.ann.with_header("idempotency-key", "k")
    filed = ann.post("/claims", claim_of())
    expect network.close(:cancel, filed).status() == 200
    expect ann.post("/claims", claim_of()).body == filed.body
    expect total(ann, "claim_id != null") == 0
  })
}

test "of an approval and a cancellation that come at once, one closes the claim" {
  with_logs(network => {
    filed = network.ann.post("/claims", claim_of())
    closings: [Closing] = [:approve, :cancel]
    replies = simulate(only: [], () => tasks.map_index(2, i => network.close(closings[i], filed)))
    held = total(network.ann, "claim_id != null")
    expect (replies[0].status(), replies[1].status(), held) is (200, 409, 3) | (409, 200, 0)
    expect network.ann.get(path_of(filed)).body == replies[if held == 3 { 0 } else { 1 }].body
  })
}

// ## Listing

fn orders_listed(client: TestClient, query: Str = "") -> List<Text> {
  read_pages<ListedClaim>(client, "/claims", query).map(item => item.repair_order)
}

test "claims are listed newest first, and narrowed by dealer, status and vehicle" {
  with_logs(network => {
    (ann, sam, staff) = (network.ann, network.sam, network.staff)
    rejected = network.close(:reject, ann.post("/claims", claim_of(repair_order: "first")))
    expect orders_listed(sam).is_empty()
    for (client, vin, order) in [(ann, sedan, "again"), (sam, sedan, "south"), (ann, van, "van")] {
      wait(1s)
      expect client.post("/claims", claim_of(vin: vin, repair_order: order)).status() == 201
    }

    expect ann.get("/claims?status=rejected").json_at("items") == "[{rejected.body}]"
    for limit in ["limit=1", "limit=500"] {
      expect orders_listed(ann, limit) == ["van", "again", "first"]
      expect orders_listed(sam, limit) == ["south"]
      expect orders_listed(staff, limit) == ["van", "south", "again", "first"]
      expect orders_listed(staff, "{limit}&vin={sedan}") == ["south", "again", "first"]
      expect orders_listed(ann, "{limit}&vin={sedan}&status=open") == ["again"]
      expect orders_listed(staff, "{limit}&status=approved").is_empty()
    }
  })
}

test "a list of claims refuses an impossible value" {
  query = each(
    "status=Open",
    "status=",
    "status=open&status=approved",
    "vin=1hgcm82633a004352",
    "vin=",
    "limit=0",
    "after=nonsense",
  )

  with_logs(network => {
    for client in [network.ann, network.staff] {
      expect client.get("/claims?{query}").status() == 400
    }
  })
}
