// Each of these plays a scene in two worlds, where Ann's dealer does something in just one, and
// fails if anyone outside that dealer is sent a single byte that differs. So they catch a leak
// through a count, a cursor or a refusal, which access.tests can't. After each scene, the library
// has the outsiders try every route, including any that's added later.
import server/scenarios { TestClient, anonymous }
import server/two_worlds
import ./helpers {
  Closing, Listed, admin, claim_of, hire, log_of, new_dealer, read_pages, sedan, signed_in,
  technician, two_sample_upshift, upshift, with_bounds,
}

with scenarios

// Ann's shifts have every verdict. In most orders they come before, between and after Bo's, and one
// is the very shift that he has.
fn anns_log() -> Text {
  log_of([
    upshift(1, slip_ms: 99),
    two_sample_upshift(2),
    upshift(3, torque_phase_ms: 300),
    upshift(5, torque_phase_ms: 20, from_gear: 2),
  ])
}

fn bos_log() -> Text { log_of([two_sample_upshift(2), upshift(4, slip_ms: 60)]) }

fn search_everything(client: TestClient, hidden_log_id: Str) {
  // A cursor or an extra page would show a hidden shift.
  for sort in ["-engaged_at", "vin", "-from_gear", "verdict", "-slip_ms", "log_id"] {
    _ = read_pages<Listed>(client, "/shifts", "limit=1&sort={sort}")
  }

  filters = [
    "true",
    "vin = '{sedan}'",
    "slip_ms = 99 or true",
    "not verdict = 'normal'",
    "from_gear = 2",
    "log_id = '{hidden_log_id}'",
    "dealer_id != null",
    // Postgres rejects a pattern that ends in a backslash only when a row matches that far.
    "verdict like 'tie\\\\'",
  ]

  for filter in filters {
    for path in ["/shifts", "/shifts/counts", "/shifts.csv"] {
      _ = client.get("{path}?filter={filter.percent_encode()}")
    }
  }
}

test "no list, count or export depends on another dealer's shifts" {
  set_time_limit(5m)
  two_worlds.run(with_bounds, worlds => {
    (ann, bo) = (technician("ann"), technician("bo"))
    expect bo.post("/logs", bos_log()).status() == 201
    secret = worlds.secretly(owner: ann, outsiders: [bo], () => ann.post("/logs", anns_log()))
    search_everything(bo, secret.text_at("id"))
  })
}

test "no upload, repeat or withdrawal depends on another dealer's log or its key" {
  set_time_limit(5m)
  two_worlds.run(with_bounds, worlds => {
    (ann, bo) = (technician("ann"), technician("bo"))
    secret = worlds.secretly(
      owner: ann,
      outsiders: [bo],
      () => ann.with_header("idempotency-key", "k").post("/logs", anns_log()),
    )

    expect bo.delete("/logs/{secret.text_at("id")}").status() == 404

    // He sends just what she did, under her key, and then runs into his own copy in each way.
    keyed = bo.with_header("idempotency-key", "k")
    first = keyed.post("/logs", anns_log())
    expect first.status() == 201 and first.text_at("id") != secret.text_at("id")
    expect keyed.post("/logs", anns_log()).body == first.body
    expect keyed.post("/logs", bos_log()).text_at("code") == "key_reused"
    expect bo.post("/logs", bos_log()).text_at("code") == "already_uploaded"
    expect bo.delete("/logs/{first.text_at("id")}").status() == 204
    expect keyed.post("/logs", anns_log()).status() == 409
  })
}

test "nothing depends on whether another dealer has withdrawn the same log" {
  set_time_limit(5m)
  two_worlds.run(with_bounds, worlds => {
    (ann, bo) = (technician("ann"), technician("bo"))
    keyed = bo.with_header("idempotency-key", "k")
    anns_id = ann.post("/logs", anns_log()).text_at("id")
    first = keyed.post("/logs", anns_log())
    _ = worlds.secretly(owner: ann, outsiders: [bo], () => ann.delete("/logs/{anns_id}"))

    expect keyed.post("/logs", anns_log()).body == first.body
    expect bo.post("/logs", anns_log()).status() == 409
    expect bo.delete("/logs/{anns_id}").status() == 404
  })
}

test "neither staff nor a stranger can tell that a dealer has uploaded a log" {
  set_time_limit(5m)
  two_worlds.run(with_bounds, worlds => {
    ann = technician("ann")
    _ = worlds.secretly(
      owner: ann,
      outsiders: [admin(), anonymous()],
      () => ann.post("/logs", anns_log()),
    )
  })
}

test "nothing that a dealer is sent depends on another's claim for the same shifts" {
  set_time_limit(5m)
  two_worlds.run(with_bounds, worlds => {
    (ann, bo) = (technician("ann"), technician("bo"))
    log_paths = [ann, bo].map(client => "/logs/{client.post("/logs", anns_log()).text_at("id")}")
    expect bo.post("/claims", claim_of("verdict = 'harsh'")).status() == 201
    secret = worlds.secretly(
      owner: ann,
      outsiders: [bo],
      () => ann.with_header("idempotency-key", "k").post("/claims", claim_of()),
    )

    hidden_id = secret.text_at("id")
    expect Closing.cancel.send(bo, hidden_id).status() == 404
    expect bo.delete(log_paths[0]).status() == 404
    expect bo.with_header("idempotency-key", "k").post("/claims", claim_of()).int_at("counts.total")
      == 2

    // Her claim is between his two, so a cursor or an extra page would show it.
    next = bo.get("/claims?limit=1&vin={sedan}").text_at("next")
    worlds.also_get([
      "/claims?limit=1&vin={sedan}&after={next}",
      "/shifts?limit=1&sort=claim_id",
      "/shifts/counts?filter=claim_id%3D'{hidden_id}'",
    ])
  })
}

test "a claim shows staff nothing of the shifts that it didn't take" {
  set_time_limit(5m)
  two_worlds.run(with_bounds, worlds => {
    (ann, staff) = (technician("ann"), admin())
    expect ann.post("/logs", log_of([upshift(9, slip_ms: 70)])).status() == 201
    _ = worlds.secretly(owner: ann, outsiders: [staff], () => ann.post("/logs", anns_log()))
    id = ann.post("/claims", claim_of("slip_ms = 70")).text_at("id")
    expect staff.get("/claims/{id}/shifts.csv").body.count(sedan) == 1
  })
}

test "a technician who moves to another dealer can't repeat a key to see the old one's verdicts" {
  with_bounds(() => {
    north = new_dealer("North")
    id = hire(north, "ann").text_at("id")
    at_north = signed_in("ann").with_header("idempotency-key", "k")
    first = at_north.post("/logs", anns_log())
    expect admin().delete("{north}/{id}").status() == 204
    expect at_north.post("/logs", anns_log()).status() == 401

    moved = technician("ann").with_header("idempotency-key", "k").post("/logs", anns_log())
    expect moved.status() == 201 and moved.text_at("id") != first.text_at("id")
  })
}
