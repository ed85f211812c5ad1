import server/access_test { Customer }
import server/request_search { Seed }
import server/scenarios
import ./helpers {
  admin, calibration, claim_of, hire, log_of, new_dealer, save_again, signed_in, upshift,
  with_bounds,
}

with scenarios

fn set_up_dealer(name: Str) -> Customer {
  (technicians, staff) = (new_dealer("{name}'s garage"), admin())
  _ = staff.put("/gear-pairs/3/4", calibration())
  _ = staff.put("/gear-pairs/4/3", calibration(gear: "new_gear"))
  _ = hire(technicians, name)
  spare_id = hire(technicians, "{name}-spare").text_at("id")
  technician = signed_in(name)

  // A leak is recognized by the dealer's name, so that goes in a VIN, which no upload may have.
  vin = name.upper_ascii().first_bytes(17).pad_end(17, '0')
  real_vin = vin.replace("I", "1").replace("O", "0").replace("Q", "0")
  uploaded = technician.post("/logs", log_of([upshift(1), upshift(2, slip_ms: 99)], real_vin))
  expect uploaded.status() == 201
  save_again(uploaded.text_at("id"), vin)
  _ = technician.get("/shifts?after={technician.get("/shifts?limit=1").text_at("next")}")
  for path in ["/shifts", "/shifts/counts", "/shifts.csv"] {
    expect technician.get("{path}?filter=vin%3D'{vin}'&sort=date").status() == 200
  }

  // The search can send this log again, even once claims hold the others.
  withdrawn = technician.post("/logs", log_of([upshift(5)], real_vin))
  expect technician.delete("/logs/{withdrawn.text_at("id")}").status() == 204

  // This leaves the flare that has the real VIN to be claimed.
  expect technician.post("/claims", claim_of("slip_ms = 99", vin, name, name)).status() == 201

  Customer {
    people: [technician],
    staff: [staff],
    staff_only: ["/dealers/*", "PUT /gear-pairs/*", "/claims/:id/approve", "/claims/:id/reject"],
    leavers: [
      (signed_in("{name}-spare"), staff.new_request("DELETE", "{technicians}/{spare_id}", "")),
    ],
  }
}

// This finds each route by itself, including any that's added later, and fails if one dealer can
// see or change another's data. If it can't make a request work, send that route one in the set-up.
// It prints two notes that no set-up can quiet, and privacy.tests covers both cases:
// - The counts are all numbers, so they can't have a dealer's name in them.
// - It makes "two `samples`" by sending one sample twice, which has to be refused.
test "each route keeps dealers apart" {
  set_time_limit(5m)
  access_test.run(with_bounds, set_up_dealer, [:shared("GET /gear-pairs")])
}

test "no generated request causes a panic or a 500" (seed: Seed) {
  set_time_limit(5m)
  request_search.run(with_bounds, seed, set_up_dealer)
}
