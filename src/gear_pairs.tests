import server/scenarios { anonymous }
import ./helpers { admin, calibration, with_server }

with scenarios

test "staff set a gear pair's bounds, and can replace them" {
  with_server(() => {
    staff = admin()
    expect staff.put("/gear-pairs/2/1", calibration("1.5", gear: "new_gear")).status() == 204
    expect staff.put("/gear-pairs/1/2", calibration("3", 10, 20, (30, 40))).status() == 204
    expect staff.put("/gear-pairs/1/2", calibration("4.7143", max_slip_ms: 70)).status() == 204

    pairs = staff.get("/gear-pairs")
    expect pairs.int_at("items.size") == 2
    expect pairs.json_at("items.0.gears") == `{"from_gear":1,"to_gear":2}`
    expect pairs.json_at("items.0.calibration.old_gear") == `{"ratio":4.7143,"tolerance_rpm":50}`
    expect pairs.json_at("items.0.calibration.bounds")
      == `{"max_slip_ms":70,"min_torque_phase_ms":80,"max_torque_phase_ms":250}`
    expect pairs.json_at("items.1.calibration.new_gear") == `{"ratio":1.5000,"tolerance_rpm":50}`
    expect not pairs.json_at("items.0").contains("new_gear")
    expect not pairs.json_at("items.1").contains("old_gear")
    expect anonymous().get("/gear-pairs").status() == 401
  })
}

test "bounds that make no sense are refused" {
  with_server(() => {
    staff = admin()
    expect staff.put("/gear-pairs/1/1", calibration()).status() == 400
    expect staff.put("/gear-pairs/0/1", calibration()).status() == 404
    expect staff.put("/gear-pairs/1/2", calibration("0")).status() == 400
    expect staff.put("/gear-pairs/1/2", calibration(max_slip_ms: -1)).status() == 400
    expect staff.put("/gear-pairs/1/2", calibration().replace("250", "79")).status() == 400
    expect staff.get("/gear-pairs").int_at("items.size") == 0
  })
}

const limit: Str = `{"ratio": 2.5, "tolerance_rpm": 50}`

fn both_gears() -> Text {
  calibration().replace(`"bounds"`, "\"new_gear\": {limit}, \"bounds\"")
}

test "an upshift takes just its old gear, and a downshift just its new gear" {
  (path, right, wrong) =
    each(("/gear-pairs/1/2", "old_gear", "new_gear"), ("/gear-pairs/2/1", "new_gear", "old_gear"))
  neither = calibration().replace("\"old_gear\": {limit},", "")
  with_server(() => {
    staff = admin()
    for body in [calibration(gear: wrong), both_gears(), neither] {
      refused = staff.put(path, body)
      expect refused.status() == 400 and refused.contains("takes {right}")
    }

    expect staff.get("/gear-pairs").int_at("items.size") == 0
    expect staff.put(path, calibration(gear: right)).status() == 204
  })
}

test "a gear that's null counts as left out" {
  with_server(() => {
    staff = admin()
    upshift = calibration().replace(`"bounds"`, `"new_gear": null, "bounds"`)
    downshift = calibration(gear: "new_gear").replace(`"bounds"`, `"old_gear": null, "bounds"`)
    expect staff.put("/gear-pairs/1/2", upshift).status() == 204
    expect staff.put("/gear-pairs/2/1", downshift).status() == 204

    refused = staff.put("/gear-pairs/1/2", calibration().replace(limit, "null"))
    expect refused.status() == 400
    expect refused.text_at("error") == "An upshift takes old_gear, and not new_gear."
  })
}

test "a pair of equal gears is refused as that, even if its body has both gears" {
  with_server(() => {
    refused = admin().put("/gear-pairs/3/3", both_gears())
    expect refused.status() == 400
    expect refused.text_at("error") == "A gear pair needs two different gears."
  })
}
