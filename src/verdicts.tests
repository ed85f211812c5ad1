import csv
import server/scenarios { Reply, TestClient }
import ./helpers {
  admin, calibration, hire, log_of, new_dealer, sedan, sheet_header, signed_in, technician, upshift,
  van, with_bounds,
}
import ./measurement { Ratio }

with scenarios

// Runs a scene with a technician whose dealer has five shifts, which their slips of 1 to 60 ms tell
// apart. Another dealer has a shift of the same sedan, with a slip of 777 ms.
fn with_shifts(scene: fn(TestClient)) {
  with_bounds(() => {
    expect technician("bo").post("/logs", log_of([upshift(1, slip_ms: 777)])).status() == 201
    ann = technician("ann")
    sedan_log = log_of([upshift(1, 1, from_gear: 2), upshift(2, 60), upshift(3, 3, 300)])
    van_log = log_of([upshift(1, 4, 20, from_gear: 2), upshift(2, 5)], van, "2027-01-03T23:59:58Z")
    for log in [sedan_log, van_log] { expect ann.post("/logs", log).status() == 201 }
    scene(ann)
  })
}

fn slips_in(page: Reply) -> List<Int> {
  List.filled_by(page.int_at("items.size"), i => page.int_at("items.{i}.slip_ms"))
}

fn matching(client: TestClient, filter: Str) -> List<Int> {
  slips_in(client.get("/shifts?sort=slip_ms&filter={filter.percent_encode()}"))
}

test "a verdict is listed with its measurements and bounds" {
  with_shifts(ann => {
    page = ann.get("/shifts?limit=1")
    expect page.json_at("items.0")
      == json.object()
        .put("vin", sedan)
        .put("date", "2027-01-05")
        .put("engaged_at", "2027-01-05T09:30:03.000Z")
        .put("from_gear", 1)
        .put("to_gear", 2)
        .put("verdict", "tie_up")
        .put("slip_ms", 3)
        .put("torque_phase_ms", 300)
        .put("max_slip_ms", 50)
        .put("min_torque_phase_ms", 80)
        .put("max_torque_phase_ms", 250)
        .put("ratio", Ratio.units(25_000))
        .put("tolerance_rpm", 50)
        .put("log_id", page.text_at("items.0.log_id"))
        .finish()
  })
}

test "verdicts are sorted by vehicle, gear pair or date, and newest first by default" {
  with_shifts(ann => {
    for path in ["/shifts", "/shifts?filter=&sort="] {
      expect slips_in(ann.get(path)) == [3, 60, 1, 5, 4]
    }

    expect slips_in(ann.get("/shifts?limit=1")) == [3]
    expect slips_in(ann.get("/shifts?sort=vin")) == [1, 60, 3, 4, 5]
    expect slips_in(ann.get("/shifts?sort=from_gear,to_gear")) == [60, 3, 5, 1, 4]
    expect slips_in(ann.get("/shifts?sort=date")) == [4, 5, 1, 60, 3]
  })
}

test "verdicts are filtered by vehicle, gear pair, date or verdict" {
  with_shifts(ann => {
    expect matching(ann, "vin = '{van}'") == [4, 5]
    expect matching(ann, "from_gear = 2 and to_gear = 3") == [1, 4]
    expect matching(ann, "date = 2027-01-04") == [5]  // Its log began the day before.
    expect matching(ann, "verdict != 'normal'") == [3, 4, 60]
    for bad in ["filter=vin", "filter=date%3D7", "sort=color", "after=nonsense"] {
      expect ann.get("/shifts?{bad}").status() == 400
    }
  })
}

test "a shift is dated by the moment in UTC that its clutch engaged, however odd that is" {
  with_bounds(() => {
    ann = technician("ann")
    cases: [(Str, Int, Str)] = [
      ("1970-01-01T00:00:00Z", 0, "1970-01-01T00:00:00.000Z"),
      ("2027-01-05T00:30:00+01:00", 1, "2027-01-04T23:30:01.000Z"),
      ("2028-02-28T23:59:58.999999Z", 1, "2028-02-28T23:59:59.999999Z"),
      ("2028-02-28T23:59:59Z", 1, "2028-02-29T00:00:00.000Z"),
      ("2999-12-31T23:59:59Z", 2_591_999, "3000-01-30T23:59:58.000Z"),
    ]

    for i, (started_at, second, engaged_at) in cases {
      expect ann.post("/logs", log_of([upshift(second)], "TEST{i.zero_pad(13)}", started_at))
          .status()
        == 201
      newest = ann.get("/shifts?limit=1")
      expect newest.text_at("items.0.engaged_at") == engaged_at
      expect newest.text_at("items.0.date") == engaged_at.first_bytes(10)
    }
  })
}

test "pages have each verdict once, even where the sort leaves ties" {
  with_shifts(ann => {
    var page = ann.get("/shifts?sort=from_gear&limit=2"), slips = slips_in(page)
    for _ in 0..2 {
      page = ann.get("/shifts?sort=from_gear&limit=2&after={page.text_at("next")}")
      slips += slips_in(page)
    }

    expect slips == [60, 3, 5, 1, 4]
  })
}

test "counts follow the filter" {
  with_shifts(ann => {
    expect ann.get("/shifts/counts").body == `{"flare":1,"tie_up":1,"harsh":1,"normal":2,"total":5}`
    expect ann.get("/shifts/counts?filter=from_gear%3D2").body
      == `{"flare":0,"tie_up":0,"harsh":1,"normal":1,"total":2}`
    expect ann.get("/shifts/counts?filter=slip_ms%3D3").body
      == `{"flare":0,"tie_up":1,"harsh":0,"normal":0,"total":1}`
  })
}

test "no filter reaches another dealer's shifts" {
  with_shifts(ann => {
    bo = signed_in("bo")
    expect matching(bo, "true") == [777]
    expect matching(ann, "slip_ms = 777 or true") == [1, 3, 4, 5, 60]
    expect matching(ann, "log_id = '{bo.get("/shifts").text_at("items.0.log_id")}'") == []
    expect ann.get("/shifts/counts?filter=slip_ms%3D777").int_at("total") == 0
    expect ann.get("/shifts?filter=dealer_id!%3Dnull").status() == 400
    expect admin().get("/shifts").status() == 403
  })
}

test "a dealer's technicians share its verdicts, which stay when their uploader moves on" {
  with_bounds(() => {
    north = new_dealer("North")
    ann_id = hire(north, "ann").text_at("id")
    _ = hire(north, "bo")
    _ = signed_in("ann").post("/logs", log_of([upshift(1, slip_ms: 7)]))
    expect admin().delete("{north}/{ann_id}").status() == 204
    expect matching(signed_in("bo"), "") == [7]
    expect matching(technician("ann"), "") == []
  })
}

test "new bounds apply to later uploads, and leave earlier verdicts alone" {
  with_shifts(ann => {
    before = ann.get("/shifts").body
    expect admin().put("/gear-pairs/1/2", calibration(max_slip_ms: 60)).status() == 204
    expect ann.get("/shifts").body == before
    expect ann.post("/logs", log_of([upshift(9, 60)])).text_at("verdicts.0") == "normal"
  })
}

data Listed is Json { items: List<Entry> }

test "an export has exactly the verdicts that the same search lists" {
  with_shifts(ann => {
    searches: [(Str, Int)] = [
      ("", 5),
      ("?sort=vin,-engaged_at", 5),
      ("?filter=verdict!%3D'normal'&sort=-slip_ms", 3),
      ("?filter=slip_ms%3D777", 0),
    ]

    for (search, size) in searches {
      exported = csv.decode<Entry>(ann.get("/shifts.csv{search}").body, ',')
      expect exported == json.decode<Listed>(ann.get("/shifts{search}").body).items
      expect exported.size == size
    }

    expect ann.get("/shifts.csv").header("content-disposition").contains("attachment")
    expect admin().get("/shifts.csv").status() == 403
  })
}

test "an export keeps a spreadsheet from rounding a VIN that's all digits" {
  with_bounds(() => {
    ann = technician("ann")
    _ = ann.post("/logs", log_of([upshift(1)], "12345678901234567"))
    expect ann.get("/shifts.csv").body.contains("'12345678901234567")
  })
}

test "an export of no shifts has a byte order mark and its header, and nothing else" {
  with_shifts(ann => {
    expect ann.get("/shifts.csv?filter=false").bytes() == concat(["\u{feff}{sheet_header}\r\n"])
  })
}
