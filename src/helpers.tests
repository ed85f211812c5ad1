// What the tests of more than one file share. A helper that one file needs stays in that file.
import csv { Csv }
import json { Json }
import sql
import server/db { Schema }
import server/scenarios { Reply, TestClient, anonymous, as_user, fill_in_path, served_routes }
import server/test_db
import ./database
import ./main
import ./measurement { Gear, Sample, Shift }

// ## Servers
// A scene runs the real server beside an empty database, on a simulated network and clock.

const admin_settings: [Str] = ["ADMIN_NAME=admin", "ADMIN_PASSWORD=admin's password"]

pub fn with_server(scene: fn()) {
  test_db.run(main.main, database.Migrations.steps, settings: admin_settings, scene)
}

// The first migrations, which are all that an earlier release had. Steps are only ever added at
// the end, so these counts don't change. Each comment names the release's last step.
pub table Release       | step_count: Size {
  before_verdict_rules  | 8   // index_shift_for_lists
  before_new_gears      | 11  // verdict_is_final
  before_earlier_claims | 24  // held_shift_stays
}

// Starts today's server on a database in which that release had saved these rows.
pub fn with_upgrade_from(release: Release, rows: [Sql], scene: fn()) {
  old_steps = database.Migrations.steps[..release.step_count]
  test_db.run(main.main, old_steps, settings: admin_settings, inserts: rows, scene)
}

// Starts a server that has the same bounds for shifts from 1 to 2, and from 2 to 3.
pub fn with_bounds(scene: fn()) {
  with_server(() => {
    staff = admin()
    for pair in ["1/2", "2/3"] {
      expect staff.put("/gear-pairs/{pair}", calibration()).status() == 204
    }

    scene()
  })
}

// The body that sets a gear pair. By default it's the one in README.md's example.
pub fn calibration(
  ratio: Str = "2.5",
  tolerance_rpm: Int = 50,
  max_slip_ms: Int = 50,
  torque_phase_ms: (Int, Int) = (80, 250),
  gear: Str = "old_gear",
) -> Text {
  """
    \{"{gear}": \{"ratio": {ratio}, "tolerance_rpm": {tolerance_rpm}},
    "bounds": \{"max_slip_ms": {max_slip_ms},
    "min_torque_phase_ms": {torque_phase_ms.0}, "max_torque_phase_ms": {torque_phase_ms.1}}}
    """
}

// ## Accounts

pub fn try_login(name: Str, password: Str) -> Reply {
  anonymous().post("/login", json.object().put("name", name).put("password", password).finish())
}

pub fn signed_in(name: Str) -> TestClient {
  as_user(name).with_login(try_login(name, "{name}'s password"))
}

pub fn admin() -> TestClient { signed_in("admin") }

// Returns the path of the new dealer's technicians. Without `staff`, this signs in as one first,
// and so does `hire`.
pub fn new_dealer(name: Str, staff: TestClient? = none) -> Text {
  added = (staff else admin()).post("/dealers", json.object().put("name", name).finish())
  "/dealers/{added.text_at("id")}/technicians"
}

pub fn hire(path: Str, name: Str, staff: TestClient? = none) -> Reply {
  account = json.object().put("name", name).put("password", "{name}'s password").finish()
  (staff else admin()).post(path, account)
}

// Returns a technician of a new dealer.
pub fn technician(name: Str) -> TestClient {
  expect hire(new_dealer("{name}'s garage"), name).status() == 201
  signed_in(name)
}

// Returns a technician for each name, all of one new dealer.
pub fn colleagues(names: [Str]) -> List<TestClient> {
  technicians = new_dealer("North")
  names.map(name => {
    expect hire(technicians, name).status() == 201
    signed_in(name)
  })
}

// Ann and Amy work for North Motors, and Sam for South Motors.
pub data Network {
  ann: TestClient,
  amy: TestClient,
  sam: TestClient,
  staff: TestClient,
  anns_account: Text,  // its path
}

// Neither dealer has any logs yet.
pub fn with_network(scene: fn(Network)) {
  with_bounds(() => {
    staff = admin()  // just once, since a shorter set-up lets a simulation try more orders
    (north, south) = (new_dealer("North Motors", staff), new_dealer("South Motors", staff))
    anns_id = hire(north, "ann", staff).text_at("id")
    _ = (hire(north, "amy", staff), hire(south, "sam", staff))
    scene(Network {
      ann: signed_in("ann"),
      amy: signed_in("amy"),
      sam: signed_in("sam"),
      staff,
      anns_account: "{north}/{anns_id}",
    })
  })
}

// ## Routes and replies

// No row has this id.
pub const unknown_id: Str = "00000000-0000-4000-8000-000000000000"

// Returns a refusal's status and its code.
pub fn outcome(reply: Reply) -> (Int, Text) { (reply.status(), reply.text_at("code")) }

// Visits each route's method, its pattern and a path that fits it. It asks the server for them, so
// it finds any that's added later.
pub fn each_route(visit: fn(Str, Str, Str)) {
  for (method, pattern) in served_routes() {
    visit(method, pattern, fill_in_path(pattern, [unknown_id])[0])
  }
}

// Follows a list's `next` to the end, and returns the items on all of its pages.
pub fn read_pages<T: Json + Owned>(client: TestClient, path: Str, query: Str = "") -> List<T> {
  var page = client.get("{path}?{query}"), items = List<T>()
  loop {
    items.append(json.decode<List<T>>(page.json_at("items")))
    next = json.parse(page.body).at("next").opt_text() else return items
    page = client.get("{path}?{query}&after={next}")
  }
}

// ## Logs

pub const sedan: Str = "1HGCM82633A004352"
pub const van: Str = "2FMDK3GC4BBA00001"

// Each speed is a time and the input's rpm. It's sampled again every 300 ms until the next.
pub fn sampled(speeds: [(Int, Int)]) -> List<Sample> {
  var samples = List<Sample>()
  for i, (start_ms, input_rpm) in speeds {
    end_ms = if i + 1 < speeds.size { speeds[i + 1].0 } else { start_ms + 1 }
    for at_ms in start_ms..end_ms by 300 {
      samples.push(Sample { at_ms, input_rpm, output_rpm: 1000 })
    }
  }

  samples
}

// An upshift with these durations, which engages `second` seconds into its log.
pub fn upshift(
  second: Int,
  slip_ms: Int = 0,
  torque_phase_ms: Int = 150,
  from_gear: Gear = 1,
) -> Shift {
  engaged_ms = second * 1000
  samples = sampled([
    (engaged_ms, if slip_ms > 0 { 2800 } else { 2500 }),
    (engaged_ms + max(slip_ms, 1), 2500),
    (engaged_ms + max(slip_ms + 1, 300), 1500),
  ])

  Shift {
    from_gear,
    to_gear: from_gear + 1,
    engaged_ms,
    released_ms: engaged_ms + torque_phase_ms,
    samples,
  }
}

// A normal upshift that has as few samples as are allowed.
pub fn two_sample_upshift(second: Int) -> Shift {
  shift = upshift(second)
  Shift { ..shift, samples: [shift.samples[0], shift.samples[2]] }
}

// It engages at 1,000 ms and releases at 1,150 ms. Each speed is a time and the input's rpm.
pub fn recorded(from_gear: Gear, to_gear: Gear, speeds: [(Int, Int)]) -> Shift {
  samples = speeds.map(((at_ms, input_rpm)) => Sample { at_ms, input_rpm, output_rpm: 1000 })
  Shift { from_gear, to_gear, engaged_ms: 1000, released_ms: 1150, samples }
}

// The shift in README.md's example, which slips for 80 ms.
pub fn readme_flare() -> Shift {
  recorded(1, 2, [(1000, 2500), (1050, 2800), (1130, 2400), (1400, 1500)])
}

// A 2-1 whose input shaft runs at `peak_rpm` for 200 ms, just after the release.
pub fn racing_downshift(peak_rpm: Int) -> Shift {
  recorded(2, 1, [(1000, 1500), (1150, 1500), (1200, peak_rpm), (1400, 2500), (1500, 2500)])
}

pub fn log_of(shifts: [Shift], vin: Str = sedan, started_at: Str = "2027-01-05T09:30:00Z") -> Text {
  json.object().put("vin", vin).put("started_at", started_at).put("shifts", shifts).finish()
}

// Uploads a flare on that day of January.
pub fn upload_flare(client: TestClient, day: Int, vin: Str = sedan) {
  log = log_of([readme_flare()], vin, "2027-01-{day.zero_pad(2)}T09:30:00Z")
  expect client.post("/logs", log).status() == 201
}

// Returns the path of the log that has the sedan's shifts on that day of January.
pub fn log_on(client: TestClient, day: Int) -> Text {
  filter = "vin = '{sedan}' and date = 2027-01-{day.zero_pad(2)}"
  "/logs/{client.get("/shifts?filter={filter.percent_encode()}").text_at("items.0.log_id")}"
}

// The scene gets a technician whose dealer has a flare of the sedan on the 4th and on the 5th.
pub fn with_two_flares(scene: fn(TestClient)) {
  with_bounds(() => {
    ann = technician("ann")
    for day in [4, 5] { upload_flare(ann, day) }
    scene(ann)
  })
}

// ## Searches

pub const search_paths: [Str] = ["/shifts", "/shifts/counts", "/shifts.csv"]

pub const sheet_header: Str = "vin,date,engaged_at,from_gear,to_gear,verdict,slip_ms,torque_phase_ms,max_slip_ms,min_torque_phase_ms,max_torque_phase_ms,ratio,tolerance_rpm,log_id,claim_id"

pub type Ratio = Decimal(4)

// A shift as a list or an export gives it. This shares nothing with the program's own `Entry`.
pub data Listed is Csv, Json {
  vin: Text,
  date: Text,
  engaged_at: Moment,
  from_gear: Int,
  to_gear: Int,
  verdict: Text,
  slip_ms: Int,
  torque_phase_ms: Int,
  max_slip_ms: Int,
  min_torque_phase_ms: Int,
  max_torque_phase_ms: Int,
  ratio: Ratio,
  tolerance_rpm: Int,
  log_id: Text,
  claim_id: Text? = none,
}

// ## Warranty claims

pub fn claim_of(
  filter: Str? = "date = 2027-01-05",
  vin: Str = sedan,
  repair_order: Str = "RO-1",
  complaint: Str = "Slips from first to second",
) -> Text {
  body = json.object().put("vin", vin).put("repair_order", repair_order).put("complaint", complaint)
  if filter is some(text) { body.put("filter", text).finish() } else { body.finish() }
}

pub fn path_of(filed: Reply) -> Text { "/claims/{filed.text_at("id")}" }

pub fn sheet_of(client: TestClient, filed: Reply) -> Text {
  sheet = client.get("{path_of(filed)}/shifts.csv")
  expect sheet.status() == 200
  sheet.body
}

pub table Closing | status: Str | is_for_staff: Bool | body: Str {
  approve         | "approved"  | true               | ""
  reject          | "rejected"  | true               | `{"reason":"No road test"}`
  cancel          | "cancelled" | false              | ""
}

pub fn Closing.send(self, client: TestClient, id: Str) -> Reply {
  client.post("/claims/{id}/{@name}", @body)
}

// Claims the vehicle's shifts on that day of January.
pub fn file_day(client: TestClient, day: Int, vin: Str = sedan) -> Reply {
  client.post("/claims", claim_of("date = 2027-01-{day.zero_pad(2)}", vin))
}

// Returns the `earlier_claims` that a claim shows.
pub fn shown(reply: Reply) -> Int { reply.int_at("earlier_claims") }

pub data ListedClaim is Json { repair_order: Text, earlier_claims: Int }

// Returns the `earlier_claims` of each claim in the list.
pub fn earlier_listed(client: TestClient, query: Str = "") -> List<Int> {
  read_pages<ListedClaim>(client, "/claims", query).map(item => item.earlier_claims)
}

// ## The database

// Returns why the database refused the statement, or none if it didn't.
pub fn refusal_of(statement: sql.Statement) -> Text? {
  with db.Pool = db.new_pool(), db.Db = test_db.of_scene() {
    db.transaction(tx => tx.execute(statement)) catch failure { return "{failure.detail()}" }
  }

  none
}

// Saves a log again, a microsecond later and under any VIN, as no upload could. Its row leaves out
// the times that would keep uploads away from it.
pub fn save_again(log_id: Str, vin: Str) {
  expect refusal_of("""
    with added as (
      insert into log (dealer_id, uploaded_at, vin, torque_phases)
      select dealer_id, now(), {vin}, tstzmultirange() from log where id::text = {log_id}
      returning id)
    insert into shift (dealer_id, log_id, vin, engaged_at, from_gear, to_gear, slip_ms,
      torque_phase_ms, verdict, ratio, tolerance_rpm,
      max_slip_ms, min_torque_phase_ms, max_torque_phase_ms)
    select dealer_id, added.id, {vin}, engaged_at + interval '1 microsecond', from_gear, to_gear,
      slip_ms, torque_phase_ms, verdict, ratio, tolerance_rpm,
      max_slip_ms, min_torque_phase_ms, max_torque_phase_ms
    from shift, added where log_id::text = {log_id}
    """)
    is none
}
