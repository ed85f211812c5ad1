// Runs generated actions on the server and on a plain list of rows, and compares them after each.
// The model is written from README.md and NOTES.md, and calls none of the program's own code.
import csv
import json { Json }
import tasks
import server/scenarios { TestClient, kill, start, wait }
import ./helpers {
  Closing, Listed, Ratio, admin, calibration, claim_of, colleagues, technician, with_server,
}

with scenarios

// ## What's generated
// Each has only a few values, so that durations often equal their bounds, and logs often overlap.

type Dealer = ann | bo

table Vehicle | vin: Str {
  sedan       | "1HGCM82633A004352"
  van         | "2FMDK3GC4BBA00001"
}

table Pair | from_gear: Int | to_gear: Int | measured_against: Str {
  up       | 1              | 2            | "old_gear"
  down     | 2              | 1            | "new_gear"
  skip     | 1              | 3            | "old_gear"
  next     | 2              | 3            | "old_gear"
}

type Few = Int where 0 <= it <= 3

// The output shaft always runs at 1,000 rpm, so these allow 2,000 to 2,600 rpm in.
data Stored { ratio_step: Few, tolerance_step: Few, max_slip_ms: Few, min_ms: Few, spread_ms: Few }

// The input shaft's speed is sampled each millisecond, from 2,000 rpm up in steps of 200.
data Planned { pair: Pair, torque_phase_ms: Few, speed_steps: [Few; 6] }
type Plans = List<Planned> where 1 <= it.size <= 3

data Lag { milliseconds: Few, has_extra_microsecond: Bool }

// Its shifts are a second apart, and it starts `start_second` and its lag after `first_start`.
data Upload { dealer: Dealer, vehicle: Vehicle, start_second: Few, lag: Lag, shifts: Plans }

const first_start = Moment.from_seconds(1_799_193_598)  // two seconds before midnight

type Flaw = released_early | overlaps_previous

// What a claim's filter asks for.
table Wanted         | filter: Str {
  anything           | ""
  no_flare           | "verdict != 'flare'"
  first_day          | "date = 2027-01-05"
  held_or_from_first | "claim_id != null or from_gear = 1"
}

data Filing { dealer: Dealer, vehicle: Vehicle, wanted: Wanted }

type Action =
  | set_bounds(Pair, Stored)
  | upload(Upload)
  | upload_out_of_order(Upload, Flaw)
  | upload_again(Few, Lag)
  | withdraw(Dealer, Few)
  | file(Filing)
  | close(Closing, Dealer, Few)
  | crash

type Actions = List<Action> where it.size <= 10

// ## What's sent

fn Stored.body(self, pair: Pair) -> Text {
  calibration(
    "2.{@ratio_step}",
    100 * @tolerance_step,
    @max_slip_ms,
    (@min_ms, @min_ms + @spread_ms),
    pair.measured_against,
  )
}

data SentSample { at_ms: Int, input_rpm: Int, output_rpm: Int = 1000 }

data SentShift {
  from_gear: Int,
  to_gear: Int,
  engaged_ms: Int,
  released_ms: Int,
  samples: List<SentSample>,
}

data SentLog is Json { vin: Text, started_at: Moment, shifts: List<SentShift> }

// The first sample is taken a millisecond before the clutch engages.
fn Planned.sent(self, first_ms: Int) -> SentShift {
  SentShift {
    from_gear: @pair.from_gear,
    to_gear: @pair.to_gear,
    engaged_ms: first_ms + 1,
    released_ms: first_ms + 1 + @torque_phase_ms,
    samples: List.filled_by(6, i => {
      SentSample { at_ms: first_ms + i, input_rpm: 2000 + 200 * @speed_steps[i] }
    }),
  }
}

fn Lag.duration(self) -> Duration {
  1ms * @milliseconds + if @has_extra_microsecond { 1us } else { 0us }
}

fn Upload.sent(self) -> SentLog {
  SentLog {
    vin: @vehicle.vin,
    started_at: first_start + Duration.from_seconds(@start_second) + @lag.duration(),
    shifts: List.filled_by(@shifts.size, i => @shifts[i].sent(1000 * i)),
  }
}

// Adds a last shift that has the flaw.
fn Upload.sent_with(self, flaw: Flaw) -> SentLog {
  var log = @sent()
  previous_ms = log.shifts[log.shifts.size - 1].released_ms
  var last = @shifts[0].sent(if flaw == :overlaps_previous { previous_ms - 1 } else { 9000 })
  if flaw == :released_early { last.released_ms = last.engaged_ms - 1 }
  log.shifts.push(last)
  log
}

// ## The model

fn expected_row(log: SentLog, shift: SentShift, stored: Stored) -> Listed {
  allowed_rpm = 2000 + 100 * stored.ratio_step + 100 * stored.tolerance_step
  slip_ms = shift.samples[..5].count(sample => sample.input_rpm > allowed_rpm)
  torque_phase_ms = shift.released_ms - shift.engaged_ms
  var verdict = "normal"
  if torque_phase_ms < stored.min_ms { verdict = "harsh" }
  if torque_phase_ms > stored.min_ms + stored.spread_ms { verdict = "tie_up" }
  if slip_ms > stored.max_slip_ms { verdict = "flare" }

  engaged_at = log.started_at + Duration.from_ms(shift.engaged_ms)
  Listed {
    vin: log.vin,
    date: "{engaged_at}".first_bytes(10),
    engaged_at,
    from_gear: shift.from_gear,
    to_gear: shift.to_gear,
    verdict,
    slip_ms,
    torque_phase_ms,
    max_slip_ms: stored.max_slip_ms,
    min_torque_phase_ms: stored.min_ms,
    max_torque_phase_ms: stored.min_ms + stored.spread_ms,
    ratio: Ratio.units(20_000 + 1000 * stored.ratio_step),
    tolerance_rpm: 100 * stored.tolerance_step,
    log_id: "",
  }
}

// Whether its samples end too soon to tell if it's a flare, so that its log is refused.
fn is_cut_off(log: SentLog, shift: SentShift, stored: Stored) -> Bool {
  expected_row(log, shift, stored).verdict != "flare"
    and shift.samples[5].input_rpm > 2000 + 100 * stored.ratio_step + 200 * stored.tolerance_step
}

// Whether the vehicle had both clutches engaged, for both shifts, at any one moment.
fn Listed.overlaps(self, other: Listed) -> Bool {
  released_at =
    min(@engaged_at + 1ms * @torque_phase_ms, other.engaged_at + 1ms * other.torque_phase_ms)
  @vin == other.vin and max(@engaged_at, other.engaged_at) <= released_at
}

fn Wanted.passes(self, row: Listed) -> Bool {
  match self {
    :anything => true
    :no_flare => row.verdict != "flare"
    :first_day => row.date == "2027-01-05"
    :held_or_from_first => row.claim_id is not none or row.from_gear == 1
  }
}

// `shown` is the last reply that filed or closed it. `earlier` has the dealer of each claim that
// it counts.
data Claimed {
  id: Text,
  dealer: Dealer,
  vehicle: Vehicle,
  status: Text,
  shown: Text,
  sheet: List<Listed>,
  earlier: List<Dealer>,
}

// What it shows to that dealer, or else to staff.
fn Claimed.earlier_claims(self, reader: Dealer?) -> Int {
  @earlier.count(dealer => reader is none or reader == dealer)
}

fn Claimed.shown_to(self, reader: Dealer?) -> Text {
  last = json.parse(@shown).at("earlier_claims").int()
  @shown.replace("\"earlier_claims\":{last}", "\"earlier_claims\":{@earlier_claims(reader)}")
}

// `clients` and `rows` have an item for each dealer. `log_ids` keeps those that were withdrawn.
type Model {
  staff: TestClient,
  clients: [TestClient; 2],
  stored: Map<Pair, Stored> = Map(),
  rows: [List<Listed>; 2] = [[], []],
  log_ids: List<Text> = [],
  uploads: List<Upload> = [],
  claims: List<Claimed> = [],
}

fn Model.set_bounds(edit self, pair: Pair, stored: Stored) {
  expect @staff.put("/gear-pairs/{pair.from_gear}/{pair.to_gear}", stored.body(pair)).status()
    == 204
  @stored[pair] = stored
}

fn Model.upload(edit self, upload: Upload) {
  @uploads.push(upload)
  log = upload.sent()
  reply = @clients[Int(upload.dealer)].post("/logs", json.encode(log))
  var new_rows = List<Listed>()
  for i, planned in upload.shifts {
    stored = @stored.get(planned.pair) else {
      expect reply.status() == 422
      return
    }

    if is_cut_off(log, log.shifts[i], stored) {
      expect reply.status() == 422
      return
    }

    new_rows.push(expected_row(log, log.shifts[i], stored))
  }

  edit rows = @rows[Int(upload.dealer)]
  if new_rows.any(new => rows.any(row => row.overlaps(new))) {
    expect reply.status() == 409
    return
  }

  expect reply.status() == 201
  expect reply.json_at("verdicts") == json.encode(new_rows.map(row => row.verdict))
  log_id = reply.text_at("id")
  for row in new_rows { rows.push(Listed { ..row, log_id }) }
  @log_ids.push(log_id)
}

fn Model.withdraw(edit self, dealer: Dealer, nth_newest: Few) {
  log_id = @log_ids.reversed().get(nth_newest) else return
  edit rows = @rows[Int(dealer)]
  reply = @clients[Int(dealer)].delete("/logs/{log_id}")
  holders = rows.filter(row => row.log_id == log_id).filter_map(row => row.claim_id)
  if not holders.is_empty() {
    expect reply.status() == 409 and holders.any(id => reply.text_at("error").contains(id))
    return
  }

  expect reply.status() == if rows.any(row => row.log_id == log_id) { 204 } else { 404 }
  rows.retain(row => row.log_id != log_id)
}

fn Filing.takes(self, row: Listed) -> Bool {
  row.vin == @vehicle.vin
    and @wanted.passes(row)
    and row.verdict != "normal"
    and row.claim_id is none
}

fn Model.file(edit self, filing: Filing) {
  dealer = filing.dealer
  reply = @clients[Int(dealer)].post("/claims", claim_of(filing.wanted.filter, filing.vehicle.vin))
  edit rows = @rows[Int(dealer)]
  if not rows.any(row => filing.takes(row)) {
    expect reply.status() == 422 and reply.text_at("code") == "nothing_to_claim"
    return
  }

  expect reply.status() == 201
  id = reply.text_at("id")
  for edit row in rows {
    if filing.takes(row) { row.claim_id = id }
  }

  sheet = rows.filter(row => row.claim_id == id).sorted_by(row => row.engaged_at)
  expect reply.int_at("counts.total") == sheet.size
  for verdict in ["flare", "tie_up", "harsh"] {
    expect reply.int_at("counts.{verdict}") == sheet.count(row => row.verdict == verdict)
  }

  vehicle = filing.vehicle
  earlier = @claims
    .filter(other => other.vehicle == vehicle and other.status != "cancelled")
    .map(other => other.dealer)
  claimed = Claimed { id, dealer, vehicle, status: "open", shown: reply.body, sheet, earlier }
  expect reply.int_at("earlier_claims") == claimed.earlier_claims(dealer)
  @claims.push(claimed)
  wait(1ms)  // so that the next is newer
}

// The dealer only matters to a cancellation.
fn Model.close(edit self, closing: Closing, dealer: Dealer, nth: Few) {
  if @claims.is_empty() { return }
  edit claimed = @claims[nth % @claims.size]
  reply = closing.send(if closing == :cancel { @clients[Int(dealer)] } else { @staff }, claimed.id)
  is_hidden = closing == :cancel and dealer != claimed.dealer
  expect reply.status()
    == if is_hidden { 404 } else if claimed.status == "open" { 200 } else { 409 }
  if reply.status() != 200 { return }

  expect reply.text_at("status") == closing.status
  expect reply.int_at("earlier_claims")
    == claimed.earlier_claims(if closing == :cancel { dealer } else { none })
  claimed.status = closing.status
  claimed.shown = reply.body
  for edit row in @rows[Int(claimed.dealer)] {
    if closing != :approve and row.claim_id == claimed.id { row.claim_id = none }
  }
}

fn Model.act(edit self, action: Action) {
  match action {
    :set_bounds(pair, stored) => @set_bounds(pair, stored)
    :upload(upload) => @upload(upload)
    :upload_out_of_order(upload, flaw) => {
      reply = @clients[Int(upload.dealer)].post("/logs", json.encode(upload.sent_with(flaw)))
      expect reply.status() == 400 and reply.contains("clutch times are out of order")
    }
    :upload_again(nth_newest, lag) => if @uploads.reversed().get(nth_newest) is some(earlier) {
      @upload(Upload { ..earlier, lag })
    }
    :withdraw(dealer, nth_newest) => @withdraw(dealer, nth_newest)
    :file(filing) => @file(filing)
    :close(closing, dealer, nth) => @close(closing, dealer, nth)
    :crash => {
      kill()
      start([])
    }
  }
}

fn Model.compare(self) {
  for i, client in @clients {
    listed = json.decode<List<Listed>>(client.get("/shifts?sort=vin,engaged_at").json_at("items"))
    expect listed == @rows[i].sorted_by(row => (row.vin[..], row.engaged_at))

    counts = client.get("/shifts/counts")
    expect counts.int_at("total") == listed.size
    for verdict in ["flare", "tie_up", "harsh", "normal"] {
      expect counts.int_at(verdict) == listed.count(row => row.verdict == verdict)
    }

    expect_claims(client, Dealer.all[i], @claims.filter(claimed => Int(claimed.dealer) == i))
  }

  expect_claims(@staff, none, @claims)
}

fn expect_claims(client: TestClient, reader: Dealer?, claims: [Claimed]) {
  newest_first = claims.reversed().map(claimed => claimed.shown_to(reader))
  expect client.get("/claims").json_at("items") == "[{newest_first.join(",")}]"
  for claimed in claims {
    sheet = client.get("/claims/{claimed.id}/shifts.csv").body
    expect csv.decode<Listed>(sheet, ',') == claimed.sheet
  }
}

// So that most actions have something to act on, it starts with bounds for all but the last pair,
// and with two uploads, which are then sent again with other lags.
test "the server agrees with a plain list of each dealer's verdicts" (
  first_bounds: [Stored; 3],
  first_uploads: [Upload; 2],
  other_lags: [Lag; 2],
  actions: Actions,
) {
  set_time_limit(5m)
  with_server(() => {
    var model = Model { staff: admin(), clients: [technician("ann"), technician("bo")] }
    for i, stored in first_bounds { model.set_bounds(Pair.all[i], stored) }
    repeats = other_lags.map(lag => Action.upload_again(1, lag))
    for action in first_uploads.map(upload => Action.upload(upload)) + repeats + actions {
      model.act(action)
      model.compare()
    }
  })
}

// One dealer's two logs are of the same vehicle, and the other has a copy of the first. Each step
// is a filing, a closing and a withdrawal, which the actions above seldom bring together.
test "the server agrees with the plain list on which shifts are claimed, held and freed" (
  bounds: [Stored; 4],
  plans: [Plans; 2],
  steps: [(Dealer, Wanted, Closing, Few, Few); 4],
) {
  set_time_limit(5m)
  with_server(() => {
    var model = Model { staff: admin(), clients: [technician("ann"), technician("bo")] }
    for i, stored in bounds { model.set_bounds(Pair.all[i], stored) }
    lag = Lag { milliseconds: 0, has_extra_microsecond: false }
    first = Upload { dealer: :ann, vehicle: :sedan, start_second: 0, lag, shifts: plans[0] }
    for upload in [
      Upload { ..first, dealer: :bo },
      Upload { ..first, start_second: 3, shifts: plans[1] },
      first,
    ] {
      model.upload(upload)
    }

    for (dealer, wanted, closing, nth_claim, nth_log) in steps {
      actions: [Action] = [
        :file(Filing { dealer, vehicle: :sedan, wanted }),
        :close(closing, dealer, nth_claim),
        :withdraw(dealer, nth_log),
      ]

      for action in actions {
        model.act(action)
        model.compare()
      }
    }
  })
}

test "logs that colleagues send at once are saved if, and only if, they overlap none that is" (
  stored: Stored,
  sent: [(Lag, Planned); 3],
) {
  set_time_limit(5m)
  logs = sent.map(((lag, planned)) => {
    shifts: Plans = [Planned { ..planned, pair: :up }]
    Upload { dealer: :ann, vehicle: :sedan, start_second: 0, lag, shifts }.sent()
  })

  with_server(() => {
    expect admin().put("/gear-pairs/1/2", stored.body(:up)).status() == 204
    senders = colleagues(["ann", "bo", "cy"])
    statuses = simulate(
      only: [],
      () => tasks.map_index(3, i => senders[i].post("/logs", json.encode(logs[i])).status()),
    )
    rows = logs.map(log => expected_row(log, log.shifts[0], stored))
    for i, row in rows {
      is_blocked =
        [0, 1, 2].any(other => other != i and statuses[other] == 201 and rows[other].overlaps(row))
      is_refused = is_cut_off(logs[i], logs[i].shifts[0], stored)
      expect statuses[i] == if is_refused { 422 } else if is_blocked { 409 } else { 201 }
    }

    expect senders[0].get("/shifts/counts").int_at("total")
      == statuses.count(status => status == 201)
  })
}
