// Technicians upload and withdraw logs, whose shifts are diagnosed and saved for their dealer.
import error
import json { Json }
import sql { OneOwner, Row }
import uuid { Uuid }
import server/db { Db, Tx }
import server/http { Created }
import server/row
import server/row_ids { Id }
import server/verbs { Verbs }
import ./access { Logs, Shifts, Technician }
import ./calibration { CalibratedPair, Calibration, GearPair }
import ./database
import ./diagnosis { Verdict }
import ./measurement
import ./shift_log { DiagnosedShift, Refusal }

// These are added apart, since only an upload may have a large body.
pub fn add_upload_route(edit router: http.Router<Text>) {
  router.with(http.Options { cpu: 2s }, group => group.change("POST /logs", upload))
}

pub fn add_withdrawal_route(edit router: http.Router<Text>) {
  router.change("DELETE /logs/:id", withdraw)
}

// ## Uploading

data NewShift is Row { log_id: Id<Logs>, shift: DiagnosedShift }

// The verdicts are in the order of the log's shifts.
data Uploaded is Json { id: Id<Logs>, verdicts: List<Verdict> }

// Whether `found` has the log's shift `i`, measured and judged by the limit and bounds that it
// holds.
spec fn is_diagnosis_of(found: DiagnosedShift, log: shift_log.Log, i: Int) -> Bool {
  if i < 0 or i >= log.shifts.size { return false }
  shift = log.shifts[i]
  found.vin == log.vin
    and found.engaged_at.micros() == log.started_at.micros() + 1000 * shift.engaged_ms
    and found.gears == GearPair { from_gear: shift.from_gear, to_gear: shift.to_gear }
    and found.durations == measurement.measure(shift, found.limit)
    and found.verdict == diagnosis.judge(found.durations, found.bounds)
}

// This is one transaction, so a log is saved whole or not at all.
fn upload(technician: Technician, edit tx: Tx, log: shift_log.Log) -> Created<Uploaded> {
  // It writes twice at most: once for the log's row, and once for its shifts'.
  claim never uses Db.write except [Tx.execute_one, Tx.insert_all]
  claim Tx.execute_one.calls.size <= 1 and Tx.insert_all.calls.size <= 1

  // It inserts one row for each shift, with the verdict that its durations and bounds give.
  claim before Tx.insert_all<Shifts, OneOwner, NewShift>(_, _, items, _) {
    items.size == log.shifts.size and every i, new in items { is_diagnosis_of(new.shift, log, i) }
  }

  // Those are the bounds and the ratio that it has just read for the shift's own gear pair, and the
  // ratio is the new gear's exactly if it's a downshift.
  claim before Tx.insert_all<Shifts, OneOwner, NewShift>(_, _, items, _) {
    any Tx.all<CalibratedPair>(_, _) returned stored {
      every new in items {
        stored.has(CalibratedPair {
          gears: new.shift.gears,
          calibration: Calibration {
            is_new_gear: new.shift.gears.to_gear < new.shift.gears.from_gear,
            limit: new.shift.limit,
            bounds: new.shift.bounds,
          },
        })
      }
    }
  }

  // It saves no shift that ends far too fast, except as a flare.
  claim before Tx.insert_all<Shifts, OneOwner, NewShift>(_, _, items, _) {
    items.size == log.shifts.size and every i, new in items {
      new.shift.verdict == :flare
        or not measurement.ends_far_too_fast(log.shifts[i], new.shift.limit)
    }
  }

  // It only saves shifts under this log's own row, which the database refuses if it overlaps.
  claim before Tx.insert_all<Shifts, OneOwner, NewShift>(_, _, items, _) {
    any add_log(_, _, added) returned id {
      identical(added, log) and items.all(new => new.log_id == id)
    }
  }

  // It only succeeds if the database added every row, and then it replies with what it saved.
  claim if succeeds {
    any Tx.insert_all<Shifts, OneOwner, NewShift>(_, _, items, _) returned row_count {
      row_count == log.shifts.size
        and result.value.verdicts == items.map(new => new.shift.verdict)
        and items.all(new => new.log_id == result.value.id)
    }
  }

  pairs = tx.all<CalibratedPair>("select * from {access.gear_pairs()}")
  calibrations = Map.of(pairs, pair => (pair.gears, pair.calibration))
  shifts = log.diagnose(calibrations) catch refusal { fail explain(refusal) }

  log_id = add_log(technician, edit tx, log)
  database.turn_off_jit(edit tx)
  added = tx.insert_all(
    technician.writable_shifts(),
    shifts.map(shift => NewShift { log_id, shift }),
    on_conflict: "(dealer_id, vin, engaged_at) do nothing",
  )

  // `add_log` has ruled out every shift that any release of this program saved, since a log's row
  // has its shifts' VIN and times. So this only finds one that another program added without them.
  if added != shifts.size { fail already_uploaded() }
  Created(Uploaded { id: log_id, verdicts: shifts.map(shift => shift.verdict) })
}

// Fails if one of the log's shifts overlaps one that the dealer has for the same vehicle.
// That's left to a constraint, since reading the saved shifts in a serializable transaction would
// make it conflict with other dealers' uploads.
fn add_log(technician: Technician, edit tx: Tx, log: shift_log.Log) -> Id<Logs> {
  claim if succeeds {
    any Tx.execute_one<Id<Logs>>(_, _) returned some(id) { id == result }
  }

  engaged = log.shifts.map(shift => log.started_at + Duration.from_ms(shift.engaged_ms))
  released = log.shifts.map(shift => log.started_at + Duration.from_ms(shift.released_ms))

  // Overlapping logs that reached the constraint together would deadlock, again and again.
  technician.lock_vehicle(edit tx, log.vin)
  added = tx.execute_one<Id<Logs>>("""
    insert into {technician.writable_logs()} (uploaded_at, vin, torque_phases)
    values (now(), {log.vin}, (
      select range_agg(tstzrange(sent.engaged, sent.released, '[]'))
      from unnest({engaged}::timestamptz[], {released}::timestamptz[]) sent (engaged, released)))
    returning id
    """) catch error.Error { cause: :duplicate("logs_never_overlap"), .. } {
    fail already_uploaded()
  }

  row.required(added)
}

// ## An upload's refusals
// A log that can't be diagnosed gets its 422 before it's compared with the saved ones.

fn explain(refusal: Refusal) -> error.Error {
  match refusal {
    :no_bounds(gears) => error.new(
      422,
      "No bounds are stored for a shift from gear {gears.from_gear} to gear {gears.to_gear}.",
      code: "no_bounds",
    )
    :no_limit(gears) => error.new(
      422,
      "A shift from gear {gears.from_gear} to gear {gears.to_gear} has no new gear stored. Staff need to set its new_gear, by PUT /gear-pairs/{gears.from_gear}/{gears.to_gear}.",
      code: "no_bounds",
    )
    :overlapping_samples(shift_index) => error.new(
      422,
      "shifts[{shift_index}] has samples from another shift's time, which would count as slip. Leave them out.",
      code: "overlapping_samples",
    )
    :cut_off(shift_index) => error.new(
      422,
      "shifts[{shift_index}] is still slipping at its last sample, so it may be a flare. Send later samples too.",
      code: "cut_off",
    )
  }
}

fn already_uploaded() -> error.Error {
  error.conflict("A shift in this log already has a verdict.", code: "already_uploaded")
}

// ## Withdrawing

// A shift can't be uploaded twice, so this is how to correct a log that has the wrong VIN, or was
// judged by the wrong bounds. Its shifts go with it. Another dealer's log gets 404.
fn withdraw(technician: Technician, edit tx: Tx, id: Id<Logs>) -> http.Response {
  holder = tx.one<Uuid>("""
    select claim_id from {technician.shifts()} where log_id = {id} and claim_id is not null limit 1
    """)
  if holder is some(claim_id) {
    // An Error's message can't have an id in it, so this is written as one would be.
    message = "Claim {claim_id} holds a shift in this log."
    return http.json(409, json.object().put("error", message).put("code", "claimed").finish())
  }

  tx.must_change("delete from {technician.writable_logs()} where id = {id}")
  http.empty(204)
}
