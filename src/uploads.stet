// Technicians upload logs, whose shifts are diagnosed and saved for their dealer.
import error
import json { Json }
import sql { Row }
import server/db { Tx }
import server/http { Created }
import server/row
import server/row_ids { Id }
import server/verbs { Verbs }
import ./access { CalibratedPair, Logs, Technician }
import ./diagnosis { Verdict }
import ./shift_log { DiagnosedShift, NoBounds }

pub fn add_routes(edit router: http.Router<Text>) {
  router.with(http.Options { max_body: 10 << 20, cpu: 2s }, group => {
    group.change("POST /logs", upload)
  })

  router.change("DELETE /logs/:id", withdraw)
}

data NewShift is Row { log_id: Id<Logs>, shift: DiagnosedShift }

// The verdicts are in the order of the log's shifts.
data Uploaded is Json { id: Id<Logs>, verdicts: List<Verdict> }

// This is one transaction, so a log is saved whole or not at all.
fn upload(technician: Technician, edit tx: Tx, log: shift_log.Log) -> Created<Uploaded> {
  pairs = tx.all<CalibratedPair>("select * from {access.gear_pairs()}")
  shifts = log.diagnose(
    Map.of(pairs, pair => (pair.gears, pair.calibration))
  ) catch NoBounds { gears } {
    fail error.new(
      422,
      "No bounds are stored for a shift from gear {gears.from_gear} to gear {gears.to_gear}.",
      code: "no_bounds",
    )
  }

  log_id = row.required(
    tx.execute_one<Id<Logs>>(
      "insert into {technician.logs()} (uploaded_at) values (now()) returning id"
    )
  )

  added = tx.insert_all(
    technician.shifts(),
    shifts.map(shift => NewShift { log_id, shift }),
    on_conflict: "(dealer_id, vin, engaged_at) do nothing",
  )

  if added != shifts.size {
    fail error.conflict("A shift in this log already has a verdict.", code: "already_uploaded")
  }

  Created(Uploaded { id: log_id, verdicts: shifts.map(shift => shift.verdict) })
}

// A shift can't be uploaded twice, so this is how to correct a log that has the wrong VIN, or was
// judged by the wrong bounds. Its shifts go with it. Another dealer's log gets 404.
fn withdraw(technician: Technician, edit tx: Tx, id: Id<Logs>) {
  tx.must_change("delete from {technician.logs()} where id = {id}")
}
