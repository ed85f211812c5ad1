// Finds a dealer's shifts by a filter and a sort, for a list, a count, an export or a claim.
import csv { Csv }
import filters
import json { Json }
import sql { Row }
import time { Date }
import uuid { Uuid }
import server/db_query { column }
import ./access { Technician }
import ./diagnosis { Verdict }
import ./measurement { Ratio }
import ./shift_filter

// A shift's verdict, with the measurements and the bounds that led to it.
pub data Entry is Csv, Json, Row {
  vin: Text,
  date: Date,
  engaged_at: Moment,
  from_gear: Int,
  to_gear: Int,
  verdict: Verdict,
  slip_ms: Int,
  torque_phase_ms: Int,
  max_slip_ms: Int,
  min_torque_phase_ms: Int,
  max_torque_phase_ms: Int,
  ratio: Ratio,
  tolerance_rpm: Int,
  log_id: Uuid,
  claim_id: Uuid?,  // the warranty claim that holds it
}

fn shift_table(technician: Technician) -> db_query.Table {
  db_query.table(
    technician.shifts(),
    fields: [
      column("vin", :text),
      column("date", :date),
      column("engaged_at", :time),
      column("from_gear", :int),
      column("to_gear", :int),
      column("verdict", :text),
      column("slip_ms", :int),
      column("torque_phase_ms", :int),
      column("max_slip_ms", :int),
      column("min_torque_phase_ms", :int),
      column("max_torque_phase_ms", :int),
      column("ratio", :decimal),
      column("tolerance_rpm", :int),
      column("log_id", :uuid),
      column("claim_id", :uuid),
    ],
    rule: filters.everything(),  // These rows are already just the dealer's own.
    key: ["vin", "engaged_at"],
  )
}

// `filter` and `sort` are as the caller wrote them. Fails with 400 if either is mistaken.
pub fn query(technician: Technician, filter: Str, sort: Str = "") -> db_query.Query {
  db_query.build(
    "shifts",
    shift_filter.parse(filter),
    filters.parse_sort(sort),
    _ => shift_table(technician),
  )
}
