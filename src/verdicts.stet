// Technicians list, count and export their dealer's verdicts. All three run the same query.
import csv { Csv }
import error
import filters
import json { Json }
import sql { Row }
import time { Date }
import uuid { Uuid }
import server/db { Page, Tx }
import server/db_query { column }
import server/http
import server/owned
import server/row
import server/sheets
import server/verbs { Verbs }
import ./access { Technician }
import ./diagnosis { Verdict }
import ./measurement { Ratio }

pub fn add_routes(edit router: http.Router<Text>) {
  // A short filter can still read all of a dealer's shifts.
  router.with(http.Options { time_limit: 30s }, group => {
    group.query("GET /shifts", list)
    group.query("GET /shifts/counts", count)
    group.read("GET /shifts.csv", export_sheet)
  })
}

// A shift's verdict, with the measurements and the bounds that led to it.
data Entry is Csv, Json, Row {
  vin: Text,
  date: Date,
  engaged_at: Moment,
  from_gear: Int,
  to_gear: Int,
  verdict: Verdict,
  slip_ms: Int,
  torque_phase_ms: Int,
  max_slip_ms: Int,
  min_torque_phase_ms: Int,
  max_torque_phase_ms: Int,
  ratio: Ratio,
  tolerance_rpm: Int,
  log_id: Uuid,
}

fn shift_table(technician: Technician) -> db_query.Table {
  db_query.table(
    technician.shifts(),
    fields: [
      column("vin", :text),
      column("date", :date),
      column("engaged_at", :time),
      column("from_gear", :int),
      column("to_gear", :int),
      column("verdict", :text),
      column("slip_ms", :int),
      column("torque_phase_ms", :int),
      column("max_slip_ms", :int),
      column("min_torque_phase_ms", :int),
      column("max_torque_phase_ms", :int),
      column("ratio", :decimal),
      column("tolerance_rpm", :int),
      column("log_id", :uuid),
    ],
    rule: filters.everything(),  // These rows are already just the dealer's own.
    key: ["vin", "engaged_at"],
  )
}

data Search is http.Query { filter: Text = "", sort: Text = "" }

fn Search.query(self, technician: Technician) -> db_query.Query {
  filter = if @filter.is_blank() { filters.everything() } else { filters.parse(@filter) }
  sort = filters.parse_sort(if @sort.is_blank() { "-engaged_at" } else { @sort })
  db_query.build("shifts", filter, sort, _ => shift_table(technician))
}

fn list(
  technician: Technician,
  edit tx: Tx,
  search: Search,
  paging: owned.Wanted<500>,
) -> Page<Entry> {
  search.query(technician).page_in<Entry>(edit tx, paging.page())
}

data Counts is Json, Row { flare: Int, tie_up: Int, harsh: Int, normal: Int, total: Int }

fn count(technician: Technician, edit tx: Tx, search: Search) -> Counts {
  row.required(tx.one<Counts>("""
    select
      count(*) filter (where verdict = 'flare') as flare,
      count(*) filter (where verdict = 'tie_up') as tie_up,
      count(*) filter (where verdict = 'harsh') as harsh,
      count(*) filter (where verdict = 'normal') as normal,
      count(*) as total
    from {search.query(technician).rows<Entry>()}
    """))
}

// The sheet is built in memory, so that a client gets all of it or an error, and never a part.
const max_export_rows = 100_000

fn export_sheet(technician: Technician, search: Search) -> http.Response {
  var sheet = csv.Writer.for_people(','), row_count = 0
  sheet.write_header<Entry>()
  db.each_batch(search.query(technician).select<Entry>(), entries => {
    row_count += entries.size
    if row_count > max_export_rows {
      fail error.new(
        422,
        "An export can have {max_export_rows} shifts at most. Narrow the filter.",
        code: "too_many_rows",
      )
    }

    for entry in entries {
      sheet.write_record(entry) catch _ { panic("each of an Entry's fields fits a cell") }
    }
  })

  sheets.download("shifts.csv", sheet)
}
