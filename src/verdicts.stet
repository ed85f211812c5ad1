// Technicians list, count and export their dealer's verdicts. All three run the same query.
import csv { Csv }
import error
import filters { Comparison, Filter, Operand }
import json { Json }
import sql { Row }
import time { Date }
import uuid { Uuid }
import server/db { Page, Tx }
import server/db_query { column }
import server/http
import server/owned
import server/row
import server/sheets
import server/verbs { Verbs }
import ./access { Technician }
import ./diagnosis { Verdict }
import ./measurement { Ratio }
import ./shift_log { Vin }

pub fn add_routes(edit router: http.Router<Text>) {
  // A short filter can still read all of a dealer's shifts.
  router.with(http.Options { time_limit: 30s }, group => {
    group.query("GET /shifts", list)
    group.query("GET /shifts/counts", count)
    group.read("GET /shifts.csv", export_sheet)
  })
}

// A shift's verdict, with the measurements and the bounds that led to it.
pub data Entry is Csv, Json, Row {
  vin: Text,
  date: Date,
  engaged_at: Moment,
  from_gear: Int,
  to_gear: Int,
  verdict: Verdict,
  slip_ms: Int,
  torque_phase_ms: Int,
  max_slip_ms: Int,
  min_torque_phase_ms: Int,
  max_torque_phase_ms: Int,
  ratio: Ratio,
  tolerance_rpm: Int,
  log_id: Uuid,
  claim_id: Uuid?,  // the warranty claim that holds it
}

fn shift_table(technician: Technician) -> db_query.Table {
  db_query.table(
    technician.shifts(),
    fields: [
      column("vin", :text),
      column("date", :date),
      column("engaged_at", :time),
      column("from_gear", :int),
      column("to_gear", :int),
      column("verdict", :text),
      column("slip_ms", :int),
      column("torque_phase_ms", :int),
      column("max_slip_ms", :int),
      column("min_torque_phase_ms", :int),
      column("max_torque_phase_ms", :int),
      column("ratio", :decimal),
      column("tolerance_rpm", :int),
      column("log_id", :uuid),
      column("claim_id", :uuid),
    ],
    rule: filters.everything(),  // These rows are already just the dealer's own.
    key: ["vin", "engaged_at"],
  )
}

data Search is http.Query { filter: Text = "", sort: Text = "" }

fn Search.query(self, technician: Technician) -> db_query.Query {
  filter = read_filter(@filter)
  sort = filters.parse_sort(if @sort.is_blank() { "-engaged_at" } else { @sort })
  db_query.build("shifts", filter, sort, _ => shift_table(technician))
}

// Returns the shifts that a search with this filter would list, in no order.
pub fn filtered(technician: Technician, filter: Str) -> sql.Rows<Entry> {
  db_query.build("shifts", read_filter(filter), [], _ => shift_table(technician)).rows<Entry>()
}

// A mistaken filter is refused, since its answer would pass for the right one.
fn read_filter(text: Str) -> Filter {
  filter = if text.is_blank() { filters.everything() } else { filters.parse(text) }
  check_parts(filter)
  filter
}

fn check_parts(filter: Filter) {
  match filter {
    :all_of(parts) | :any_of(parts) | :none_of(parts) => for part in parts { check_parts(part) }
    :compare(left, comparison, right) => {
      check_comparison(left, comparison, right)
      check_comparison(right, mirrored(comparison), left)
    }
    :one_of(operand, values) => for value in values {
      check_comparison(operand, :equal, :value(value))
    }
    :is_null(_) => {}
    :exists(_, _) => {}  // A shift has no relations, so the library refuses this.
  }
}

// The same comparison, with its sides swapped.
table mirrored(comparison: Comparison) -> Comparison {
  :less     => :greater
  :at_most  => :at_least
  :greater  => :less
  :at_least => :at_most
  else      => comparison
}

fn check_comparison(left: Operand, comparison: Comparison, right: Operand) {
  :field(field) = left else return
  if comparison == :equal and right is :value(:text(text)) { check_lookup(field.text, text) }

  // A day stands for its first moment, so these would leave out the rest of it.
  is_day = right is :value(:date(_)) | :field(filters.Name { text: "date", .. })
  if field.text == "engaged_at" and is_day and comparison is :equal | :at_most | :greater {
    fail error.bad_request(
      "engaged_at is a time. To compare whole days, use date, as in date <= 2027-01-05."
    )
  }
}

// Fails if the field can't have this text.
fn check_lookup(field: Str, text: Str) {
  if field == "verdict" and Verdict.from_name(text) is none {
    fail error.bad_request("A verdict is one of flare, tie_up, harsh and normal.")
  }

  if field == "vin" and Vin.of(text) is none {
    fail error.bad_request("A vin is 17 capital letters and digits.")
  }
}

fn list(
  technician: Technician,
  edit tx: Tx,
  search: Search,
  paging: owned.Wanted<500>,
) -> Page<Entry> {
  search.query(technician).page_in<Entry>(edit tx, paging.page())
}

data Counts is Json, Row { flare: Int, tie_up: Int, harsh: Int, normal: Int, total: Int }

fn count(technician: Technician, edit tx: Tx, search: Search) -> Counts {
  row.required(tx.one<Counts>("""
    select
      count(*) filter (where verdict = 'flare') as flare,
      count(*) filter (where verdict = 'tie_up') as tie_up,
      count(*) filter (where verdict = 'harsh') as harsh,
      count(*) filter (where verdict = 'normal') as normal,
      count(*) as total
    from {search.query(technician).rows<Entry>()}
    """))
}

// The sheet is built in memory, so that a client gets all of it or an error, and never a part.
const max_export_rows = 100_000

fn export_sheet(technician: Technician, search: Search) -> http.Response {
  var sheet = new_sheet(), row_count = 0
  db.each_batch(search.query(technician).select<Entry>(), entries => {
    row_count += entries.size
    if row_count > max_export_rows {
      fail error.new(
        422,
        "An export can have {max_export_rows} shifts at most. Narrow the filter.",
        code: "too_many_rows",
      )
    }

    add_rows(edit sheet, entries)
  })

  sheets.download("shifts.csv", sheet)
}

pub fn new_sheet() -> csv.Writer {
  var sheet = csv.Writer.for_people(',')
  sheet.write_header<Entry>()
  sheet
}

pub fn add_rows(edit sheet: csv.Writer, entries: [Entry]) {
  for entry in entries {
    sheet.write_record(entry) catch _ { panic("each of an Entry's fields fits a cell") }
  }
}
