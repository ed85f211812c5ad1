// Technicians list, count and export their dealer's verdicts. All three run the same query.
import error
import json { Json }
import sql { Row }
import server/db { Page, Tx }
import server/db_query
import server/http
import server/owned
import server/row
import server/verbs { Verbs }
import ./access { Technician }
import ./shift_search { Entry }
import ./shift_sheet { Sheet }

pub fn add_routes(edit router: http.Router<Text>) {
  // A short filter can still read all of a dealer's shifts.
  router.with(http.Options { time_limit: 30s }, group => {
    group.query("GET /shifts", list)
    group.query("GET /shifts/counts", count)
    group.read("GET /shifts.csv", export_sheet)
  })
}

data Search is http.Query { filter: Text = "", sort: Text = "" }

fn Search.query(self, technician: Technician) -> db_query.Query {
  shift_search.query(technician, @filter, if @sort.is_blank() { "-engaged_at" } else { @sort })
}

fn list(
  technician: Technician,
  edit tx: Tx,
  search: Search,
  paging: owned.Wanted<500>,
) -> Page<Entry> {
  search.query(technician).page_in<Entry>(edit tx, paging.page())
}

data Counts is Json, Row { flare: Int, tie_up: Int, harsh: Int, normal: Int, total: Int }

fn count(technician: Technician, edit tx: Tx, search: Search) -> Counts {
  row.required(tx.one<Counts>("""
    select
      count(*) filter (where verdict = 'flare') as flare,
      count(*) filter (where verdict = 'tie_up') as tie_up,
      count(*) filter (where verdict = 'harsh') as harsh,
      count(*) filter (where verdict = 'normal') as normal,
      count(*) as total
    from {search.query(technician).rows<Entry>()}
    """))
}

// The sheet is built in memory, so that a client gets all of it or an error, and never a part.
const max_export_rows = 100_000

fn export_sheet(technician: Technician, search: Search) -> http.Response {
  var sheet = Sheet(), row_count = 0
  db.each_batch(search.query(technician).select<Entry>(), entries => {
    row_count += entries.size
    if row_count > max_export_rows {
      fail error.new(
        422,
        "An export can have {max_export_rows} shifts at most. Narrow the filter.",
        code: "too_many_rows",
      )
    }

    sheet.add(entries)
  })

  sheet.download()
}
