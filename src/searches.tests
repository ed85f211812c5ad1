// Runs generated filters and sorts as a list, a count and an export, and compares them with each
// other, and with filtering all of the dealer's verdicts here.
import csv
import server/scenarios { TestClient }
import ./helpers {
  Listed, admin, calibration, claim_of, log_of, read_pages, save_again, search_paths, sedan,
  technician, upshift, with_bounds,
}
import ./measurement { Shift }

with scenarios

type Field =
  | vin
  | date
  | engaged_at
  | from_gear
  | to_gear
  | verdict
  | slip_ms
  | torque_phase_ms
  | max_slip_ms
  | min_torque_phase_ms
  | max_torque_phase_ms
  | ratio
  | tolerance_rpm
  | log_id
  | claim_id

// The field's value as a filter writes it.
fn Field.literal(self, row: Listed) -> Text {
  match self {
    :vin => "'{row.vin}'"
    :date => row.date
    :engaged_at => "{row.engaged_at}"
    :from_gear => "{row.from_gear}"
    :to_gear => "{row.to_gear}"
    :verdict => "'{row.verdict}'"
    :slip_ms => "{row.slip_ms}"
    :torque_phase_ms => "{row.torque_phase_ms}"
    :max_slip_ms => "{row.max_slip_ms}"
    :min_torque_phase_ms => "{row.min_torque_phase_ms}"
    :max_torque_phase_ms => "{row.max_torque_phase_ms}"
    :ratio => "{row.ratio}"
    :tolerance_rpm => "{row.tolerance_rpm}"
    :log_id => "'{row.log_id}'"
    :claim_id => if row.claim_id is some(id) { "'{id}'" } else { "null" }
  }
}

// This sorts as the field does, with a null last.
fn Field.key(self, row: Listed) -> Text {
  match self {
    :vin | :date | :verdict | :log_id | :claim_id => @literal(row)
    :engaged_at => row.engaged_at.micros().zero_pad(20)
    else => @literal(row).pad_start(20, '0')
  }
}

table Comparison | symbol: Str {
  equal          | "="
  differs        | "!="
  below          | "<"
  at_least       | ">="
}

const shift_count = 24
type RowIndex = Int where 0 <= it < shift_count

// It compares a field with the value that one of the rows has, so that something usually matches.
data Condition { field: Field, comparison: Comparison, like: RowIndex }

fn Condition.written(self, all: [Listed]) -> Text {
  "{@field.name} {@comparison.symbol} {@field.literal(all[@like])}"
}

fn Condition.passes(self, row: Listed, all: [Listed]) -> Bool {
  (own, other) = (@field.key(row), @field.key(all[@like]))
  match @comparison {
    :equal => own == other
    :differs => own != other
    :below => own < other and own != "null"
    :at_least => own >= other and own != "null"
  }
}

// The filter language only has null after `=` or `!=`.
fn Condition.is_refused(self, all: [Listed]) -> Bool {
  @comparison is :below | :at_least and @field.literal(all[@like]) == "null"
}

type Filter = nothing | one(Condition) | both(Condition, Condition) | either(Condition, Condition)

fn Filter.written(self, all: [Listed]) -> Text {
  match self {
    :nothing => ""
    :one(a) => a.written(all)
    :both(a, b) => "{a.written(all)} and {b.written(all)}"
    :either(a, b) => "{a.written(all)} or {b.written(all)}"
  }
}

fn Filter.passes(self, row: Listed, all: [Listed]) -> Bool {
  match self {
    :nothing => true
    :one(a) => a.passes(row, all)
    :both(a, b) => a.passes(row, all) and b.passes(row, all)
    :either(a, b) => a.passes(row, all) or b.passes(row, all)
  }
}

fn Filter.is_refused(self, all: [Listed]) -> Bool {
  match self {
    :nothing => false
    :one(a) => a.is_refused(all)
    :both(a, b) | :either(a, b) => a.is_refused(all) or b.is_refused(all)
  }
}

data SortKey { field: Field, is_descending: Bool }
type Sort = List<SortKey> where it.size <= 3
const newest_first: Sort = [SortKey { field: :engaged_at, is_descending: true }]

fn may_precede(sort: [SortKey], first: Listed, second: Listed) -> Bool {
  key = sort.first_where(key => key.field.key(first) != key.field.key(second)) else return true
  (key.field.key(first) > key.field.key(second)) == key.is_descending
}

type PageSize = Int where 2 <= it <= 30
data Search { filter: Filter, sort: Sort, page_size: PageSize }

fn check_search(client: TestClient, search: Search, all: [Listed]) {
  sort = search.sort.map(key => "{if key.is_descending { "-" } else { "" }}{key.field.name}")
  query = "filter={search.filter.written(all).percent_encode()}&sort={sort.join(",")}"
  if search.filter.is_refused(all) {
    for path in search_paths { expect client.get("{path}?{query}").status() == 400 }
    return
  }

  listed = read_pages<Listed>(client, "/shifts", "{query}&limit={search.page_size}")
  expected = all.filter(row => search.filter.passes(row, all))
  expect listed.size == expected.size and expected.all(row => listed.has(row))
  order = if search.sort.is_empty() { newest_first } else { search.sort }
  for i in 1..listed.size { expect may_precede(order, listed[i - 1], listed[i]) }

  sheet = client.get("/shifts.csv?{query}").body
  expect csv.decode<Listed>(sheet, ',', csv.RecordOptions { unescape_formulas: true }) == listed

  counts = client.get("/shifts/counts?{query}")
  expect counts.int_at("total") == expected.size
  for verdict in ["flare", "tie_up", "harsh", "normal"] {
    expect counts.int_at(verdict) == expected.count(row => row.verdict == verdict)
  }
}

// Every field has ties. Two of the VINs look like numbers to a spreadsheet, and two of the logs
// start a microsecond apart. Two claims hold some of the shifts. Another dealer has the same logs.
fn with_shifts(scene: fn(TestClient, List<Listed>)) {
  logs: [(Str, Str)] = [
    (sedan, "2027-01-05T23:59:57Z"),
    ("00000000000000007", "2027-01-05T23:59:57Z"),
    ("1234567890123E456", "1999-12-31T23:59:59.250Z"),
  ]

  with_bounds(() => {
    staff = admin()
    expect staff.put("/gear-pairs/2/3", calibration("2.4999", 9, 5, (9, 1000))).status() == 204
    expect staff.put("/gear-pairs/3/2", calibration("10", 100, 100, (100, 200), "new_gear"))
        .status()
      == 204
    (ann, bo) = (technician("ann"), technician("bo"))
    for i, (vin, started_at) in logs {
      log = log_of(List.filled_by(6, second => shift_number(second, i + second)), vin, started_at)
      for client in [ann, bo] {
        uploaded = client.post("/logs", log)
        expect uploaded.status() == 201
        if vin == sedan { save_again(uploaded.text_at("id"), sedan) }
      }
    }

    for (vin, _) in logs[..2] {
      expect ann.post("/claims", claim_of(none, vin)).status() == 201
    }

    all = read_pages<Listed>(ann, "/shifts")
    expect all.size == shift_count and Set.of(all.map(row => row.verdict)).size == 4
    scene(ann, all)
  })
}

fn shift_number(second: Int, n: Int) -> Shift {
  (from_gear, to_gear) = [(1, 2), (2, 3), (3, 2)][second % 3]
  Shift {
    ..upshift(second, [0, 7, 60, 0][n % 4], [20, 150, 300, 99, 150][n % 5]),
    from_gear,
    to_gear,
  }
}

test "a list, a count and an export agree on any search" (searches: [Search; 6]) {
  set_time_limit(5m)
  with_shifts((ann, all) => for search in searches { check_search(ann, search, all) })
}

test "each field can be filtered by, and sorted either way across pages" {
  set_time_limit(5m)
  with_shifts((ann, all) => {
    for field in Field.all {
      for (comparison, is_descending) in [(Comparison.equal, false), (Comparison.at_least, true)] {
        filter = Filter.one(Condition { field, comparison, like: 10 })
        check_search(
          ann,
          Search { filter, sort: [SortKey { field, is_descending }], page_size: 5 },
          all,
        )
      }
    }
  })
}

test "a claim_id can be compared in each way, with a held shift's or with null" {
  with_shifts((ann, all) => {
    for is_held in [true, false] {
      like =
        all.find_where(row => (row.claim_id is not none) == is_held) else panic("there are both")
      for comparison in Comparison.all {
        filter = Filter.one(Condition { field: :claim_id, comparison, like })
        check_search(ann, Search { filter, sort: [], page_size: 30 }, all)
      }
    }
  })
}
