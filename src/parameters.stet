// Refuses a query parameter that its route doesn't read, since the reply would pass for one that
// had.
import error
import url
import server/http

// A route that isn't listed takes none, and nor does one that writes.
fn taken_by(pattern: Str) -> List<Str> {
  match pattern {
    "/shifts" => ["filter", "sort", "limit", "after"]
    "/shifts/counts" | "/shifts.csv" => ["filter", "sort"]
    "/claims" => ["status", "vin", "limit", "after"]
    "/dealers" | "/dealers/:dealer_id/technicians" => ["limit", "after"]
    else => []
  }
}

pub fn refuse_unknown(edit arrived: http.Arrived<Text>, route: http.Match) {
  taken = taken_by(arrived.pattern(route))
  (_, query) = arrived.request().target().cut('?')
  for parameter in url.parse_query(query else "") {
    if route.writes or not taken.has(parameter.name) {
      arrived.require_caller()  // A stranger is asked to sign in first.
      fail error.with_field(error.bad_request("isn't a parameter of this route"), parameter.name)
    }
  }
}
