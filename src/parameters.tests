// Query parameters that a route doesn't take.
import server/scenarios { Reply, anonymous }
import ./helpers {
  admin, claim_of, each_route, log_on, new_dealer, path_of, search_paths, sedan, sheet_header,
  technician, unknown_id, with_bounds, with_server, with_two_flares,
}

with scenarios

fn is_refused_for(reply: Reply, name: Str) -> Bool {
  reply.status() == 400 and reply.text_at("field") == name
}

test "a filing with a filter in its address is refused, and claims nothing" {
  with_two_flares(ann => {
    filter = "date = 2027-01-04"
    misplaced = ann.post("/claims?filter={filter.percent_encode()}", claim_of(none))
    expect is_refused_for(misplaced, "filter")
    expect is_refused_for(ann.post("/claims?x=1", claim_of(none)), "x")
    expect ann.get("/claims").int_at("items.size") == 0
    expect ann.post("/claims", claim_of(filter)).int_at("counts.flare") == 1
  })
}

test "so are a sheet, an approval and a withdrawal that have a parameter" {
  with_two_flares(ann => {
    (path, staff) = (path_of(ann.post("/claims", claim_of("date = 2027-01-04"))), admin())
    expect is_refused_for(ann.get("{path}/shifts.csv?filter=false"), "filter")
    expect is_refused_for(staff.post("{path}/approve?x=1", ""), "x")
    expect ann.get(path).text_at("status") == "open"
    expect is_refused_for(ann.delete("{log_on(ann, 5)}?filter=false"), "filter")
    expect ann.get("/shifts/counts").int_at("total") == 2
    expect staff.get("/dealers?limit=1").status() == 200
    expect staff.get("/healthz?x=1").status() == 200
  })
}

test "a parameter that a search doesn't take is refused by name" {
  mistakes: [(Str, Str)] = [
    ("/shifts.csv?vin={sedan}", "vin"),
    ("/shifts.csv?limit=1", "limit"),
    ("/shifts/counts?after=", "after"),
    ("/shifts?fitler=x", "fitler"),
  ]

  with_two_flares(ann => {
    for (path, name) in mistakes {
      refused = ann.get(path)
      expect refused.status() == 400 and refused.text_at("error").contains(name)
    }
  })
}

test "a search is refused exactly if it has a parameter that its route doesn't read" (other: Text) {
  set_time_limit(5m)
  names: List<Text> = ["filter", "sort", "limit", "after", "Filter", "filter ", "filter[]", other]
  with_bounds(() => {
    ann = technician("ann")
    for path in search_paths {
      for name in names + sheet_header.split(',').map(field => "{field}") {
        is_read = name is "filter" | "sort" or (path == "/shifts" and name is "limit" | "after")

        // Each byte is escaped, since a name is the same however it's written.
        written = name.bytes.map(byte => "%{Int(byte).hex(2)}").join("")
        value = if name == "limit" { "1" } else { "" }
        beside = if name == "sort" { "filter=true" } else { "sort=vin" }
        for query in ["{written}={value}", "{beside}&{written}={value}&"] {
          expect ann.get("{path}?{query}").status() == if is_read { 200 } else { 400 }
        }
      }
    }
  })
}

test "the list of claims refuses another parameter, from a technician or from staff" {
  with_two_flares(ann => {
    for client in [ann, admin()] {
      for (name, value) in [("state", "open"), ("filter", "true"), ("sort", "vin")] {
        expect is_refused_for(client.get("/claims?{name}={value}"), name)
      }
    }
  })
}

test "a parameter is refused after the route and a staff route's caller, but before the others" {
  with_server(() => {
    (ann, staff) = (technician("ann"), admin())
    expect ann.get("/nowhere?x=1").status() == 404 and ann.put("/shifts?x=1", "").status() == 405
    expect ann.get("/dealers?x=1").status() == 403
    expect is_refused_for(staff.get("/shifts?x=1"), "x") and staff.get("/shifts").status() == 403
    expect is_refused_for(ann.get("/claims/{unknown_id}?x=1"), "x")
  })
}

// ## Every route

// These are from README.md. Each has a value that its route can't take.
const documented: [(Str, Str)] = [
  ("GET /shifts", "filter=( sort=( limit=x after=x"),
  ("GET /shifts/counts", "filter=( sort=("),
  ("GET /shifts.csv", "filter=( sort=("),
  ("GET /claims", "status=x vin=x limit=x after=x"),
  ("GET /dealers", "limit=x after=x"),
  ("GET /dealers/:dealer_id/technicians", "limit=x after=x"),
]

test "no route ignores a query parameter" (other: Text) {
  set_time_limit(5m)
  names: List<Text> = ["filter", "sort", "limit", "after", "status", "vin", "id", "Limit", other]
  with_bounds(() => {
    (ann, staff) = (technician("ann"), admin())
    each_route((method, pattern, path) => {
      if pattern == "/healthz" { return }
      is_for_staff = pattern.starts_with("/dealers")
        or method == "PUT"
        or pattern.ends_with("/approve")
        or pattern.ends_with("/reject")
      client = if is_for_staff { staff } else { ann }
      taken = documented.first_where(((route, _)) => route == "{method} {pattern}")?.1 else ""
      for name in names {
        if taken.words().any(parameter => parameter.cut('=').0 == name) { continue }
        refused = client.call(method, "{path}?{name.percent_encode()}=1", "")
        expect refused.status() == 400 and refused.contains("isn't a parameter of this route")
      }
    })
  })
}

test "each parameter that a route takes is read, and can't be sent twice" {
  with_bounds(() => {
    (ann, staff, technicians) = (technician("ann"), admin(), new_dealer("North"))
    for (route, taken) in documented {
      path = route.trim_prefix("GET ").replace("/dealers/:dealer_id/technicians", technicians)
      client = if path.starts_with("/dealers") { staff } else { ann }
      for parameter in taken.words() {
        name = parameter.cut('=').0
        fitting = match name {
          "filter" => "filter=true"
          "sort" => "sort=vin"
          "limit" => "limit=1"
          "status" => "status=open"
          "vin" => "vin={sedan}"
          else => "{name}="
        }

        expect client.get("{path}?{fitting}").status() == 200
        for query in [parameter, "{fitting}&{parameter}", "{parameter}&{fitting}"] {
          expect client.get("{path}?{query}").status() == 400
        }
      }
    }
  })
}

test "a stranger is asked to sign in, whatever their parameters" {
  with_bounds(() => each_route((method, pattern, path) => {
    if pattern == "/healthz" { return }
    expect anonymous().call(method, "{path}?x=1", "").status()
      == if pattern == "/login" { 400 } else { 401 }
  }))
}
