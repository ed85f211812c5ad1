// Query parameters that a route doesn't take.
import server/scenarios { Reply, TestClient }
import ./accounts { admin }
import ./claims { claim_of, path_of }
import ./dealers { technician }
import ./uploads { log_of, readme_flare, sedan, with_bounds }

with scenarios

// The sedan has a flare on the 4th and another on the 5th. The scene gets the path of the 5th's
// log.
pub fn with_two_flares(scene: fn(TestClient, Text)) {
  with_bounds(() => {
    ann = technician("ann")
    ids = [4, 5].map(day => {
      ann.post("/logs", log_of([readme_flare()], sedan, "2027-01-0{day}T09:30:00Z")).text_at("id")
    })

    scene(ann, "/logs/{ids[1]}")
  })
}

fn is_refused_for(reply: Reply, name: Str) -> Bool {
  reply.status() == 400 and reply.text_at("field") == name
}

test "a filing with a filter in its address is refused, and claims nothing" {
  with_two_flares((ann, _) => {
    filter = "date = 2027-01-04"
    misplaced = ann.post("/claims?filter={filter.percent_encode()}", claim_of(none))
    expect is_refused_for(misplaced, "filter")
    expect is_refused_for(ann.post("/claims?x=1", claim_of(none)), "x")
    expect ann.get("/claims").int_at("items.size") == 0
    expect ann.post("/claims", claim_of(filter)).int_at("counts.flare") == 1
  })
}

test "so are a sheet, an approval and a withdrawal that have a parameter" {
  with_two_flares((ann, fifths_log) => {
    (path, staff) = (path_of(ann.post("/claims", claim_of("date = 2027-01-04"))), admin())
    expect is_refused_for(ann.get("{path}/shifts.csv?filter=false"), "filter")
    expect is_refused_for(staff.post("{path}/approve?x=1", ""), "x")
    expect ann.get(path).text_at("status") == "open"
    expect is_refused_for(ann.delete("{fifths_log}?filter=false"), "filter")
    expect ann.get("/shifts/counts").int_at("total") == 2
    expect staff.get("/dealers?limit=1").status() == 200
    expect staff.get("/healthz?x=1").status() == 200
  })
}
