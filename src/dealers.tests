import server/scenarios { Reply }
import ./helpers {
  admin, calibration, hire, new_dealer, signed_in, try_login, unknown_id, with_server,
}

with scenarios

test "staff add dealers, whose names differ" {
  with_server(() => {
    _ = (new_dealer("South"), new_dealer("North"))
    staff = admin()
    expect staff.post("/dealers", `{"name":"North"}`).status() == 409
    dealers = staff.get("/dealers")
    expect dealers.int_at("items.size") == 2 and dealers.text_at("items.0.name") == "North"
  })
}

test "a dealer's name has 1 to 200 characters" {
  with_server(() => {
    for (size, status) in [(0, 400), (200, 201), (201, 400)] {
      body = json.object().put("name", "é".repeat(size)).finish()
      expect admin().post("/dealers", body).status() == status
    }
  })
}

fn names_in(page: Reply) -> List<Text> {
  List.filled_by(page.int_at("items.size"), i => page.text_at("items.{i}.name"))
}

test "technicians are listed by name, and they and dealers come 100 at most to a page" {
  with_server(() => {
    (north, staff) = (new_dealer("North"), admin())
    for name in ["cy", "al", "bo"] { expect hire(north, name).status() == 201 }
    first = staff.get("{north}?limit=2")
    last = staff.get("{north}?limit=2&after={first.text_at("next")}")
    expect names_in(first) == ["al", "bo"] and names_in(last) == ["cy"]
    expect json.parse(last.body).at("next").opt_text() is none

    for path in [north, "/dealers"] {
      expect staff.get("{path}?limit=100").status() == 200
      expect staff.get("{path}?limit=101").status() == 400
    }
  })
}

test "a technician belongs to one dealer, which has to exist" {
  with_server(() => {
    (north, south) = (new_dealer("North"), new_dealer("South"))
    expect hire(north, "ann").status() == 201
    expect hire(south, "ann").status() == 409
    expect admin().get(north).text_at("items.0.name") == "ann"
    expect admin().get(south).int_at("items.size") == 0

    missing = "/dealers/{unknown_id}/technicians"
    expect hire(missing, "bo").status() == 404
    expect try_login("bo", "bo's password").status() == 401
  })
}

test "a technician can't do staff's work" {
  with_server(() => {
    north = new_dealer("North")
    id = hire(north, "ann").text_at("id")
    ann = signed_in("ann")
    expect ann.get("/gear-pairs").status() == 200
    expect ann.put("/gear-pairs/1/2", calibration()).status() == 403
    expect ann.post("/dealers", `{"name":"Mine"}`).status() == 403
    expect ann.get("/dealers").status() == 403 and ann.get(north).status() == 403
    expect ann.post(north, `{"name":"bo","password":"bo's password"}`).status() == 403
    expect ann.delete("{north}/{id}").status() == 403
  })
}

test "a removed technician is shut out at once" {
  with_server(() => {
    (north, south) = (new_dealer("North"), new_dealer("South"))
    id = hire(north, "ann").text_at("id")
    ann = signed_in("ann")
    expect admin().delete("{south}/{id}").status() == 404
    expect ann.get("/gear-pairs").status() == 200

    expect admin().delete("{north}/{id}").status() == 204
    expect ann.get("/gear-pairs").status() == 401
    expect try_login("ann", "ann's password").status() == 401
  })
}
