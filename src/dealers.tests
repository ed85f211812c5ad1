import server/scenarios
import ./helpers {
  admin, calibration, hire, new_dealer, signed_in, try_login, unknown_id, with_server,
}

with scenarios

test "staff add dealers, whose names differ" {
  with_server(() => {
    _ = (new_dealer("South"), new_dealer("North"))
    staff = admin()
    expect staff.post("/dealers", `{"name":"North"}`).status() == 409
    dealers = staff.get("/dealers")
    expect dealers.int_at("items.size") == 2 and dealers.text_at("items.0.name") == "North"
  })
}

test "a technician belongs to one dealer, which has to exist" {
  with_server(() => {
    (north, south) = (new_dealer("North"), new_dealer("South"))
    expect hire(north, "ann").status() == 201
    expect hire(south, "ann").status() == 409
    expect admin().get(north).text_at("items.0.name") == "ann"
    expect admin().get(south).int_at("items.size") == 0

    missing = "/dealers/{unknown_id}/technicians"
    expect hire(missing, "bo").status() == 404
    expect try_login("bo", "bo's password").status() == 401
  })
}

test "a technician can't do staff's work" {
  with_server(() => {
    north = new_dealer("North")
    id = hire(north, "ann").text_at("id")
    ann = signed_in("ann")
    expect ann.get("/gear-pairs").status() == 200
    expect ann.put("/gear-pairs/1/2", calibration()).status() == 403
    expect ann.post("/dealers", `{"name":"Mine"}`).status() == 403
    expect ann.get("/dealers").status() == 403 and ann.get(north).status() == 403
    expect ann.post(north, `{"name":"bo","password":"bo's password"}`).status() == 403
    expect ann.delete("{north}/{id}").status() == 403
  })
}

test "a removed technician is shut out at once" {
  with_server(() => {
    (north, south) = (new_dealer("North"), new_dealer("South"))
    id = hire(north, "ann").text_at("id")
    ann = signed_in("ann")
    expect admin().delete("{south}/{id}").status() == 404
    expect ann.get("/gear-pairs").status() == 200

    expect admin().delete("{north}/{id}").status() == 204
    expect ann.get("/gear-pairs").status() == 401
    expect try_login("ann", "ann's password").status() == 401
  })
}
