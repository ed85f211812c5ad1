import server/scenarios { as_user }
import ./helpers { admin, try_login, with_server }

with scenarios

test "signing in takes the right name and password" {
  with_server(() => {
    expect try_login("admin", "a wrong password").status() == 401
    expect try_login("nobody", "admin's password").status() == 401
    expect not try_login("admin", "admin's password").text_at("token").is_empty()
  })
}

test "signing out ends just that session" {
  with_server(() => {
    (desk, laptop) = (admin(), admin())
    expect desk.post("/logout", "").status() == 204
    expect desk.get("/gear-pairs").status() == 401 and laptop.get("/gear-pairs").status() == 200
  })
}

test "a new password needs the old one, and ends the old sessions" {
  with_server(() => {
    staff = admin()
    guess = `{"old_password":"a wrong password","new_password":"a longer secret"}`
    expect staff.post("/password", guess).status() == 403

    changed = staff.post("/password", guess.replace("a wrong", "admin's"))
    expect staff.get("/gear-pairs").status() == 401
    expect as_user("admin").with_login(changed).get("/gear-pairs").status() == 200
    expect try_login("admin", "admin's password").status() == 401
    expect try_login("admin", "a longer secret").status() == 200
  })
}
