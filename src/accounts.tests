import json
import server/scenarios { Reply, anonymous }
import ./main { with_server }

with scenarios

fn try_login(name: Str, password: Str) -> Reply {
  anonymous().post("/login", json.object().put("name", name).put("password", password).finish())
}

test "signing in takes the right name and password" {
  with_server(() => {
    expect try_login("admin", "a wrong password").status() == 401
    expect try_login("nobody", "admin's password").status() == 401
    expect not try_login("admin", "admin's password").text_at("token").is_empty()
  })
}
