import json
import server/scenarios { Reply, TestClient, anonymous, as_user }
import ./main { with_server }

with scenarios

pub fn try_login(name: Str, password: Str) -> Reply {
  anonymous().post("/login", json.object().put("name", name).put("password", password).finish())
}

pub fn signed_in(name: Str) -> TestClient {
  as_user(name).with_login(try_login(name, "{name}'s password"))
}

pub fn admin() -> TestClient { signed_in("admin") }

test "signing in takes the right name and password" {
  with_server(() => {
    expect try_login("admin", "a wrong password").status() == 401
    expect try_login("nobody", "admin's password").status() == 401
    expect not try_login("admin", "admin's password").text_at("token").is_empty()
  })
}
