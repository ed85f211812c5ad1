import json
import tasks
import server/db
import server/scenarios { Reply, TestClient, as_user, set_peer, wait }
import server/test_db
import ./helpers {
  admin, each_route, log_of, signed_in, technician, try_login, upshift, with_bounds,
}

with scenarios

// All that a technician can make slow, by what they send or by how much they've saved.
type Work = list | count | export | upload | withdraw

// Does the work for the nth time, and expects it to succeed.
fn Work.run(self, client: TestClient, n: Int, log_ids: [Text]) {
  match self {
    :list => expect client.get("/shifts").status() == 200
    :count => expect client.get("/shifts/counts").status() == 200
    :export => expect client.get("/shifts.csv").status() == 200
    :upload => expect client.post("/logs", log_of([upshift(1000 + n)])).status() == 201
    :withdraw => expect client.delete("/logs/{log_ids[n]}").status() == 204
  }
}

// A statement takes no time in a scene, unless it waits for a lock. A transaction can't sleep, so
// this one passes the time in round trips.
fn lock_shifts_for(time: Duration) {
  set_peer("sql", :slow(20ms))
  end = Clock.now() + time
  with db.Pool = db.new_pool(), db.Db = test_db.of_scene() {
    db.transaction(tx => {
      tx.execute("lock table shift")
      while Clock.now() < end { _ = tx.one<Int>("select 1") }
    })
  }
}

// This is more than the server has connections to the database.
const flood_size = 20

test "while one technician has much slow work, others are answered, and it's all done in the end" {
  set_time_limit(5m)
  work = each(Work.all)
  with_bounds(() => {
    (ann, bo) = (technician("ann"), technician("bo"))
    log_ids = List.filled_by(flood_size, n => ann.post("/logs", log_of([upshift(n)])).text_at("id"))
    _ = tasks.all(
      () => lock_shifts_for(5s),
      () => {
        wait(1s)
        tasks.map_index(flood_size, n => work.run(ann, n, log_ids))
      },
      () => {
        wait(2s)
        start = Clock.now()
        expect bo.get("/gear-pairs").status() == 200
        expect try_login("bo", "bo's password").status() == 200
        expect Clock.now() - start < 1s
      },
    )
  })
}

test "signing in many times gets an account no more of the database's connections" {
  set_time_limit(5m)
  with_bounds(() => {
    (_, bo) = (technician("ann"), technician("bo"))
    _ = tasks.all(
      () => lock_shifts_for(5s),
      () => tasks.map_index(flood_size, n => {
        wait(1s + 50ms * n)
        Work.list.run(signed_in("ann"), n, [])
      }),
      () => {
        wait(3s)
        start = Clock.now()
        expect bo.get("/gear-pairs").status() == 200 and Clock.now() - start < 1s
      },
    )
  })
}

test "a request that gets no turn is told to try again, and nothing of it is saved" {
  set_time_limit(5m)
  with_bounds(() => {
    ann = technician("ann")
    (_, replies) = tasks.all(
      () => lock_shifts_for(max_wait + 3s),
      () => {
        wait(1s)
        tasks.map_index(max_running + 1, n => ann.post("/logs", log_of([upshift(n)])))
      },
    )

    refused = replies.filter(reply => reply.status() != 201)
    expect refused.size == 1 and refused[0].status() == 429
    expect refused[0].header("retry-after") == "5"
    expect ann.get("/shifts/counts").int_at("total") == max_running
  })
}

test "a technician whose turns are all taken can still sign out and change their password" {
  with_bounds(() => {
    (stolen, desk, laptop) = (technician("ann"), signed_in("ann"), signed_in("ann"))
    _ = tasks.all(
      () => {
        wait(1s)
        start = Clock.now()
        expect desk.post("/logout", "").status() == 204
        change = `{"old_password":"ann's password","new_password":"a longer secret"}`
        expect laptop.post("/password", change).status() == 200
        expect Clock.now() - start < 1s
      },
      () => lock_shifts_for(5s),
      () => {
        wait(500ms)
        tasks.map_index(max_running, _ => stolen.get("/shifts"))
      },
    )
  })
}

// ## Sessions that end while their requests hang

type Ending = sign_out | new_password

// Ends the client's session, and returns a new one of the same account.
fn Ending.apply(self, client: TestClient) -> TestClient {
  if self == :sign_out {
    expect client.post("/logout", "").status() == 204
    return signed_in(client.name)
  }

  password = "{client.name}'s password"
  change = json.object().put("old_password", password).put("new_password", password).finish()
  as_user(client.name).with_login(client.post("/password", change))
}

// Ends the session while it's slowly sending enough requests to take every turn. Expects `work` to
// be done at once in a new session, and returns the replies to those requests.
fn end_during(
  stolen: TestClient,
  ending: Ending,
  send: concurrent fn(TestClient, Int) -> Reply,
  work: fn(TestClient),
) -> List<Reply> {
  (_, replies) = tasks.all(
    () => {
      wait(1s)
      owner = ending.apply(stolen)
      start = Clock.now()
      work(owner)
      expect Clock.now() - start < 1s
    },
    () => tasks.map_index(max_running, n => send(stolen.with_slow_body(10s), n)),
  )

  replies
}

// The library checks a session again if its request was slow to arrive, and this is its refusal.
fn is_stopped(reply: Reply) -> Bool { reply.status() == 503 and reply.contains("nothing was done") }

// This is larger than any body but a log may be.
const large_body = 70_000

test "an ended session's unfinished uploads don't keep its owner waiting, and save nothing" {
  (ending, size) = (each(Ending.all), each(0, large_body))
  with_bounds(() => {
    replies = end_during(
      technician("ann"),
      ending,
      (thief, n) => thief.post("/logs", log_of([upshift(n)]).pad_end(size)),
      ann => {
        expect ann.get("/shifts").status() == 200
        expect ann.post("/logs", log_of([upshift(9)]).pad_end(size)).status() == 201
      },
    )

    expect replies.all(reply => is_stopped(reply))
    expect signed_in("ann").get("/shifts/counts").int_at("total") == 1
  })
}

test "nor do those that add dealers keep staff waiting" {
  with_bounds(() => {
    replies = end_during(
      admin(),
      :sign_out,
      (thief, n) => thief.post("/dealers", json.object().put("name", "Dealer {n}").finish()),
      staff => expect staff.get("/claims").status() == 200,
    )

    expect replies.all(reply => is_stopped(reply))
    expect admin().get("/dealers").int_at("items.size") == 0
  })
}

test "a slow upload is saved, even if another of its account's sessions ends meanwhile" {
  with_bounds(() => {
    (laptop, desk) = (technician("ann"), signed_in("ann"))
    log = log_of([upshift(1)]).pad_end(large_body)
    _ = tasks.all(
      () => {
        wait(1s)
        expect desk.post("/logout", "").status() == 204
      },
      () => expect laptop.with_timeout(2m).with_slow_body(50s).post("/logs", log).status() == 201,
    )
  })
}

test "no request that's still arriving keeps another session waiting, on any route" {
  set_time_limit(5m)
  (name, ending) = (each("ann", "admin"), each(Ending.all))
  with_bounds(() => {
    _ = technician("ann")
    each_route((method, pattern, path) => {
      for size in [100, large_body] {
        replies = end_during(
          signed_in(name),
          ending,
          (thief, _) => thief.call(method, path, "\{}".pad_end(size)),
          owner => expect owner.get("/claims").status() == 200,
        )

        // These two need no token, and a route doesn't wait for a body that's too large for it.
        if pattern is "/healthz" | "/login" or (size == large_body and pattern != "/logs") {
          continue
        }

        expect replies.all(reply => reply.status() >= 400)
      }
    })
  })
}
