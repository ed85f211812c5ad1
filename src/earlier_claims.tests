// How often a claim's vehicle was claimed for before.
import tasks
import server/scenarios { Reply, TestClient }
import ./helpers {
  Closing, admin, file_day, hire, listed, new_dealer, path_of, sheet_of, shown, signed_in,
  technician, upload_flare, van, with_bounds,
}

with scenarios

fn close(client: TestClient, closing: Closing, filed: Reply) -> Reply {
  closed = closing.send(client, filed.text_at("id"))
  expect closed.status() == 200
  closed
}

data North { ann: TestClient, amy: TestClient, staff: TestClient, first_log: Text }

// North Motors has a flare of the sedan on each day from the 4th to the 7th, and one of the van.
fn with_north(scene: fn(North)) {
  with_bounds(() => {
    north = new_dealer("North Motors")
    _ = (hire(north, "ann"), hire(north, "amy"))
    ann = signed_in("ann")
    logs = [4, 5, 6, 7].map(day => upload_flare(ann, day))
    _ = upload_flare(ann, 4, van)
    scene(North { ann, amy: signed_in("amy"), staff: admin(), first_log: logs[0] })
  })
}

test "each claim counts those before it, when it's filed, read or listed" {
  with_north(north => {
    filed = [4, 5, 6].map(day => file_day(north.ann, day))
    expect filed.map(reply => shown(reply)) == [0, 1, 2]
    for client in [north.ann, north.amy, north.staff] {
      expect filed.map(reply => shown(client.get(path_of(reply)))) == [0, 1, 2]
      expect listed(client) == [2, 1, 0] and listed(client, "limit=1") == [2, 1, 0]
    }
  })
}

test "another vehicle's claims don't count" {
  with_north(north => {
    _ = (file_day(north.ann, 4), file_day(north.ann, 5))
    expect shown(file_day(north.ann, 4, van)) == 0
    expect shown(file_day(north.ann, 6)) == 2
  })
}

test "approved and rejected claims count, even if the list leaves them out" {
  with_north(north => {
    (ann, staff) = (north.ann, north.staff)
    _ = close(staff, :approve, file_day(ann, 4))
    expect shown(close(staff, :reject, file_day(ann, 5))) == 1
    again = file_day(ann, 5)
    expect shown(again) == 2 and shown(close(staff, :approve, again)) == 2
    for client in [ann, staff] { expect listed(client, "status=approved") == [2, 0] }
  })
}

test "a claim that was already cancelled doesn't count" {
  with_north(north => {
    expect shown(close(north.amy, :cancel, file_day(north.ann, 4))) == 0
    expect shown(file_day(north.ann, 4)) == 0
    expect shown(file_day(north.ann, 5)) == 1
  })
}

test "a claim that's only cancelled afterwards still counts" {
  with_north(north => {
    ann = north.ann
    (first, second) = (file_day(ann, 4), file_day(ann, 5))
    sheet = sheet_of(ann, second)
    expect shown(second) == 1

    _ = close(ann, :cancel, first)
    expect ann.delete(north.first_log).status() == 204
    expect shown(ann.get(path_of(second))) == 1 and sheet_of(ann, second) == sheet
    expect shown(file_day(ann, 6)) == 1
  })
}

test "neither the repeat of a key nor a refused filing counts" {
  with_north(north => {
    keyed = north.ann.with_header("idempotency-key", "k")
    expect shown(file_day(keyed, 4)) == 0 and shown(file_day(keyed, 4)) == 0
    refused = file_day(north.ann, 4)
    expect refused.status() == 422 and refused.text_at("code") == "nothing_to_claim"
    expect shown(file_day(north.ann, 5)) == 1
  })
}

test "of two claims that colleagues file at once, one counts the other" {
  with_north(north => {
    senders = [north.ann, north.amy]
    replies = simulate(only: [], () => tasks.map_index(2, i => file_day(senders[i], 4 + i)))
    expect replies.map(reply => (reply.status(), shown(reply))).sorted() == [(201, 0), (201, 1)]
    for reply in replies {
      for client in [north.ann, north.staff] {
        expect client.get(path_of(reply)).body == reply.body
      }
    }
  })
}

// ## A vehicle that visits several dealers

// Returns a technician of another dealer, which has flares of the sedan on the 4th and the 5th.
fn hire_sam() -> TestClient {
  sam = technician("sam")
  _ = (upload_flare(sam, 4), upload_flare(sam, 5))
  sam
}

test "staff's count has every dealer's claims, and a technician's only their own dealer's" {
  with_north(north => {
    (ann, sam, staff) = (north.ann, hire_sam(), north.staff)
    _ = (file_day(ann, 4, van), close(ann, :cancel, file_day(ann, 4)))
    filed = [(ann, 4), (sam, 4), (ann, 5), (sam, 5)].map(((client, day)) => file_day(client, day))
    expect filed.map(reply => shown(reply)) == [0, 0, 1, 1]

    expect shown(close(ann, :cancel, filed[0])) == 0 and shown(close(sam, :cancel, filed[1])) == 0
    expect shown(close(staff, :reject, filed[2])) == 2
    expect shown(close(staff, :approve, filed[3])) == 3
    expect filed.map(reply => shown(staff.get(path_of(reply)))) == [0, 1, 2, 3]
    expect shown(sam.get(path_of(filed[3]))) == 1

    expect shown(file_day(sam, 4)) == 1
    expect listed(staff, "limit=1") == [2, 3, 2, 1, 0, 0, 0]
    expect listed(staff, "status=approved") == [3]
    expect listed(ann) == [1, 0, 0, 0] and listed(sam) == [1, 1, 0]
  })
}

test "of claims that two dealers file at once, staff see each count one more, from the start" {
  with_north(north => {
    (senders, staff) = ([north.ann, north.amy, hire_sam()], north.staff)
    filed = simulate(only: [], () => tasks.map_index(3, i => {
      reply = file_day(senders[i], 4 + i % 2)
      (reply, shown(staff.get(path_of(reply))))
    }))

    expect filed.map(((reply, _)) => shown(reply)) is [0, 1, 0] | [1, 0, 0]
    expect filed.map(((_, for_staff)) => for_staff).sorted() == [0, 1, 2]
    for (reply, for_staff) in filed { expect shown(staff.get(path_of(reply))) == for_staff }
  })
}

test "cancellations that come with a filing may be counted or not, but that never changes" {
  with_north(north => {
    (ann, sam, staff) = (north.ann, hire_sam(), north.staff)
    earlier = [(north.amy, file_day(ann, 4)), (sam, file_day(sam, 4))]
    ((filed, for_staff), _) = simulate(
      only: [],
      () => tasks.all(
        () => {
          reply = file_day(ann, 5)
          (reply, shown(staff.get(path_of(reply))))
        },
        () => tasks.map_index(2, i => close(earlier[i].0, :cancel, earlier[i].1)),
      ),
    )

    expect (shown(filed), for_staff) is (0, 0) | (0, 1) | (1, 1) | (1, 2)
    expect ann.get(path_of(filed)).body == filed.body
    expect shown(staff.get(path_of(filed))) == for_staff
  })
}
