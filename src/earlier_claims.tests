// How often a claim's vehicle was claimed for before.
import tasks
import server/scenarios { Reply, TestClient }
import ./helpers {
  Closing, Network, earlier_listed, file_day, log_on, path_of, sheet_of, shown, upload_flare, van,
  with_network,
}

with scenarios

fn close(client: TestClient, closing: Closing, filed: Reply) -> Reply {
  closed = closing.send(client, filed.text_at("id"))
  expect closed.status() == 200
  closed
}

// North has a flare of the sedan on each day from the 4th to the 7th, and one of the van. South has
// flares of the sedan on the 4th and the 5th.
fn with_flares(scene: fn(Network)) {
  with_network(network => {
    for day in 4..=7 { upload_flare(network.ann, day) }
    upload_flare(network.ann, 4, van)
    for day in [4, 5] { upload_flare(network.sam, day) }
    scene(network)
  })
}

test "each claim counts those before it, when it's filed, read or listed" {
  with_flares(network => {
    filed = [4, 5, 6].map(day => file_day(network.ann, day))
    expect filed.map(reply => shown(reply)) == [0, 1, 2]
    for client in [network.ann, network.amy, network.staff] {
      expect filed.map(reply => shown(client.get(path_of(reply)))) == [0, 1, 2]
      expect earlier_listed(client) == [2, 1, 0] and earlier_listed(client, "limit=1") == [2, 1, 0]
    }
  })
}

test "another vehicle's claims don't count" {
  with_flares(network => {
    _ = (file_day(network.ann, 4), file_day(network.ann, 5))
    expect shown(file_day(network.ann, 4, van)) == 0
    expect shown(file_day(network.ann, 6)) == 2
  })
}

test "approved and rejected claims count, even if the list leaves them out" {
  with_flares(network => {
    (ann, staff) = (network.ann, network.staff)
    _ = close(staff, :approve, file_day(ann, 4))
    expect shown(close(staff, :reject, file_day(ann, 5))) == 1
    again = file_day(ann, 5)
    expect shown(again) == 2 and shown(close(staff, :approve, again)) == 2
    for client in [ann, staff] { expect earlier_listed(client, "status=approved") == [2, 0] }
  })
}

test "a claim that was already cancelled doesn't count" {
  with_flares(network => {
    expect shown(close(network.amy, :cancel, file_day(network.ann, 4))) == 0
    expect shown(file_day(network.ann, 4)) == 0
    expect shown(file_day(network.ann, 5)) == 1
  })
}

test "a claim that's only cancelled afterwards still counts" {
  with_flares(network => {
    ann = network.ann
    (first, second) = (file_day(ann, 4), file_day(ann, 5))
    sheet = sheet_of(ann, second)
    expect shown(second) == 1

    _ = close(ann, :cancel, first)
    expect ann.delete(log_on(ann, 4)).status() == 204
    expect shown(ann.get(path_of(second))) == 1 and sheet_of(ann, second) == sheet
    expect shown(file_day(ann, 6)) == 1
  })
}

test "neither the repeat of a key nor a refused filing counts" {
  with_flares(network => {
    keyed = network.ann.with_header("idempotency-key", "k")
    expect shown(file_day(keyed, 4)) == 0 and shown(file_day(keyed, 4)) == 0
    refused = file_day(network.ann, 4)
    expect refused.status() == 422 and refused.text_at("code") == "nothing_to_claim"
    expect shown(file_day(network.ann, 5)) == 1
  })
}

test "of two claims that colleagues file at once, one counts the other" {
  with_flares(network => {
    senders = [network.ann, network.amy]
    replies = simulate(only: [], () => tasks.map_index(2, i => file_day(senders[i], 4 + i)))
    expect replies.map(reply => (reply.status(), shown(reply))).sorted() == [(201, 0), (201, 1)]
    for reply in replies {
      for client in [network.ann, network.staff] {
        expect client.get(path_of(reply)).body == reply.body
      }
    }
  })
}

// ## A vehicle that visits several dealers

test "staff's count has every dealer's claims, and a technician's only their own dealer's" {
  with_flares(network => {
    (ann, sam, staff) = (network.ann, network.sam, network.staff)
    _ = (file_day(ann, 4, van), close(ann, :cancel, file_day(ann, 4)))
    filed = [(ann, 4), (sam, 4), (ann, 5), (sam, 5)].map(((client, day)) => file_day(client, day))
    expect filed.map(reply => shown(reply)) == [0, 0, 1, 1]

    expect shown(close(ann, :cancel, filed[0])) == 0 and shown(close(sam, :cancel, filed[1])) == 0
    expect shown(close(staff, :reject, filed[2])) == 2
    expect shown(close(staff, :approve, filed[3])) == 3
    expect filed.map(reply => shown(staff.get(path_of(reply)))) == [0, 1, 2, 3]
    expect shown(sam.get(path_of(filed[3]))) == 1

    expect shown(file_day(sam, 4)) == 1
    expect earlier_listed(staff, "limit=1") == [2, 3, 2, 1, 0, 0, 0]
    expect earlier_listed(staff, "status=approved") == [3]
    expect earlier_listed(ann) == [1, 0, 0, 0] and earlier_listed(sam) == [1, 1, 0]
  })
}

test "of claims that two dealers file at once, staff see each count one more, from the start" {
  with_flares(network => {
    (senders, staff) = ([network.ann, network.amy, network.sam], network.staff)
    filed = simulate(only: [], () => tasks.map_index(3, i => {
      reply = file_day(senders[i], 4 + i % 2)
      (reply, shown(staff.get(path_of(reply))))
    }))

    expect filed.map(((reply, _)) => shown(reply)) is [0, 1, 0] | [1, 0, 0]
    expect filed.map(((_, for_staff)) => for_staff).sorted() == [0, 1, 2]
    for (reply, for_staff) in filed { expect shown(staff.get(path_of(reply))) == for_staff }
  })
}

test "cancellations that come with a filing may be counted or not, but that never changes" {
  with_flares(network => {
    (ann, sam, staff) = (network.ann, network.sam, network.staff)
    earlier = [(network.amy, file_day(ann, 4)), (sam, file_day(sam, 4))]
    ((filed, for_staff), _) = simulate(
      only: [],
      () => tasks.all(
        () => {
          reply = file_day(ann, 5)
          (reply, shown(staff.get(path_of(reply))))
        },
        () => tasks.map_index(2, i => close(earlier[i].0, :cancel, earlier[i].1)),
      ),
    )

    expect (shown(filed), for_staff) is (0, 0) | (0, 1) | (1, 1) | (1, 2)
    expect ann.get(path_of(filed)).body == filed.body
    expect shown(staff.get(path_of(filed))) == for_staff
  })
}
