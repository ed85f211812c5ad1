import tasks
import server/scenarios { Reply, TestClient, anonymous }
import server/test_db
import ./helpers {
  admin, calibration, colleagues, log_of, outcome, racing_downshift, readme_flare, recorded,
  sampled, save_again, sedan, technician, two_sample_upshift, upshift, van, with_bounds,
  with_server,
}
import ./measurement { Gear, Sample, Shift }

with scenarios

fn saved_shifts() -> Int { test_db.rows("select verdict from shift").size }

test "an upload gives each shift its verdict" {
  with_bounds(() => {
    reply = technician("ann").post("/logs", log_of([
      upshift(1, slip_ms: 51, torque_phase_ms: 300),
      upshift(2, torque_phase_ms: 251),
      upshift(3, torque_phase_ms: 79),
      upshift(4, slip_ms: 50),
    ]))

    expect reply.status() == 201
    expect reply.json_at("verdicts") == `["flare","tie_up","harsh","normal"]`
    expect saved_shifts() == 4
  })
}

// The pairs share an old gear, share a new gear or are each other's reverse, and no two have a
// number in common. They all get the same recording.
test "each shift is measured and judged by what's stored for its own gear pair" {
  with_server(() => {
    staff = admin()
    pairs: [(Gear, Gear, Text)] = [
      (1, 2, calibration("2.5", 10, 400, (80, 250))),
      (1, 3, calibration("2.6", 120, 30, (81, 251))),
      (2, 1, calibration("1.5", 12, 260, (151, 252), "new_gear")),
      (2, 3, calibration("1.9", 13, 500, (83, 149))),
    ]

    var shifts = List<Shift>()
    for i, (from_gear, to_gear, stored) in pairs {
      expect staff.put("/gear-pairs/{from_gear}/{to_gear}", stored).status() == 204
      engaged_ms = i * 1000
      speeds: [(Int, Int)] = [(0, 2800), (40, 2700), (100, 2000), (200, 1500), (500, 1500)]
      samples = speeds.map(((after_ms, input_rpm)) => {
        Sample { at_ms: engaged_ms + after_ms, input_rpm, output_rpm: 1000 }
      })

      shifts.push(Shift { from_gear, to_gear, engaged_ms, released_ms: engaged_ms + 150, samples })
    }

    reply = technician("ann").post("/logs", log_of(shifts))
    expect reply.json_at("verdicts") == `["normal","flare","harsh","tie_up"]`

    saved = test_db.rows("""
      select concat_ws(' ', from_gear, to_gear, slip_ms, torque_phase_ms, verdict,
        ratio, tolerance_rpm, max_slip_ms, min_torque_phase_ms, max_torque_phase_ms)
      from shift order by engaged_at
      """)
    expect saved.map(columns => columns[0] else "") == [
      "1 2 100 150 normal 2.5000 10 400 80 250",
      "1 3 40 150 flare 2.6000 120 30 81 251",
      "2 1 200 150 harsh 1.5000 12 260 151 252",
      "2 3 200 150 tie_up 1.9000 13 500 83 149",
    ]
  })
}

test "a downshift doesn't borrow the bounds of the upshift between the same gears" {
  with_bounds(() => {
    reply =
      technician("ann").post("/logs", log_of([Shift { ..upshift(1), from_gear: 2, to_gear: 1 }]))
    expect reply.status() == 422 and reply.contains("from gear 2 to gear 1")
  })
}

// Uploads the 2-1, and returns the list that has just its verdict.
fn list_downshift(shift: Shift) -> Reply {
  expect admin().put("/gear-pairs/2/1", calibration(gear: "new_gear")).status() == 204
  ann = technician("ann")
  expect ann.post("/logs", log_of([shift])).status() == 201
  ann.get("/shifts")
}

test "a downshift that rises smoothly to the new gear's speed is normal" {
  speeds: [(Int, Int)] = [(800, 1500), (900, 2000), (1000, 2500), (1150, 2500), (1400, 2500)]
  with_server(() => {
    listed = list_downshift(recorded(2, 1, speeds))
    expect listed.text_at("items.0.verdict") == "normal" and listed.int_at("items.0.slip_ms") == 0
    expect listed.int_at("items.0.torque_phase_ms") == 150
    expect listed.json_at("items.0.ratio") == "2.5000"
  })
}

test "a downshift that races past the new gear's speed after the release is a flare" {
  (peak_rpm, verdict, slip_ms) =
    each((5000, "flare", 200), (2551, "flare", 200), (2550, "normal", 0))
  with_server(() => {
    listed = list_downshift(racing_downshift(peak_rpm))
    expect listed.text_at("items.0.verdict") == verdict
    expect listed.int_at("items.0.slip_ms") == slip_ms
  })
}

// A smooth run through three gears. First gear turns the input shaft faster than second allows, so
// the second shift would be a flare if the start of the recording were taken for its slip.
test "a smooth shift isn't called a flare for the speeds of the gear before" {
  speeds: [(Int, Int)] = [(1000, 2500), (1400, 1500), (3000, 1500), (3400, 1000)]
  samples = sampled(speeds)
  (first, second) = (Shift { ..upshift(1), samples }, Shift { ..upshift(3, from_gear: 2), samples })
  with_bounds(() => {
    expect admin().put("/gear-pairs/2/3", calibration("1.5")).status() == 204
    ann = technician("ann")
    refused = ann.post("/logs", log_of([first, second]))
    expect refused.status() == 422 and refused.text_at("code") == "overlapping_samples"
    expect refused.contains("shifts[1]") and saved_shifts() == 0

    // The first shift's samples still run on into the second, where they add no slip.
    trimmed = log_of([first, Shift { ..second, samples: sampled(speeds[1..]) }])
    expect ann.post("/logs", trimmed).json_at("verdicts") == `["normal","normal"]`
  })
}

fn with_first_and_second(scene: fn(TestClient)) {
  with_bounds(() => {
    expect admin().put("/gear-pairs/2/1", calibration(gear: "new_gear")).status() == 204
    scene(technician("ann"))
  })
}

test "a log is refused whole if a shift is cut off far too fast, before it's seen to be a flare" {
  cut_off = recorded(1, 2, [(1000, 2500), (1150, 6000)])
  samples = sampled([(5000, 2500), (5150, 6000)])
  logs: [List<Shift>] = [
    [cut_off],
    [recorded(1, 2, [(1000, 2500), (1150, 2601)])],
    [recorded(1, 2, [(1000, 2500), (1150, 6000), (1200, 6000)])],
    [recorded(2, 1, [(1000, 1500), (1150, 2601)])],
    [Shift { ..cut_off, released_ms: 1050, samples: sampled([(1000, 2500), (1050, 6000)]) }],
    [Shift { ..cut_off, released_ms: 1300, samples: sampled([(1000, 2500), (1300, 6000)]) }],
    [readme_flare(), Shift { ..cut_off, engaged_ms: 5000, released_ms: 5150, samples }],
  ]

  with_first_and_second(ann => {
    for shifts in logs {
      refused = ann.post("/logs", log_of(shifts))
      expect refused.status() == 422 and refused.text_at("code") == "cut_off"
      expect refused.contains("shifts[{shifts.size - 1}]") and refused.contains("later samples")
    }

    expect ann.get("/shifts/counts").int_at("total") == 0
  })
}

test "of a log's faults, missing bounds come first, then overlapping samples, a cut-off and a copy" {
  cut_off = recorded(1, 2, [(1000, 2500), (1150, 6000)])
  early_samples = sampled([(1100, 2800), (1200, 2500), (1400, 1500)])
  overlapping = Shift { ..cut_off, engaged_ms: 1200, released_ms: 1350, samples: early_samples }
  samples = sampled([(5000, 2500), (5150, 2500)])
  unbounded = Shift { from_gear: 77, to_gear: 78, engaged_ms: 5000, released_ms: 5150, samples }
  with_first_and_second(ann => {
    expect outcome(ann.post("/logs", log_of([cut_off, overlapping, unbounded])))
      == (422, "no_bounds")
    refused = ann.post("/logs", log_of([cut_off, overlapping]))
    expect outcome(refused) == (422, "overlapping_samples") and refused.contains("shifts[1]")
    expect outcome(ann.post("/logs", log_of([cut_off]))) == (422, "cut_off")

    expect ann.post("/logs", log_of([readme_flare()])).status() == 201
    expect outcome(ann.post("/logs", log_of([cut_off]))) == (422, "cut_off")
  })
}

test "a shift may end twice its tolerance too fast, or faster if it's a flare already" {
  cases: [(Shift, Str, Int)] = [
    (recorded(1, 2, [(1000, 2500), (1150, 2600)]), "normal", 0),
    (recorded(2, 1, [(1000, 1500), (1150, 2600)]), "normal", 0),
    (recorded(1, 2, [(1000, 2500), (1150, 6000), (1201, 6000)]), "flare", 51),
    (recorded(1, 2, [(1000, 2500), (1150, 6000), (1250, 1500)]), "flare", 100),
  ]

  with_first_and_second(ann => {
    for i, (shift, verdict, slip_ms) in cases {
      expect ann.post("/logs", log_of([shift], "TEST{i.zero_pad(13)}")).status() == 201
      listed = ann.get("/shifts?sort=-vin")
      expect listed.text_at("items.0.verdict") == verdict
      expect listed.int_at("items.0.slip_ms") == slip_ms
    }
  })
}

test "two samples are enough, but not the same one twice" {
  with_bounds(() => {
    (ann, log) = (technician("ann"), log_of([two_sample_upshift(1)]))
    instant = log.replace("1150", "1000").replace("1300", "1000")
    expect ann.post("/logs", instant).contains("each sample has to be later than the one before")
    expect ann.post("/logs", log).json_at("verdicts") == `["normal"]`
  })
}

test "a log is refused if one of a shift's samples is over 300 ms after the one before" {
  with_bounds(() => {
    ann = technician("ann")
    watched = log_of([recorded(1, 2, [(1000, 2500), (1300, 1500)])])
    unwatched = watched.replace(`"at_ms":1000`, `"at_ms":0`).replace("1300", "900000")
    for log in [unwatched, watched.replace("1300", "1301")] {
      refused = ann.post("/logs", log)
      expect refused.status() == 400 and refused.text_at("field") == "shifts[0]"
    }

    expect saved_shifts() == 0
    expect ann.post("/logs", watched).json_at("verdicts") == `["normal"]`
  })
}

test "the largest numbers that are allowed are saved exactly, and larger ones are refused" {
  month_ms = 2_592_000_000
  with_server(() => {
    (ann, staff) = (technician("ann"), admin())
    for ratio in ["1000.0001", "2.50001"] {
      expect staff.put("/gear-pairs/98/99", calibration(ratio)).status() == 400
    }

    largest = calibration("1000", 99_999, month_ms - 1, (month_ms, month_ms))
    expect staff.put("/gear-pairs/98/99", largest).status() == 204
    samples: List<Sample> = [
      Sample { at_ms: month_ms - 300, input_rpm: 100_000, output_rpm: 0 },
      Sample { at_ms: month_ms, input_rpm: 0, output_rpm: 100_000 },
    ]

    log = log_of([
      Shift {
        from_gear: 98,
        to_gear: 99,
        engaged_ms: month_ms - 300,
        released_ms: month_ms,
        samples,
      },
    ])
    for (field, most) in [(`"to_gear":`, 99), (`"input_rpm":`, 100_000), (`"at_ms":`, month_ms)] {
      expect ann.post("/logs", log.replace("{field}{most}", "{field}{most + 1}")).status() == 400
    }

    expect ann.post("/logs", log).json_at("verdicts") == `["harsh"]`
    listed = ann.get("/shifts")
    expect listed.int_at("items.0.slip_ms") == 300
    expect listed.int_at("items.0.max_slip_ms") == month_ms - 1
    for field in ["min_torque_phase_ms", "max_torque_phase_ms"] {
      expect listed.int_at("items.0.{field}") == month_ms
    }

    expect listed.json_at("items.0.ratio") == "1000.0000"
  })
}

test "only a technician may upload" {
  with_bounds(() => {
    expect anonymous().post("/logs", log_of([upshift(1)])).status() == 401
    expect admin().post("/logs", log_of([upshift(1)])).status() == 403
  })
}

test "a log whose clutch times are out of order is refused whole" {
  with_bounds(() => {
    ann = technician("ann")
    released_early =
      log_of([upshift(1), upshift(2)]).replace(`"released_ms":2150`, `"released_ms":1999`)
    for log in [released_early, log_of([upshift(1), upshift(3), upshift(2)])] {
      reply = ann.post("/logs", log)
      expect reply.status() == 400 and reply.contains("clutch times are out of order")
    }

    expect saved_shifts() == 0
  })
}

test "a log that has a gear pair with no bounds is refused whole" {
  with_bounds(() => {
    reply = technician("ann").post("/logs", log_of([upshift(1), upshift(2, from_gear: 3)]))
    expect reply.status() == 422 and reply.contains("from gear 3 to gear 4")
    expect saved_shifts() == 0
  })
}

test "a shift can't get a second verdict, even from a log that starts at another time" {
  with_bounds(() => {
    ann = technician("ann")
    expect ann.post("/logs", log_of([upshift(10)])).status() == 201
    overlapping =
      log_of([upshift(1), upshift(5, slip_ms: 99)], started_at: "2027-01-05T10:30:05+01:00")
    expect ann.post("/logs", overlapping).status() == 409
    expect saved_shifts() == 1 and test_db.rows("select id from log").size == 1
  })
}

fn readme_log(start: Str, vin: Str = sedan) -> Text {
  log_of([readme_flare()], vin, "2027-01-05T{start}Z")
}

test "a log is refused if its clutch times share a moment with a saved shift's" {
  with_bounds(() => {
    ann = technician("ann")
    expect ann.post("/logs", readme_log("09:30:00")).status() == 201
    for start in ["09:30:00.001", "09:30:00.150", "09:29:59.850"] {
      refused = ann.post("/logs", readme_log(start))
      expect refused.status() == 409 and refused.text_at("code") == "already_uploaded"
    }

    expect saved_shifts() == 1
    for start in ["09:30:00.151", "09:29:59.849999"] {
      expect ann.post("/logs", readme_log(start)).status() == 201
    }

    expect technician("bo").post("/logs", readme_log("09:30:00.001")).status() == 201
  })
}

test "a log is refused whole if it has a shift that another program saved without its log's times" {
  with_bounds(() => {
    ann = technician("ann")
    save_again(ann.post("/logs", log_of([upshift(1)])).text_at("id"), van)
    same = log_of([upshift(1), upshift(2)], van, "2027-01-05T09:30:00.000001Z")
    expect outcome(ann.post("/logs", same)) == (409, "already_uploaded")
    expect saved_shifts() == 2 and test_db.rows("select id from log").size == 2
  })
}

test "a log's shifts may come between the saved ones, or be another vehicle's" {
  with_bounds(() => {
    ann = technician("ann")
    for seconds in [[2, 4, 6], [1, 3, 5]] {
      expect ann.post("/logs", log_of(seconds.map(second => upshift(second)))).status() == 201
    }

    expect ann.post("/logs", log_of([upshift(2)], "2FMDK3GC4BBA00001")).status() == 201
  })
}

test "a log is refused if its VIN has the letter O for a zero" {
  with_bounds(() => {
    refused = technician("ann").post("/logs", readme_log("09:30:00", "1HGCM82633AO04352"))
    expect refused.status() == 400 and refused.text_at("field") == "vin" and saved_shifts() == 0
  })
}

test "of two copies that are sent at once, a millisecond apart, one is saved until it's withdrawn" {
  with_bounds(() => {
    senders = colleagues(["ann", "bo"])
    logs = [readme_log("09:30:00"), readme_log("09:30:00.001")]
    replies = simulate(only: [], () => tasks.map_index(2, i => senders[i].post("/logs", logs[i])))
    expect replies.map(reply => reply.status()).sorted() == [201, 409] and saved_shifts() == 1

    (winner, loser) = if replies[0].status() == 201 { (0, 1) } else { (1, 0) }
    expect senders[winner].delete("/logs/{replies[winner].text_at("id")}").status() == 204
    expect senders[loser].post("/logs", logs[loser]).status() == 201 and saved_shifts() == 1
  })
}

test "a dealer can't tell that another has uploaded the same log" {
  with_bounds(() => {
    for name in ["ann", "bo"] {
      expect technician(name).post("/logs", log_of([upshift(1)])).status() == 201
    }
  })
}

test "when a log is uploaded three times at once, it's saved once" {
  with_bounds(() => {
    (ann, log) = (technician("ann"), log_of([upshift(1), upshift(2)]))
    statuses = simulate(only: [], () => tasks.map_index(3, _ => ann.post("/logs", log).status()))
    expect statuses.sorted() == [201, 409, 409]
    expect saved_shifts() == 2
  })
}

test "of two overlapping logs that colleagues send at once, just one is saved, and all of it" {
  with_bounds(() => {
    senders = colleagues(["ann", "bo"]) + [technician("cy")]
    logs = [[1, 2], [2, 3], [2, 4]].map(seconds => log_of(seconds.map(second => upshift(second))))
    statuses =
      simulate(only: [], () => tasks.map_index(3, i => senders[i].post("/logs", logs[i]).status()))

    // Cy works for another dealer, so theirs make no difference to his.
    expect statuses is [201, 409, 201] | [409, 201, 201]
    expect saved_shifts() == 4 and test_db.rows("select id from log").size == 2
  })
}

test "nobody sees part of a log that's being saved or withdrawn" {
  with_bounds(() => {
    [ann, bo] = colleagues(["ann", "bo"]) else panic("there are two")
    id = ann.post("/logs", log_of([upshift(1), upshift(2)])).text_at("id")
    replies = simulate(only: [], () => tasks.map_index(4, i => match i {
      0 => ann.delete("/logs/{id}")
      1 => ann.post("/logs", log_of([upshift(3), upshift(4), upshift(5)]))
      2 => bo.get("/shifts/counts")
      else => bo.get("/shifts.csv")
    }))

    expect replies.map(reply => reply.status()) == [204, 201, 200, 200]
    expect replies[2].int_at("total") is 0 | 2 | 3 | 5
    expect replies[3].body.count(sedan) is 0 | 2 | 3 | 5
    expect saved_shifts() == 3
  })
}

test "a log that's uploaded while its bounds change is judged wholly by the old or the new" {
  with_bounds(() => {
    (ann, staff) = (technician("ann"), admin())
    replies = simulate(only: [], () => tasks.map_index(2, i => {
      if i == 0 {
        return staff.put("/gear-pairs/1/2", calibration(max_slip_ms: 99))
      }

      ann.post("/logs", log_of([upshift(1, slip_ms: 60), upshift(2, slip_ms: 60)]))
    }))

    expect replies.map(reply => reply.status()) == [204, 201]
    saved = test_db.rows("select distinct max_slip_ms || ' ' || verdict from shift")
    expect (
      replies[1].json_at("verdicts"),
      saved.map(columns => columns[0] else "").join(", "),
    ) is (`["flare","flare"]`, "50 flare") | (`["normal","normal"]`, "99 normal")
  })
}

test "a log is saved whole or not at all, whatever fails, and a retry gets its verdicts" {
  set_time_limit(120s)
  with_bounds(() => {
    ann = technician("ann").with_header("idempotency-key", "k")
    log = log_of([upshift(1), upshift(2, slip_ms: 99)])
    _ = simulate(() => ann.post("/logs", log))
    expect saved_shifts() is 0 | 2
    expect ann.post("/logs", log).json_at("verdicts") == `["normal","flare"]`
    expect saved_shifts() == 2
  })
}

test "only its own dealer can withdraw a log, and may then upload it again" {
  with_bounds(() => {
    (ann, log) = (technician("ann"), log_of([upshift(1), upshift(2)]))
    id = ann.post("/logs", log).text_at("id")
    _ = ann.post("/logs", log_of([upshift(3)]))
    expect technician("bo").delete("/logs/{id}").status() == 404 and saved_shifts() == 3
    expect ann.delete("/logs/{id}").status() == 204 and saved_shifts() == 1
    expect ann.post("/logs", log).status() == 201 and saved_shifts() == 3
  })
}

test "a withdrawal that's repeated under its key gets the first reply" {
  with_bounds(() => {
    ann = technician("ann")
    path = "/logs/{ann.post("/logs", log_of([upshift(1)])).text_at("id")}"
    for _ in 0..2 {
      expect ann.with_header("idempotency-key", "k").delete(path).status() == 204
    }

    expect ann.delete(path).status() == 404
  })
}
