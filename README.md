# Shift Quality Diagnosis

This is an HTTP service for a transmission maker's network of dealers. When a customer complains of
rough gear changes, a technician uploads the vehicle's log, and the service gives each shift a verdict.

In a shift, the new gear's clutch engages, and then the old gear's releases. The time between is the
**torque phase**. The input shaft **slips** while it runs faster than the gears allow. The maker sets
bounds on both for each gear pair, and the verdict is the first of these that applies:

| Verdict | What the driver feels | When it's given |
|-|-|-|
| `flare` | The engine races | Slip lasts longer than `max_slip_ms` |
| `tie_up` | The vehicle drags, as the clutches fight | The torque phase is longer than `max_torque_phase_ms` |
| `harsh` | The new gear comes in with a jolt | The torque phase is shorter than `min_torque_phase_ms` |
| `normal` | Nothing | Otherwise |

Technicians search and export their own dealer's verdicts, and file warranty claims, which the maker's
staff decide. No dealer sees another's vehicles. NOTES.md lists the rules that must always hold.

## Try it
You need Stet, Postgres 14 or later, Python 3 and curl 7.82 or later. These commands build the server,
and start it on a new trial database. It listens on 127.0.0.1:8080 until you press Ctrl-C.

```sh
stet build
DATA=$(mktemp -d) ADMIN_NAME=admin ADMIN_PASSWORD='choose a long secret' kit/bin/with-database tmp/main
```

In another terminal, sign in as staff. Set the bounds for a shift from first to second, and add a
dealer and a technician. The replies are shown as comments, and your ids will differ.

```sh
url=http://127.0.0.1:8080
field() { python3 -c "import json, sys; print(json.load(sys.stdin)['$1'])"; }
log_in() { curl -s $url/login --json "{\"name\": \"$1\", \"password\": \"$2\"}" | field token; }

admin=$(log_in admin 'choose a long secret')
curl -s -X PUT $url/gear-pairs/1/2 --oauth2-bearer $admin --json '{
  "old_gear": {"ratio": 2.5, "tolerance_rpm": 50},
  "bounds": {"max_slip_ms": 50, "min_torque_phase_ms": 80, "max_torque_phase_ms": 250}}'
dealer=$(curl -s $url/dealers --oauth2-bearer $admin --json '{"name": "North Motors"}' | field id)
curl -s $url/dealers/$dealer/technicians --oauth2-bearer $admin \
  --json '{"name": "ann", "password": "another long secret"}'
# {"id":"…","name":"ann"}
```

As that technician, upload a shift and then list it. First gear allows 2,550 rpm here, and the input
shaft is faster from 1,050 to 1,130 ms. That's 80 ms of slip, so the shift is a flare.

```sh
ann=$(log_in ann 'another long secret')
curl -s $url/logs --oauth2-bearer $ann --json '{
  "vin": "1HGCM82633A004352", "started_at": "2027-01-05T09:30:00Z",
  "shifts": [{"from_gear": 1, "to_gear": 2, "engaged_ms": 1000, "released_ms": 1150, "samples": [
    {"at_ms": 1000, "input_rpm": 2500, "output_rpm": 1000},
    {"at_ms": 1050, "input_rpm": 2800, "output_rpm": 1000},
    {"at_ms": 1130, "input_rpm": 2400, "output_rpm": 1000},
    {"at_ms": 1400, "input_rpm": 1500, "output_rpm": 1000}]}]}'
# {"id":"…","verdicts":["flare"]}
curl -s -G $url/shifts --oauth2-bearer $ann --data-urlencode "filter=verdict != 'normal'"
# {"items":[{"vin":"1HGCM82633A004352","date":"2027-01-05","engaged_at":"2027-01-05T09:30:01.000Z",
# "from_gear":1,"to_gear":2,"verdict":"flare","slip_ms":80,"torque_phase_ms":150,"max_slip_ms":50,
# "min_torque_phase_ms":80,"max_torque_phase_ms":250,"ratio":2.5000,"tolerance_rpm":50,"log_id":"…"}]}
```

Claim that flare under warranty, and approve the claim as staff.

```sh
claim=$(curl -s $url/claims --oauth2-bearer $ann --json '{
  "vin": "1HGCM82633A004352", "repair_order": "RO-1", "complaint": "Slips into second"}' | field id)
curl -s -X POST $url/claims/$claim/approve --oauth2-bearer $admin | field status
# approved
```

## What's proved, and what's only tested
The diagnosis is proved: each shift gets exactly one verdict, and it's the right one for its samples
and bounds. No proof looks at the SQL. So what's really saved and listed, and that dealers are kept
apart, are only tested. [The full account](#the-checks-in-full) is at the end.

## Routes
| Who | Route | What it does |
|-|-|-|
| Anyone | `POST /login` | Takes `name` and `password`, and returns a bearer `token` |
| | `GET /healthz` | Says whether the server is up |
| Signed in | `POST /logout` | Ends this session |
| | `POST /password` | Takes `old_password` and `new_password`, and returns a new `token` |
| | `GET /gear-pairs` | Lists the ratios and bounds |
| | `GET /claims` | Lists claims, newest first, by any `status` and `vin` |
| | `GET /claims/:id` | Gives a claim |
| | `GET /claims/:id/shifts.csv` | Gives its sheet: its shifts as they were filed, oldest first |
| Staff | `PUT /gear-pairs/:from/:to` | Sets `bounds`, and an upshift's `old_gear` or a downshift's `new_gear` |
| | `POST`, `GET /dealers` | Adds or lists dealers |
| | `POST`, `GET /dealers/:id/technicians` | Adds or lists a dealer's technicians |
| | `DELETE /dealers/:id/technicians/:id` | Removes a technician |
| | `POST /claims/:id/approve` | Approves an open claim |
| | `POST /claims/:id/reject` | Rejects an open claim, for a `reason` |
| Technician | `POST /logs` | Saves a log of up to 10 MiB |
| | `DELETE /logs/:id` | Withdraws a log and its verdicts |
| | `GET /shifts` | Lists verdicts, newest first |
| | `GET /shifts/counts` | Counts each verdict |
| | `GET /shifts.csv` | Exports up to 100,000 verdicts |
| | `POST /claims` | Files a claim |
| | `POST /claims/:id/cancel` | Cancels an open claim |

The three `/shifts` routes take a `filter` on any listed field, such as `from_gear = 1 and to_gear = 2`,
and a `sort` such as `vin,-date`, where a minus sign means descending. For whole days, filter by
`date`, which is the day in UTC on which the clutch engaged.

Shifts, claims, dealers and technicians are listed in pages. Pass a page's `next` as `after` for
another, or a `limit` for a shorter one. A parameter that a route doesn't take gets 400, which names it.

An upload or a filing that's repeated within a day, with the same `idempotency-key` header, gets the
first reply, or 409 if its log has been withdrawn.

Each server runs three of an account's requests at a time. The others wait their turn, and get 429
after 20 seconds. Signing out, changing a password and a request that's still arriving take no turn.

## Logs
A log's times are whole milliseconds since `started_at`, and its speeds are whole rpm. Slip is the
total time for which `input_rpm > output_rpm × ratio + tolerance_rpm`, by the old gear's numbers for an
upshift and the new gear's for a downshift. Each sample holds until the next.

A log is refused whole, with the first of these that applies:

| Reply | Why |
|-|-|
| 400 | It's invalid. For example, its clutch times are out of order, or a shift has a gap of over 300 ms between samples |
| 422 `no_bounds` | Staff haven't set one of its gear pairs |
| 422 `overlapping_samples` | A shift would slip before the previous one has released, or after the next has engaged. Leave those samples out |
| 422 `cut_off` | A shift that isn't a flare ends with `input_rpm > output_rpm × ratio + 2 × tolerance_rpm`. Send later samples too |
| 409 `already_uploaded` | A shift's torque phase, ends included, shares a moment with one that the dealer has for that VIN |

## Warranty claims
A filing's body has a `vin`, a `repair_order` of up to 40 characters, a `complaint` of up to 2,000, and
perhaps a `filter`. The claim takes each of the dealer's shifts for that vehicle that matches, isn't
normal and isn't held. With none it gets 422 `nothing_to_claim`, and with over 10,000, 422
`too_many_rows`. Staff read every claim, and a technician gets 404 for another dealer's.

A claim is `open` until it's `approved`, `rejected` or `cancelled`, and closing it again gets 409
`closed`. An open or approved claim **holds** its shifts, which then show its `claim_id`. Withdrawing
their log gets 409 `claimed`, which names the claim. A rejection or a cancellation frees them.

A claim's `earlier_claims` counts the claims for its VIN that had been filed, and not yet cancelled,
when it was filed. It never changes, and nothing is refused because of it. Staff's number counts every
dealer's claims, and a technician's only their own dealer's.

## Running it for real
`stet release` writes the server to out/. Set `DATABASE_URL` to your own database, as in
`postgres://user:secret@localhost/shifts`, and the server creates its tables there. `ADMIN_NAME` and
`ADMIN_PASSWORD` add a staff account, and `HOST` and `PORT` say where to listen.

Before you upgrade from a release that has no `new_gear` or no `earlier_claims`, stop its servers. They
don't work on the upgraded database, and won't start on it again. The first start can take minutes. If
`GET /gear-pairs` then shows a downshift with an `old_gear`, logs that have that shift get 422 until
staff set it again.

## Limits
- The whole network shares one set of ratios and bounds, and so one model of transmission.
- Every sample counts. So a good shift can be called a flare if its samples begin while the input shaft
  is slowing from the last upshift, end while it speeds up for the next downshift, or cover a shift that
  isn't in the log.
- A flare is missed if its samples end before the input shaft is more than twice the tolerance too fast.
- A technician can withdraw verdicts that no claim holds, and upload other samples for the same shifts.
  That leaves no record but the server's log and any claim's sheet.
- One fault can be claimed twice, by a copy of its log that has another time or another dealer, or if
  it was claimed before the service kept claims. One repair order can be approved twice too.
- An upload can get 503 when many large ones come at once. Send it again with the same
  `idempotency-key`.
- Claims are written one at a time across the network. So a filing can get 503, and save nothing, if
  the database is very busy, or if its filter is slow and other dealers keep filing.
- Unfinished uploads aren't capped, and share a quarter of the server's memory. If one account's fill
  that, its next large upload waits about ten seconds, even if their session has ended. Other accounts'
  don't.
- Ending a session doesn't stop a slow search that it has begun, which can keep its turn for 30 seconds.
  A read that's waiting its turn is still answered after its session ends.
- No route removes a staff account, and a new `ADMIN_NAME` only adds another.
- Staff choose a new technician's first password, so they could give themselves an account at any dealer.

## The checks in full
`stet prove --thorough` runs the proofs, and `stet test --thorough --scripts` runs the tests.

**These are proved,** for any bounds and any valid log:
- Each shift gets exactly one verdict, the first in the table that applies, from its own durations and
  its gear pair's bounds alone.
- Slip and the torque phase are as defined above, and neither is negative or outlasts the samples.
- A downshift that never outruns its new gear is never a flare.
- The diagnosis refuses a log exactly if one of the three reasons for a 422 applies.
- A log's clutch times are all in order, and at each moment of a shift some sample is under 300 ms old.
- A shift's `engaged_at` is exactly `started_at` plus its `engaged_ms`, and is unique in its log.
- An upload hands the database one row for each shift, judged by the ratio and bounds that it has just
  read, and replies with the same verdicts.
- A filing counts its 1 to 10,000 shifts correctly, and hands the database an exact copy of each.
- Nobody is let in as a technician unless their account was found among a dealer's.
- A filing or a closing asks for the lock on claims before it writes one. An upload or a filing asks to
  turn off Postgres's JIT compiler, which would slow it, before it saves shifts.

**The compiler checks** that the program's own statements only reach a dealer's rows through
src/access.stet, and that only the functions listed in src/main.stet write logs, shifts and claims.

**These are checked at run time:**
- A log's ranges, order and gaps are checked as it's read. An upload or a filing fails unless all of
  its rows were saved.
- The database refuses a verdict that doesn't follow from its row, a negative duration, logs that
  overlap, and any change to a saved shift but its hold.
- It also refuses to hold a shift twice or delete a held one, to change a claim but by closing it, to
  change a sheet's row, or to delete either. Another program could still add a shift or a sheet's row,
  delete a free shift, or clear a hold.

**These are only tested:**
- No dealer sees or changes another's data, on any route. It's sent the same bytes whether or not
  another has uploaded, withdrawn or claimed, though the timing can differ. Staff only see claimed shifts.
- Bounds, uploads, withdrawals, claims and `earlier_claims` agree with a plain model, on generated
  actions. They're also raced, both in simulations and on the built server.
- A log or a claim is saved whole or not at all, through crashes and lost replies.
- Lists, counts and exports agree on generated searches, and mistaken filters and parameters get 400.
- An upgrade keeps what earlier releases saved.
- Signing in works, and only staff can use their routes.
- One account's slow requests don't take all of the database's connections, though five accounts' can.
  An ended session's unfinished requests hold no turn, and save nothing. The wait for memory under
  Limits was only measured by hand.
- The largest inputs work. slow/large_network.py, which is only run by hand, shows that uploads stay
  fast with 21 million shifts.
