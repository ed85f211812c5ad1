# Shift Quality Diagnosis

An HTTP service that labels logged transmission shifts as flare, tie-up, harsh or normal. The maker's
staff store each gear pair's bounds, and add dealers and their technicians. Technicians upload logs,
list, count and export their own dealer's verdicts, and file warranty claims, which staff decide.
NOTES.md lists the rules.

## Running it
It needs Postgres 14 or later, and creates its own tables. `stet build` writes tmp/main to try, and
`stet release` writes one to ship to out/. It listens on 127.0.0.1:8080, unless you set HOST or PORT.

    export DATABASE_URL=postgres://user:secret@localhost/shifts
    ADMIN_NAME=admin ADMIN_PASSWORD='choose a long secret' tmp/main

As staff, set the bounds for the shifts between first and second, and add a dealer and a technician:

    url=http://127.0.0.1:8080
    field() { python3 -c "import json, sys; print(json.load(sys.stdin)['$1'])"; }
    log_in() { curl -s $url/login --json "{\"name\": \"$1\", \"password\": \"$2\"}" | field token; }

    admin=$(log_in admin 'choose a long secret')
    curl -s -X PUT $url/gear-pairs/1/2 --oauth2-bearer $admin --json '{
      "old_gear": {"ratio": 2.5, "tolerance_rpm": 50},
      "bounds": {"max_slip_ms": 50, "min_torque_phase_ms": 80, "max_torque_phase_ms": 250}}'
    curl -s -X PUT $url/gear-pairs/2/1 --oauth2-bearer $admin --json '{
      "new_gear": {"ratio": 2.5, "tolerance_rpm": 50},
      "bounds": {"max_slip_ms": 50, "min_torque_phase_ms": 80, "max_torque_phase_ms": 250}}'
    dealer=$(curl -s $url/dealers --oauth2-bearer $admin --json '{"name": "North Motors"}' | field id)
    curl -s $url/dealers/$dealer/technicians --oauth2-bearer $admin \
      --json '{"name": "ann", "password": "another long secret"}'

As that technician, upload a shift that slips for 80 ms, which is a flare, and then find it:

    ann=$(log_in ann 'another long secret')
    curl -s $url/logs --oauth2-bearer $ann --json '{
      "vin": "1HGCM82633A004352", "started_at": "2027-01-05T09:30:00Z",
      "shifts": [{"from_gear": 1, "to_gear": 2, "engaged_ms": 1000, "released_ms": 1150, "samples": [
        {"at_ms": 1000, "input_rpm": 2500, "output_rpm": 1000},
        {"at_ms": 1050, "input_rpm": 2800, "output_rpm": 1000},
        {"at_ms": 1130, "input_rpm": 2400, "output_rpm": 1000},
        {"at_ms": 1400, "input_rpm": 1500, "output_rpm": 1000}]}]}'
    curl -s "$url/shifts?sort=vin,-date" --oauth2-bearer $ann
    curl -s -G $url/shifts.csv --oauth2-bearer $ann \
      --data-urlencode "filter=verdict != 'normal' and date >= 2027-01-01"

Claim that flare under warranty. Then, as staff, find the claim, check its sheet and approve it:

    claim=$(curl -s $url/claims --oauth2-bearer $ann --json '{
      "vin": "1HGCM82633A004352", "repair_order": "RO-1",
      "complaint": "Slips from first to second", "filter": "date = 2027-01-05"}' | field id)
    curl -s "$url/claims?status=open" --oauth2-bearer $admin
    curl -s $url/claims/$claim/shifts.csv --oauth2-bearer $admin
    curl -s -X POST $url/claims/$claim/approve --oauth2-bearer $admin

If `GET /gear-pairs` shows a downshift with an `old_gear`, an earlier release stored it. Logs that
have that shift get 422 until staff set it again. Stop such a release's servers before you start this
one, since they would misjudge downshifts. They won't start again on its database. The first
start reads every saved shift, which took a minute and a half for 300,000 logs.

Stop the servers of a release that has no `earlier_claims` first too. They can't file or close a claim
once this one has started, and won't start again. Counting 200,000 saved claims took 8 seconds.

## How a shift is judged
A log's times are whole milliseconds since `started_at`, and its speeds are whole rpm.
- The **torque phase** runs from `engaged_ms`, when the new gear's clutch engages, to `released_ms`,
  when the old gear's releases.
- **Slip** is the total time for which `input_rpm > output_rpm × ratio + tolerance_rpm`, with the old
  gear's numbers for an upshift, and the new gear's for a downshift. Each sample holds until the next.
  Every sample that's sent with a shift is counted, so leave out those of the shifts around it. A log
  is refused if a shift would slip before the previous one has released, or after the next has engaged.
- Slip between two samples isn't seen. So a log gets 400, which names the shift, if one of a shift's
  samples is more than 300 ms after the one before it.
- Nor is slip after the last sample. So a log gets 422 `cut_off`, which names the shift and asks for
  later samples, if a shift that isn't a flare ends on a sample with
  `input_rpm > output_rpm × ratio + 2 × tolerance_rpm`, by the numbers that its slip uses. Doubling the
  tolerance keeps noise from refusing a log.

The verdict is the first of these that applies:

| Verdict | When |
|-|-|
| `flare` | Slip is longer than `max_slip_ms` |
| `tie_up` | The torque phase is longer than `max_torque_phase_ms` |
| `harsh` | The torque phase is shorter than `min_torque_phase_ms` |
| `normal` | Otherwise |

## Routes
| Who | Route | |
|-|-|-|
| Anyone | `POST /login` | Takes `name` and `password`, and returns a bearer `token` |
| | `GET /healthz` | Says whether the server is up |
| Signed in | `POST /logout` | Ends this session |
| | `POST /password` | Takes `old_password` and `new_password`, and returns a new `token` |
| | `GET /gear-pairs` | Lists the ratios and bounds |
| | `GET /claims` | Lists claims, newest first, 500 at most to a page |
| | `GET /claims/:id` | Gives a claim |
| | `GET /claims/:id/shifts.csv` | Gives its shifts as they were when it was filed, oldest first |
| Staff | `PUT /gear-pairs/:from/:to` | Sets a pair's `bounds`, and an upshift's `old_gear` or a downshift's `new_gear` |
| | `POST`, `GET /dealers` | Adds or lists dealers |
| | `POST`, `GET /dealers/:id/technicians` | Adds or lists a dealer's technicians |
| | `DELETE /dealers/:id/technicians/:id` | Removes a technician |
| | `POST /claims/:id/approve` | Approves an open claim |
| | `POST /claims/:id/reject` | Rejects an open claim, for a `reason` |
| Technician | `POST /claims` | Files a claim |
| | `POST /claims/:id/cancel` | Cancels an open claim |
| | `POST /logs` | Saves a log of up to 10 MiB, and returns its `id` and `verdicts` |
| | `DELETE /logs/:id` | Withdraws a log and its verdicts, unless a claim holds one |
| | `GET /shifts` | Lists verdicts, newest first, 500 at most to a page |
| | `GET /shifts/counts` | Counts each verdict |
| | `GET /shifts.csv` | Exports up to 100,000 verdicts |

The last three take a `filter` on any field that's listed, such as `from_gear = 1 and to_gear = 2`,
and a `sort` such as `vin,-date`, where a minus sign means descending. For another page, pass a page's
`next` as `after`, and for a shorter one pass a `limit`. Those two are only for the list. A filter gets
400 if it compares `verdict` by `=`, `!=` or `in` with a text that isn't a verdict's name, or `vin`
with one that isn't 17 capital letters and digits.

For whole days, filter by `date`. Comparing `engaged_at` with a day that has no time gets 400 for `=`,
`!=`, `in`, `<=` and `>`, whichever way round they're written. `engaged_at <` and `engaged_at >=` a day
go by its midnight in UTC.

The lists of dealers and technicians take `limit` and `after` too. On every route but `/healthz`, a
query parameter that the route doesn't take gets 400, which names it.

A log gets 409 `already_uploaded` if the time from one of its shifts' engagement to its release, both
included, shares a moment with that of a shift that the dealer has for the same VIN. A copy that's
further off in time isn't recognized, and gets verdicts of its own. A VIN with I, O or Q gets 400.

An upload that a technician sends again within a day, with the same `idempotency-key` header, gets the
first reply, or 409 if its log has been withdrawn.

Each copy of the server runs three of an account's requests at a time. The others wait their turn,
and get 429 after 20 seconds. Signing out and changing a password never wait for one. A request only
takes a turn once all of it has arrived, so an unfinished upload holds none.

## Warranty claims
A filing has a `vin`, a `repair_order` of up to 40 characters, a `complaint` of up to 2,000, and may
have a `filter` like those above, all in its body. The claim takes each of the dealer's shifts for that
vehicle that matches the filter, isn't normal and isn't held. With none, it gets 422 `nothing_to_claim`,
and with over 10,000 it gets 422 `too_many_rows`. An `idempotency-key` repeats the first reply.

A claim shows those three texts, its `id`, `dealer`, `status`, `filed_by` and `filed_at`, and `counts`
of its shifts. It's `open` until it's `approved`, `rejected` or `cancelled`, and then also shows
`closed_by`, `closed_at` and a rejection's `reason`, of up to 2,000 characters. Closing it again gets
409 `closed`.

An open or approved claim **holds** its shifts. Each has its `claim_id` in `/shifts` and the export, so
`claim_id = null` finds the others. Withdrawing a held shift's log gets 409 `claimed`, which names
the claim. A rejection or a cancellation frees the shifts, and the claim keeps its sheet.

A claim also shows **`earlier_claims`**, the number of claims that had already been filed for its VIN
when it was. Open, approved and rejected ones count, and those that had already been cancelled don't.
Of two that are filed at once, one counts the other. The number never changes, even if one of those
claims is cancelled later, and nothing is refused because of it. Staff's number counts every dealer's
claims. A technician's only counts their own dealer's, since no dealer may learn of another's. So if
North claims for a vehicle and then South does, South's claim shows 0 to South, and 1 to staff.

Staff read every dealer's claims. A technician reads their own dealer's, and gets 404 for another's.
The list takes `status`, `vin`, `limit` and `after`. Anything else, or an impossible value, gets 400.

## Limits
- There's one set of ratios and bounds for the whole network, and so one model of transmission.
- A shift can slip for as long as its samples last. So it's still a flare if they begin while the input
  shaft is slowing from the last upshift, or end while it speeds up for the next downshift, or cover a
  shift that isn't in the log.
- Slip after a shift's last sample isn't seen. So a flare is missed if its samples end before the input
  shaft is more than twice the tolerance too fast.
- A withdrawal leaves no record but the server's log and any claim's sheet. Any technician can erase
  verdicts that no claim holds, and upload other samples for the same shifts.
- A claim holds saved shifts, and not what happened in the vehicle. So a copy that's uploaded with
  another time, or by another dealer, can be claimed too. So can a shift from a sheet that was exported
  before the service kept claims.
- An upload can still get 503 when many large ones come at once. Send it again, with the same
  `idempotency-key`.
- Bodies that are still arriving share a quarter of the server's memory. If one account's fill that,
  its next large upload waits about ten seconds for the slowest to be cut off. Other accounts' don't.
- Ending a session doesn't stop a slow search that it has already begun, which can keep its turn for up
  to 30 seconds. A read that's waiting its turn is still answered after its session ends.
- One repair order can be approved twice, in two claims that have different shifts.
- Claims are written one at a time across the network, and the largest takes about half a second. If
  the database is so busy that one takes several seconds, it can get 503, and nothing of it is saved.
  Other dealers' filings can also get a filing 503, if its filter is slow.
- No route removes a staff account. A new `ADMIN_NAME` adds another, and the old one still works.
- No route shows staff a verdict that was never claimed. But they choose a new technician's first
  password, so they could add an account for themselves at any dealer.

## What's proved, and what isn't
**Proved about verdicts,** for any bounds and any log that passes the checks at run time below:
- Each shift gets exactly one verdict, from its own durations and its gear pair's bounds, and from
  nothing else.
- That verdict is the first in the table that applies. It's normal exactly when both durations are
  within their bounds.
- Slip and the torque phase are as defined above. Neither is negative, or longer than the shift's
  samples last.
- A downshift is never a flare if none of its samples is faster than its new gear allows.
- No shift is blamed for slip from before the previous one in its log released, or after the next
  engaged. Such a log gets no verdicts.
- A shift that ends more than twice its tolerance too fast is a flare, or its log gets no verdicts.
- A log also gets none if a gear pair's bounds or ratio are missing. Every other log gets its verdicts.
- A shift's `engaged_at` is exactly `started_at` plus its `engaged_ms`, and no two of a log's shifts
  get the same one.
- The log's clutch times are all in order. At each moment from a shift's first sample to its last,
  some sample is under 300 ms old.

That doesn't say that the definition of slip suits a real gearbox: see the limits above.

**Proved about requests:**
- An upload hands the database one row for each shift, under its log's id. The row has that shift's
  verdict, by the ratio and bounds that were just read for its gear pair, and a downshift's ratio is its
  new gear's. The reply has the same verdicts, in order.
- Nobody is let in as a technician unless their own account was found among a dealer's technicians.
  That they then get just that dealer's data is only tested.
- A filing takes 1 to 10,000 shifts, counts their verdicts correctly, and hands the database an exact
  copy of each for the sheet. Finding the right shifts, holding them and saving the counts are only
  tested.
- A filing or a closing asks to wait its turn before it writes its claim. That it really waits, and
  that `earlier_claims` is right, is only tested.
- An upload or a filing asks to turn Postgres's JIT off before it saves its shifts.

No proof looks at the SQL. So none says what's really read or saved, that a refused request saves
nothing, or that a valid one succeeds.

**Checked by the compiler,** for any route that's added later too:
- Logs and shifts are only reached through a technician's four methods in src/access.stet, which
  add their dealer's condition, and through the library's check that a repeated upload's log still
  exists. src/main.stet lists every function that may open a table there, and package.stet rules out
  unchecked SQL.
- Only an upload adds shifts, only a filing holds them, and only an upload or a withdrawal writes to
  the logs. The database deletes a withdrawn log's shifts, and frees a rejected or cancelled claim's.
- Only a filing writes to a sheet, and only a filing or a closing writes to the claims.

**Checked at run time:**
- Each log's ranges, the order of its clutch times and samples, and their gaps, as it's read.
- Every upload checks that all of its shifts were added, and every filing that all of its shifts were
  held and copied to its sheet. If not, the request fails.
- The database refuses a verdict that doesn't follow from the durations and bounds in its row, any
  update of a saved shift but for its hold, a negative duration, and a dealer's second verdict for the
  same VIN and microsecond. It doesn't count a log's shifts, so another program could add or delete one.
- The database refuses a log whose clutch times overlap those of another for the same dealer and VIN,
  even if they're sent at once. That a log's row has its shifts' times is only tested.
- A shift has room for one claim's id. The database refuses to replace that with another, to delete a
  held shift, or to let a claim hold one unless it's open or approved and the same dealer's.
- The database refuses any change to a claim but its one closing, any change to a sheet's row, and the
  deletion of either. Another program could still add a row to a sheet, or clear a shift's hold.
  The count that a technician sees in `earlier_claims` is saved with the claim, so it can't change.

**Only tested:**
- No dealer sees or changes another's shifts or claims. src/access.tests tries each route as another
  dealer and as a removed technician. src/privacy.tests runs the server with and without one dealer's
  upload, withdrawal or claim, and expects everyone else to be sent the same bytes, including counts, a
  page's `next`, refusals and repeats of an `idempotency-key`. Staff are only meant to see the claim.
  How long a reply takes isn't compared, and it can depend on other dealers' data.
- Storing and loading the bounds, accepting a valid log, reading its verdicts and dates back, and
  withdrawing it. src/model.tests compares those with a plain model, on generated actions.
- Which shifts a claim takes, its sheet, its closing and the list of claims. src/model.tests compares
  those too. Filings, closings and withdrawals that come at once are simulated in src/claims.tests, and
  raced on the built server in test/races.py.
- Which claims `earlier_claims` counts, for a technician and for staff, and that staff's number never
  changes. src/model.tests compares both numbers. Filings and cancellations that come at once are
  simulated in src/earlier_claims.tests, and raced in test/races.py.
- Upgrading keeps the saved verdicts and gear pairs, new logs can't overlap the old ones, old shifts
  can be claimed, and old claims get their `earlier_claims`.
- A log is saved whole or not at all through crashes and lost replies, and once if it's sent several
  times at once. Nobody reads part of one. A claim is saved whole or not at all too.
- Filters, sorting, pages and counts, and that an export matches its list. src/searches.tests tries
  generated searches on every field, and test/largest.py compares the two on 10,000 shifts.
- Refusing a mistaken search, and no other, on generated filters and parameters.
  src/parameters.tests sends unknown parameters to each route, including any that's added later.
- One account's slow requests don't take all of the database's connections. Five accounts' can.
- An ended session's unfinished requests keep nobody waiting, and save nothing. src/turns.tests tries
  each route, and test/floods.py leaves 600 uploads unfinished. Filling the memory for bodies was only
  tried by hand.
- Uploads take about as long with 21 million shifts in the network as on a new database.
  slow/large_network.py times that. It takes about ten minutes, so it's only run by hand.
- Signing in, and what's only for staff.
