# Shift Quality Diagnosis

An HTTP service that labels logged transmission shifts as flare, tie-up, harsh or normal. The maker's
staff store each gear pair's bounds, and add dealers and their technicians. Technicians upload logs,
and then list, count and export their own dealer's verdicts. NOTES.md lists the rules.

## Running it
It needs Postgres 14 or later, and creates its own tables. `stet build` writes tmp/main to try, and
`stet release` writes one to ship to out/. It listens on 127.0.0.1:8080, unless you set HOST or PORT.

    export DATABASE_URL=postgres://user:secret@localhost/shifts
    ADMIN_NAME=admin ADMIN_PASSWORD='choose a long secret' tmp/main

As staff, set the bounds for the shifts between first and second, and add a dealer and a technician:

    url=http://127.0.0.1:8080
    field() { python3 -c "import json, sys; print(json.load(sys.stdin)['$1'])"; }
    log_in() { curl -s $url/login --json "{\"name\": \"$1\", \"password\": \"$2\"}" | field token; }

    admin=$(log_in admin 'choose a long secret')
    curl -s -X PUT $url/gear-pairs/1/2 --oauth2-bearer $admin --json '{
      "old_gear": {"ratio": 2.5, "tolerance_rpm": 50},
      "bounds": {"max_slip_ms": 50, "min_torque_phase_ms": 80, "max_torque_phase_ms": 250}}'
    curl -s -X PUT $url/gear-pairs/2/1 --oauth2-bearer $admin --json '{
      "new_gear": {"ratio": 2.5, "tolerance_rpm": 50},
      "bounds": {"max_slip_ms": 50, "min_torque_phase_ms": 80, "max_torque_phase_ms": 250}}'
    dealer=$(curl -s $url/dealers --oauth2-bearer $admin --json '{"name": "North Motors"}' | field id)
    curl -s $url/dealers/$dealer/technicians --oauth2-bearer $admin \
      --json '{"name": "ann", "password": "another long secret"}'

As that technician, upload a shift that slips for 80 ms, which is a flare, and then find it:

    ann=$(log_in ann 'another long secret')
    curl -s $url/logs --oauth2-bearer $ann --json '{
      "vin": "1HGCM82633A004352", "started_at": "2027-01-05T09:30:00Z",
      "shifts": [{"from_gear": 1, "to_gear": 2, "engaged_ms": 1000, "released_ms": 1150, "samples": [
        {"at_ms": 1000, "input_rpm": 2500, "output_rpm": 1000},
        {"at_ms": 1050, "input_rpm": 2800, "output_rpm": 1000},
        {"at_ms": 1130, "input_rpm": 2400, "output_rpm": 1000},
        {"at_ms": 1400, "input_rpm": 1500, "output_rpm": 1000}]}]}'
    curl -s "$url/shifts?sort=vin,-date" --oauth2-bearer $ann
    curl -s -G $url/shifts.csv --oauth2-bearer $ann \
      --data-urlencode "filter=verdict != 'normal' and date >= 2027-01-01"

If `GET /gear-pairs` shows a downshift with an `old_gear`, an earlier release stored it. Logs that
have that shift get 422 until staff set it again. Stop such a release's servers before you start this
one, since they would misjudge downshifts. They won't start again on its database. The first
start reads every saved shift, which took a minute and a half for 300,000 logs.

## How a shift is judged
A log's times are whole milliseconds since `started_at`, and its speeds are whole rpm.
- The **torque phase** runs from `engaged_ms`, when the new gear's clutch engages, to `released_ms`,
  when the old gear's releases.
- **Slip** is the total time for which `input_rpm > output_rpm × ratio + tolerance_rpm`, with the old
  gear's numbers for an upshift, and the new gear's for a downshift. Each sample holds until the next.
  Every sample that's sent with a shift is counted, so leave out those of the shifts around it. A log
  is refused if a shift would slip before the previous one has released, or after the next has engaged.
- Slip between two samples isn't seen. So a log gets 400, which names the shift, if one of a shift's
  samples is more than 300 ms after the one before it.

The verdict is the first of these that applies:

| Verdict | When |
|-|-|
| `flare` | Slip is longer than `max_slip_ms` |
| `tie_up` | The torque phase is longer than `max_torque_phase_ms` |
| `harsh` | The torque phase is shorter than `min_torque_phase_ms` |
| `normal` | Otherwise |

## Routes
| Who | Route | |
|-|-|-|
| Anyone | `POST /login` | Takes `name` and `password`, and returns a bearer `token` |
| | `GET /healthz` | Says whether the server is up |
| Signed in | `POST /logout` | Ends this session |
| | `POST /password` | Takes `old_password` and `new_password`, and returns a new `token` |
| | `GET /gear-pairs` | Lists the ratios and bounds |
| Staff | `PUT /gear-pairs/:from/:to` | Sets a pair's `bounds`, and an upshift's `old_gear` or a downshift's `new_gear` |
| | `POST`, `GET /dealers` | Adds or lists dealers |
| | `POST`, `GET /dealers/:id/technicians` | Adds or lists a dealer's technicians |
| | `DELETE /dealers/:id/technicians/:id` | Removes a technician |
| Technician | `POST /logs` | Saves a log of up to 10 MiB, and returns its `id` and `verdicts` |
| | `DELETE /logs/:id` | Withdraws a log and its verdicts |
| | `GET /shifts` | Lists verdicts, newest first, 500 at most to a page |
| | `GET /shifts/counts` | Counts each verdict |
| | `GET /shifts.csv` | Exports up to 100,000 verdicts |

The last three take a `filter` on any field that's listed, such as `from_gear = 1 and to_gear = 2`,
and a `sort` such as `vin,-date`, where a minus sign means descending. For another page, pass a page's
`next` as `after`, and for a shorter one pass a `limit`. Those two are only for the list, and any other
parameter gets 400. So does a filter that compares `verdict` by `=`, `!=` or `in` with a text that
isn't a verdict's name, or `vin` with one that isn't 17 capital letters and digits.

A log gets 409 `already_uploaded` if the time from one of its shifts' engagement to its release, both
included, shares a moment with that of a shift that the dealer has for the same VIN. A copy that's
further off in time isn't recognized, and gets verdicts of its own. A VIN with I, O or Q gets 400.

An upload that a technician sends again within a day, with the same `idempotency-key` header, gets the
first reply, or 409 if its log has been withdrawn.

Each copy of the server runs three of an account's requests at a time. The others wait their turn,
and get 429 after 20 seconds. Signing out and changing a password never wait for one.

## Limits
- There's one set of ratios and bounds for the whole network, and so one model of transmission.
- A shift can slip for as long as its samples last. So it's still a flare if they begin while the input
  shaft is slowing from the last upshift, or end while it speeds up for the next downshift, or cover a
  shift that isn't in the log.
- A withdrawal leaves no record but the server's log. Any technician can erase verdicts that are
  already in a claim, and upload other samples for the same shifts.
- No route shows staff a verdict. But they choose a new technician's first password, so they could add
  an account for themselves at any dealer.

## What's proved, and what isn't
**Proved,** for every log that has been read and any bounds:
- Diagnosing a log gives each shift exactly one verdict, from its own durations and the bounds that
  were passed in for its gear pair, and from nothing else.
- No shift is blamed for slip from before the previous one in its log released, or after the next
  engaged. Diagnosing a log fails if one would be, or if a pair has no bounds or not the gear to
  measure it against, and never otherwise.
- That verdict is the first in the table that applies. It's normal exactly when both durations are
  within their bounds.
- A downshift is never a flare if none of its samples is faster than its new gear allows.
- Slip and the torque phase are as defined above. Neither is negative, or longer than the shift's
  samples last.
- A shift's `engaged_at` is exactly `started_at` plus its `engaged_ms`, and no two of a log's shifts
  get the same one.
- The log's clutch times are all in order, and at each moment from a shift's first sample to its last,
  some sample is under 300 ms old. Both follow from the checks below.
- An upload gives the database one row for each shift, which holds that diagnosis, by the ratio and
  bounds that it has just read for the shift's own gear pair. For a downshift, that ratio was stored
  as its new gear's. It only succeeds if the database says that it added them all, and then its
  reply has those rows' verdicts, in order.
- An upload only saves shifts after the database has taken a row for their log, and under that row.
- A caller is only let in as a technician after the library has looked up their own account among a
  dealer's technicians, and found it. That they then get that dealer's rows is only tested.

The proofs stop at the calls of the database library. They don't see what a statement reads or
writes, or that a refused upload is rolled back, and they don't say that a valid upload succeeds.
Nor do they say that the definition of slip suits a real gearbox: see the limits above.

**Checked by the compiler,** for any route that's added later too:
- Logs and shifts are only reached through a technician's three methods in src/access.stet, which
  add their dealer's condition, and through the library's check that a repeated upload's log still
  exists. src/main.stet lists every function that may open a table there, and package.stet rules out
  unchecked SQL.
- Only an upload writes to the shifts, and only an upload or a withdrawal writes to the logs. The
  database deletes a withdrawn log's shifts.

**Checked at run time:**
- Each log's ranges, the order of its clutch times and samples, and their gaps, as it's read.
- The database refuses a verdict that doesn't follow from the durations and bounds in its row, any
  update of a saved shift, a negative duration, and a dealer's second verdict for the same VIN and
  microsecond. It doesn't count a log's shifts, so another program could add or delete one.
- The database refuses a log whose clutch times overlap those of another for the same dealer and VIN,
  even if they're sent at once. That a log's row has its shifts' times is only tested.

**Only tested:**
- No dealer sees or changes another's shifts. src/access.tests tries each route as another dealer and
  as a removed technician. src/privacy.tests runs the server with and without one dealer's upload or
  withdrawal, and expects everyone else to be sent the same bytes, including counts, a page's `next`,
  refusals and repeats of an `idempotency-key`. How long a reply takes isn't compared, and it can
  depend on other dealers' data.
- Storing and loading the bounds, accepting a valid log, reading its verdicts and dates back, and
  withdrawing it. src/model.tests compares those with a plain model, on generated actions.
- Upgrading keeps the saved verdicts and gear pairs, and new logs can't overlap the old ones.
- A log is saved whole or not at all through crashes and lost replies, and once if it's sent several
  times at once. Nobody reads part of one.
- Filters, sorting, pages and counts, and that an export matches its list. src/searches.tests tries
  generated searches on every field, and test/largest.py compares the two on 10,000 shifts.
- Refusing a mistaken search, and no other, on generated filters and parameters.
- One account's slow requests don't take all of the database's connections. Five accounts' can.
- Signing in, and what's only for staff.
