# Shift Quality Diagnosis

An HTTP service that labels logged transmission shifts as flare, tie-up, harsh or normal. The maker's
staff store each gear pair's bounds, and add dealers and their technicians. Technicians upload logs,
and then list, count and export their own dealer's verdicts. NOTES.md has the open questions.

## Running it
It needs Postgres 14 or later, and creates its own tables. `stet build` writes tmp/main to try, and
`stet release` writes one to ship to out/. It listens on 127.0.0.1:8080, unless you set HOST or PORT.

    export DATABASE_URL=postgres://user:secret@localhost/shifts
    ADMIN_NAME=admin ADMIN_PASSWORD='choose a long secret' tmp/main

As staff, set the bounds for a shift from first to second, and add a dealer and a technician:

    url=http://127.0.0.1:8080
    field() { python3 -c "import json, sys; print(json.load(sys.stdin)['$1'])"; }
    log_in() { curl -s $url/login --json "{\"name\": \"$1\", \"password\": \"$2\"}" | field token; }

    admin=$(log_in admin 'choose a long secret')
    curl -s -X PUT $url/gear-pairs/1/2 --oauth2-bearer $admin --json '{
      "old_gear": {"ratio": 2.5, "tolerance_rpm": 50},
      "bounds": {"max_slip_ms": 50, "min_torque_phase_ms": 80, "max_torque_phase_ms": 250}}'
    dealer=$(curl -s $url/dealers --oauth2-bearer $admin --json '{"name": "North Motors"}' | field id)
    curl -s $url/dealers/$dealer/technicians --oauth2-bearer $admin \
      --json '{"name": "ann", "password": "another long secret"}'

As that technician, upload a shift that slips for 80 ms, which is a flare, and then find it:

    ann=$(log_in ann 'another long secret')
    curl -s $url/logs --oauth2-bearer $ann --json '{
      "vin": "1HGCM82633A004352", "started_at": "2027-01-05T09:30:00Z",
      "shifts": [{"from_gear": 1, "to_gear": 2, "engaged_ms": 1000, "released_ms": 1150, "samples": [
        {"at_ms": 1000, "input_rpm": 2500, "output_rpm": 1000},
        {"at_ms": 1050, "input_rpm": 2800, "output_rpm": 1000},
        {"at_ms": 1130, "input_rpm": 2400, "output_rpm": 1000},
        {"at_ms": 1400, "input_rpm": 1500, "output_rpm": 1000}]}]}'
    curl -s "$url/shifts?sort=vin,-date" --oauth2-bearer $ann
    curl -s -G $url/shifts.csv --oauth2-bearer $ann \
      --data-urlencode "filter=verdict != 'normal' and date >= 2027-01-01"

## How a shift is judged
A log's times are whole milliseconds since `started_at`, and its speeds are whole rpm.
- The **torque phase** runs from `engaged_ms`, when the new gear's clutch engages, to `released_ms`,
  when the old gear's releases.
- **Slip** is the total time for which `input_rpm > output_rpm × ratio + tolerance_rpm`, with the old
  gear's ratio. Each sample holds until the next. A downshift's slip ends at `released_ms`. Every
  sample that's sent with a shift is counted, so leave out those of the shifts around it.

The verdict is the first of these that applies:

| Verdict | When |
|-|-|
| `flare` | Slip is longer than `max_slip_ms` |
| `tie_up` | The torque phase is longer than `max_torque_phase_ms` |
| `harsh` | The torque phase is shorter than `min_torque_phase_ms` |
| `normal` | Otherwise |

## Routes
| Who | Route | |
|-|-|-|
| Anyone | `POST /login` | Takes `name` and `password`, and returns a bearer `token` |
| | `GET /healthz` | Says whether the server is up |
| Signed in | `POST /logout` | Ends this session |
| | `POST /password` | Takes `old_password` and `new_password`, and returns a new `token` |
| | `GET /gear-pairs` | Lists the ratios and bounds |
| Staff | `PUT /gear-pairs/:from/:to` | Sets a gear pair's ratio and bounds |
| | `POST`, `GET /dealers` | Adds or lists dealers |
| | `POST`, `GET /dealers/:id/technicians` | Adds or lists a dealer's technicians |
| | `DELETE /dealers/:id/technicians/:id` | Removes a technician |
| Technician | `POST /logs` | Saves a log of up to 10 MiB, and returns its `id` and `verdicts` |
| | `DELETE /logs/:id` | Withdraws a log and its verdicts |
| | `GET /shifts` | Lists verdicts, newest first, 500 at most to a page |
| | `GET /shifts/counts` | Counts each verdict |
| | `GET /shifts.csv` | Exports up to 100,000 verdicts |

The last three take a `filter` on any field that's listed, such as `from_gear = 1 and to_gear = 2`,
and a `sort` such as `vin,-date`, where a minus sign means descending. For another page, pass a page's
`next` as `after`. An upload that's sent again with the same `idempotency-key` header gets the first
reply.

## What's proved, and what isn't
**Proved,** for every log that has been read and any bounds:
- Diagnosing a log gives each shift exactly one verdict, from its own durations and the bounds that
  were passed in for its gear pair, and from nothing else. It fails only if a pair has no bounds.
- That verdict is the first in the table that applies. It's normal exactly when both durations are
  within their bounds.
- Slip and the torque phase are as defined above. Neither is negative, or longer than the shift's
  samples last.
- The log's clutch times are all in order. That follows from the checks below.

**Checked at run time:** each log's ranges, and the order of its clutch times and samples, as it's
read. The database also refuses a negative duration, and a second verdict for a dealer's shift.

**Only tested:**
- No dealer sees or changes another's shifts. Each statement on them gets its dealer's condition from
  src/access.stet, and a test tries each route as another dealer and as a removed technician.
- Loading the bounds, saving the verdicts and reading them back. That includes a log being saved
  whole or not at all through crashes and lost replies, and once if it's sent several times at once.
- Filters, sorting, pages and counts, and that an export matches its list.
- Signing in, and what's only for staff.
