#!/usr/bin/env python3
"""Runs the built server on the largest logs, export and claims that its limits allow."""
import csv
import http.client
import io
import json
import os
import select
import subprocess
import time
import urllib.error
import urllib.parse
import urllib.request
from concurrent.futures import ThreadPoolExecutor

MAX_BODY = 10 << 20
MAX_EXPORT_ROWS = 100_000
MAX_CLAIM_SHIFTS = 10_000
PASSWORD = "a password for this test"
FIRST_GEAR = {"ratio": 2.5, "tolerance_rpm": 0}
BOUNDS = {"max_slip_ms": 50, "min_torque_phase_ms": 1, "max_torque_phase_ms": 250}


def request(method, path, token, body):
    headers = {"content-type": "application/json"}
    if token:
        headers["authorization"] = "Bearer " + token
    data = body if body is None or isinstance(body, bytes) else encode(body)
    sent = urllib.request.Request(os.environ["URL"] + path, data, headers, method=method)
    try:
        return urllib.request.urlopen(sent, timeout=60)
    except urllib.error.HTTPError as error:
        return error


def call(method, path, token=None, body=None, status=200):
    start = time.monotonic()
    reply = request(method, path, token, body)
    text = reply.read().decode("utf-8-sig")
    print(f"{method} {path[:60]}: {reply.status} in {time.monotonic() - start:.2f} s")
    assert reply.status == status, text[:500]
    is_json = "json" in reply.headers.get("content-type", "")
    return json.loads(text, parse_float=str) if is_json else text


def encode(value):
    return json.dumps(value, separators=(",", ":")).encode()


def log_in(name):
    return call("POST", "/login", body={"name": name, "password": PASSWORD})["token"]


def new_technician(admin, name):
    dealer = call("POST", "/dealers", admin, {"name": name}, 201)["id"]
    call("POST", f"/dealers/{dealer}/technicians", admin, {"name": name, "password": PASSWORD}, 201)
    return log_in(name)


def shift(engaged_ms, released_ms, times, input_rpm):
    samples = [{"at_ms": at, "input_rpm": input_rpm, "output_rpm": 1} for at in times]
    return {"from_gear": 1, "to_gear": 2, "engaged_ms": engaged_ms, "released_ms": released_ms,
            "samples": samples}


def log(vehicle, shifts, size=MAX_BODY):
    """Returns a log's JSON, padded by default to the largest size that's allowed."""
    body = encode({"vin": f"TEST{vehicle:013}", "started_at": "2027-01-05T09:30:00Z", "shifts": shifts})
    assert len(body) <= MAX_BODY
    return body.ljust(size)


def listed(token, search):
    """Returns the shifts on all of a search's pages, with each value as an export has it."""
    rows, after = [], ""
    while after is not None:
        page = call("GET", f"/shifts?{search}&after={after}", token)
        items = [{"claim_id": "", **item} for item in page["items"]]
        rows += [{name: str(value) for name, value in item.items()} for item in items]
        after = page.get("next")
    return rows


def exported(token, search=""):
    return list(csv.DictReader(io.StringIO(call("GET", "/shifts.csv?" + search, token))))


def check_slow_searches(searcher, bystander):
    """Sends more slow searches than the server has database connections, and then hangs up."""
    search = urllib.parse.quote(" or ".join(f"vin contains 'Z{n}'" for n in range(490)))
    address = urllib.parse.urlsplit(os.environ["URL"]).netloc
    connections = [http.client.HTTPConnection(address) for _ in range(32)]
    for connection in connections:
        connection.request("GET", "/shifts/counts?filter=" + search,
                           headers={"authorization": "Bearer " + searcher})
    time.sleep(1)
    call("GET", "/shifts?limit=1", bystander)
    ended, _, _ = select.select([connection.sock for connection in connections], [], [], 0)
    assert not ended, "another dealer had to wait for these searches"
    for connection in connections:
        connection.close()


def check_unfinished_uploads(admin, bystander):
    """Leaves more uploads unfinished than the server runs requests, and then ends their session."""
    stolen, body = new_technician(admin, "victim"), log(7, [shift(0, 1, [0, 1], 2)])
    address = urllib.parse.urlsplit(os.environ["URL"]).netloc
    connections = [http.client.HTTPConnection(address) for _ in range(600)]
    for connection in connections:
        connection.request("POST", "/logs", body[:1], {
            "authorization": "Bearer " + stolen, "content-type": "application/json",
            "content-length": str(len(body))})
    owner = call("POST", "/password", stolen, {"old_password": PASSWORD, "new_password": PASSWORD})["token"]

    start = time.monotonic()
    for who in [owner, bystander]:
        call("GET", "/shifts?limit=1", who)
        call("POST", "/logs", who, log(8, [shift(0, 1, [0, 1], 2)]), 201)
    assert time.monotonic() - start < 10, "these had to wait for the unfinished uploads"

    connections[0].send(body[1:])
    assert connections[0].getresponse().status in (401, 503)
    assert call("GET", "/shifts/counts", owner)["total"] == 1
    for connection in connections:
        connection.close()


def new_colleagues(admin):
    dealer = call("POST", "/dealers", admin, {"name": "racers"}, 201)["id"]
    names = [f"racer{n}" for n in range(12)]
    for name in names:
        call("POST", f"/dealers/{dealer}/technicians", admin, {"name": name, "password": PASSWORD}, 201)
    return [log_in(name) for name in names]


def check_races(tokens):
    """Has colleagues send overlapping logs at once, which can deadlock inside a real database."""

    def send(vehicle, n):
        body = log(vehicle, [shift(n, n + 100, [n, n + 100], 2)], size=0)
        return request("POST", "/logs", tokens[n], body).status

    with ThreadPoolExecutor(len(tokens)) as pool:
        for vehicle in range(100):
            statuses = sorted(pool.map(send, [vehicle] * len(tokens), range(len(tokens))))
            assert statuses == [201] + [409] * (len(tokens) - 1), statuses


def harsh_log(vehicle, count):
    return log(vehicle, [shift(at, at, [at, at + 1], 2) for at in range(0, 2 * count, 2)], size=0)


def claim(vehicle, **fields):
    return {"vin": f"TEST{vehicle:013}", "repair_order": "RO-1", "complaint": "Harsh", **fields}


def at_once(*calls):
    """Sends each (method, path, token, body), and returns their statuses and their JSON."""
    def send(sent):
        reply = request(*sent)
        return reply.status, json.loads(reply.read() or "null")

    with ThreadPoolExecutor(len(calls)) as pool:
        return tuple(zip(*pool.map(send, calls)))


def check_largest_claims(admin):
    """Has several dealers file the largest claim at once, and then cancel it at once."""
    tokens = [new_technician(admin, f"filer{n}") for n in range(8)]
    log_ids = [call("POST", "/logs", who, harsh_log(5, MAX_CLAIM_SHIFTS + 1), 201)["id"] for who in tokens]
    assert call("POST", "/claims", tokens[0], claim(5), 422)["code"] == "too_many_rows"

    largest = claim(5, filter="engaged_at > 2027-01-05T09:30:00Z")
    statuses, claims = at_once(*[("POST", "/claims", who, largest) for who in tokens])
    assert set(statuses) == {201}, statuses
    assert all(filed["counts"]["total"] == MAX_CLAIM_SHIFTS for filed in claims)
    paths = ["/claims/" + filed["id"] for filed in claims]
    sheet = call("GET", paths[0] + "/shifts.csv", admin)
    assert len(sheet.splitlines()) == 1 + MAX_CLAIM_SHIFTS
    assert sheet == call("GET", "/shifts.csv?sort=engaged_at&filter=claim_id!%3Dnull", tokens[0])
    assert call("DELETE", "/logs/" + log_ids[0], tokens[0], status=409)["code"] == "claimed"

    # Held shifts don't count towards the limit.
    last = call("POST", "/claims", tokens[1], claim(5), 201)
    assert last["counts"]["total"] == 1

    statuses, _ = at_once(*[("POST", path + "/cancel", who, None) for path, who in zip(paths, tokens)])
    assert set(statuses) == {200}, statuses
    call("DELETE", "/logs/" + log_ids[0], tokens[0], status=204)
    assert call("GET", paths[0] + "/shifts.csv", tokens[0]) == sheet


def check_largest_page(admin):
    """Lists a full page of claims, whose texts are as long in JSON as any can be."""
    token, text = new_technician(admin, "writer"), "\x01" * 2000
    call("POST", "/logs", token, harsh_log(6, 1), 201)
    ids = []
    for _ in range(501):
        ids.append(json.load(request("POST", "/claims", token, claim(6, complaint=text)))["id"])
        assert request("POST", f"/claims/{ids[-1]}/reject", admin, {"reason": text}).status == 200

    page = call("GET", "/claims", token)
    rest = call("GET", "/claims?after=" + page["next"], token)
    assert len(page["items"]) == 500 and page["items"][0]["reason"] == text
    assert [item["id"] for item in page["items"] + rest["items"]] == ids[::-1]
    assert [item["earlier_claims"] for item in page["items"] + rest["items"]] == list(range(501))[::-1]
    assert call("GET", "/claims", admin) == page


def check_claim_races(admin, tokens):
    """Has colleagues claim and withdraw a log at once, and then cancel the claim as it's approved."""
    for vehicle in range(100, 200):
        log_id = json.load(request("POST", "/logs", tokens[0], harsh_log(vehicle, 3)))["id"]
        calls = [("POST", "/claims", who, claim(vehicle)) for who in tokens[1:4]]
        place = vehicle % 4
        calls.insert(place, ("DELETE", "/logs/" + log_id, tokens[0], None))
        statuses, replies = at_once(*calls)
        assert sorted(statuses) in ([201, 409, 422, 422], [204, 422, 422, 422]), statuses
        if 204 in statuses:
            continue

        filed = replies[statuses.index(201)]
        assert filed["counts"]["total"] == 3 and filed["id"] in replies[place]["error"]
        path = "/claims/" + filed["id"]
        statuses, _ = at_once(("POST", path + "/approve", admin, None), ("POST", path + "/cancel", tokens[0], None))
        withdrawn = request("DELETE", "/logs/" + log_id, tokens[0], None).status
        assert (*statuses, withdrawn) in [(200, 409, 409), (409, 200, 204)], (statuses, withdrawn)


def check_count_races(admin, colleagues):
    """Has colleagues and other dealers claim for one vehicle at once, and then again as they cancel."""
    dealers = [colleagues[0]] + [new_technician(admin, f"rival{n}") for n in range(3)]
    filers = colleagues[1:4] + dealers

    def read(token, path):
        return json.load(request("GET", path, token, None))["earlier_claims"]

    def file(vehicle, token, n):
        """Claims shift n, and returns the claim's path and what it first shows its filer and staff."""
        body = claim(vehicle, filter=f"engaged_at = 2027-01-05T09:30:00.{2 * n:03}Z")
        reply = request("POST", "/claims", token, body)
        assert reply.status == 201, reply.status
        filed = json.load(reply)
        path = "/claims/" + filed["id"]
        return path, filed["earlier_claims"], read(admin, path)

    with ThreadPoolExecutor(2 * len(filers)) as pool:
        for vehicle in range(200, 230):
            for who in dealers:
                assert request("POST", "/logs", who, harsh_log(vehicle, 14)).status == 201
            first = list(pool.map(file, [vehicle] * 7, filers, range(7)))
            paths, for_filers, for_staff = zip(*first)
            assert sorted(for_filers[:4]) == [0, 1, 2, 3] and for_filers[4:] == (0, 0, 0), for_filers
            assert sorted(for_staff) == list(range(7)), for_staff

            filings = pool.map(file, [vehicle] * 7, filers, range(7, 14))
            statuses, _ = at_once(*[("POST", path + "/cancel", who, None) for path, who in zip(paths, filers)])
            assert set(statuses) == {200}, statuses
            for who, (path, *shown) in zip(filers * 2, first + list(filings)):
                assert [read(who, path), read(admin, path)] == shown


def check():
    admin = log_in("admin")
    call("PUT", "/gear-pairs/1/2", admin, {"old_gear": FIRST_GEAR, "bounds": BOUNDS}, 204)
    ann, bo = new_technician(admin, "ann"), new_technician(admin, "bo")

    # Two dealers at once upload logs that have about as many shifts as fit.
    shifts = [shift(at, at + 1, [at, at + 1], 2) for at in range(0, 2 * 60_000, 2)]
    with ThreadPoolExecutor() as pool:
        replies = list(pool.map(lambda who: call("POST", "/logs", who, log(1, shifts), 201), [ann, bo]))
    assert all(reply["verdicts"] == ["normal"] * 60_000 for reply in replies)
    call("POST", "/logs", ann, log(2, shifts[:MAX_EXPORT_ROWS - 60_000]), 201)

    # Only this log's first shift overlaps a saved one, and only at the moment of the last release.
    later = [shift(at, at + 1, [at, at + 1], 2) for at in range(119_999, 119_999 + 2 * 58_000, 2)]
    assert call("POST", "/logs", ann, log(1, later), 409)["code"] == "already_uploaded"

    rows = exported(ann)
    assert len({(row["vin"], row["engaged_at"]) for row in rows}) == len(rows) == MAX_EXPORT_ROWS

    # This export is read in many batches and its list in many pages, and the sort is all ties.
    search = urllib.parse.urlencode({"filter": "engaged_at < 2027-01-05T09:30:10Z", "sort": "-verdict"})
    rows = exported(ann, search)
    assert len(rows) == 10_000 and rows == listed(ann, search)

    # One more shift, with about as many samples as fit, is too many for one export.
    flare = call("POST", "/logs", ann, log(3, [shift(0, 100, range(0, 230_001), 3)]), 201)
    assert flare["verdicts"] == ["flare"]
    assert call("GET", "/shifts.csv", ann, status=422)["code"] == "too_many_rows"
    flares = exported(ann, "filter=" + urllib.parse.quote("verdict = 'flare'"))
    assert [row["slip_ms"] for row in flares] == ["230000"]

    for sort in ["-engaged_at", "vin", "from_gear,to_gear", "-date", "-slip_ms"]:
        assert len(call("GET", "/shifts?sort=" + sort, ann)["items"]) == 500
    assert call("GET", "/shifts/counts", ann)["total"] == MAX_EXPORT_ROWS + 1
    check_slow_searches(ann, bo)

    call("DELETE", "/logs/" + replies[0]["id"], ann, status=204)
    assert call("GET", "/shifts/counts", ann)["total"] == MAX_EXPORT_ROWS + 1 - 60_000
    assert call("GET", "/shifts/counts", bo)["total"] == 60_000

    # This downshift's samples are as far apart as they may be, so it's about as long as any can be.
    longest_ms = 300 * 215_000
    downshift = {**shift(0, longest_ms, range(0, longest_ms + 1, 300), 3), "from_gear": 2, "to_gear": 1}
    call("PUT", "/gear-pairs/2/1", admin, {"new_gear": FIRST_GEAR, "bounds": BOUNDS}, 204)
    assert call("POST", "/logs", bo, log(4, [downshift]), 201)["verdicts"] == ["flare"]
    [row] = exported(bo, "filter=to_gear%3D1")
    assert row["slip_ms"] == row["torque_phase_ms"] == str(longest_ms)

    call("POST", "/logs", bo, log(9, shifts[:1], size=MAX_BODY + 1), 413)
    check_unfinished_uploads(admin, bo)

    colleagues = new_colleagues(admin)
    check_races(colleagues)
    check_claim_races(admin, colleagues)
    check_count_races(admin, colleagues)
    check_largest_claims(admin)
    check_largest_page(admin)


def wait_until_up():
    for _ in range(300):
        try:
            return urllib.request.urlopen(os.environ["URL"] + "/healthz", timeout=5)
        except OSError:
            time.sleep(0.1)
    raise TimeoutError("the server didn't start")


def with_server(run_checks):
    settings = {**os.environ, "ADMIN_NAME": "admin", "ADMIN_PASSWORD": PASSWORD}
    server = subprocess.Popen([os.environ["PROGRAM"]], env=settings)
    try:
        wait_until_up()
        run_checks()
    finally:
        server.terminate()
        server.wait()


if __name__ == "__main__":
    with_server(check)
