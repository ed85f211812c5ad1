"""Starts the built server and talks to it, for the scripts here and in slow/. It isn't one itself."""
import json
import os
import subprocess
import time
import urllib.error
import urllib.request
from concurrent.futures import ThreadPoolExecutor

MAX_BODY = 10 << 20
PASSWORD = "a password for this test"
FIRST_GEAR = {"ratio": 2.5, "tolerance_rpm": 0}
BOUNDS = {"max_slip_ms": 50, "min_torque_phase_ms": 1, "max_torque_phase_ms": 250}


def run_checks(*checks):
    """Starts a server that has bounds for a 1-2 shift, and calls each check with staff's token.

    Each check adds the dealers that it needs, so none relies on another.
    """
    settings = {**os.environ, "ADMIN_NAME": "admin", "ADMIN_PASSWORD": PASSWORD}
    server = subprocess.Popen([os.environ["PROGRAM"]], env=settings)
    try:
        wait_until_up()
        admin = log_in("admin")
        call("PUT", "/gear-pairs/1/2", admin, {"old_gear": FIRST_GEAR, "bounds": BOUNDS}, 204)
        for check in checks:
            print(check.__name__)
            check(admin)
    finally:
        server.terminate()
        server.wait()


def wait_until_up():
    for _ in range(300):
        try:
            return urllib.request.urlopen(os.environ["URL"] + "/healthz", timeout=5)
        except OSError:
            time.sleep(0.1)
    raise TimeoutError("the server didn't start")


def encode(value):
    return json.dumps(value, separators=(",", ":")).encode()


def request(method, path, token, body):
    headers = {"content-type": "application/json"}
    if token:
        headers["authorization"] = "Bearer " + token
    data = body if body is None or isinstance(body, bytes) else encode(body)
    sent = urllib.request.Request(os.environ["URL"] + path, data, headers, method=method)
    try:
        return urllib.request.urlopen(sent, timeout=60)
    except urllib.error.HTTPError as error:
        return error


def call(method, path, token=None, body=None, status=200):
    start = time.monotonic()
    reply = request(method, path, token, body)
    text = reply.read().decode("utf-8-sig")
    print(f"{method} {path[:60]}: {reply.status} in {time.monotonic() - start:.2f} s")
    assert reply.status == status, text[:500]
    is_json = "json" in reply.headers.get("content-type", "")
    return json.loads(text, parse_float=str) if is_json else text


def at_once(*calls):
    """Sends each (method, path, token, body), and returns their statuses and their JSON."""
    def send(sent):
        reply = request(*sent)
        return reply.status, json.loads(reply.read() or "null")

    with ThreadPoolExecutor(len(calls)) as pool:
        return tuple(zip(*pool.map(send, calls)))


def log_in(name):
    return call("POST", "/login", body={"name": name, "password": PASSWORD})["token"]


def new_colleagues(admin, names):
    """Adds a dealer that has these technicians, and returns their tokens."""
    dealer = call("POST", "/dealers", admin, {"name": names[0]}, 201)["id"]
    for name in names:
        call("POST", f"/dealers/{dealer}/technicians", admin, {"name": name, "password": PASSWORD}, 201)
    return [log_in(name) for name in names]


def new_technician(admin, name):
    return new_colleagues(admin, [name])[0]


def shift(engaged_ms, released_ms, times, input_rpm):
    samples = [{"at_ms": at, "input_rpm": input_rpm, "output_rpm": 1} for at in times]
    return {"from_gear": 1, "to_gear": 2, "engaged_ms": engaged_ms, "released_ms": released_ms,
            "samples": samples}


def normal_shifts(count, start_ms=0):
    """Returns shifts that are as short and as close together as normal ones can be."""
    return [shift(at, at + 1, [at, at + 1], 2) for at in range(start_ms, start_ms + 2 * count, 2)]


def log(vehicle, shifts, size=MAX_BODY):
    """Returns a log's JSON, padded by default to the largest size that's allowed."""
    body = encode({"vin": f"TEST{vehicle:013}", "started_at": "2027-01-05T09:30:00Z", "shifts": shifts})
    assert len(body) <= MAX_BODY
    return body.ljust(size)


def harsh_log(vehicle, count):
    return log(vehicle, [shift(at, at, [at, at + 1], 2) for at in range(0, 2 * count, 2)], size=0)


def claim(vehicle, **fields):
    return {"vin": f"TEST{vehicle:013}", "repair_order": "RO-1", "complaint": "Harsh", **fields}
