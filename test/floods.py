#!/usr/bin/env python3
"""Floods the built server from one account, and expects others to be answered meanwhile."""
import http.client
import os
import select
import time
import urllib.parse

from client import PASSWORD, call, log, new_technician, normal_shifts, run_checks


def check_slow_searches(admin):
    """Sends more slow searches than the server has database connections, and then hangs up."""
    searcher, bystander = new_technician(admin, "searcher"), new_technician(admin, "bystander")
    for vehicle in [1, 2]:
        call("POST", "/logs", searcher, log(vehicle, normal_shifts(50_000)), 201)
    call("POST", "/logs", bystander, log(1, normal_shifts(60_000)), 201)

    search = urllib.parse.quote(" or ".join(f"vin contains 'Z{n}'" for n in range(490)))
    address = urllib.parse.urlsplit(os.environ["URL"]).netloc
    connections = [http.client.HTTPConnection(address) for _ in range(32)]
    for connection in connections:
        connection.request("GET", "/shifts/counts?filter=" + search,
                           headers={"authorization": "Bearer " + searcher})
    time.sleep(1)
    call("GET", "/shifts?limit=1", bystander)
    ended, _, _ = select.select([connection.sock for connection in connections], [], [], 0)
    assert not ended, "another dealer had to wait for these searches"
    for connection in connections:
        connection.close()


def check_unfinished_uploads(admin):
    """Leaves more uploads unfinished than the server runs requests, and then ends their session."""
    stolen, bystander = new_technician(admin, "victim"), new_technician(admin, "neighbor")
    body = log(7, normal_shifts(1))
    address = urllib.parse.urlsplit(os.environ["URL"]).netloc
    connections = [http.client.HTTPConnection(address) for _ in range(600)]
    for connection in connections:
        connection.request("POST", "/logs", body[:1], {
            "authorization": "Bearer " + stolen, "content-type": "application/json",
            "content-length": str(len(body))})
    owner = call("POST", "/password", stolen, {"old_password": PASSWORD, "new_password": PASSWORD})["token"]

    start = time.monotonic()
    for who in [owner, bystander]:
        call("GET", "/shifts?limit=1", who)
        call("POST", "/logs", who, log(8, normal_shifts(1)), 201)
    assert time.monotonic() - start < 10, "these had to wait for the unfinished uploads"

    connections[0].send(body[1:])
    assert connections[0].getresponse().status in (401, 503)
    assert call("GET", "/shifts/counts", owner)["total"] == 1
    for connection in connections:
        connection.close()


run_checks(check_slow_searches, check_unfinished_uploads)
