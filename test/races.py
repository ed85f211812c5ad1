#!/usr/bin/env python3
"""Races uploads, filings, closings and withdrawals on the built server and a real database."""
import json
from concurrent.futures import ThreadPoolExecutor

from client import at_once, claim, harsh_log, log, new_colleagues, new_technician, request, run_checks, shift


def check_upload_races(admin):
    """Has colleagues send overlapping logs at once, which can deadlock inside a real database."""
    tokens = new_colleagues(admin, [f"uploader{n}" for n in range(12)])

    def send(vehicle, n):
        body = log(vehicle, [shift(n, n + 100, [n, n + 100], 2)], size=0)
        return request("POST", "/logs", tokens[n], body).status

    with ThreadPoolExecutor(len(tokens)) as pool:
        for vehicle in range(100):
            statuses = sorted(pool.map(send, [vehicle] * len(tokens), range(len(tokens))))
            assert statuses == [201] + [409] * (len(tokens) - 1), statuses


def check_claim_races(admin):
    """Has colleagues claim and withdraw a log at once, and then cancel the claim as it's approved."""
    tokens = new_colleagues(admin, [f"claimer{n}" for n in range(4)])
    for vehicle in range(100, 200):
        log_id = json.load(request("POST", "/logs", tokens[0], harsh_log(vehicle, 3)))["id"]
        calls = [("POST", "/claims", who, claim(vehicle)) for who in tokens[1:4]]
        place = vehicle % 4
        calls.insert(place, ("DELETE", "/logs/" + log_id, tokens[0], None))
        statuses, replies = at_once(*calls)
        assert sorted(statuses) in ([201, 409, 422, 422], [204, 422, 422, 422]), statuses
        if 204 in statuses:
            continue

        filed = replies[statuses.index(201)]
        assert filed["counts"]["total"] == 3 and filed["id"] in replies[place]["error"]
        path = "/claims/" + filed["id"]
        statuses, _ = at_once(("POST", path + "/approve", admin, None), ("POST", path + "/cancel", tokens[0], None))
        withdrawn = request("DELETE", "/logs/" + log_id, tokens[0], None).status
        assert (*statuses, withdrawn) in [(200, 409, 409), (409, 200, 204)], (statuses, withdrawn)


def check_count_races(admin):
    """Has colleagues and other dealers claim for one vehicle at once, and then again as they cancel."""
    colleagues = new_colleagues(admin, [f"counter{n}" for n in range(4)])
    dealers = [colleagues[0]] + [new_technician(admin, f"rival{n}") for n in range(3)]
    filers = colleagues[1:4] + dealers

    def read(token, path):
        return json.load(request("GET", path, token, None))["earlier_claims"]

    def file(vehicle, token, n):
        """Claims shift n, and returns the claim's path and what it first shows its filer and staff."""
        body = claim(vehicle, filter=f"engaged_at = 2027-01-05T09:30:00.{2 * n:03}Z")
        reply = request("POST", "/claims", token, body)
        assert reply.status == 201, reply.status
        filed = json.load(reply)
        path = "/claims/" + filed["id"]
        return path, filed["earlier_claims"], read(admin, path)

    with ThreadPoolExecutor(2 * len(filers)) as pool:
        for vehicle in range(200, 230):
            for who in dealers:
                assert request("POST", "/logs", who, harsh_log(vehicle, 14)).status == 201
            first = list(pool.map(file, [vehicle] * 7, filers, range(7)))
            paths, for_filers, for_staff = zip(*first)
            assert sorted(for_filers[:4]) == [0, 1, 2, 3] and for_filers[4:] == (0, 0, 0), for_filers
            assert sorted(for_staff) == list(range(7)), for_staff

            filings = pool.map(file, [vehicle] * 7, filers, range(7, 14))
            statuses, _ = at_once(*[("POST", path + "/cancel", who, None) for path, who in zip(paths, filers)])
            assert set(statuses) == {200}, statuses
            for who, (path, *shown) in zip(filers * 2, first + list(filings)):
                assert [read(who, path), read(admin, path)] == shown


run_checks(check_upload_races, check_claim_races, check_count_races)
