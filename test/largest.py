#!/usr/bin/env python3
"""Runs the built server on the largest logs, export, claims and page that its limits allow."""
import csv
import io
import json
import urllib.parse

from client import (BOUNDS, FIRST_GEAR, MAX_BODY, at_once, call, claim, harsh_log, log, new_technician,
                    normal_shifts, request, run_checks, shift)

MAX_EXPORT_ROWS = 100_000
MAX_CLAIM_SHIFTS = 10_000
FULL_LOG_SHIFTS = 60_000  # about as many as fit


def listed(token, search):
    """Returns the shifts on all of a search's pages, with each value as an export has it."""
    rows, after = [], ""
    while after is not None:
        page = call("GET", f"/shifts?{search}&after={after}", token)
        items = [{"claim_id": "", **item} for item in page["items"]]
        rows += [{name: str(value) for name, value in item.items()} for item in items]
        after = page.get("next")
    return rows


def exported(token, search=""):
    return list(csv.DictReader(io.StringIO(call("GET", "/shifts.csv?" + search, token))))


def total(token):
    return call("GET", "/shifts/counts", token)["total"]


def check_fullest_logs(admin):
    """Has two dealers upload the same full log at once, and then one of them withdraw hers."""
    ann, bo = new_technician(admin, "ann"), new_technician(admin, "bo")
    body = log(1, normal_shifts(FULL_LOG_SHIFTS))
    statuses, replies = at_once(*[("POST", "/logs", who, body) for who in [ann, bo]])
    assert set(statuses) == {201}, statuses
    assert all(reply["verdicts"] == ["normal"] * FULL_LOG_SHIFTS for reply in replies)
    call("POST", "/logs", ann, log(2, normal_shifts(1)), 201)

    # Only this log's first shift overlaps a saved one, and only at the moment of the last release.
    later = normal_shifts(58_000, start_ms=2 * FULL_LOG_SHIFTS - 1)
    assert call("POST", "/logs", ann, log(1, later), 409)["code"] == "already_uploaded"

    call("DELETE", "/logs/" + replies[0]["id"], ann, status=204)
    assert (total(ann), total(bo)) == (1, FULL_LOG_SHIFTS)


def check_longest_shifts(admin):
    """Uploads a shift with about as many samples as fit, and one that's about as long as any can be."""
    token, longest_ms = new_technician(admin, "sampler"), 300 * 215_000
    upshift = shift(0, 100, range(0, 230_001), 3)
    assert call("POST", "/logs", token, log(3, [upshift]), 201)["verdicts"] == ["flare"]
    assert [row["slip_ms"] for row in exported(token)] == ["230000"]

    downshift = {**shift(0, longest_ms, range(0, longest_ms + 1, 300), 3), "from_gear": 2, "to_gear": 1}
    call("PUT", "/gear-pairs/2/1", admin, {"new_gear": FIRST_GEAR, "bounds": BOUNDS}, 204)
    assert call("POST", "/logs", token, log(4, [downshift]), 201)["verdicts"] == ["flare"]
    [row] = exported(token, "filter=to_gear%3D1")
    assert row["slip_ms"] == row["torque_phase_ms"] == str(longest_ms)


def check_too_large_log(admin):
    """Sends a log that's one byte over the limit."""
    call("POST", "/logs", new_technician(admin, "padder"), log(9, normal_shifts(1), size=MAX_BODY + 1), 413)


def check_largest_export(admin):
    """Exports as many shifts as an export may have, and then searches them with one more."""
    token = new_technician(admin, "exporter")
    call("POST", "/logs", token, log(1, normal_shifts(FULL_LOG_SHIFTS)), 201)
    call("POST", "/logs", token, log(2, normal_shifts(MAX_EXPORT_ROWS - FULL_LOG_SHIFTS)), 201)
    rows = exported(token)
    assert len({(row["vin"], row["engaged_at"]) for row in rows}) == len(rows) == MAX_EXPORT_ROWS

    # This export is read in many batches and its list in many pages, and the sort is all ties.
    search = urllib.parse.urlencode({"filter": "engaged_at < 2027-01-05T09:30:10Z", "sort": "-verdict"})
    rows = exported(token, search)
    assert len(rows) == 10_000 and rows == listed(token, search)

    call("POST", "/logs", token, log(3, [shift(0, 100, [0, 100], 3)]), 201)
    assert call("GET", "/shifts.csv", token, status=422)["code"] == "too_many_rows"
    flares = exported(token, "filter=" + urllib.parse.quote("verdict = 'flare'"))
    assert [row["slip_ms"] for row in flares] == ["100"]

    for sort in ["-engaged_at", "vin", "from_gear,to_gear", "-date", "-slip_ms"]:
        assert len(call("GET", "/shifts?sort=" + sort, token)["items"]) == 500
    assert total(token) == MAX_EXPORT_ROWS + 1


def check_largest_claims(admin):
    """Has several dealers file the largest claim at once, and then cancel it at once."""
    tokens = [new_technician(admin, f"filer{n}") for n in range(8)]
    log_ids = [call("POST", "/logs", who, harsh_log(5, MAX_CLAIM_SHIFTS + 1), 201)["id"] for who in tokens]
    assert call("POST", "/claims", tokens[0], claim(5), 422)["code"] == "too_many_rows"

    largest = claim(5, filter="engaged_at > 2027-01-05T09:30:00Z")
    statuses, claims = at_once(*[("POST", "/claims", who, largest) for who in tokens])
    assert set(statuses) == {201}, statuses
    assert all(filed["counts"]["total"] == MAX_CLAIM_SHIFTS for filed in claims)
    paths = ["/claims/" + filed["id"] for filed in claims]
    sheet = call("GET", paths[0] + "/shifts.csv", admin)
    assert len(sheet.splitlines()) == 1 + MAX_CLAIM_SHIFTS
    assert sheet == call("GET", "/shifts.csv?sort=engaged_at&filter=claim_id!%3Dnull", tokens[0])
    assert call("DELETE", "/logs/" + log_ids[0], tokens[0], status=409)["code"] == "claimed"

    # Held shifts don't count towards the limit.
    last = call("POST", "/claims", tokens[1], claim(5), 201)
    assert last["counts"]["total"] == 1

    statuses, _ = at_once(*[("POST", path + "/cancel", who, None) for path, who in zip(paths, tokens)])
    assert set(statuses) == {200}, statuses
    call("DELETE", "/logs/" + log_ids[0], tokens[0], status=204)
    assert call("GET", paths[0] + "/shifts.csv", tokens[0]) == sheet


def check_largest_page(admin):
    """Lists a full page of claims, whose texts are as long in JSON as any can be."""
    token, text = new_technician(admin, "writer"), "\x01" * 2000
    call("POST", "/logs", token, harsh_log(6, 1), 201)
    ids = []
    for _ in range(501):
        ids.append(json.load(request("POST", "/claims", token, claim(6, complaint=text)))["id"])
        assert request("POST", f"/claims/{ids[-1]}/reject", admin, {"reason": text}).status == 200

    page = call("GET", "/claims", token)
    rest = call("GET", "/claims?after=" + page["next"], token)
    assert len(page["items"]) == 500 and page["items"][0]["reason"] == text
    assert [item["id"] for item in page["items"] + rest["items"]] == ids[::-1]
    assert [item["earlier_claims"] for item in page["items"] + rest["items"]] == list(range(501))[::-1]
    assert call("GET", "/claims", admin) == page


run_checks(check_fullest_logs, check_longest_shifts, check_too_large_log, check_largest_export,
           check_largest_claims, check_largest_page)
