#!/usr/bin/env python3
"""Runs the built server with its largest requests, racing uploads and a real reuse.

NUMBERS and FULL_NUMBERS make it larger, for timing by hand."""
import os
import random
import time
from concurrent.futures import ThreadPoolExecutor
from datetime import datetime, timedelta

from harness import (
    ADMIN, BATCH, FULL, Site, account, call, now, register, register_when_free, scan, server, timed,
)

NUMBERS = int(os.environ.get("NUMBERS", 3000))
FULL_NUMBERS = int(os.environ.get("FULL_NUMBERS", 5))


def review_size(reason=""):
    size, after = 0, ""
    while after is not None:
        page = call(ADMIN, "GET", f"/review?reason={reason}&after={after}")
        size, after = size + len(page["items"]), page.get("next")
    return size


def many_numbers(shipper, sites):
    numbers = [f"N{n:039}" for n in range(NUMBERS)]
    with timed(f"{NUMBERS} labels"), ThreadPoolExecutor(4) as pool:
        list(pool.map(lambda number: register(shipper, number, sites[0]), numbers))

    # The first depot's clock is a day slow. Each depot has the numbers in an order of its own.
    at, day = now(), timedelta(days=1)

    def upload_all(site):
        reading = at - day if site is sites[0] else at
        mixed = random.Random(site.id).sample(numbers, NUMBERS)
        site.upload([scan(number.ljust(100, "\U0001f4e6"), number, reading) for number in mixed])

    with timed(f"{NUMBERS * len(sites)} racing scans"), ThreadPoolExecutor(len(sites)) as pool:
        list(pool.map(upload_all, sites))
    assert review_size() == NUMBERS

    period = {
        "starts_at": at.isoformat(),
        "ends_at": (at + day).isoformat(),
        "ahead_by_seconds": -86400,
    }
    with timed("a clock period over all of them"):
        call(ADMIN, "POST", f"/scanners/{sites[0].scanner}/clock-periods", period)
    assert review_size() == 0

    pair = {"from_id": sites[0].id, "to_id": sites[1].id}
    with timed("a travel time over all of them"):
        call(ADMIN, "PUT", "/travel-times", {**pair, "minutes": 600})
    assert review_size() == 2 * NUMBERS
    call(ADMIN, "PUT", "/travel-times", {**pair, "minutes": 0})
    assert review_size() == 0


def full_numbers(shipper, sites):
    site = sites[0]
    numbers = [f"FULL{n}" for n in range(FULL_NUMBERS)]
    ids = [register(shipper, number, site)["id"] for number in numbers]
    for number in numbers:
        scans = [scan(f"{number} {n}", number, now() if n % 5 else None) for n in range(1, FULL)]
        for index, each in enumerate(sites):
            each.upload(scans[index :: len(sites)])
    with timed(f"one upload that fills {FULL_NUMBERS} numbers"):
        site.upload([scan(number, number, None) for number in numbers])
    assert len(call(shipper, "GET", f"/shipments/{ids[0]}")["events"]) == FULL

    too_many = {"scans": [scan("k", "A1", None)] * (BATCH + 1)}
    call(site.token, "POST", f"/scanners/{site.scanner}/scans", too_many, expected=(400,))


def slow_clock(shipper, site):
    label = register(shipper, "SLOW", site)
    began = datetime.fromisoformat(label["registered_at"])
    readings = [began - timedelta(minutes=5) * n / FULL for n in range(1, FULL + 1)]
    with timed("a full number of scans in the grace"):
        site.upload([scan("k", "SLOW", at) for at in readings])
    events = call(shipper, "GET", f"/shipments/{label['id']}")["events"]
    assert [event["happened_at"] for event in events] == [label["registered_at"]] * FULL


def false_check_ins(sites):
    held_back, other = sites
    numbers = [f"HELD{n}" for n in range(NUMBERS)]
    old = [scan("k", number, now() - timedelta(days=1)) for number in numbers]
    for at in range(0, NUMBERS, 100):
        held_back.check_in()
        held_back.upload(old[at : at + 100])
    assert review_size("before_check_in") == NUMBERS

    # The other depot's uploads match the same numbers, in another order.
    with timed("a withdrawal over all of them"), ThreadPoolExecutor(1) as pool:
        racing = pool.submit(other.upload, old[::-1])
        assert held_back.withdraw_all() == len(range(0, NUMBERS, 100))
        racing.result()
    assert review_size("before_check_in") == 0

    with timed("the largest check-in"):
        assert held_back.check_in([[0]] * 13_000)["ahead_by_seconds"] is None


def odd_entries(site):
    def results(entries):
        path = f"/scanners/{site.scanner}/scans"
        return call(site.token, "POST", path, {"scans": entries})["results"]

    # These have to reach the database unchanged, or a repeat wouldn't be known.
    keys = ["NULL", " a ", '"', "\\", "{a,b}", "\n"]
    good = [scan(key, "ODD", None) for key in keys]
    junk = [[0]] * 400  # This nearly fills the largest body.
    undated = [{**scan(f"{n}", "ODD", None), "scanned_at": junk} for n in range(BATCH // 2)]
    invalid = [junk] * (BATCH // 2 - len(good))
    entries, refused = invalid + undated + good, ["invalid"] * len(invalid)
    kept = ["saved_undated"] * len(undated) + ["saved"] * len(good)
    with timed("the largest upload of bad entries"):
        assert results(entries) == refused + kept
    assert results(entries) == refused + ["repeat"] * len(kept)


def reuse(shipper, site, far):
    first = register(shipper, "AGAIN", site)
    second = register_when_free(shipper, "AGAIN", site)
    began = [datetime.fromisoformat(label["registered_at"]) for label in (first, second)]
    assert began[1] - began[0] >= timedelta(seconds=2)
    site.upload([scan("late", "AGAIN", began[0])])
    far.upload([scan("undated", "AGAIN", None)])
    tokens = [
        call(shipper, "POST", f"/shipments/{label['id']}/recipient-token")["token"]
        for label in (first, second)
    ]

    def times():
        histories = [call(token, "GET", "/parcel")["events"] for token in tokens]
        return [[event["happened_at"] for event in events] for events in histories]

    # With such short terms the late scan is in the second label's grace, until travel rules that out.
    assert times() == [[], []] and review_size("ambiguous") == 2
    call(ADMIN, "PUT", "/travel-times", {"from_id": site.id, "to_id": far.id, "minutes": 60})
    far.upload([scan("second's", "AGAIN", began[1])])
    assert times() == [[first["registered_at"]], [second["registered_at"]]]
    assert review_size() == 1


def resent_after_reuse(shipper, site):
    numbers = [f"RESENT{n}" for n in range(BATCH)]
    entries = [scan("k", number, None) for number in numbers]
    for use in ("first", "second"):
        with ThreadPoolExecutor(4) as pool:
            list(pool.map(lambda number: register(shipper, number, site), numbers))
        with timed(f"the largest upload with no readings, in its numbers' {use} use"):
            site.upload(entries)
        reply = call(site.token, "POST", f"/scanners/{site.scanner}/scans", {"scans": entries})
        assert reply["results"] == ["repeat"] * BATCH
        time.sleep(2)  # Every number is free again by then.


with server():
    shipper = account("shipper")
    sites = [Site(name) for name in ("Leeds", "York", "Paris", "Lyon")]
    many_numbers(shipper, sites)
    full_numbers(shipper, sites)
    slow_clock(shipper, sites[1])

with server(LABEL_LIFETIME="1s", QUIET_PERIOD="1s"):
    reuse(shipper, sites[2], Site("Hull"))
    odd_entries(sites[3])
    false_check_ins(sites[1:3])
    resent_after_reuse(shipper, sites[0])
