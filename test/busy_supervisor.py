#!/usr/bin/env python3
"""A supervisor who always has a correction running can still be shut out."""
import time
from concurrent.futures import ThreadPoolExecutor
from datetime import timedelta

from harness import ADMIN, Site, call, now, scan, server, timed

NUMBERS = 20_000
reading = now() - timedelta(days=2)
replaced_at = float("inf")


def upload_all(site):
    site.upload([scan("k", f"D{site.id}N{n}", reading) for n in range(NUMBERS)])


def record_periods(token, site):
    """Returns the ids of the periods that it recorded before it was shut out."""
    ids, deadline = [], time.monotonic() + 30
    while (began := time.monotonic()) < deadline or began > replaced_at:
        n = len(ids) + 1
        starts_at = reading + timedelta(minutes=n)
        period = {
            "starts_at": starts_at.isoformat(),
            "ends_at": (starts_at + timedelta(seconds=1)).isoformat(),
            "ahead_by_seconds": -60 * n,
        }
        expected = (401,) if began > replaced_at else (201, 401)
        reply = call(token, "POST", f"/scanners/{site.scanner}/clock-periods", period, expected)
        if "id" not in reply:
            break
        ids.append(reply["id"])
    return ids


with server(), ThreadPoolExecutor(2) as pool:
    sites = [Site("Leeds"), Site("York")]
    list(pool.map(upload_all, sites))
    sue = call(ADMIN, "POST", "/accounts", {"name": "Sue", "role": "supervisor"})["id"]
    token = call(ADMIN, "POST", f"/accounts/{sue}/token")["token"]

    loops = []
    for site, pause in zip(sites, [1.5, 4.5]):
        loops.append(pool.submit(record_periods, token, site))
        time.sleep(pause)

    asked_at = time.monotonic()
    with timed("a busy supervisor's new token"):
        call(ADMIN, "POST", f"/accounts/{sue}/token", expected=(201,))
    replaced_at = time.monotonic()
    assert replaced_at - asked_at < 5
    call(token, "GET", "/review", expected=(401,))

    for site, loop in zip(sites, loops):
        ids = loop.result()
        listed = call(ADMIN, "GET", f"/scanners/{site.scanner}/clock-periods?limit=100")["items"]
        assert ids and [(each["id"], each["recorded_by"]) for each in listed] == [(id, sue) for id in ids]
