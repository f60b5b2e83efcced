#!/usr/bin/env python3
"""Corrections have to work however many numbers they affect. The server gets little memory, so that
a few minutes' uploads stand in for years of them. Run this after `stet build`, with:

    DATA=$(mktemp -d) kit/bin/with-database slow/wide_corrections.py"""
import os
import sys
from concurrent.futures import ThreadPoolExecutor
from datetime import timedelta

sys.path.append("test")
from largest import ADMIN, Site, account, call, now, register, scan, server, timed

NUMBERS = int(os.environ.get("NUMBERS", 200_000))
os.environ.update(PROGRAM="tmp/main", PORT="8089", URL="http://127.0.0.1:8089")

numbers = [f"N{n:039}" for n in range(NUMBERS)]
samples = numbers[:: NUMBERS // 20] + numbers[-1:]


def reasons():
    pages = [call(ADMIN, "GET", f"/numbers/{number}/scans") for number in samples]
    return {tuple(sorted(each["review_reason"] or "" for each in page["items"])) for page in pages}


with server():
    shipper, sites = account("shipper"), [Site("Leeds"), Site("York")]
    for number in samples:
        register(shipper, number, sites[0])

    # The first depot's clock is a day slow.
    at, day = now(), timedelta(days=1)

    def upload_all(site, reading):
        site.upload([scan(number, number, reading) for number in numbers])

    with timed(f"{2 * NUMBERS} scans"), ThreadPoolExecutor(2) as pool:
        list(pool.map(upload_all, sites, [at - day, at]))
    assert reasons() == {("", "no_fit")}

with server(STET_MEMORY="64M"):
    period = {
        "starts_at": at.isoformat(),
        "ends_at": (at + day).isoformat(),
        "ahead_by_seconds": -86400,
    }
    with timed("a clock period over all of them"):
        call(ADMIN, "POST", f"/scanners/{sites[0].scanner}/clock-periods", period)
    assert reasons() == {("", "")}

    travel = {"from_id": sites[0].id, "to_id": sites[1].id, "minutes": 600}
    with timed("a travel time over all of them"):
        call(ADMIN, "PUT", "/travel-times", travel)
    assert reasons() == {("conflicting", "conflicting")}
