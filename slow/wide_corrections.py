#!/usr/bin/env python3
"""Corrections and withdrawals have to work however many numbers they affect. The server gets little
memory, so that a few minutes' uploads stand in for years of them. Run this after `stet build`, with:

    DATA=$(mktemp -d) kit/bin/with-database slow/wide_corrections.py"""
import os
import subprocess
import sys
from concurrent.futures import ThreadPoolExecutor
from datetime import timedelta

sys.path.append("test")
from harness import ADMIN, BATCH, Site, account, call, now, register, scan, server, timed

NUMBERS = int(os.environ.get("NUMBERS", 200_000))
CHECK_INS = int(os.environ.get("CHECK_INS", 1_000_000))
os.environ.update(PROGRAM="tmp/main", PORT="8089", URL="http://127.0.0.1:8089")

numbers = [f"N{n:039}" for n in range(NUMBERS)]
samples = numbers[:: NUMBERS // 20] + numbers[-1:]


def reasons():
    pages = [call(ADMIN, "GET", f"/numbers/{number}/scans") for number in samples]
    return {tuple(sorted(each["review_reason"] or "" for each in page["items"])) for page in pages}


with server():
    shipper, sites = account("shipper"), [Site("Leeds"), Site("York")]
    for number in samples:
        register(shipper, number, sites[0])

    # The first scanner has checked in every five minutes for nearly ten years.
    past = f"""
        insert into check_in (scanner_id, at)
        select {sites[0].scanner}, now() - n * interval '5 minutes'
        from generate_series({CHECK_INS}, 1, -1) n"""
    subprocess.run(["psql", "-qc", past, os.environ["DATABASE_URL"]], check=True)

    # The first depot's clock is a day slow.
    at, day = now(), timedelta(days=1)

    def upload_all(site, reading):
        for start in range(0, NUMBERS, BATCH):
            site.check_in()
            site.upload([scan(number, number, reading) for number in numbers[start : start + BATCH]])

    with timed(f"{2 * NUMBERS} scans"), ThreadPoolExecutor(2) as pool:
        list(pool.map(upload_all, sites, [at - day, at]))
    assert reasons() == {("", "before_check_in")}

with server(STET_MEMORY="64M"):
    with timed("a withdrawal over all of them"):
        assert sites[0].withdraw_all() == CHECK_INS + len(range(0, NUMBERS, BATCH))
    assert reasons() == {("", "no_fit")}

    period = {
        "starts_at": at.isoformat(),
        "ends_at": (at + day).isoformat(),
        "ahead_by_seconds": -86400,
    }
    with timed("a clock period over all of them"):
        call(ADMIN, "POST", f"/scanners/{sites[0].scanner}/clock-periods", period)
    assert reasons() == {("", "")}

    travel = {"from_id": sites[0].id, "to_id": sites[1].id, "minutes": 600}
    with timed("a travel time over all of them"):
        call(ADMIN, "PUT", "/travel-times", travel)
    assert reasons() == {("conflicting", "conflicting")}
