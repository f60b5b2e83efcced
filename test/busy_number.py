#!/usr/bin/env python3
"""A number that was full in each of its uses takes the longest to match, and still has to work."""
from datetime import datetime, timedelta

from harness import ADMIN, FULL, Site, account, call, register_when_free, scan, server, timed

USES = 10

with server(LABEL_LIFETIME="1s", QUIET_PERIOD="1s"):
    shipper, leeds, york = account("shipper"), Site("Leeds"), Site("York")
    travel = {"from_id": leeds.id, "to_id": york.id, "minutes": 1}
    call(ADMIN, "PUT", "/travel-times", travel)
    york.upload([scan("before any label", "BUSY", None)])
    for use in range(USES):
        began = datetime.fromisoformat(register_when_free(shipper, "BUSY", leeds)["registered_at"])
        times = [began + timedelta(microseconds=n) for n in range(FULL)]
        leeds.upload([scan(f"{use} {n}", "BUSY", at) for n, at in enumerate(times)])

    with timed(f"a label after {USES} full uses"):
        register_when_free(shipper, "BUSY", leeds)

    period = {
        "starts_at": began.isoformat(),
        "ends_at": (began + timedelta(seconds=1)).isoformat(),
        "ahead_by_seconds": 0,
    }
    with timed("each other route that matches it"):
        leeds.upload([scan("last", "BUSY", None)])
        call(ADMIN, "POST", "/scans/1/assign", {"shipment_id": 1})
        call(ADMIN, "POST", "/scans/1/hold")
        call(ADMIN, "DELETE", "/scans/1/ruling")
        call(ADMIN, "POST", f"/scanners/{leeds.scanner}/clock-periods", period)
        call(ADMIN, "DELETE", "/clock-periods/1")
        call(ADMIN, "PUT", "/travel-times", {**travel, "minutes": 2})
    assert len(call(shipper, "GET", f"/shipments/{USES}")["events"]) == FULL
