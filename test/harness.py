"""What the scripts share, to start the built server and call it. It isn't a test itself."""
import json
import os
import subprocess
import time
import urllib.error
import urllib.request
from contextlib import contextmanager
from datetime import datetime, timezone

ADMIN = "a-token-that-only-this-script-uses"
BATCH = 500  # The most entries in an upload.
FULL = 1000  # The most scans in one use of a number.


def call(token, method, path, body=None, expected=(200, 201, 204)):
    request = urllib.request.Request(
        os.environ["URL"] + path,
        data=None if body is None else json.dumps(body).encode(),
        method=method,
        headers={"authorization": f"Bearer {token}", "content-type": "application/json"},
    )
    try:
        reply = urllib.request.urlopen(request, timeout=900)
    except urllib.error.HTTPError as error:
        reply = error
    text = reply.read()
    assert reply.status in expected, (method, path, reply.status, text)
    return json.loads(text) if text else None


@contextmanager
def server(**settings):
    process = subprocess.Popen(
        [os.environ["PROGRAM"]], env={**os.environ, "ADMIN_TOKEN": ADMIN, **settings}
    )
    try:
        for _ in range(600):
            assert process.poll() is None, "the server stopped"
            try:
                urllib.request.urlopen(os.environ["URL"] + "/healthz")
                break
            except OSError:
                time.sleep(0.1)
        yield
    finally:
        process.terminate()
        process.wait()


@contextmanager
def timed(what):
    began = time.monotonic()
    yield
    print(f"{what}: {time.monotonic() - began:.2f} s", flush=True)


def account(role, **more):
    id = call(ADMIN, "POST", "/accounts", {"name": role, "role": role, **more})["id"]
    return call(ADMIN, "POST", f"/accounts/{id}/token")["token"]


class Site:
    def __init__(self, name):
        self.id = call(ADMIN, "POST", "/depots", {"name": name})["id"]
        self.scanner = call(ADMIN, "POST", "/scanners", {"depot_id": self.id, "name": name})["id"]
        self.token = account("depot", depot_id=self.id)

    def upload(self, scans):
        for at in range(0, len(scans), BATCH):
            batch = scans[at : at + BATCH]
            reply = call(self.token, "POST", f"/scanners/{self.scanner}/scans", {"scans": batch})
            assert reply["results"] == ["saved"] * len(batch), reply

    def check_in(self, clock=None):
        return call(self.token, "POST", f"/scanners/{self.scanner}/check-ins", {"clock": clock})

    def withdraw_all(self):
        span = {"starts_at": "0000-01-01T00:00:00Z", "ends_at": "9999-12-31T23:59:59Z"}
        return call(ADMIN, "POST", f"/scanners/{self.scanner}/check-ins/withdraw", span)["withdrawn"]


def register(shipper, number, site, expected=(201,)):
    body = {"number": number, "origin_id": site.id, "destination_id": site.id}
    return call(shipper, "POST", "/shipments", body, expected)


def register_when_free(shipper, number, site):
    deadline = time.monotonic() + 60
    while "id" not in (label := register(shipper, number, site, expected=(201, 409))):
        assert time.monotonic() < deadline
        time.sleep(0.1)
    return label


def scan(key, number, at):
    return {"key": key, "number": number, "kind": "arrived", "scanned_at": at and at.isoformat()}


def now():
    return datetime.now(timezone.utc)
