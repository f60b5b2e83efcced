#!/usr/bin/env python3
"""A bad setting stops the server as it starts, and is named on standard error."""
import os
import subprocess

from harness import ADMIN

for name, value in [("ADMIN_TOKEN", "x" * 15), ("LABEL_LIFETIME", "0s"), ("QUIET_PERIOD", "3651d")]:
    env = {**os.environ, "ADMIN_TOKEN": ADMIN, name: value}
    ended = subprocess.run([os.environ["PROGRAM"]], env=env, capture_output=True, text=True, timeout=60)
    assert ended.returncode > 0 and name in ended.stderr, (name, ended)
