#!/usr/bin/env python3
"""Lists 60 batches in 20 boxes that all share one scan of the largest size."""
import os
import random
import time

from support.audits import add_scanned_batch, freeze_and_draw, start_audit
from support.observer import sha256
from support.server import ADMIN, Server, log_in

BATCHES = 60
SCAN = random.Random(1).randbytes(64 << 20)
FILE = f"data/scans/{sha256(SCAN)}"


def check_all_are(status):
    selections = admin.call("GET", f"{audit}/selections")["selections"]
    assert [it["scan"] for it in selections] == [status] * BATCHES
    boxes = admin.call("GET", f"{audit}/retrieval-list")["boxes"]
    assert [[it["scan"] for it in box["batches"]] for box in boxes] == [[status] * 3] * 20


def seconds_for(path):
    start = time.monotonic()
    admin.call("GET", f"{audit}/{path}")
    return time.monotonic() - start


with Server():
    admin = log_in(ADMIN)
    audit = start_audit(admin)
    for i in range(BATCHES):
        add_scanned_batch(admin, audit, f"P{i}", ballots=400, box=i // 3, scan=SCAN)
    freeze_and_draw(admin, audit, size=10_000)
    check_all_are("intact")

    # Other scripts run beside this one, so it takes the best of several tries. Reading the file even
    # once for each box would take over ten times as long as a download.
    paths = ["batches/P0/scan", "selections", "retrieval-list"]
    tries = [[seconds_for(path) for path in paths] for _ in range(5)]
    download, *lists = map(min, zip(*tries))
    assert max(lists) < 3 * download, (download, lists)

    before = os.stat(FILE)
    with open(FILE, "r+b") as file:
        file.write(bytes([SCAN[0] ^ 1]))
    os.utime(FILE, ns=(before.st_atime_ns, before.st_mtime_ns))
    check_all_are("damaged")

    os.remove(FILE)
    check_all_are("missing")
