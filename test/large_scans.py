#!/usr/bin/env python3
"""Has several people upload, list, download and check scans of the largest size at once."""
import random
from concurrent.futures import ThreadPoolExecutor

from support.audits import add_scanned_batch, freeze_and_draw, start_audit
from support.server import ADMIN, Client, Server, hire, log_in

SCAN_BYTES, BATCHES = 64 << 20, 6
filler = random.Random(1).randbytes(SCAN_BYTES - 1)


def scan(i):
    return bytes([i]) + filler


def upload(i):
    add_scanned_batch(Client(admin.token), audit, f"P{i}", ballots=100, box=1, scan=scan(i))


def observe(i):
    client = Client(observer.token)
    selections = client.call("GET", f"{audit}/selections")["selections"]
    assert [it["scan"] for it in selections] == ["intact"] * BATCHES
    assert client.call("GET", f"{audit}/batches/P{i}/scan") == scan(i)


def add_finding(i):
    clerk = Client(admin.token)
    clerk.call("POST", f"{audit}/batches/P{i}/findings", {"result": "matches"}, 201)


with Server(), ThreadPoolExecutor(BATCHES) as pool:
    admin = log_in(ADMIN)
    observer = hire(admin, "observer")
    audit = start_audit(admin)
    list(pool.map(upload, range(BATCHES)))

    # One byte more is refused before it's sent.
    too_large = Client().connection
    headers = {"Authorization": f"Bearer {admin.token}", "Content-Length": SCAN_BYTES + 1}
    too_large.request("PUT", f"{audit}/batches/P0/scan", headers=headers)
    assert too_large.getresponse().status == 413

    admin = Client(admin.token)
    freeze_and_draw(admin, audit, size=100, seed="1")
    list(pool.map(observe, range(BATCHES)))
    list(pool.map(add_finding, range(BATCHES)))
