#!/usr/bin/env python3
"""Has several people upload, list, download and check scans of the largest size at once."""
import random
from concurrent.futures import ThreadPoolExecutor

from support.server import ADMIN, Client, Server, hire, log_in

SCAN_BYTES, BATCHES = 64 << 20, 6
filler = random.Random(1).randbytes(SCAN_BYTES - 1)


def scan(i):
    return bytes([i]) + filler


def upload(i):
    clerk = Client(admin.token)
    clerk.call("POST", f"{audit}/batches", {"batch": f"P{i}", "ballots": 100, "box": 1}, 201)
    clerk.call("PUT", f"{audit}/batches/P{i}/scan", scan(i))


def observe(i):
    client = Client(observer.token)
    selections = client.call("GET", f"{audit}/selections")["selections"]
    assert [it["scan"] for it in selections] == ["intact"] * BATCHES
    assert client.call("GET", f"{audit}/batches/P{i}/scan") == scan(i)


def add_finding(i):
    clerk = Client(admin.token)
    clerk.call("POST", f"{audit}/batches/P{i}/findings", {"result": "matches"}, 201)


with Server(), ThreadPoolExecutor(BATCHES) as pool:
    admin = log_in(ADMIN)
    observer = hire(admin, "observer")
    audit = "/audits/" + admin.call("POST", "/audits", {"name": "May primary"}, 201)["id"]
    list(pool.map(upload, range(BATCHES)))

    # One byte more is refused before it's sent.
    too_large = Client().connection
    headers = {"Authorization": f"Bearer {admin.token}", "Content-Length": SCAN_BYTES + 1}
    too_large.request("PUT", f"{audit}/batches/P0/scan", headers=headers)
    assert too_large.getresponse().status == 413

    admin = Client(admin.token)
    admin.call("POST", f"{audit}/freeze")
    admin.call("PUT", f"{audit}/seed", {"seed": "1"})
    admin.call("PUT", f"{audit}/sample", {"size": 100})
    list(pool.map(observe, range(BATCHES)))
    list(pool.map(add_finding, range(BATCHES)))
