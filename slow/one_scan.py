#!/usr/bin/env python3
"""Gives all 100,000 batches of an audit one scan, and checks that uploads and pages stay quick.

It can take over a minute. Run it in an empty folder, with PROGRAM and a free PORT set.
"""
import statistics
import sys
import time
from concurrent.futures import ProcessPoolExecutor
from pathlib import Path
from urllib.parse import quote

sys.path.insert(0, str(Path(__file__).resolve().parent.parent / "test"))
from support.audits import add_scanned_batch, freeze, start_audit
from support.full_size import BATCHES, CLERKS, batch_id, timed
from support.server import ADMIN, Client, Server, log_in

FIRST_PAGE = 1000


def upload(token, audit, numbers):
    clerk = Client(token)
    for i in numbers:
        add_scanned_batch(clerk, audit, batch_id(i), ballots=1, box=1, scan=b"sheet")


def typical_times(clerk, audit):
    """How long an upload and a full page usually take, in ms."""
    def typical(*call):
        times = []
        for _ in range(51):
            start = time.monotonic()
            clerk.call(*call)
            times.append(1000 * (time.monotonic() - start))
        return round(statistics.median(times), 2)

    return (
        typical("PUT", f"{audit}/batches/{batch_id(0)}/scan", b"sheet"),
        typical("GET", f"{audit}/batches?limit={FIRST_PAGE}"),
    )


if __name__ == "__main__":
    with Server():
        admin = log_in(ADMIN)
        audit = start_audit(admin)
        upload(admin.token, audit, range(FIRST_PAGE))
        with_few = typical_times(admin, audit)

        shares = [range(FIRST_PAGE + i, BATCHES, CLERKS) for i in range(CLERKS)]
        with timed("upload"), ProcessPoolExecutor(CLERKS) as pool:
            list(pool.map(upload, [admin.token] * CLERKS, [audit] * CLERKS, shares))

        admin = Client(admin.token)
        with_all = typical_times(admin, audit)
        print(f"ms for an upload and a page: {with_few} at first, and {with_all} when full")
        # Visiting every batch that shares the scan would take 100 times as long.
        assert all(full < 5 * first for first, full in zip(with_few, with_all))
        with timed("freeze"):
            assert freeze(admin, audit)["batches_with_shared_scans"] == BATCHES

    with timed("restart and every page"), Server():
        admin = Client(admin.token)
        assert admin.call("GET", audit)["batches_with_shared_scans"] == BATCHES
        named, cursor = [], ""
        while cursor is not None:
            page = admin.call("GET", f"{audit}/batches?limit=1000&from={quote(cursor)}")
            named += [batch["same_scan_as"] for batch in page["batches"]]
            cursor = page["next"]
        assert named == [batch_id(1)] + [batch_id(0)] * (BATCHES - 1)
