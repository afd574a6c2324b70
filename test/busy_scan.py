#!/usr/bin/env python3
"""Asks about a good scan of the largest size while its file is in use. On a real disk it takes
long enough to read that something else can happen to it meanwhile."""
import itertools
import os
import random
import shutil
import threading
import time
from concurrent.futures import ThreadPoolExecutor
from contextlib import contextmanager
from uuid import uuid4

from support.audits import add_scanned_batch, freeze_and_draw, start_audit
from support.observer import sha256
from support.server import ADMIN, Client, Server, hire, log_in

SCAN = random.Random(1).randbytes(64 << 20)
FILE = f"data/scans/{sha256(SCAN)}"


@contextmanager
def meanwhile(act, threads=1):
    """Keeps calling `act`, 2 ms apart, for the length of a `with` block."""
    is_over = threading.Event()

    def repeat():
        while not is_over.wait(0.002):
            act()

    with ThreadPoolExecutor(threads) as pool:
        runs = [pool.submit(repeat) for _ in range(threads)]
        try:
            time.sleep(0.05)
            yield
        finally:
            is_over.set()
    for run in runs:
        run.result()


def upload_for_another_audit():
    uploader, batch = Client(clerk.token), uuid4().hex
    uploader.call("POST", f"{other}/batches", {"batch": batch, "ballots": 1, "box": 1}, 201)
    status, reply = uploader.send("PUT", f"{other}/batches/{batch}/scan", SCAN)
    assert status in (200, 503), reply  # It may have waited too long for its turn at the disk.


def touch():
    os.utime(FILE)


def set_mode():
    os.chmod(FILE, 0o600)


def link_and_unlink():
    os.link(FILE, "link")
    os.remove("link")


def replace_with_a_copy():
    os.link(next(copies), "new")
    os.replace("new", FILE)


def rewrite_in_place():
    at = random.randrange(len(SCAN))
    with open(FILE, "r+b") as file:
        file.seek(at)
        file.write(SCAN[at : at + 4096])


def check_is_intact(may_be_busy):
    """Asks each route that judges P1's scan. A finding is saved just when it gets 201."""
    def check(right_status, is_right, method, path, body=None):
        status, reply = supervisor.send(method, f"{audit}/{path}", body)
        is_busy = may_be_busy and status == 503
        assert is_busy or status == right_status and is_right(reply), (path, status, f"{reply!r:.300}")
        return not is_busy

    def saved_verdicts():
        findings = supervisor.call("GET", f"{audit}/batches/P1/findings")["findings"]
        return [it["scan"] for it in findings]

    check(200, lambda it: it["selections"][0]["scan"] == "intact", "GET", "selections")
    check(200, lambda it: it["boxes"][0]["batches"][0]["scan"] == "intact", "GET", "retrieval-list")
    check(200, lambda it: it == SCAN, "GET", "batches/P1/scan")
    for finding in [{"result": "matches"}, {"result": "paper_not_found", "note": "Not in box 7"}]:
        before = saved_verdicts()
        is_saved = check(201, lambda it: it["scan"] == "intact", "POST", "batches/P1/findings", finding)
        assert saved_verdicts() == before + ["intact"] * is_saved


def check_is_damaged():
    assert supervisor.call("GET", f"{audit}/selections")["selections"][0]["scan"] == "damaged"
    assert supervisor.call("GET", f"{audit}/batches/P1/scan", status=409)["error"] == "scan_damaged"


with Server():
    admin = log_in(ADMIN)
    supervisor, clerk = hire(admin, "supervisor"), hire(admin, "clerk")
    audit, other = start_audit(supervisor, "Mayor"), start_audit(supervisor, "Sheriff")
    add_scanned_batch(clerk, audit, "P1", ballots=412, box=7, scan=SCAN)
    freeze_and_draw(supervisor, audit, size=1)

    with meanwhile(upload_for_another_audit, threads=8):
        for _ in range(4):
            check_is_intact(may_be_busy=True)

    # Whatever another program does to the file, only its bytes count.
    copies = itertools.cycle([shutil.copy(FILE, f"copy{i}") for i in range(2)])
    for act in [touch, set_mode, link_and_unlink, replace_with_a_copy, rewrite_in_place]:
        with meanwhile(act):
            check_is_intact(may_be_busy=True)
    check_is_intact(may_be_busy=False)

    with open(FILE, "r+b") as file:
        file.write(bytes([SCAN[0] ^ 1]))
    check_is_damaged()
    Client(clerk.token).call("PUT", f"{audit}/batches/P1/scan", SCAN)
    check_is_intact(may_be_busy=False)
