#!/usr/bin/env python3
"""Sends the largest audit that the limits allow through each route of the built server.

It can take over a minute. Run it in an empty folder, with PROGRAM and a free PORT set.
"""
import sys
from concurrent.futures import ProcessPoolExecutor
from pathlib import Path

sys.path.insert(0, str(Path(__file__).resolve().parent.parent / "test"))
from support.audits import add_scanned_batch, draw_sample, enter_seed, freeze, start_audit
from support.boxes import check_box_report
from support.full_size import BATCHES, CLERKS, batch_id, timed
from support.observer import check_sample, check_sign_off
from support.server import ADMIN, Client, Server, hire, log_in

BALLOTS, DRAWS = 10_000_000, 10_000
FINDING = {"result": "paper_not_found", "note": "\N{BALLOT BOX WITH BALLOT}" * 1000}


def upload(token, audit, first):
    clerk = Client(token)
    for i in range(first, BATCHES, CLERKS):
        add_scanned_batch(clerk, audit, batch_id(i), BALLOTS, box=i // 10, scan=b"sheet %d" % i)


def add_findings(token, audit, batches):
    staff = Client(token)
    for batch in batches:
        staff.call("POST", f"{audit}/batches/{batch}/findings", FINDING, 201)


if __name__ == "__main__":
    with Server():
        admin = log_in(ADMIN)
        audit = start_audit(admin, "x" * 200)
        with timed("upload"), ProcessPoolExecutor(CLERKS) as pool:
            list(pool.map(upload, [admin.token] * CLERKS, [audit] * CLERKS, range(CLERKS)))

        admin = Client(admin.token)
        admin.call("POST", f"{audit}/batches", {"batch": "extra", "ballots": 1, "box": 1}, 409)
        with timed("freeze"):
            assert freeze(admin, audit)["ballots"] == BATCHES * BALLOTS
        enter_seed(admin, audit, "6" * 100)
        with timed("draw"):
            draw_sample(admin, audit, DRAWS)

    with timed("restart and the rest"), Server():
        admin = Client(admin.token)
        observer = hire(admin, "observer")
        with timed("totals"):
            totals = observer.call("GET", audit)
        assert (totals["batches"], totals["batches_with_shared_scans"]) == (BATCHES, 0)
        assert len(admin.call("GET", f"{audit}/batches?limit=1000")["batches"]) == 1000
        with timed("repeat the draw"):
            draws, _ = check_sample(observer, audit)
        assert len(draws) == DRAWS

        expected = {(draw["batch"], "intact") for draw in draws}
        with timed("selections"):
            selections = observer.call("GET", f"{audit}/selections")["selections"]
        assert {(it["batch"], it["scan"]) for it in selections} == expected
        moved, last_box = draws[0]["batch"], 2**63 - 1
        with timed("correct a box"):
            admin.call("PUT", f"{audit}/batches/{moved}", {"ballots": BALLOTS, "box": last_box})
        with timed("retrieval list"):
            boxes = admin.call("GET", f"{audit}/retrieval-list")["boxes"]
        assert {(it["batch"], it["scan"]) for box in boxes for it in box["batches"]} == expected
        assert (boxes[-1]["box"], [it["batch"] for it in boxes[-1]["batches"]]) == (last_box, [moved])

        drawn = [it["batch"] for it in selections]
        shares = [drawn[i::CLERKS] for i in range(CLERKS)]
        records = []
        for _ in range(2):
            with timed(f"{len(drawn)} findings"), ProcessPoolExecutor(CLERKS) as pool:
                list(pool.map(add_findings, [admin.token] * CLERKS, [audit] * CLERKS, shares))
            admin, observer = Client(admin.token), Client(observer.token)
            with timed("what's left"):
                assert admin.call("GET", f"{audit}/retrieval-list?unchecked=true")["boxes"] == []
            with timed("sign off"):
                admin.call("POST", f"{audit}/sign-offs", status=201)
            with timed("report"):
                assert observer.call("GET", f"{audit}/report")["signed_off"]
            records.append(check_sign_off(observer, audit))

        whole = admin.call("GET", f"{audit}/report")
        box_of = {it["batch"]: box["box"] for box in boxes for it in box["batches"]}
        with timed("100 boxes' reports"):
            for box in [*range(98), last_box, last_box + 1]:
                check_box_report(admin, audit, whole, box_of, box)

    with Server():
        observer = Client(observer.token)
        with timed("both records, after a restart"):
            assert [observer.call("GET", f"{audit}/sign-offs/{i}") for i in (1, 2)] == records
