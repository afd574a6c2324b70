#!/usr/bin/env python3
"""Takes an audit from start to finish on the built server, with real sockets and files."""
import os
import random
from concurrent.futures import ThreadPoolExecutor

from support.audits import add_scanned_batch, draw_sample, freeze_and_draw, start_audit
from support.boxes import check_boxes_add_up
from support.observer import check_sample, check_sign_off, sha256
from support.server import ADMIN, Client, Server, hire, log_in

rng = random.Random(1)
batches = [
    {"batch": f"{rng.choice('Pp')}{i}", "ballots": rng.randrange(900), "box": rng.randrange(1, 13)}
    for i in range(60)
]
scans = {batch["batch"]: rng.randbytes(20_000) for batch in batches}


def upload(token, audit, share):
    clerk = Client(token)
    for batch in share:
        add_scanned_batch(clerk, audit, **batch, scan=scans[batch["batch"]])


def drawn_audit(supervisor, clerk, size):
    """Four clerks upload the batches at once, in a new order each time."""
    audit = start_audit(supervisor)
    order = rng.sample(batches, len(batches))
    with ThreadPoolExecutor() as pool:
        list(pool.map(lambda i: upload(clerk.token, audit, order[i::4]), range(4)))
    freeze_and_draw(supervisor, audit, size)
    return audit


with Server():
    admin = log_in(ADMIN)
    supervisor, clerk, observer = (hire(admin, role) for role in ("supervisor", "clerk", "observer"))
    audit, twin = drawn_audit(supervisor, clerk, size=8), drawn_audit(supervisor, clerk, size=30)
    first_round, manifest = check_sample(observer, audit)

# The server has been killed. Before it starts again, one selected scan is lost and another altered.
lost, altered = list(dict.fromkeys(draw["batch"] for draw in first_round))[:2]
os.remove(f"data/scans/{sha256(scans[lost])}")
with open(f"data/scans/{sha256(scans[altered])}", "wb") as file:
    file.write(scans[altered][::-1])

with Server() as server:
    supervisor, clerk, observer = (Client(person.token) for person in (supervisor, clerk, observer))
    draw_sample(supervisor, audit, size=30)
    draws, _ = check_sample(observer, audit)
    assert draws[:8] == first_round
    assert (draws, manifest) == check_sample(observer, twin)

    selected = {draw["batch"] for draw in draws}
    expected = {**dict.fromkeys(selected, "intact"), lost: "missing", altered: "damaged"}
    selections = observer.call("GET", f"{audit}/selections")["selections"]
    assert {it["batch"]: it["scan"] for it in selections} == expected

    for batch, scan in scans.items():
        status = {"intact": 200, "missing": 404, "damaged": 409, None: 403}[expected.get(batch)]
        reply = observer.call("GET", f"{audit}/batches/{batch}/scan", status=status)
        assert (reply == scan) == (status == 200)
        assert manifest[batch]["scan_sha256"] == sha256(scan)

    boxes = clerk.call("GET", f"{audit}/retrieval-list")["boxes"]
    listed = [(box["box"], it["batch"]) for box in boxes for it in box["batches"]]
    assert listed == sorted((it["box"], it["batch"]) for it in batches if it["batch"] in selected)

    box_of = {it["batch"]: it["box"] for it in batches}
    for batch, scan in expected.items():
        check_boxes_add_up(clerk, audit, box_of)
        result = "matches" if scan == "intact" else "scan_unusable"
        finding = {"result": result, "note": "Checked twice"}
        assert clerk.call("POST", f"{audit}/batches/{batch}/findings", finding, 201)["scan"] == scan
    supervisor.call("POST", f"{audit}/sign-offs", status=201)
    check_sign_off(observer, audit)
    supervisor.call("POST", f"{twin}/sign-offs", status=409)

    for batch in rng.sample(sorted(selected), 10):
        box_of[batch] = rng.randrange(3)
        correction = {"ballots": int(manifest[batch]["ballots"]), "box": box_of[batch]}
        supervisor.call("PUT", f"{audit}/batches/{batch}", correction)
        check_boxes_add_up(clerk, audit, box_of)

    server.process.terminate()
    assert server.process.wait(10) == 0
