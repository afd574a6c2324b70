"""What an observer does to check a sample and a sign-off. It's written from README.md, and shares
no code with the server."""
import bisect
import collections
import csv
import hashlib
import itertools


def sha256(contents):
    return hashlib.sha256(contents).hexdigest()


def check_sample(observer, audit):
    """Repeats the draw from what's published. Returns the draws and the manifest's rows by batch."""
    manifest = observer.call("GET", f"{audit}/manifest")
    sample = observer.call("GET", f"{audit}/sample")
    assert sha256(manifest) == sample["manifest_sha256"]

    rows = list(csv.DictReader(manifest.decode().splitlines()))
    assert [row["batch"] for row in rows] == sorted(row["batch"] for row in rows)
    ends = list(itertools.accumulate(int(row["ballots"]) for row in rows))
    assert ends[-1] == sample["ballots"]

    for i, draw in enumerate(sample["draws"], 1):
        ballot = int(sha256(f"{sample['seed']},{i}".encode()), 16) % ends[-1] + 1
        batch = rows[bisect.bisect_left(ends, ballot)]["batch"]
        assert draw == {"draw": i, "ballot": ballot, "batch": batch}, draw
    return sample["draws"], {row["batch"]: row for row in rows}


def check_sign_off(observer, audit):
    """Rebuilds a signed-off audit's totals and last record from what's published, and returns that."""
    draws, manifest = check_sample(observer, audit)
    times_drawn = collections.Counter(draw["batch"] for draw in draws)
    report = observer.call("GET", f"{audit}/report")
    assert [it["batch"] for it in report["batches"]] == list(times_drawn)
    latest = {it["batch"]: it["findings"][-1] for it in report["batches"]}

    for result in ("matches", "differs", "paper_not_found", "scan_unusable", "unchecked"):
        own = [batch for batch in times_drawn if latest[batch]["result"] == result]
        assert report["totals"][result] == {
            "batches": len(own),
            "draws": sum(times_drawn[batch] for batch in own),
            "ballots": sum(int(manifest[batch]["ballots"]) for batch in own),
        }

    lines = ["batch,ballots,scan_sha256,times_drawn,finding,result,scan\n"]
    for batch, row in manifest.items():
        if batch in times_drawn:
            line = "{batch},{ballots},{scan_sha256},{times},{finding},{result},{scan}\n"
            lines.append(line.format(**row, **latest[batch], times=times_drawn[batch]))

    last = report["sign_offs"][-1]
    record = observer.call("GET", f"{audit}/sign-offs/{last['round']}")
    assert report["signed_off"] and last["size"] == len(draws)
    assert record == "".join(lines).encode() and sha256(record) == last["record_sha256"]
    return record
