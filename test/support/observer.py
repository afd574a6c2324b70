"""What an observer does to check a sample. It's written from README.md, and shares no code with
the server."""
import bisect
import csv
import hashlib
import itertools


def sha256(contents):
    return hashlib.sha256(contents).hexdigest()


def check_sample(observer, audit):
    """Repeats the draw from what's published. Returns the draws and the manifest's rows by batch."""
    manifest = observer.call("GET", f"{audit}/manifest")
    sample = observer.call("GET", f"{audit}/sample")
    assert sha256(manifest) == sample["manifest_sha256"]

    rows = list(csv.DictReader(manifest.decode().splitlines()))
    assert [row["batch"] for row in rows] == sorted(row["batch"] for row in rows)
    ends = list(itertools.accumulate(int(row["ballots"]) for row in rows))
    assert ends[-1] == sample["ballots"]

    for i, draw in enumerate(sample["draws"], 1):
        ballot = int(sha256(f"{sample['seed']},{i}".encode()), 16) % ends[-1] + 1
        batch = rows[bisect.bisect_left(ends, ballot)]["batch"]
        assert draw == {"draw": i, "ballot": ballot, "batch": batch}, draw
    return sample["draws"], {row["batch"]: row for row in rows}
