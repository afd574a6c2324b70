#!/usr/bin/env python3
"""Uploads a scan by curl, in the ways that send the file and the ways that send a form."""
import json
import os
import shutil
import subprocess
import sys
from pathlib import Path

from support.audits import add_scanned_batch, start_audit
from support.server import ADMIN, Server, log_in

SCAN = b"%PDF-1.7\nsheet one\n"


def as_type(content_type):
    return ["-X", "PUT", "--data-binary", "@P1.pdf", "-H", f"Content-Type: {content_type}"]


FORMS = [
    ["-X", "PUT", "--data-urlencode", "file@P1.pdf"],
    ["-X", "PUT", "-d", "file=@P1.pdf"],
    ["-X", "PUT", "-d", "@P1.pdf"],
    ["-X", "PUT", "--data-binary", "@P1.pdf"],
    ["-X", "PUT", "-F", "file=@P1.pdf"],
    as_type("multipart/mixed; boundary=b"),
    as_type("multipart/related; boundary=b"),
    as_type("Application/X-WWW-Form-Urlencoded; charset=UTF-8"),
]
FILES = [["-T", "P1.pdf"], as_type("application/pdf"), as_type("application/octet-stream")]


def upload(options):
    """Returns the status and the reply."""
    command = ["curl", "-s", "--noproxy", "*", "-w", "%{http_code}", *options]
    command += ["-H", f"Authorization: Bearer {admin.token}", f"http://127.0.0.1:{os.environ['PORT']}{path}"]
    output = subprocess.run(command, stdout=subprocess.PIPE, check=True).stdout
    return int(output[-3:]), json.loads(output[:-3])


if not shutil.which("curl"):
    Path(os.environ["SKIP_FILE"]).write_text("curl isn't installed")
    sys.exit()

with Server():
    admin = log_in(ADMIN)
    audit = start_audit(admin)
    add_scanned_batch(admin, audit, "P1", ballots=412, box=7, scan=SCAN)
    path = f"{audit}/batches/P1/scan"
    Path("P1.pdf").write_bytes(SCAN)

    for options in FORMS:
        status, reply = upload(options)
        assert (status, reply.get("error")) == (415, "wrapped_scan"), (options, status, reply)
        assert "curl -T" in reply["message"] and admin.call("GET", path) == SCAN

    status, reply = upload(["-X", "PUT", "--data-binary", "abc", "-H", b"Content-Type: image/\xff"])
    assert status == 400 and admin.call("GET", path) == SCAN, (status, reply)

    for options in FILES:
        status, reply = upload(options)
        assert (status, reply["bytes"]) == (200, 19) and admin.call("GET", path) == SCAN

    # Nothing is guessed from the body.
    Path("like_a_form").write_bytes(b"file=abc")
    status, reply = upload(["-T", "like_a_form"])
    assert (status, reply["bytes"]) == (200, 8) and admin.call("GET", path) == b"file=abc"
