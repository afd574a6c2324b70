#!/usr/bin/env python3
"""Runs README.md's audit and its script for observers, as they're shown but for the port."""
import json
import os
import re
import shutil
import subprocess
import sys
from pathlib import Path

from support.server import Server

README = (Path(__file__).resolve().parent.parent / "README.md").read_text(encoding="utf-8")

# With this, any request that's refused stops the commands.
STRICT = 'set -e; curl() { command curl --fail --show-error --noproxy "*" "$@"; }\n'


def shown_in(language):
    """All the code in that language, from the start of the audit on."""
    _, rest = README.split("## An audit from start to finish\n")
    return "".join(re.findall(f"```{language}\n(.*?)```", rest, re.DOTALL))


if not (shutil.which("curl") and shutil.which("sha256sum")):
    Path(os.environ["SKIP_FILE"]).write_text("curl or sha256sum isn't installed")
    sys.exit()

with Server():
    commands = shown_in("sh").replace(":8080", f":{os.environ['PORT']}")
    printed = subprocess.check_output(["sh", "-c", STRICT + commands], text=True)

report = json.loads(Path("report.json").read_text())
assert [(it["batch"], it["result"]) for it in report["batches"]] == [
    ("P1", "matches"),
    ("P2", "scan_unusable"),
]
assert report["signed_off"] and f"{report['sign_offs'][0]['record_sha256']}  round-1.csv" in printed
assert subprocess.check_output([sys.executable, "-c", shown_in("python")]) == b"all 5 draws match\n"
