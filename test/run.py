#!/usr/bin/env python3
"""A short check of the built server, with real sockets and files."""
from support.server import ADMIN, Server, log_in

with Server() as server:
    log_in(ADMIN).call("POST", "/audits", {"name": "May primary"}, 201)
    server.process.terminate()
    assert server.process.wait(10) == 0
