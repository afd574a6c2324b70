"""Starts the built server and calls it. The test runner sets PROGRAM and PORT."""
import http.client
import json
import os
import subprocess

ADMIN = {"name": "ada", "password": "a long password"}


class Server:
    """Runs the server for the length of a `with` block, and then kills it."""

    def __enter__(self):
        settings = {**os.environ, "ADMIN_NAME": ADMIN["name"], "ADMIN_PASSWORD": ADMIN["password"]}
        self.process = subprocess.Popen(
            [os.environ["PROGRAM"]], env=settings, stdout=subprocess.PIPE, stderr=open("log", "a")
        )
        assert self.process.stdout.readline(), "the server didn't start: " + open("log").read()
        return self

    def __exit__(self, *_):
        self.process.kill()
        self.process.wait()


class Client:
    def __init__(self, token=None):
        self.token = token
        self.connection = http.client.HTTPConnection("127.0.0.1", int(os.environ["PORT"]), 300)

    def send(self, method, path, body=None):
        """Sends bytes as they are and anything else as JSON. Returns the status, and the reply."""
        headers = {"Authorization": f"Bearer {self.token}"} if self.token else {}
        if body is not None and not isinstance(body, bytes):
            body, headers["Content-Type"] = json.dumps(body), "application/json"
        self.connection.request(method, path, body, headers)
        reply = self.connection.getresponse()
        content = reply.read()
        is_json = reply.getheader("Content-Type", "").startswith("application/json")
        return reply.status, json.loads(content) if is_json else content

    def call(self, method, path, body=None, status=200):
        """Returns the reply, which has to have this status."""
        got, reply = self.send(method, path, body)
        assert got == status, f"{method} {path}: {got} {reply!r:.300}"
        return reply


def log_in(login):
    return Client(Client().call("POST", "/login", login)["token"])


def hire(admin, role):
    login = {"name": f"first-{role}", "password": "another long password"}
    admin.call("POST", "/accounts", {**login, "role": role}, 201)
    return log_in(login)
