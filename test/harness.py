"""Starts the built server for the scripts in this folder, and calls it as its first admin. This has
no #! line, so `stet test` doesn't run it."""
import http.client
import json
import os
import secrets
import subprocess
import time
from contextlib import closing, contextmanager
from pathlib import Path

SERVER_LOG = Path("server.log")
TOKEN = secrets.token_hex(16)


def send(method, path, body=None):
    """Returns the reply's status and body. Each request has a connection of its own, so processes
    can send at the same time."""
    headers = {"authorization": f"Bearer {TOKEN}", "content-type": "application/json"}
    with closing(http.client.HTTPConnection("127.0.0.1", int(os.environ["PORT"]), timeout=60)) as connection:
        connection.request(method, path, body and json.dumps(body), headers)
        reply = connection.getresponse()
        return reply.status, reply.read()


def call(method, path, body=None):
    """Returns the JSON of a request that has to succeed."""
    status, text = send(method, path, body)
    assert status < 300, (method, path, status, text)
    return json.loads(text) if text else None


def wait_for_server():
    for _ in range(600):
        try:
            return call("GET", "/lines")
        except OSError:
            time.sleep(0.1)
    raise SystemExit("the server didn't start")


@contextmanager
def running_server(**settings):
    with SERVER_LOG.open("w") as log:
        environment = os.environ | {"ADMIN_TOKEN": TOKEN} | settings
        server = subprocess.Popen([os.environ["PROGRAM"]], env=environment, stderr=log)
        try:
            wait_for_server()
            yield
        finally:
            server.terminate()
            server.wait()
