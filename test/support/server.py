"""Starts the built server that PROGRAM names, and calls it on PORT."""
import contextlib
import json
import os
import subprocess
import time
import urllib.error
import urllib.request

PASSWORD = "a long password"


def start(data, administrator="admin"):
    settings = {"DATA": data, "ADMIN_NAME": administrator, "ADMIN_PASSWORD": PASSWORD, "MIN_BIDDING_SECONDS": "0"}
    server = subprocess.Popen([os.environ["PROGRAM"]], env=os.environ | settings, stdout=subprocess.PIPE)
    assert server.stdout.readline(), "the server didn't start"
    return server


@contextlib.contextmanager
def serving(data, administrator="admin"):
    server = start(data, administrator)
    try:
        yield
    finally:
        server.terminate()
        server.wait()


def send(method, path, token=None, body=None):
    """Returns the reply's status and its JSON."""
    headers = {"Content-Type": "application/json"}
    if token:
        headers["Authorization"] = f"Bearer {token}"
    data = None if body is None else json.dumps(body).encode()
    request = urllib.request.Request(f"http://127.0.0.1:{os.environ['PORT']}{path}", data, headers, method=method)
    try:
        with urllib.request.urlopen(request, timeout=600) as reply:
            return reply.status, json.loads(reply.read() or "null")
    except urllib.error.HTTPError as refusal:
        return refusal.status, json.load(refusal)


def call(method, path, token=None, body=None):
    status, reply = send(method, path, token, body)
    assert status < 300, f"{method} {path} got {status}: {reply}"
    return reply


def join(name, role):
    return call("POST", "/join", body={"name": name, "password": PASSWORD, "role": role})["token"]


def log_in(name, password=PASSWORD):
    return call("POST", "/login", body={"name": name, "password": password})["token"]


def wait_for_closing(tender):
    while call("GET", tender)["stage"] == "bidding":
        time.sleep(0.2)
