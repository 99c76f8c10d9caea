"""Starts two real copies of the server on one database, for the scripts beside this file."""
import json
import os
import subprocess
import time
import urllib.request
from decimal import Decimal

PORTS = [int(os.environ["PORT"]), int(os.environ["PORT"]) + 1]
PASSWORD = "a password for this test"


def send(method, path, token=None, body=None, copy=0, headers={}):
    url = f"http://127.0.0.1:{PORTS[copy]}{path}"
    request = urllib.request.Request(url, method=method, headers=headers)
    if token:
        request.add_header("authorization", f"Bearer {token}")
    if body is not None:
        request.add_header("content-type", "application/json")
        request.data = body if isinstance(body, bytes) else json.dumps(body).encode()
    return urllib.request.urlopen(request, timeout=60)


def call(method, path, token=None, body=None, copy=0):
    with send(method, path, token, body, copy) as reply:
        return json.loads(reply.read() or "null", parse_float=Decimal)


def sql(statements):
    command = ["psql", "-XqAt", "-c", f"set client_min_messages = error; {statements}"]
    return subprocess.check_output(command + [os.environ["DATABASE_URL"]], text=True).strip()


def wait_until(is_done):
    deadline = time.monotonic() + 120
    while not is_done():
        assert time.monotonic() < deadline, "it took too long"
        time.sleep(0.1)


def is_up(copy):
    try:
        urllib.request.urlopen(f"http://127.0.0.1:{PORTS[copy]}/healthz", timeout=5).close()
        return True
    except OSError:
        return False


def start(port):
    settings = {"PORT": str(port), "ADMIN_NAME": "admin", "ADMIN_PASSWORD": PASSWORD}
    return subprocess.Popen([os.environ["PROGRAM"]], env={**os.environ, **settings})


def with_two_copies(run):
    """Calls `run` with the two processes, an admin's token and the controller's key."""
    servers = [start(port) for port in PORTS]
    try:
        wait_until(lambda: is_up(0) and is_up(1))
        admin = call("POST", "/login", body={"name": "admin", "password": PASSWORD})["token"]
        key = call("POST", "/controller-keys", admin, {"label": "test", "password": PASSWORD})["key"]
        run(servers, admin, key)
    finally:
        for server in servers:
            server.kill()
            server.wait()
