"""Starts two real copies of the server on one database."""
import os
import subprocess
import urllib.request

from .client import PASSWORD, PORTS, call, wait_until

PROGRAM = os.environ["PROGRAM"]


def is_up(copy):
    try:
        urllib.request.urlopen(f"http://127.0.0.1:{PORTS[copy]}/healthz", timeout=5).close()
        return True
    except OSError:
        return False


def start(servers, program=PROGRAM):
    """Starts both copies, and waits until they answer. Their processes replace those in `servers`."""
    settings = {**os.environ, "ADMIN_NAME": "admin", "ADMIN_PASSWORD": PASSWORD}
    servers[:] = [subprocess.Popen([program], env={**settings, "PORT": str(port)}) for port in PORTS]
    wait_until(lambda: is_up(0) and is_up(1))


def stop(servers):
    for server in servers:
        server.terminate()
    for server in servers:
        server.wait()


def with_two_copies(run, program=PROGRAM):
    """Calls `run` with the two processes, an admin's token and the controller's key."""
    servers = []
    try:
        start(servers, program)
        admin = call("POST", "/login", body={"name": "admin", "password": PASSWORD})["token"]
        key = call("POST", "/controller-keys", admin, {"label": "test", "password": PASSWORD})["key"]
        run(servers, admin, key)
    finally:
        for server in servers:
            server.kill()
            server.wait()
