"""Sends requests to either copy of the server."""
import json
import os
import time
import urllib.parse
import urllib.request
from decimal import Decimal

PORTS = [int(os.environ["PORT"]), int(os.environ["PORT"]) + 1]
PASSWORD = "a password for this test"


def send(method, path, token=None, body=None, copy=0, headers={}):
    url = f"http://127.0.0.1:{PORTS[copy]}{path}"
    request = urllib.request.Request(url, method=method, headers=headers)
    if token:
        request.add_header("authorization", f"Bearer {token}")
    if body is not None:
        request.add_header("content-type", "application/json")
        request.data = body if isinstance(body, bytes) else json.dumps(body).encode()
    return urllib.request.urlopen(request, timeout=60)


def call(method, path, token=None, body=None, copy=0):
    with send(method, path, token, body, copy) as reply:
        return json.loads(reply.read() or "null", parse_float=Decimal)


def wait_until(is_done):
    deadline = time.monotonic() + 120
    while not is_done():
        assert time.monotonic() < deadline, "it took too long"
        time.sleep(0.1)


def listed_hall(admin, hall):
    [found] = [item for item in call("GET", "/halls", admin)["items"] if item["name"] == hall]
    return found


def wait_for_plan(admin, hall):
    """Waits for the plan of the hall's latest revision, and returns that revision."""
    revision = listed_hall(admin, hall)["revision"]
    wait_until(lambda: listed_hall(admin, hall)["planned_revision"] == revision)
    return revision


def add_staff(admin, hall, name):
    """Returns the token of a new member of the hall's staff."""
    login = {"name": name, "password": PASSWORD}
    call("POST", "/accounts", admin, {**login, "role": "hall_staff", "hall": hall})
    return call("POST", "/login", body=login)["token"]


def pages(token, path, **search):
    """Yields the items of each page, which has to come within 2 s."""
    while True:
        began = time.monotonic()
        page = call("GET", f"{path}?{urllib.parse.urlencode(search)}", token)
        took = time.monotonic() - began
        assert took < 2, f"a page of {path} took {took:.1f} s, with {search}"
        yield page["items"]
        if not page.get("next"):
            return
        search["after"] = page["next"]
