"""Checks that this build carries on from the one that OLD_PROGRAM names, on the same database.
Without that variable, it carries on from itself."""
import json
import os

from helpers.client import call, send, wait_for_plan
from helpers.halls import SMALL_LAYOUT
from helpers.servers import PROGRAM, start, stop, with_two_copies

LAYOUT = "/halls/east/layout"
KEYED = {"idempotency-key": "one"}


def settings_in(plan):
    return [fan["setting"] for zone in plan["zones"] for fan in zone["fans"]]


def run(servers, admin, key):
    def report(fan, event, headers={}):
        with send("POST", f"/halls/east/zones/b/fans/{fan}/{event}", key, headers=headers) as reply:
            assert reply.status == 202
            return json.load(reply)["revision"]

    def plan_at(revision):
        assert wait_for_plan(admin, "east") == revision
        return call("GET", "/halls/east/plan", key)

    call("POST", "/halls", admin, {"name": "east"})
    with send("PUT", LAYOUT, admin, SMALL_LAYOUT) as reply:
        tag = reply.headers["etag"]
    report("b1", "failure", KEYED)
    report("b1", "repair")
    report("b2", "failure")
    before = plan_at(4)
    assert settings_in(before) == [140, 70, 0]
    cursor = call("GET", "/fans?limit=1", admin)["next"]

    stop(servers)
    start(servers)

    assert report("b1", "failure", KEYED) == 2 and plan_at(4) == before
    assert call("GET", f"/fans?limit=1&after={cursor}", admin)["items"][0]["name"] == "b1"
    with send("PUT", LAYOUT, admin, SMALL_LAYOUT, headers={"if-match": tag}) as reply:
        assert json.load(reply) == {"revision": 5}
    assert settings_in(plan_at(5)) == [140, 70, 0]
    assert report("b2", "repair") == 6 and settings_in(plan_at(6)) == [100, 45, 45]


with_two_copies(run, os.environ.get("OLD_PROGRAM", PROGRAM))
