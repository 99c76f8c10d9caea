#!/usr/bin/env python3
"""Runs the largest hall that the quotas allow through two real copies of the server."""
import json
import time
import urllib.error
import urllib.parse
from concurrent.futures import ThreadPoolExecutor

from helpers.client import add_staff, call, wait_for_plan
from helpers.database import sql
from helpers.halls import FANS, ZONES, largest_layout, long_name
from helpers.model import check_dead_fans, check_plan
from helpers.servers import with_two_copies

HALL = "h" * 64


def timed(what, action):
    began = time.monotonic()
    result = action()
    print(f"{what}: {time.monotonic() - began:.2f} s", flush=True)
    return result


def derated(layout):
    def zone(old):
        fans = [{**fan, "rated_max": fan["rated_max"] - 1} for fan in old["fans"]]
        return {**old, "fans": fans, "reaches": dict.fromkeys(old["reaches"], 7)}

    return {"zones": [zone(old) for old in layout["zones"]]}


def replace_while_reading(admin, old, new):
    """One copy replaces the layout, while the other serves it and its plan."""
    with ThreadPoolExecutor(1) as pool:
        replaced = pool.submit(call, "PUT", f"/halls/{HALL}/layout", admin, new)
        is_last = False
        while not is_last:
            is_last = replaced.done()
            layout = call("GET", f"/halls/{HALL}/layout", admin, copy=1)
            assert layout == new or (layout == old and not is_last)
            plan = call("GET", f"/halls/{HALL}/plan", admin, copy=1)
            assert plan["revision"] == 2 or layout == old
            check_plan(plan, {1: old, 2: new}[plan["revision"]], set())
        assert replaced.result() == {"revision": 2}


def report_while_searching(admin, key):
    """A member of the largest hall's staff sends slow searches, and a zone of another hall fails."""
    call("POST", "/halls", admin, {"name": "other"})
    call("PUT", "/halls/other/layout", admin, {"zones": [{"name": "a", "required": 0, "fans": []}]})
    staff = add_staff(admin, HALL, "staff")

    slow = " or ".join(f'name like "%0%0%{number}x"' for number in range(450))
    path = "/fans?" + urllib.parse.urlencode({"filter": slow, "sort": "headroom"})
    with ThreadPoolExecutor(40) as pool:
        searches = [pool.submit(call, "GET", path, staff) for _ in range(40)]
        time.sleep(0.5)
        call("POST", "/halls/other/zones/a/failure", key)
        wait_for_plan(admin, "other")
        assert call("GET", "/halls/other/plan", key)["failed_zones"] == 1
        assert call("GET", "/zones?filter=is_failed&sort=-hall", admin)["items"][0]["hall"] == "other"
        assert not any(search.done() for search in searches), "it had to wait for a search"


def lose_fans(admin, key, layout):
    """Half of another largest hall's fans die, and then all of them."""
    hall = "d" * 64
    path = f"/halls/{hall}"
    call("POST", "/halls", admin, {"name": hall})
    call("PUT", f"{path}/layout", admin, layout)

    def promptly(what, action):
        began = time.monotonic()
        result = timed(what, action)
        assert time.monotonic() - began < 30, f"{what} took too long"
        return result

    def report_until_planned(fan):
        revision = call("POST", f"{path}/zones/{long_name(0)}/fans/{long_name(fan)}/failure", key)["revision"]
        assert wait_for_plan(admin, hall) == revision

    def refusal_of(new):
        try:
            call("PUT", f"{path}/layout", admin, new)
        except urllib.error.HTTPError as refusal:
            return json.load(refusal)["field"]

    for count in [FANS // 2, FANS]:
        # Reporting them all would take minutes, so all but the last are written directly.
        sql(f"""
            insert into dead_fan select hall, zone, name from fan
            where hall = '{hall}' and name < '{long_name(count)}' and (zone, name) <> ('{long_name(0)}', '{long_name(count - 1)}')
            on conflict do nothing;
            update hall set revision = revision + 1 where name = '{hall}'""")
        promptly(f"{count} dead in each zone, until it's planned", lambda: report_until_planned(count - 1))
        check_dead_fans(promptly("read the plan", lambda: call("GET", f"{path}/plan", key)), layout, count)
        for search in ["/fans?filter=is_dead&sort=-shortfall", "/zones?filter=is_weak&sort=-dead_fans"]:
            assert promptly(f"browse {search}", lambda: call("GET", search, admin))["items"][0]["hall"] == hall

        promptly("save the layout again", lambda: call("PUT", f"{path}/layout", admin, layout))
        last = layout["zones"][-1]
        without_one = {"zones": layout["zones"][:-1] + [{**last, "fans": last["fans"][1:]}]}
        assert promptly("refuse a layout", lambda: refusal_of(without_one)) == f"{last['name']}/{long_name(0)}"


def run(servers, admin, key):
    call("POST", "/halls", admin, {"name": HALL})

    layout = largest_layout()
    first = derated(layout)
    timed("add the layout", lambda: call("PUT", f"/halls/{HALL}/layout", admin, first))
    timed("replace it while it's read", lambda: replace_while_reading(admin, first, layout))
    assert timed("read it", lambda: call("GET", f"/halls/{HALL}/layout", admin, copy=1)) == layout

    def report(number):
        return call("POST", f"/halls/{HALL}/zones/{long_name(number)}/failure", key, copy=number % 2)

    timed("one failure, until it's planned", lambda: (report(0), wait_for_plan(admin, HALL)))

    # A report mustn't wait for the plan of the one before it, so these share a few plans.
    in_turn = [number for number in range(1, ZONES) if number % 4 == 2][:40]
    timed(f"{len(in_turn)} failures in turn", lambda: [report(number) for number in in_turn])
    plans = call("GET", "/plans", admin)["items"]
    assert len(plans) < len(in_turn) / 2, f"{len(plans)} plans were published"

    burst = [number for number in range(1, ZONES) if number % 4 < 2]
    with ThreadPoolExecutor(24) as pool:
        replies = timed(f"{len(burst)} failures at once", lambda: list(pool.map(report, burst)))
    begin = 4 + len(in_turn)
    assert sorted(reply["revision"] for reply in replies) == list(range(begin, begin + len(burst)))

    # The other copy has to finish whatever this one had begun.
    servers[1].kill()
    timed("until they're planned", lambda: wait_for_plan(admin, HALL))
    plan = timed("read the plan", lambda: call("GET", f"/halls/{HALL}/plan", key))
    check_plan(plan, layout, {long_name(number) for number in [0] + in_turn + burst})
    assert plan["shortfall"] > 0

    search = urllib.parse.urlencode({"filter": f'hall = "{HALL}"', "sort": "-shortfall,headroom"})
    for path in ["/zones", "/fans", "/plans"]:
        items = timed(f"browse {path}", lambda: call("GET", f"{path}?{search}", admin))["items"]
        shortfalls = [item["shortfall"] for item in items]
        assert shortfalls[0] > 0 and shortfalls == sorted(shortfalls, reverse=True)
    print(f"{len(items)} plans were published")

    timed("slow searches", lambda: report_while_searching(admin, key))
    lose_fans(admin, key, layout)


with_two_copies(run)
