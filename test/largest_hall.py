#!/usr/bin/env python3
"""Runs the largest hall that the quotas allow through two real copies of the server."""
import json
import os
import subprocess
import time
import urllib.error
import urllib.parse
from concurrent.futures import ThreadPoolExecutor
from decimal import Decimal

from copies import PASSWORD, call, wait_until, with_two_copies

ZONES, FANS, NEIGHBOURS, MOST_AIRFLOW = 500, 64, 64, 100_000_000
HALL = "h" * 64


def timed(what, action):
    began = time.monotonic()
    result = action()
    print(f"{what}: {time.monotonic() - began:.2f} s", flush=True)
    return result


def name(number):
    return f"{number:064}"


def largest_layout():
    # Zones with odd numbers are weakly coupled to, so that some go short.
    def zone(number):
        neighbours = [(number + step) % ZONES for step in range(1, NEIGHBOURS + 1)]
        rating = MOST_AIRFLOW if number < 100 else MOST_AIRFLOW // 60
        return {
            "name": name(number),
            "required": MOST_AIRFLOW,
            "fans": [{"name": name(fan), "rated_max": rating} for fan in range(FANS)],
            "reaches": {name(other): 1 if other % 2 else 100 for other in sorted(neighbours)},
        }

    return {"zones": [zone(number) for number in range(ZONES)]}


def check_plan(plan, layout, failed):
    assert len(plan["zones"]) == ZONES
    delivered = dict.fromkeys(failed, Decimal(0))
    for zone, planned in zip(layout["zones"], plan["zones"]):
        settings = [fan["setting"] for fan in planned["fans"]]
        assert [fan["rated_max"] for fan in planned["fans"]] == [fan["rated_max"] for fan in zone["fans"]]
        assert all(0 <= setting <= fan["rated_max"] for setting, fan in zip(settings, zone["fans"]))
        if zone["name"] in failed:
            assert sum(settings) == 0
            continue
        increase = sum(settings) - zone["required"]
        assert increase >= 0
        for neighbour in failed & zone["reaches"].keys():
            delivered[neighbour] += Decimal(increase * zone["reaches"][neighbour]) / 100

    shortfalls = {zone: max(MOST_AIRFLOW - amount, 0) for zone, amount in delivered.items()}
    for planned in plan["zones"]:
        assert planned["delivered"] == delivered.get(planned["name"], 0)
        assert planned["shortfall"] == shortfalls.get(planned["name"], 0)
    assert plan["shortfall"] == sum(shortfalls.values())


def derated(layout):
    def zone(old):
        fans = [{**fan, "rated_max": fan["rated_max"] - 1} for fan in old["fans"]]
        return {**old, "fans": fans, "reaches": dict.fromkeys(old["reaches"], 7)}

    return {"zones": [zone(old) for old in layout["zones"]]}


def replace_while_reading(admin, old, new):
    """One copy replaces the layout, while the other serves it and its plan."""
    with ThreadPoolExecutor(1) as pool:
        replaced = pool.submit(call, "PUT", f"/halls/{HALL}/layout", admin, new)
        is_last = False
        while not is_last:
            is_last = replaced.done()
            layout = call("GET", f"/halls/{HALL}/layout", admin, copy=1)
            assert layout == new or (layout == old and not is_last)
            plan = call("GET", f"/halls/{HALL}/plan", admin, copy=1)
            assert plan["revision"] == 2 or layout == old
            check_plan(plan, {1: old, 2: new}[plan["revision"]], set())
        assert replaced.result() == {"revision": 2}


def report_while_searching(admin, key):
    """A member of the largest hall's staff sends slow searches, and a zone of another hall fails."""
    call("POST", "/halls", admin, {"name": "other"})
    call("PUT", "/halls/other/layout", admin, {"zones": [{"name": "a", "required": 0, "fans": []}]})
    login = {"name": "staff", "password": PASSWORD}
    call("POST", "/accounts", admin, {**login, "role": "hall_staff", "hall": HALL})
    staff = call("POST", "/login", body=login)["token"]

    slow = " or ".join(f'name like "%0%0%{number}x"' for number in range(450))
    path = "/fans?" + urllib.parse.urlencode({"filter": slow, "sort": "headroom"})
    with ThreadPoolExecutor(40) as pool:
        searches = [pool.submit(call, "GET", path, staff) for _ in range(40)]
        time.sleep(0.5)
        call("POST", "/halls/other/zones/a/failure", key)
        wait_until(lambda: call("GET", "/halls/other/plan", key)["failed_zones"] == 1)
        assert call("GET", "/zones?filter=is_failed&sort=-hall", admin)["items"][0]["hall"] == "other"
        assert not any(search.done() for search in searches), "it had to wait for a search"


def check_dead_fans(plan, layout, count):
    """The first `count` fans of each zone are dead, and no zone has failed."""
    delivered = {zone["name"]: Decimal(0) for zone in layout["zones"]}
    for zone, planned in zip(layout["zones"], plan["zones"], strict=True):
        assert [fan["is_dead"] for fan in planned["fans"]] == [at < count for at in range(FANS)]
        settings = [fan["setting"] for fan in planned["fans"]]
        limits = [0] * count + [fan["rated_max"] for fan in zone["fans"][count:]]
        assert planned["is_weak"] == (sum(limits) < MOST_AIRFLOW)
        assert all(0 <= setting <= limit for setting, limit in zip(settings, limits))
        assert settings == limits if planned["is_weak"] else sum(settings) >= MOST_AIRFLOW
        for neighbour, percent in zone["reaches"].items():
            delivered[neighbour] += Decimal(max(sum(settings) - MOST_AIRFLOW, 0) * percent) / 100

    for planned in plan["zones"]:
        airflow = sum(fan["setting"] for fan in planned["fans"])
        assert planned["shortfall"] == max(MOST_AIRFLOW - airflow - delivered[planned["name"]], 0)
    assert plan["dead_fans"] == ZONES * count and plan["shortfall"] > 0


def lose_fans(admin, key, layout):
    """Half of another largest hall's fans die, and then all of them."""
    hall = "d" * 64
    path = f"/halls/{hall}"
    call("POST", "/halls", admin, {"name": hall})
    call("PUT", f"{path}/layout", admin, layout)

    def promptly(what, action):
        began = time.monotonic()
        result = timed(what, action)
        assert time.monotonic() - began < 30, f"{what} took too long"
        return result

    def report_until_planned(fan):
        revision = call("POST", f"{path}/zones/{name(0)}/fans/{name(fan)}/failure", key)["revision"]
        wait_until(lambda: call("GET", "/halls", admin)["items"][0]["planned_revision"] == revision)

    def refusal_of(new):
        try:
            call("PUT", f"{path}/layout", admin, new)
        except urllib.error.HTTPError as refusal:
            return json.load(refusal)["field"]

    for count in [FANS // 2, FANS]:
        # Reporting them all would take minutes, so all but the last are written directly.
        insert = f"""
            insert into dead_fan select hall, zone, name from fan
            where hall = '{hall}' and name < '{name(count)}' and (zone, name) <> ('{name(0)}', '{name(count - 1)}')
            on conflict do nothing;
            update hall set revision = revision + 1 where name = '{hall}'"""
        subprocess.run(["psql", "-Xq", "-c", insert, os.environ["DATABASE_URL"]], check=True)
        promptly(f"{count} dead in each zone, until it's planned", lambda: report_until_planned(count - 1))
        check_dead_fans(promptly("read the plan", lambda: call("GET", f"{path}/plan", key)), layout, count)
        for search in ["/fans?filter=is_dead&sort=-shortfall", "/zones?filter=is_weak&sort=-dead_fans"]:
            assert promptly(f"browse {search}", lambda: call("GET", search, admin))["items"][0]["hall"] == hall

        promptly("save the layout again", lambda: call("PUT", f"{path}/layout", admin, layout))
        last = layout["zones"][-1]
        without_one = {"zones": layout["zones"][:-1] + [{**last, "fans": last["fans"][1:]}]}
        assert promptly("refuse a layout", lambda: refusal_of(without_one)) == f"{last['name']}/{name(0)}"


def run(servers, admin, key):
    call("POST", "/halls", admin, {"name": HALL})

    layout = largest_layout()
    first = derated(layout)
    timed("add the layout", lambda: call("PUT", f"/halls/{HALL}/layout", admin, first))
    timed("replace it while it's read", lambda: replace_while_reading(admin, first, layout))
    assert timed("read it", lambda: call("GET", f"/halls/{HALL}/layout", admin, copy=1)) == layout

    def report(number):
        return call("POST", f"/halls/{HALL}/zones/{name(number)}/failure", key, copy=number % 2)

    def is_planned():
        [hall] = call("GET", "/halls", admin)["items"]
        return hall["planned_revision"] == hall["revision"]

    timed("one failure, until it's planned", lambda: (report(0), wait_until(is_planned)))

    # A report mustn't wait for the plan of the one before it, so these share a few plans.
    in_turn = [number for number in range(1, ZONES) if number % 4 == 2][:40]
    timed(f"{len(in_turn)} failures in turn", lambda: [report(number) for number in in_turn])
    plans = call("GET", "/plans", admin)["items"]
    assert len(plans) < len(in_turn) / 2, f"{len(plans)} plans were published"

    burst = [number for number in range(1, ZONES) if number % 4 < 2]
    with ThreadPoolExecutor(24) as pool:
        replies = timed(f"{len(burst)} failures at once", lambda: list(pool.map(report, burst)))
    begin = 4 + len(in_turn)
    assert sorted(reply["revision"] for reply in replies) == list(range(begin, begin + len(burst)))

    # The other copy has to finish whatever this one had begun.
    servers[1].kill()
    timed("until they're planned", lambda: wait_until(is_planned))
    plan = timed("read the plan", lambda: call("GET", f"/halls/{HALL}/plan", key))
    check_plan(plan, layout, {name(number) for number in [0] + in_turn + burst})
    assert plan["shortfall"] > 0

    search = urllib.parse.urlencode({"filter": f'hall = "{HALL}"', "sort": "-shortfall,headroom"})
    for path in ["/zones", "/fans", "/plans"]:
        items = timed(f"browse {path}", lambda: call("GET", f"{path}?{search}", admin))["items"]
        shortfalls = [item["shortfall"] for item in items]
        assert shortfalls[0] > 0 and shortfalls == sorted(shortfalls, reverse=True)
    print(f"{len(items)} plans were published")

    timed("slow searches", lambda: report_while_searching(admin, key))
    lose_fans(admin, key, layout)


if __name__ == "__main__":
    with_two_copies(run)
