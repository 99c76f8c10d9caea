#!/usr/bin/env python3
"""Checks that a zone or a fan ends up as its last report says, whichever copies its reports wait at."""
import itertools
import time
from concurrent.futures import ThreadPoolExecutor

from helpers.client import call, wait_for_plan
from helpers.database import halls_held
from helpers.servers import with_two_copies

EVENTS = ["failure", "repair"]

# A zone for each way to send two reports: the state that it starts in, the last event, and the
# copies that get the first report and the last. Its fan `twice` is sent the same. Its fan `once`
# only fails along with the first, which a later report on the zone or the other fan mustn't override.
CASES = {
    "-".join(map(str, case)): case for case in itertools.product(EVENTS, EVENTS, [0, 1], [0, 1])
}


def run(_servers, admin, key):
    fans = [{"name": fan, "rated_max": 1} for fan in ["once", "twice"]]
    zones = [{"name": zone, "required": 0, "fans": fans} for zone in CASES]
    call("POST", "/halls", admin, {"name": "east"})
    call("PUT", "/halls/east/layout", admin, {"zones": zones})

    def report(subject, event, copy=0):
        return call("POST", f"/halls/east/zones/{subject}/{event}", key, copy=copy)

    def subjects(zone):
        return [zone, f"{zone}/fans/twice"]

    for zone, (start, _, _, _) in CASES.items():
        for subject in subjects(zone):
            report(subject, start)

    with ThreadPoolExecutor(20 + 5 * len(CASES)) as pool, halls_held():
        # Copy 0 gets a backlog, so that what comes to copy 1 later is saved sooner.
        sent = [pool.submit(report, next(iter(CASES)), "failure") for _ in range(20)]
        time.sleep(1)
        for zone, (_, last, copy, _) in CASES.items():
            first = EVENTS[1 - EVENTS.index(last)]
            sent += [pool.submit(report, subject, first, copy) for subject in subjects(zone)]
            sent.append(pool.submit(report, f"{zone}/fans/once", "failure", copy))
        time.sleep(3)
        for zone, (_, last, _, copy) in CASES.items():
            sent += [pool.submit(report, subject, last, copy) for subject in subjects(zone)]
        time.sleep(1)

    revision = max(reply.result()["revision"] for reply in sent)
    assert wait_for_plan(admin, "east") == revision
    planned = call("GET", "/halls/east/plan", key)["zones"]
    failed = {zone["name"] for zone in planned if zone["is_failed"]}
    expected = {zone for zone, (_, last, _, _) in CASES.items() if last == "failure"}
    assert failed == expected, f"these zones are wrong: {sorted(failed ^ expected)}"
    for zone in planned:
        assert [fan["is_dead"] for fan in zone["fans"]] == [True, zone["name"] in expected], zone


with_two_copies(run)
