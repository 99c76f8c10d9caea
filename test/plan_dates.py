#!/usr/bin/env python3
"""Checks the dates of plans that show a failure which came while their layouts were being saved."""
import json
import time
from concurrent.futures import ThreadPoolExecutor
from datetime import datetime, timezone

from helpers.client import call, wait_for_plan
from helpers.halls import large_layout
from helpers.servers import with_two_copies

LARGE = json.dumps(large_layout()).encode()


def run(_servers, admin, key):
    def save(copy=0):
        call("PUT", "/halls/east/layout", admin, LARGE, copy)

    def dates(search):
        plans = call("GET", f"/plans?{search}", admin)["items"]
        return {plan["revision"]: datetime.fromisoformat(plan["created_at"]) for plan in plans}

    call("POST", "/halls", admin, {"name": "east"})
    save()
    for count in [2, 6]:
        with ThreadPoolExecutor(count) as pool:
            saves = [pool.submit(save, number % 2) for number in range(count)]
            time.sleep(0.2)
            noted = datetime.now(timezone.utc)
            failed = call("POST", "/halls/east/zones/z0/failure", key)["revision"]
        for sent in saves:
            sent.result()
        assert wait_for_plan(admin, "east") >= failed
        repaired = call("POST", "/halls/east/zones/z0/repair", key)["revision"]
        assert wait_for_plan(admin, "east") == repaired

        search = f"filter=failed_zones=1+and+revision>={failed}"
        showing = dates(search)
        assert min(showing.values()) >= noted, f"a plan is {noted - min(showing.values())} too early"
        in_order = list(dates("sort=revision").values())
        assert in_order == sorted(in_order)

        call("DELETE", f"/halls/east/plans?before={noted:%Y-%m-%dT%H:%M:%S.%fZ}", admin)
        assert dates(search) == showing


with_two_copies(run)
