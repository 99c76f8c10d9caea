#!/usr/bin/env python3
"""Clears 20 plans of the largest hall at one real copy of the server, while both go on serving."""
import time
import urllib.error
from concurrent.futures import ThreadPoolExecutor

from helpers.client import call, wait_for_plan, wait_until
from helpers.halls import largest_layout, long_name
from helpers.model import check_plan
from helpers.servers import with_two_copies

OLD_PLANS = 20
HALL = "h" * 64
PATH = f"/halls/{HALL}"


def run(_servers, admin, key):
    layout = largest_layout()
    call("POST", "/halls", admin, {"name": HALL})
    call("PUT", f"{PATH}/layout", admin, layout)
    failed = []

    def fail_next_zone():
        failed.append(long_name(len(failed)))
        call("POST", f"{PATH}/zones/{failed[-1]}/failure", key, copy=len(failed) % 2)

    def is_removed(revision):
        """Until it is, it has to be whole."""
        try:
            plan = call("GET", f"{PATH}/plans/{revision}", admin, copy=1)
        except urllib.error.HTTPError as refusal:
            assert refusal.code == 404
            return True
        check_plan(plan, layout, set(failed[: revision - 1]))
        return False

    for _ in range(OLD_PLANS):
        fail_next_zone()
        assert wait_for_plan(admin, HALL) == 1 + len(failed)
    before = call("GET", f"{PATH}/plan", admin)["created_at"]

    asked = time.monotonic()
    with ThreadPoolExecutor(2) as pool:
        cleared = pool.submit(call, "DELETE", f"{PATH}/plans?before={before}", admin)
        read = pool.submit(wait_until, lambda: is_removed(OLD_PLANS))
        waits = []
        while not cleared.done():
            began = time.monotonic()
            fail_next_zone()
            waits.append(time.monotonic() - began)
            time.sleep(0.2)
        took = time.monotonic() - asked
        assert cleared.result() == {"removed": OLD_PLANS}
        read.result()

    print(f"it took {took:.2f} s, and the slowest of {len(waits)} reports took {max(waits):.2f} s")
    assert max(waits) < took / 2, "a report waited for the clearing"

    assert wait_for_plan(admin, HALL) == 1 + len(failed)
    check_plan(call("GET", f"{PATH}/plan", key), layout, set(failed))
    revisions = [plan["revision"] for plan in call("GET", "/plans", admin)["items"]]
    assert revisions[0] == OLD_PLANS + 1
    print(f"{len(revisions) - 1} plans were published for those reports")


with_two_copies(run)
