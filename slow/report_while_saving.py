"""Fails and repairs a small hall's zone, over and over, while many large layouts are being saved."""
import itertools
import json
import time
import urllib.error
from concurrent.futures import ThreadPoolExecutor
from decimal import Decimal

from helpers.client import call, listed_hall, wait_for_plan
from helpers.halls import SMALL_LAYOUT, large_layout
from helpers.servers import with_two_copies

LARGE = json.dumps(large_layout(neighbours=64)).encode()


def run(_servers, admin, key):
    events = itertools.cycle([("failure", Decimal("77.50")), ("repair", 0)])

    def save(hall):
        try:
            call("PUT", f"/halls/{hall}/layout", admin, LARGE)
            return True
        except urllib.error.HTTPError as refusal:
            assert refusal.code == 503, refusal
            return False

    def time_to_plan():
        event, shortfall = next(events)
        began = time.monotonic()
        revision = call("POST", f"/halls/east/zones/a/{event}", key)["revision"]
        wait_for_plan(admin, "east")
        plan = call("GET", "/halls/east/plan", key)
        took = time.monotonic() - began
        assert (plan["revision"], plan["shortfall"]) == (revision, shortfall)
        return took

    def save_at_once(halls):
        """Returns how many were saved."""
        for hall in set(halls):
            call("POST", "/halls", admin, {"name": hall})
        began = time.monotonic()
        with ThreadPoolExecutor(len(halls)) as pool:
            saves = [pool.submit(save, hall) for hall in halls]
            slowest = 0
            while not all(sent.done() for sent in saves):
                slowest = max(slowest, time_to_plan())

        saved = [hall for hall, sent in zip(halls, saves) if sent.result()]
        print(f"{len(saved)} of {len(halls)} were saved in {time.monotonic() - began:.1f} s", flush=True)
        print(f"the slowest report reached its plan in {slowest:.2f} s", flush=True)
        assert slowest < 3
        assert all(listed_hall(admin, hall)["planned_revision"] == saved.count(hall) for hall in halls)
        return len(saved)

    call("POST", "/halls", admin, {"name": "east"})
    call("PUT", "/halls/east/layout", admin, SMALL_LAYOUT)
    assert save_at_once([f"few-{number}" for number in range(5)]) == 5
    assert save_at_once(["west"] * 40) >= 5
    assert save_at_once([f"many-{number}" for number in range(40)]) >= 5


with_two_copies(run)
