"""Lists the fans of a hall that has just been added beside one with 81 plans."""
import time

from helpers.client import pages
from helpers.halls import add_large_hall
from helpers.servers import with_two_copies


def run(_servers, admin, key):
    add_large_hall(admin, key, "east", reports=80)
    time.sleep(70)  # Postgres takes its statistics in this time, and they know nothing of west.
    staff = add_large_hall(admin, key, "west", reports=5)

    search = {"filter": 'hall = "west" and headroom < 500', "sort": "-shortfall,headroom"}
    for listing in [pages(staff, "/fans"), pages(admin, "/fans", **search)]:
        fans = next(listing) + next(listing)
        assert len({(fan["zone"], fan["name"]) for fan in fans if fan["hall"] == "west"}) == 1000
        assert (fans[0]["zone"], fans[0]["name"], fans[0]["is_dead"]) == ("z0", "f0", True)


with_two_copies(run)
