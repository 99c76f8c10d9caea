"""Halls of 500 zones with 64 fans each, their histories and their searches, for the other scripts."""
import time
import urllib.parse

from copies import PASSWORD, call, wait_until

ZONES, FANS = 500, 64


def large_layout(neighbours=8):
    def zone(number):
        return {
            "name": f"z{number}",
            "required": 3840,
            "fans": [{"name": f"f{fan}", "rated_max": 100} for fan in range(FANS)],
            "reaches": {f"z{(number + step) % ZONES}": 20 for step in range(1, neighbours + 1)},
        }

    return {"zones": [zone(number) for number in range(ZONES)]}


def add_staff(admin, hall):
    """Returns the token of a new member of the hall's staff."""
    login = {"name": f"{hall}-staff", "password": PASSWORD}
    call("POST", "/accounts", admin, {**login, "role": "hall_staff", "hall": hall})
    return call("POST", "/login", body=login)["token"]


def planned_revision(admin, hall):
    [found] = [item for item in call("GET", "/halls", admin)["items"] if item["name"] == hall]
    return found["planned_revision"]


def add_large_hall(admin, key, hall, reports):
    """`z0/f0` fails and is repaired by turns, with a plan for each report. Returns a staff token."""
    call("POST", "/halls", admin, {"name": hall})
    staff = add_staff(admin, hall)
    call("PUT", f"/halls/{hall}/layout", admin, large_layout())
    for number in range(reports):
        event = ["failure", "repair"][number % 2]
        revision = call("POST", f"/halls/{hall}/zones/z0/fans/f0/{event}", key)["revision"]
        wait_until(lambda: planned_revision(admin, hall) == revision)
    return staff


def pages(token, path, **search):
    """Yields the items of each page, which has to come within 2 s."""
    while True:
        began = time.monotonic()
        page = call("GET", f"{path}?{urllib.parse.urlencode(search)}", token)
        took = time.monotonic() - began
        assert took < 2, f"a page of {path} took {took:.1f} s, with {search}"
        yield page["items"]
        if not page.get("next"):
            return
        search["after"] = page["next"]
