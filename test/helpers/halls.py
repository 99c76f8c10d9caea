"""A small hall, and large ones of 500 zones with 64 fans each, which is all that the quotas allow."""
from .client import add_staff, call, wait_for_plan

ZONES, FANS, NEIGHBOURS, MOST_AIRFLOW = 500, 64, 64, 100_000_000

SMALL_LAYOUT = b"""{"zones": [
  {"name": "a", "required": 100, "fans": [{"name": "a1", "rated_max": 180}], "reaches": {"b": 50}},
  {"name": "b", "required": 90, "reaches": {"a": 45},
   "fans": [{"name": "b1", "rated_max": 70}, {"name": "b2", "rated_max": 70}]}]}"""


def large_layout(neighbours=8):
    """Its names are short, and its numbers small."""

    def zone(number):
        return {
            "name": f"z{number}",
            "required": 3840,
            "fans": [{"name": f"f{fan}", "rated_max": 100} for fan in range(FANS)],
            "reaches": {f"z{(number + step) % ZONES}": 20 for step in range(1, neighbours + 1)},
        }

    return {"zones": [zone(number) for number in range(ZONES)]}


def add_large_hall(admin, key, hall, reports):
    """`z0/f0` fails and is repaired by turns, with a plan for each report. Returns a staff token."""
    call("POST", "/halls", admin, {"name": hall})
    staff = add_staff(admin, hall, f"{hall}-staff")
    call("PUT", f"/halls/{hall}/layout", admin, large_layout())
    for number in range(reports):
        event = ["failure", "repair"][number % 2]
        revision = call("POST", f"/halls/{hall}/zones/z0/fans/f0/{event}", key)["revision"]
        assert wait_for_plan(admin, hall) == revision
    return staff


def long_name(number):
    return f"{number:064}"


def largest_layout():
    """Its names, numbers and neighbours are at their limits too."""

    # Zones with odd numbers are loosely coupled to, so that some go short.
    def zone(number):
        neighbours = [(number + step) % ZONES for step in range(1, NEIGHBOURS + 1)]
        rating = MOST_AIRFLOW if number < 100 else MOST_AIRFLOW // 60
        return {
            "name": long_name(number),
            "required": MOST_AIRFLOW,
            "fans": [{"name": long_name(fan), "rated_max": rating} for fan in range(FANS)],
            "reaches": {long_name(other): 1 if other % 2 else 100 for other in sorted(neighbours)},
        }

    return {"zones": [zone(number) for number in range(ZONES)]}
