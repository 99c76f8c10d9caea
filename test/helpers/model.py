"""Judges a plan of the largest hall by the spec's own words."""
from decimal import Decimal

from .halls import FANS, MOST_AIRFLOW, ZONES


def check_plan(plan, layout, failed):
    assert len(plan["zones"]) == ZONES
    delivered = dict.fromkeys(failed, Decimal(0))
    for zone, planned in zip(layout["zones"], plan["zones"]):
        settings = [fan["setting"] for fan in planned["fans"]]
        assert [fan["rated_max"] for fan in planned["fans"]] == [fan["rated_max"] for fan in zone["fans"]]
        assert all(0 <= setting <= fan["rated_max"] for setting, fan in zip(settings, zone["fans"]))
        if zone["name"] in failed:
            assert sum(settings) == 0
            continue
        increase = sum(settings) - zone["required"]
        assert increase >= 0
        for neighbour in failed & zone["reaches"].keys():
            delivered[neighbour] += Decimal(increase * zone["reaches"][neighbour]) / 100

    shortfalls = {zone: max(MOST_AIRFLOW - amount, 0) for zone, amount in delivered.items()}
    for planned in plan["zones"]:
        assert planned["delivered"] == delivered.get(planned["name"], 0)
        assert planned["shortfall"] == shortfalls.get(planned["name"], 0)
    assert plan["shortfall"] == sum(shortfalls.values())


def check_dead_fans(plan, layout, count):
    """The first `count` fans of each zone are dead, and no zone has failed."""
    delivered = {zone["name"]: Decimal(0) for zone in layout["zones"]}
    for zone, planned in zip(layout["zones"], plan["zones"], strict=True):
        assert [fan["is_dead"] for fan in planned["fans"]] == [at < count for at in range(FANS)]
        settings = [fan["setting"] for fan in planned["fans"]]
        limits = [0] * count + [fan["rated_max"] for fan in zone["fans"][count:]]
        assert planned["is_weak"] == (sum(limits) < MOST_AIRFLOW)
        assert all(0 <= setting <= limit for setting, limit in zip(settings, limits))
        assert settings == limits if planned["is_weak"] else sum(settings) >= MOST_AIRFLOW
        for neighbour, percent in zone["reaches"].items():
            delivered[neighbour] += Decimal(max(sum(settings) - MOST_AIRFLOW, 0) * percent) / 100

    for planned in plan["zones"]:
        airflow = sum(fan["setting"] for fan in planned["fans"])
        assert planned["shortfall"] == max(MOST_AIRFLOW - airflow - delivered[planned["name"]], 0)
    assert plan["dead_fans"] == ZONES * count and plan["shortfall"] > 0
