#!/usr/bin/env python3
"""Checks that a page of zones or fans costs no more than reading the current plans, whatever came
before them, and whenever Postgres last took its statistics.

It counts the rows that Postgres reads, so small halls show what would take a large one seconds."""
import itertools
import random

from helpers.client import add_staff, call, pages, wait_until
from helpers.database import sql
from helpers.servers import start, stop, with_two_copies

TABLES = ["hall", "plan", "plan_zone", "plan_fan"]
SORTS = ["", "-hall", "name", "-shortfall,headroom"]
FILTERS = ["", 'hall = "{hall}"', 'hall = "{hall}" and headroom < 5000', "not is_failed"]


def rows_read(servers):
    """A connection reports its count as it ends, so this restarts the servers."""
    stop(servers)
    others = "datname = current_database() and backend_type = 'client backend' and pid <> pg_backend_pid()"
    wait_until(lambda: sql(f"select count(*) from pg_stat_activity where {others}") == "0")
    count = sql("""
        select (select sum(seq_tup_read) from pg_stat_user_tables where relname like 'plan%')
          + (select sum(idx_tup_read) from pg_stat_user_indexes where relname like 'plan%')""")
    start(servers)
    return int(count)


def browse(reader, hall, zones, fans):
    """Lists the hall to its last page in many ways. Returns how many pages that took."""
    count = 0
    for (path, size), sort, wanted in itertools.product([("/zones", zones), ("/fans", zones * fans)], SORTS, FILTERS):
        found = list(pages(reader, path, filter=wanted.format(hall=hall), sort=sort, limit=max(size // 2, 10)))
        own = [(item.get("zone"), item["name"]) for page in found for item in page if item["hall"] == hall]
        assert len(own) == len(set(own)) == size
        count += len(found)
    return count


def check_building(servers, admin, rng, hall_count):
    sql("; ".join(f"alter table {table} set (autovacuum_enabled = off)" for table in TABLES))
    current_rows = 0
    for hall in rng.sample(["east", "north", "west"], hall_count):
        zones, fans, plans = rng.choice([12, 20, 30]), rng.choice([4, 8]), rng.choice([6, 15, 30])
        ratings = [{"name": f"f{fan}", "rated_max": 100} for fan in range(fans)]
        layout = {"zones": [{"name": f"z{zone}", "required": 60, "fans": ratings} for zone in range(zones)]}
        call("POST", "/halls", admin, {"name": hall})
        staff = add_staff(admin, hall, f"{hall}-staff")

        # Statistics may be taken while it has one zone, part of the way through, at the end or never.
        analyzed_at = rng.choice([0, rng.randrange(plans), plans - 1, None])
        for at in range(plans):
            call("PUT", f"/halls/{hall}/layout", admin, layout if at else {"zones": layout["zones"][:1]})
            if at == analyzed_at:
                sql(f"analyze {', '.join(TABLES)}")

        current_rows += zones + zones * fans
        before = rows_read(servers)
        count = sum(browse(reader, hall, zones, fans) for reader in [staff, admin])
        each = (rows_read(servers) - before) // count
        assert 0 < each <= current_rows, f"a page read {each} rows, and the current plans have {current_rows}"


for seed in range(6):
    print(f"building {seed}", flush=True)
    with_two_copies(lambda servers, admin, _: check_building(servers, admin, random.Random(seed), 1 + seed % 3))
    sql("drop schema public cascade; create schema public")
