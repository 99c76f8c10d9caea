"""Lists the fans of a building's only hall to the last page, once it has 161 plans."""
from helpers.client import pages
from helpers.database import sql
from helpers.halls import FANS, ZONES, add_large_hall
from helpers.servers import with_two_copies


def check(admin, staff):
    fans = [fan for page in pages(staff, "/fans") for fan in page]
    names = [(f"z{zone}", f"f{fan}") for zone in range(ZONES) for fan in range(FANS)]
    assert sorted((fan["zone"], fan["name"]) for fan in fans) == sorted(names)
    assert {(fan["setting"], fan["headroom"]) for fan in fans} == {(60, 40)}

    singly = pages(staff, "/fans", limit=1)
    assert next(singly) + next(singly) == fans[:2]
    filtered = pages(admin, "/fans", filter='hall = "east"')
    assert next(filtered) + next(filtered) == fans[:1000]


def run(_servers, admin, key):
    staff = add_large_hall(admin, key, "east", reports=160)
    check(admin, staff)

    # Postgres does this by itself, sooner or later.
    sql("analyze")
    check(admin, staff)


with_two_copies(run)
