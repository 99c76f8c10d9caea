#!/usr/bin/env python3
"""Checks that just one of several saves with the same tag succeeds, at whichever copies."""
import urllib.error
from concurrent.futures import ThreadPoolExecutor

from helpers.client import call, send
from helpers.servers import with_two_copies

PATH = "/halls/east/layout"


def layout(number):
    return {"zones": [{"name": f"z{number}", "required": 0, "fans": [], "reaches": {}}]}


def run(_servers, admin, _key):
    def save(number, tag):
        """Returns the new tag, or None if the layout had changed."""
        try:
            with send("PUT", PATH, admin, layout(number), number % 2, {"if-match": tag}) as reply:
                return reply.headers["etag"]
        except urllib.error.HTTPError as refusal:
            assert refusal.code == 412, refusal
            return None

    def current_tag():
        with send("GET", PATH, admin) as reply:
            return reply.headers["etag"]

    call("POST", "/halls", admin, {"name": "east"})
    with ThreadPoolExecutor(6) as pool:
        for _ in range(25):
            tags = list(pool.map(save, range(6), [current_tag()] * 6))
            [winner] = [number for number, tag in enumerate(tags) if tag]
            assert current_tag() == tags[winner] and call("GET", PATH, admin) == layout(winner)


with_two_copies(run)
