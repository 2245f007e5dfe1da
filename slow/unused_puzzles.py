#!/usr/bin/env python3
"""Fails if listing the unused puzzles, or adding one, takes two seconds with 5,000 accepted.

That's a promise about the optimized server, so run this by hand, after `stet build`:

    PROGRAM=tmp/main PORT=8390 URL=http://127.0.0.1:8390 slow/unused_puzzles.py
"""
import pathlib
import random
import sys
import time

sys.path.append(str(pathlib.Path(__file__).resolve().parents[1] / "test"))
from server import LONGEST_NOTE, LONGEST_TITLE, accept_solved, call, random_picture, signed_in_as_editor


def large_pictures():
    generator = random.Random(3)
    while True:
        yield random_picture(generator, 20, 20, "###.")


def timed(name, export, **arguments):
    started = time.monotonic()
    reply = call(export, **arguments)
    seconds = time.monotonic() - started
    print(f"{name} took {seconds:.2f} s.")
    assert seconds < 2
    return reply


with signed_in_as_editor():
    ids = accept_solved(large_pictures(), 5000, LONGEST_TITLE, LONGEST_NOTE)
    for number in range(1, 26):
        issue_id = call("issues/start", number=number)
        for _ in range(100 if number < 25 else 99):
            call("issues/add", id=issue_id, puzzle_id=ids.pop(0))

    timed("Adding a 100th puzzle", "issues/add", id=issue_id, puzzle_id=ids.pop(0))
    for query in [{}, {"sort": "title", "search": LONGEST_TITLE[0]}, {"sort": "-author", "page_size": 100}]:
        tray = timed(f"Listing the unused with {query}", "trays/list", tray="accepted", query=query | {"filter": "unused:yes"})
        assert tray["total"] == 2500
    timed("Listing 100 that are used", "trays/list", tray="accepted", query={"page_size": 100})
    timed("Sorting the issue", "issues/put_easiest_first", id=issue_id, shown=call("issues/one", id=issue_id)["makeup"])
    contents = timed("Reading it", "issues/one", id=issue_id)
    credits = [item["author"] for item in contents["items"]]
    timed("Going to press", "issues/go_to_press", id=issue_id, shown=contents["makeup"], shown_credits=credits)
    timed("Its puzzle pages", "pages/puzzles", id=issue_id)
