#!/usr/bin/env python3
"""Sends 300 of the largest puzzles to the built server, checks their grades, and accepts one."""
import random
import time

from server import LONGEST_NOTE, LONGEST_TITLE, call, decide, random_picture, send, signed_in_as_editor

COUNT = 300


def send_puzzles():
    generator = random.Random(1)
    for _ in range(COUNT):
        puzzle_id = send(random_picture(generator, 20, 20, "##."), LONGEST_TITLE)
        decide("send_back", puzzle_id, LONGEST_NOTE)  # Only 20 of them could wait at once.


def check_grades(grades):
    """These figures came from a separate solver, which tried every placing of each line's runs."""
    scores = [grade["solved"][0] for grade in grades if "solved" in grade]
    open_counts = [grade["stuck"] for grade in grades if "stuck" in grade]
    assert (len(scores), sum(scores), max(scores)) == (233, 43804, 282)
    assert (len(open_counts), sum(open_counts)) == (67, 2879)
    assert scores == sorted(scores)


def accept_hardest():
    started = time.monotonic()
    tray = call("trays/list", tray="returned", query={"sort": "grade", "page_size": COUNT})
    print(f"Sorting and listing {COUNT} puzzles took {time.monotonic() - started:.1f} s.")
    assert len(tray["rows"]) == COUNT
    check_grades([row["grade"] for row in tray["rows"]])
    hardest = [row for row in tray["rows"] if "solved" in row["grade"]][-1]
    call("authoring/send", id=hardest["id"], revision=1)
    waiting = call("trays/list", tray="waiting", query={})["rows"]
    assert [row | {"sent_at": hardest["sent_at"]} for row in waiting] == [hardest]
    decide("accept", hardest["id"], LONGEST_NOTE)
    assert call("trays/list", tray="accepted", query={})["rows"] == waiting


if __name__ == "__main__":
    with signed_in_as_editor():
        send_puzzles()
        accept_hardest()
