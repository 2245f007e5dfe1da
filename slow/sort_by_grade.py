#!/usr/bin/env python3
"""Fails if sorting 1,000 hard puzzles by grade takes ten seconds.

That's a promise about the optimized server, and `stet test --scripts` may give a script one that's
four times slower. So run this by hand, after `stet build`:

    PROGRAM=tmp/main PORT=8390 URL=http://127.0.0.1:8390 slow/sort_by_grade.py
"""
import pathlib
import sys
import time

sys.path.append(str(pathlib.Path(__file__).resolve().parents[1] / "test"))
from server import LONGEST_NOTE, LONGEST_TITLE, call, decide, send, signed_in_as_editor

# This was bred for a high score. It gets 493, where the best of 300 random pictures gets 282.
PICTURE = """
    ..###..#######...##. #####.#.###....#.... .##..#.####...#..### .###..##...#######..
    ###...##.##.##...... #...#####..#..####.# ##.####..#..#####... #....####.#######...
    ####...#####....#### ##..##..######.#.##. ##.###.#...########. ..#####.###.#.##...#
    ##.##.....####...##. #.####..#######.##.. #..#.##..##.#####..# ...#####..#...####..
    #..###..#..#.##.#### #.#.###.#.#.#..##.#. ##...###.##.##.##.## ####..#.##.##.#..#.#
"""

with signed_in_as_editor():
    for _ in range(1000):
        decide("accept", send(" ".join(PICTURE.split()), LONGEST_TITLE), LONGEST_NOTE)
    started = time.monotonic()
    tray = call("trays/list", tray="accepted", query={"sort": "grade"})
    seconds = time.monotonic() - started
    print(f"Sorting {tray['total']} hard puzzles took {seconds:.1f} s.")
    assert tray["total"] == 1000 and seconds < 10
