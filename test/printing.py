#!/usr/bin/env python3
"""Prints a full issue in Chromium, and checks that its pages are A4 and each puzzle fits on one.

Give it a folder to keep the PDFs there.
"""
import base64
import pathlib
import random
import re
import sys

from browser import editors_tab
from server import LONGEST_NOTE, LONGEST_TITLE, accept_solved, call, random_picture

# A W is about as wide as a kanji, and needs no Japanese font.
LONGEST_NAME = "W" * 100

# Returns each figure's measurements in millimeters, as they are on paper.
MEASURE = """
[...document.querySelectorAll("figure")].map(figure => {
  const mm = 25.4 / 96, box = element => element.getBoundingClientRect()
  const holds = (outer, inner) => box(inner).left >= box(outer).left && box(inner).top >= box(outer).top
    && box(inner).right <= box(outer).right + 1 && box(inner).bottom <= box(outer).bottom + 1
  const stroke = selector => parseFloat(getComputedStyle(figure.querySelector(selector)).strokeWidth)
  return {
    credit: figure.querySelector(".credit bdi:last-of-type").textContent,
    fits: holds(figure.parentElement, figure)
      && [...figure.querySelectorAll("figcaption, text, line")].every(part => holds(figure, part)),
    square: figure.querySelector("svg").getScreenCTM().a * 10 * mm,
    heavier: stroke("line.heavy") / stroke("line:not(.heavy)"),
  }
})
"""


def hard_to_fit():
    """Yields the largest picture for each part of a page, with the longest clues, and then others."""
    for width, height in [(20, 20), (20, 15), (10, 10)]:
        yield " ".join("".join("#" if x % 2 == 0 and y % 2 == 0 else "." for x in range(width)) for y in range(height))
    generator = random.Random(2)
    while True:
        width, height = generator.choice([(20, 20), (15, 15), (20, 10), (10, 10), (8, 10), (5, 5)])
        yield random_picture(generator, width, height, "##.")


def make_up_issue():
    issue_id = call("issues/start", number=9999)
    for puzzle_id in accept_solved(hard_to_fit(), 100, LONGEST_TITLE, LONGEST_NOTE):
        call("issues/add", id=issue_id, puzzle_id=puzzle_id)
    return issue_id


def check_part(tab, issue_id, part, least_square):
    tab.visit(f"/issues/{issue_id}/{part}", showing="figure")
    tab.ask("Emulation.setEmulatedMedia", media="print")
    figures = tab.evaluate(MEASURE)
    pdf = base64.b64decode(tab.ask("Page.printToPDF", preferCSSPageSize=True)["data"])
    for folder in sys.argv[1:]:
        pathlib.Path(folder, f"{part}.pdf").write_bytes(pdf)

    papers = [tuple(round(float(points) * 25.4 / 72) for points in size) for size in re.findall(rb"/MediaBox \[0 0 (\S+) (\S+)\]", pdf)]
    smallest = min(figure["square"] for figure in figures)
    print(f"The {part} take {len(papers)} pages, and their smallest square is {smallest:.1f} mm.")
    assert papers == [(210, 297)] * tab.evaluate("document.querySelectorAll('.sheet').length")
    assert len(figures) == 100 and smallest >= least_square
    assert all(figure["credit"] == LONGEST_NAME for figure in figures)
    assert all(figure["fits"] and figure["heavier"] >= 3 for figure in figures)


if __name__ == "__main__":
    with editors_tab() as tab:
        issue_id = make_up_issue()
        call("account/change_name", name=LONGEST_NAME)
        check_part(tab, issue_id, "puzzles", least_square=4.5)
        check_part(tab, issue_id, "answers", least_square=1.5)
