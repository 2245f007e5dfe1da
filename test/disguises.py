#!/usr/bin/env python3
"""Checks in Chromium that no name changes how an email address is drawn.

A page's text stays in order when its letters are turned around, so this goes by where each is drawn.
"""
import itertools
import os

from browser import editors_tab
from server import EDITOR_EMAIL, LONGEST_TITLE, call, send

OVERRIDE = "\u202e"  # What follows this is drawn from right to left.

# Each character that sets or ends a direction or a paragraph, and a letter that's read from the right.
TURNING = "\u202a\u202b\u202c\u202d\u202e\u2066\u2067\u2068\u2069\u200e\u200f\u061c\u2029\n\u05d0"

# Given an address, returns its letters as they're read off the screen, and whether it has a box
# that holds nothing else.
READ = """
address => {
  const texts = document.createTreeWalker(document.querySelector("main"), NodeFilter.SHOW_TEXT)
  while (texts.nextNode() && !texts.currentNode.data.includes(address));
  const text = texts.currentNode, start = text.data.indexOf(address), range = new Range()
  const letters = [...address].map((letter, at) => {
    range.setStart(text, start + at)
    range.setEnd(text, start + at + 1)
    return { letter, box: range.getBoundingClientRect() }
  })
  letters.sort((a, b) => a.box.top - b.box.top || a.box.left - b.box.left)
  const holder = text.parentElement
  return {
    drawn: letters.map(it => it.letter).join(""),
    is_boxed: holder.textContent == address && getComputedStyle(holder).borderLeftStyle != "none",
  }
}
"""


def read(tab, text):
    return tab.evaluate(f"({READ})({text!r})")


def check_address(tab, address, name):
    found = read(tab, address)
    assert found == {"drawn": address, "is_boxed": True}, f"{address}, named {name!a}: {found}"


def check_people(tab, people):
    for address, name in people.items():
        call("people/invite", name=name, email=address, role="contributor")
    tab.visit("/people", showing=".list li")
    for address, name in people.items():
        check_address(tab, address, name)


def check_puzzle_screens(tab, names):
    puzzle_id = send("#. ##", LONGEST_TITLE)
    for name in names:
        call("account/change_name", name=name)
        for path in ["/desk", f"/puzzles/{puzzle_id}"]:
            tab.visit(path, showing=".address")
            check_address(tab, EDITOR_EMAIL, name)


if __name__ == "__main__":
    os.environ |= {"SMTP": "log", "MAIL_FROM": "desk@example.com"}
    with editors_tab() as tab:
        check_people(tab, {
            "moc.elpmaxe@akanat.de": f"Ed Tanaka {OVERRIDE}",
            "ed.tanaka@example.com": "Ed Tanaka",
            "mal@example.com": f"Bo (bo@example.com){OVERRIDE}",
        })
        assert not read(tab, "bo@example.com")["is_boxed"]

        # An address that begins with digits is the easiest to reorder.
        pairs = itertools.product(TURNING, repeat=2)
        check_people(tab, {f"{at:03}-1@example.com": f"Ed {first}x{second}" for at, (first, second) in enumerate(pairs)})

        # U+2069 ends a <bdi>'s isolation early.
        check_puzzle_screens(tab, [f"Ed {OVERRIDE}", f"Ed \u2069{OVERRIDE}", f"Ed \u2029{OVERRIDE}"])
