#!/usr/bin/env python3
"""Checks in Chromium that the grids can be read with forced colors on, in light and dark themes.

The browser changes colors only as it paints, so this goes by a screenshot.
"""
import functools
import itertools
import statistics

from browser import editors_tab
from server import LONGEST_NOTE, LONGEST_TITLE, call, decide, send

STAIR = "#.. ##. ###"

# Given a PNG of the page, returns the luminance of 16 × 16 points inside each element that matches.
SAMPLE = """
async (png, selector) => {
  const image = await createImageBitmap(new Blob([Uint8Array.from(atob(png), it => it.charCodeAt(0))]))
  const canvas = new OffscreenCanvas(image.width, image.height).getContext("2d")
  canvas.drawImage(image, 0, 0)
  const pixels = canvas.getImageData(0, 0, image.width, image.height).data
  const linear = part => part <= 10 ? part / 3295 : ((part / 255 + 0.055) / 1.055) ** 2.4
  return [...document.querySelectorAll(selector)].map(element => {
    const box = element.getBoundingClientRect()
    if (box.bottom > image.height) throw new Error("It's below the window.")
    const along = (start, size, at) => Math.round(start) + 1 + Math.round((Math.round(size) - 4) * at / 15)
    return Array.from({ length: 256 }, (_, at) => {
      const [x, y] = [along(box.left, box.width, at % 16), along(box.top, box.height, at >> 4)]
      const [red, green, blue] = pixels.subarray((y * image.width + x) * 4)
      return 0.2126 * linear(red) + 0.7152 * linear(green) + 0.0722 * linear(blue)
    })
  })
}
"""

# Returns how each square is styled.
STYLES = """
[...document.querySelectorAll(".square")].map(square => {
  const [own, mark] = [getComputedStyle(square), getComputedStyle(square, "::after")]
  return {
    kind: square.className,
    size: Math.round(parseFloat(own.width)),
    paint: [own.backgroundColor, mark.content, mark.content == "none" || mark.color],
  }
})
"""

# Returns whether the walkthrough has left this step, and otherwise presses its button, which does
# nothing until the page's script has come.
GO_BACK_FROM = """
(caption => document.querySelector(".caption").textContent != caption
  || document.querySelector("[aria-label='Previous step']").click())
"""


def looks_of(tab, *selectors):
    png = tab.ask("Page.captureScreenshot", optimizeForSpeed=True)["data"]
    return [tab.evaluate(f"({SAMPLE})({png!r}, {selector!r})") for selector in selectors]


def contrast(luminance, other):
    return (max(luminance, other) + 0.05) / (min(luminance, other) + 0.05)


def differ(one, other):
    """Whether some of their points have the contrast of 3 to 1 that WCAG asks of graphics."""
    return sum(contrast(a, b) >= 3 for a, b in zip(one, other)) >= 4


def check_grid(tab, expected):
    """`expected` has a symbol for each square, and those with different symbols have to differ."""
    [looks] = looks_of(tab, ".puzzle .square")
    squares = list(zip(expected.replace(" ", ""), looks, strict=True))
    for symbol, look in squares:
        for other_symbol, other_look in squares:
            assert differ(look, other_look) == (symbol != other_symbol), f"{symbol} and {other_symbol} in {expected}"


@functools.cache
def puzzle_of(picture):
    return send(picture, LONGEST_TITLE)


def open_canvas(tab, picture):
    tab.visit(f"/puzzles/{puzzle_of(picture)}/edit", showing=".canvas")


def open_walkthrough(tab, picture):
    tab.visit(f"/puzzles/{puzzle_of(picture)}", showing=".player")


def check_small_pictures(tab):
    """A star is a filled square that's marked as stuck, and a question mark is an empty one."""
    for picture, expected in [(STAIR, STAIR), ("#.# .#. ...", "#.# .#. ..."), ("#.. .#. ...", "*?. ?*. ...")]:
        open_canvas(tab, picture)
        check_grid(tab, expected)
    open_walkthrough(tab, STAIR)
    check_grid(tab, "#xx ##x ###")


def set_colors(tab, theme, is_forced):
    features = {"prefers-color-scheme": theme, "forced-colors": "active" if is_forced else "none"}
    tab.ask("Emulation.setEmulatedMedia", features=[{"name": name, "value": value} for name, value in features.items()])


def check_screen(tab, theme):
    """Squares that look different in ordinary colors have to differ plainly, and drawings have to show."""
    set_colors(tab, theme, is_forced=False)
    styles = tab.evaluate(STYLES)
    set_colors(tab, theme, is_forced=True)
    where = f"{tab.evaluate('location.pathname')}, in the {theme} theme"
    looks, drawings, active_clues, other_clues = looks_of(
        tab, ".square", ".thumbnail, svg.answer, line.heavy, svg text", ".puzzle li.active", ".puzzle li:not(.active)"
    )
    squares = list(zip(styles, looks, strict=True))
    for (one, look), (other, other_look) in itertools.combinations(squares, 2):
        if one["size"] == other["size"] and one["paint"] != other["paint"]:
            assert differ(look, other_look), f"{one['kind']} looks like {other['kind']} on {where}"
    for look in drawings:
        assert contrast(min(look), max(look)) >= 3, f"A drawing can't be seen on {where}"
    for active, other in itertools.product(active_clues, other_clues):
        assert contrast(statistics.median(active), statistics.median(other)) >= 3, f"No clue stands out on {where}"
    assert squares or drawings


def check_walkthrough(tab, theme, picture):
    open_walkthrough(tab, picture)
    check_screen(tab, theme)
    while tab.evaluate("document.querySelector('.player input').value") != "1":
        caption = tab.evaluate("document.querySelector('.caption').textContent")
        tab.wait_until(f"{GO_BACK_FROM.strip()}({caption!r})")
        check_screen(tab, theme)


def check_every_grid(tab, theme, issue_id, puzzle_id):
    for picture in [STAIR, "#.. ..# ... ###", "##.#. .###. #...# ##.##"]:
        open_canvas(tab, picture)
        check_screen(tab, theme)
        check_walkthrough(tab, theme, picture)
    issue = f"/issues/{issue_id}"
    for path in ["/", "/desk", "/rules", f"/puzzles/{puzzle_id}/proof?answer=true", issue, f"{issue}/puzzles", f"{issue}/answers"]:
        tab.visit(path, showing=".square, .thumbnail, figure")
        check_screen(tab, theme)


if __name__ == "__main__":
    with editors_tab() as tab:
        tab.ask("Emulation.setDeviceMetricsOverride", width=1280, height=1200, deviceScaleFactor=1, mobile=False)
        issue_id, puzzle_id = call("issues/start", number=12), send(STAIR, LONGEST_TITLE)
        decide("accept", puzzle_id, LONGEST_NOTE)
        call("issues/add", id=issue_id, puzzle_id=puzzle_id)
        for theme in ["light", "dark"]:
            set_colors(tab, theme, is_forced=True)
            check_small_pictures(tab)
            check_every_grid(tab, theme, issue_id, puzzle_id)
