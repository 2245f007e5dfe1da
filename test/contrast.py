#!/usr/bin/env python3
"""Checks in Chromium that the grids can be read with forced colors on, in light and dark themes.

The browser changes colors only as it paints, so this goes by a screenshot.
"""
from browser import editors_tab
from largest import call, send

STAIR = "#.. ##. ###"

# Given a PNG of the page, returns the luminance of 16 × 16 points inside each element that matches.
SAMPLE = """
async (png, selector) => {
  const image = await createImageBitmap(new Blob([Uint8Array.from(atob(png), it => it.charCodeAt(0))]))
  const canvas = new OffscreenCanvas(image.width, image.height).getContext("2d", { willReadFrequently: true })
  canvas.drawImage(image, 0, 0)
  const linear = part => part <= 10 ? part / 3295 : ((part / 255 + 0.055) / 1.055) ** 2.4
  return [...document.querySelectorAll(selector)].map(element => {
    const box = element.getBoundingClientRect()
    const along = (start, size, at) => Math.round(start) + 1 + Math.round((Math.round(size) - 4) * at / 15)
    return Array.from({ length: 256 }, (_, at) => {
      const [x, y] = [along(box.left, box.width, at % 16), along(box.top, box.height, at >> 4)]
      const [red, green, blue] = canvas.getImageData(x, y, 1, 1).data
      return 0.2126 * linear(red) + 0.7152 * linear(green) + 0.0722 * linear(blue)
    })
  })
}
"""


def looks_of(tab, selector):
    png = tab.ask("Page.captureScreenshot")["data"]
    return tab.evaluate(f"({SAMPLE})({png!r}, {selector!r})")


def differ(one, other):
    """Whether some of their points have the contrast of 3 to 1 that WCAG asks of graphics."""
    return sum((max(a, b) + 0.05) / (min(a, b) + 0.05) >= 3 for a, b in zip(one, other)) >= 4


def check_grid(tab, expected):
    """`expected` has a symbol for each square, and those with different symbols have to differ."""
    squares = list(zip(expected.replace(" ", ""), looks_of(tab, ".puzzle .square"), strict=True))
    for symbol, look in squares:
        for other_symbol, other_look in squares:
            assert differ(look, other_look) == (symbol != other_symbol), f"{symbol} and {other_symbol} in {expected}"


def open_canvas(tab, picture):
    puzzle_id = call("authoring/create", design={"title": "Sketch", "picture": picture})
    tab.visit(f"/puzzles/{puzzle_id}/edit", showing=".canvas")


def open_walkthrough(tab, picture):
    tab.visit(f"/puzzles/{send(picture)}", showing=".player")


def check_small_pictures(tab):
    """A star is a filled square that's marked as stuck, and a question mark is an empty one."""
    for picture, expected in [(STAIR, STAIR), ("#.# .#. ...", "#.# .#. ..."), ("#.. .#. ...", "*?. ?*. ...")]:
        open_canvas(tab, picture)
        check_grid(tab, expected)
    open_walkthrough(tab, STAIR)
    check_grid(tab, "#xx ##x ###")


if __name__ == "__main__":
    with editors_tab() as tab:
        tab.ask("Emulation.setDeviceMetricsOverride", width=1280, height=1400, deviceScaleFactor=1, mobile=False)
        for theme in ["light", "dark"]:
            features = {"forced-colors": "active", "prefers-color-scheme": theme}
            tab.ask("Emulation.setEmulatedMedia", features=[{"name": name, "value": value} for name, value in features.items()])
            check_small_pictures(tab)
