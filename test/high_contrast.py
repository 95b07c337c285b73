#!/usr/bin/env python3
"""Looks at the stars and the charts with forced colors on, which a page test can't turn on."""
import time
from driver import open_tab

# WCAG's ratio, of which a shape needs 3. `ink` lists the pixels that stand out so from the corner's.
EYES = """
function luminance(color) {
  const [red, green, blue] = [...color].map(part => ((part / 255 + 0.055) / 1.055) ** 2.4)
  return 0.2126 * red + 0.7152 * green + 0.0722 * blue + 0.05
}

function standsOut({ data, width }, x, y) {
  const at = 4 * (width * Math.floor(y) + Math.floor(x))
  const [mark, ground] = [at, 0].map(from => luminance(data.subarray(from, from + 3)))
  return Math.max(mark / ground, ground / mark) >= 3
}"""

# Whether each of a row's three stars is solid in the middle.
SOLID = """pixels => [1, 3, 5].map(sixths => standsOut(pixels, pixels.width * sixths / 6, pixels.height / 2))"""


def skipping_shows_no_stars(tab):
    tab.type("s")
    tab.wait_for(".results")
    for row in [".results .stars", "#title-switchback + .stars"]:
        solid = tab.measure(row, SOLID)
        assert solid == [False] * 3, f"{row} should have no solid stars, and has {solid}"


with open_tab() as tab:
    tab.call("Page.enable")
    tab.call("Page.addScriptToEvaluateOnNewDocument", source=EYES)
    tab.call("Emulation.setEmulatedMedia", features=[{"name": "forced-colors", "value": "active"}])
    tab.visit(1280, 800)
    skipping_shows_no_stars(tab)
