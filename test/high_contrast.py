#!/usr/bin/env python3
"""Looks at the stars and the charts with forced colors on, which a page test can't turn on."""
import json
from driver import open_tab

# A shape needs a contrast of 3 with its ground, which is the color at the corner of its box.
EYES = """
function luminance({ data, width }, x, y) {
  const at = 4 * (width * Math.floor(y) + Math.floor(x))
  const [red, green, blue] = [...data.subarray(at, at + 3)].map(part => ((part / 255 + 0.055) / 1.055) ** 2.4)
  return 0.2126 * red + 0.7152 * green + 0.0722 * blue + 0.05
}

function standsOut(pixels, box, x, y) {
  const mark = luminance(pixels, x, y), ground = luminance(pixels, box.x, box.y)
  return Math.max(mark / ground, ground / mark) >= 3
}

// Whether a shape in an svg stands out all along its edge, give or take a pixel.
function isPlain(pixels, shape) {
  const box = shape.ownerSVGElement.getBoundingClientRect(), near = [-1, 0, 1]
  return [...Array(20).keys()].every(step => {
    const along = shape.getPointAtLength(shape.getTotalLength() * step / 20)
    const { x, y } = along.matrixTransform(shape.getScreenCTM())
    return near.some(across => near.some(down => standsOut(pixels, box, x + across, y + down)))
  })
}

function lookOf(pixels, star) {
  const box = star.getBoundingClientRect()
  if (!isPlain(pixels, star.firstElementChild)) return 'faint'
  return standsOut(pixels, box, box.x + box.width / 2, box.y + box.height / 2) ? 'solid' : 'hollow'
}"""

# What each row of stars tells a screen reader, and how it looks.
ROWS = """pixels => [...document.querySelectorAll('.stars')]
  .map(row => [parseInt(row.ariaLabel), [...row.querySelectorAll('svg')].map(star => lookOf(pixels, star))])"""

FAINT_MARKS = """pixels => [...document.querySelectorAll('.hill circle, .hill polyline')]
  .filter(mark => !isPlain(pixels, mark)).map(mark => `${mark.tagName} ${mark.classList}`)"""


def check(tab, when, stars):
    """`stars` has what the eight tabs have earned, and then any results."""
    for scheme in ["light", "dark"]:
        media = {"forced-colors": "active", "prefers-color-scheme": scheme}
        features = [{"name": name, "value": value} for name, value in media.items()]
        tab.call("Emulation.setEmulatedMedia", features=features)
        tab.wait_until("document.getAnimations().length == 0")
        rows = tab.measure("html", ROWS)
        assert [earned for earned, _ in rows] == stars, f"{when}, the stars are {rows}"
        for earned, looks in rows:
            right = ["solid"] * earned + ["hollow"] * (3 - earned)
            assert looks == right, f"{when}, in {scheme}, {earned} of 3 stars look {looks}"

        faint = tab.measure("html", FAINT_MARKS)
        assert not faint, f"{when}, in {scheme}, these marks of a chart are faint: {faint}"


with open_tab() as tab:
    tab.install(EYES)
    tab.visit(1280, 620)
    tab.type("s")
    tab.wait_for(".results")
    check(tab, "After a lean day", [0] * 9)

    tab.type("r")
    tab.build_and_interrupt(10)
    tab.type("s")
    tab.wait_for(".results")
    check(tab, "After a fair haul", [1] + [0] * 7 + [1])

    earned = {"first_crack": 1, "switchback": 2, "false_economy": 3, "lightning_scar": 0}
    tab.run(f"localStorage.progress = '{json.dumps({'stars': earned})}'")
    tab.visit(1280, 620)
    for level in earned:
        tab.choose(level)
        check(tab, f"With {level} chosen", [1, 2, 3] + [0] * 5)
