#!/usr/bin/env python3
"""Checks that no focus mark crosses the top bar. A page test can't read an outline, so this drives
Chromium over the built site."""
from driver import open_tab

# The elements whose outline reaches into the top bar, apart from the bar's own controls.
CROSSING = """[...document.querySelectorAll('*:not(header button, header [role=tab])')].filter(element => {
  const style = getComputedStyle(element), box = element.getBoundingClientRect()
  const top = box.top - parseFloat(style.outlineOffset) - parseFloat(style.outlineWidth)
  const bar = document.querySelector('header').getBoundingClientRect()
  return style.outlineStyle != 'none' && top <= bar.bottom
}).map(element => element.cloneNode().outerHTML)"""

FOCUSABLE = "document.querySelectorAll('button, [tabindex]')"

# Hiding the mark would also keep it out of the bar, but whatever Tab stops at needs one.
IS_MARKED = """document.activeElement.tabIndex < 0 || [...document.querySelectorAll(':focus, :focus *')]
  .some(element => getComputedStyle(element).outlineStyle != 'none')"""


def check(tab, when):
    crossing = tab.evaluate(CROSSING)
    assert not crossing, f"{when}, a focus mark crosses the top bar: {crossing}"


def check_every_focus(tab, when):
    check(tab, when)
    for i in range(tab.evaluate(f"{FOCUSABLE}.length")):
        tab.run(f"{FOCUSABLE}[{i}].focus()")
        check(tab, when)
        assert tab.evaluate(IS_MARKED), f"{when}, control {i} has no focus mark"


def play(tab):
    for width, height in [(1280, 800), (360, 660), (740, 360)]:
        tab.visit(width, height)
        check_every_focus(tab, f"While building at {width} by {height}")
        tab.space("keyDown")
        tab.wait_for(".payoff")
        tab.space("keyUp")
        tab.wait_for(".tally")
        check_every_focus(tab, f"After the last release at {width} by {height}")
        tab.wait_for(".results")
        check_every_focus(tab, f"At the results at {width} by {height}")

    # S skips each gap of a migration, and R goes on without waiting for dusk.
    tab.run("location.hash = 'migration=7'")
    tab.wait_for(".itinerary")
    check_every_focus(tab, "At a migration's dawn")
    tab.type("ssss")
    tab.wait_for(".dusk")
    check_every_focus(tab, "At a migration's dusk")
    tab.type("rsssrsssssrssssrsssssr")
    tab.wait_for(".final")
    check_every_focus(tab, "At a migration's results")


with open_tab() as tab:
    play(tab)
