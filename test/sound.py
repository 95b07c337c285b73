#!/usr/bin/env python3
"""Listens to what the built site sends to the speakers, which a page test can't."""
import time
from driver import open_tab

# Counts the page's notes, and puts a meter between them and the speakers. A stall stops the sound's
# clock, as a phone call does, and the page can't start it again until that's over.
MICROPHONE = """
let audio, speakers, meter, stalled, endStall, notes = 0, peak = 0
const start = OscillatorNode.prototype.start
OscillatorNode.prototype.start = function (when) { notes++; start.call(this, when) }

window.AudioContext = class extends AudioContext {
  constructor() {
    super()
    audio = this
    speakers = new GainNode(this)
    speakers.connect(super.destination)
    listenAfresh()
  }
  get destination() { return speakers }
  async resume() { await stalled; return super.resume() }
}

async function stall() {
  stalled = new Promise(resolve => endStall = resolve)
  await audio.suspend()
}

function listenAfresh() {
  notes = peak = 0
  if (audio) speakers.connect(meter = new AnalyserNode(audio, { fftSize: 32768 }))
}

setInterval(() => {
  const samples = new Float32Array(32768)
  meter?.getFloatTimeDomainData(samples)
  peak = samples.reduce((most, sample) => Math.max(most, Math.abs(sample)), peak)
}, 100)"""

# One note peaks at 0.09.
TWO_NOTES = 0.18


def touch(tab, selector):
    box = tab.evaluate(f"document.querySelector('{selector}').getBoundingClientRect().toJSON()")
    middle = {"x": box["x"] + box["width"] / 2, "y": box["y"] + box["height"] / 2}
    tab.call("Input.dispatchTouchEvent", type="touchStart", touchPoints=[middle])


def lift(tab):
    tab.call("Input.dispatchTouchEvent", type="touchEnd", touchPoints=[])


def first_hold_on_a_phone(tab):
    tab.visit(390, 844)
    touch(tab, "#hold")
    tab.wait_for_bridge_ants(19)
    assert tab.evaluate("audio?.state != 'running'"), "Chromium allowed sound before the first tap"
    lift(tab)
    time.sleep(1.5)
    notes, peak = tab.evaluate("[notes, peak]")
    assert notes <= 2 and peak <= TWO_NOTES, f"The first hold ended in {notes} notes, at {peak:.2f}"

    tab.type("r")
    tab.run("listenAfresh()")
    touch(tab, "#hold")
    tab.wait_for_bridge_ants(4)
    notes, peak = tab.evaluate("[notes, peak]")
    assert notes >= 2 and peak > 0.05, f"The next hold had {notes} notes, at {peak:.2f}"
    lift(tab)


def recruits(tab):
    tab.build_and_interrupt(2)


def release(tab):
    tab.type("s")


def fanfare(tab):
    release(tab)
    tab.wait_for(".results")


def no_note_is_saved_up(tab):
    """Whichever sound a stall comes before or cuts into, nothing is heard when the stall ends."""
    for sound in [recruits, release, fanfare]:
        for when in ["before", "during"]:
            tab.type("r")
            if when == "before":
                tab.run("stall()")
            sound(tab)
            if when == "during":
                tab.run("stall()")
            time.sleep(0.7)
            tab.run("listenAfresh(); endStall(); audio.resume()")
            time.sleep(0.7)
            peak = tab.evaluate("peak")
            assert peak == 0, f"A stall {when} the {sound.__name__} ended in sound, at {peak:.2f}"

            tab.type("r")
            release(tab)
            tab.wait_until("peak > 0.05")


def muting_silences_a_whole_game(tab):
    tab.visit(390, 844)
    tab.type("m")
    tab.space("keyDown")
    tab.wait_for_bridge_ants(10)
    tab.space("keyUp")
    tab.wait_for(".send-back")
    tab.type("b")
    tab.wait_for(".results")
    time.sleep(0.7)
    notes, peak = tab.evaluate("[notes, peak]")
    assert notes == 0 and peak == 0, f"A muted game had {notes} notes, at {peak:.2f}"

    tab.type("mrs")
    tab.wait_until("peak > 0.05")
    notes = tab.evaluate("notes")
    assert notes == 2, f"With the sound back on, a skip had {notes} notes"


with open_tab() as tab:
    tab.install(MICROPHONE)
    tab.call("Emulation.setTouchEmulationEnabled", enabled=True)
    first_hold_on_a_phone(tab)
    no_note_is_saved_up(tab)
    muting_silences_a_whole_game(tab)
