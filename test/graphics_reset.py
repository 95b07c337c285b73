#!/usr/bin/env python3
"""Resets Chromium's graphics under the built site, and checks that the picture comes back."""
import time
from driver import open_tab

# While `isFrozen`, no time passes between frames, so each one should be the same picture.
WATCHER = """
let restorations = 0, isFrozen = false, frameTime, picture
addEventListener('contextrestored', () => restorations++, { capture: true })

const nextFrame = requestAnimationFrame
window.requestAnimationFrame = draw => nextFrame(now => draw(isFrozen ? frameTime : frameTime = now))

// The canvas on the page, and then each one that's copied to it in a frame.
async function canvasesInUse() {
  const canvas = document.querySelector('canvas'), pen = canvas.getContext('2d')
  const found = new Set([canvas]), drawImage = pen.drawImage
  pen.drawImage = (source, ...place) => { found.add(source); drawImage.call(pen, source, ...place) }
  await new Promise(resolve => nextFrame(() => nextFrame(resolve)))
  delete pen.drawImage
  return [...found]
}

function wipe(canvas) {
  canvas.dispatchEvent(new Event('contextlost'))
  canvas.getContext('2d').reset()
  canvas.dispatchEvent(new Event('contextrestored'))
}"""

# The picture is read from screenshots, since reading a canvas can move it off the GPU.
REMEMBER = "({ data }) => { picture = data }"
CHANGED_PIXELS = """({ data }) => {
  let count = 0
  for (let at = 0; at < data.length; at += 4) {
    count += [at, at + 1, at + 2].some(part => Math.abs(data[part] - picture[part]) > 16)
  }
  return count
}"""

FIGURES = "document.querySelector('.deck').innerText"


def freeze_after_first_bridge(tab, level):
    tab.run("isFrozen = false")
    tab.choose(level)
    tab.space("keyDown")
    tab.wait_for_bridge_ants(8)
    tab.space("keyUp")
    time.sleep(1)
    tab.run("isFrozen = true")
    time.sleep(1)
    tab.run(f"{tab.screenshot('canvas')}.then({REMEMBER})")


# A slow machine may take a few frames over it.
def expect_same_picture(tab, when):
    for _ in range(6):
        time.sleep(0.5)
        changed = tab.measure("canvas", CHANGED_PIXELS)
        if changed == 0:
            return
    assert False, f"{when}, {changed} pixels of the picture are different"


def restart_gpu_process(tab):
    restorations = tab.evaluate("restorations")
    tab.call_browser("Browser.crashGpuProcess")
    tab.wait_until(f"restorations > {restorations}")


def wipe_each_canvas(tab):
    """A browser may also lose and restore any one canvas by itself, even one that's off the page."""
    count = tab.evaluate("canvasesInUse().then(canvases => canvases.length)")
    assert count > 1
    for i in range(count):
        tab.run(f"canvasesInUse().then(canvases => wipe(canvases[{i}]))")
        expect_same_picture(tab, f"After canvas {i} was wiped")


with open_tab(gpu=True) as tab:
    tab.install(WATCHER)
    stillness = {"name": "prefers-reduced-motion", "value": "reduce"}
    tab.call("Emulation.setEmulatedMedia", features=[stillness])
    tab.visit(480, 760)
    for level in ["switchback", "moonrise"]:
        freeze_after_first_bridge(tab, level)
        figures = tab.evaluate(FIGURES)
        restart_gpu_process(tab)
        expect_same_picture(tab, f"After a reset on {level}")
        assert tab.evaluate(FIGURES) == figures and "Gap 2 of 2" in figures
    wipe_each_canvas(tab)
