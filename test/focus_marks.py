#!/usr/bin/env python3
"""Checks that no focus mark crosses the top bar. A page test can't read an outline, so this drives
Chromium over the built site."""
import functools, http.server, json, os, pathlib, shutil, signal, subprocess, sys, tempfile
import threading, time

# The elements whose outline reaches into the top bar, apart from the bar's own controls.
CROSSING = """[...document.querySelectorAll('*:not(header button, header [role=tab])')].filter(element => {
  const style = getComputedStyle(element), box = element.getBoundingClientRect()
  const top = box.top - parseFloat(style.outlineOffset) - parseFloat(style.outlineWidth)
  const bar = document.querySelector('header').getBoundingClientRect()
  return style.outlineStyle != 'none' && top <= bar.bottom
}).map(element => element.cloneNode().outerHTML)"""

FOCUSABLE = "document.querySelectorAll('button, [tabindex]')"

# Hiding the mark would also keep it out of the bar, but whatever Tab stops at needs one.
IS_MARKED = """document.activeElement.tabIndex < 0 || [...document.querySelectorAll(':focus, :focus *')]
  .some(element => getComputedStyle(element).outlineStyle != 'none')"""


class Tab:
    def __init__(self, browser):
        self.browser, self.session = browser, {}
        target = self.call("Target.createTarget", url="about:blank")
        self.session = self.call("Target.attachToTarget", flatten=True, **target)
        self.call("Emulation.setFocusEmulationEnabled", enabled=True)

    def call(self, method, **params):
        request = {"id": 1, "method": method, "params": params, **self.session}
        self.browser.stdin.write(json.dumps(request).encode() + b"\0")
        self.browser.stdin.flush()
        while True:
            message = b""
            while (byte := self.browser.stdout.read(1)) != b"\0":
                message += byte or sys.exit("Chromium has gone")
            reply = json.loads(message)
            if "id" in reply:
                return reply["result"]

    def evaluate(self, expression):
        reply = self.call("Runtime.evaluate", expression=expression, returnByValue=True)
        return reply["result"]["value"]

    def wait_for(self, selector):
        while not self.evaluate(f"document.querySelector('{selector}') != null"):
            time.sleep(0.1)

    def visit(self, url, width, height):
        size = {"width": width, "height": height, "deviceScaleFactor": 1, "mobile": False}
        self.call("Emulation.setDeviceMetricsOverride", **size)
        self.call("Page.navigate", url=url)
        self.wait_for("#hold")

    def space(self, event):
        self.call("Input.dispatchKeyEvent", type=event, key=" ", windowsVirtualKeyCode=32)

    def type(self, letters):
        for letter in letters:
            for event in ["keyDown", "keyUp"]:
                self.call("Input.dispatchKeyEvent", type=event, key=letter)

    def check(self, when):
        crossing = self.evaluate(CROSSING)
        assert not crossing, f"{when}, a focus mark crosses the top bar: {crossing}"

    def check_every_focus(self, when):
        self.check(when)
        for i in range(self.evaluate(f"{FOCUSABLE}.length")):
            self.call("Runtime.evaluate", expression=f"{FOCUSABLE}[{i}].focus()")
            self.check(when)
            assert self.evaluate(IS_MARKED), f"{when}, control {i} has no focus mark"


def play(tab, url):
    for width, height in [(1280, 800), (360, 660), (740, 360)]:
        tab.visit(url, width, height)
        tab.check_every_focus(f"While building at {width} by {height}")
        tab.space("keyDown")
        tab.wait_for(".payoff")
        tab.space("keyUp")
        tab.wait_for(".tally")
        tab.check_every_focus(f"After the last release at {width} by {height}")
        tab.wait_for(".results")
        tab.check_every_focus(f"At the results at {width} by {height}")

    # S skips each gap of a migration, and R goes on without waiting for dusk.
    tab.evaluate("location.hash = 'migration=7'")
    tab.wait_for(".itinerary")
    tab.check_every_focus("At a migration's dawn")
    tab.type("ssss")
    tab.wait_for(".dusk")
    tab.check_every_focus("At a migration's dusk")
    tab.type("rsssrsssssrssssrsssssr")
    tab.wait_for(".final")
    tab.check_every_focus("At a migration's results")


chromium = os.environ.get("CHROME_PATH") or shutil.which("chromium")
if not chromium:
    pathlib.Path(os.environ["SKIP_FILE"]).write_text("It needs Chromium.")
    sys.exit()


class Site(http.server.SimpleHTTPRequestHandler):
    def log_message(self, *_):
        pass


signal.signal(signal.SIGALRM, lambda *_: sys.exit("It timed out."))
signal.alarm(240)
site = functools.partial(Site, directory=os.environ["SITE"])
server = http.server.ThreadingHTTPServer(("127.0.0.1", 0), site)
threading.Thread(target=server.serve_forever, daemon=True).start()

with tempfile.TemporaryDirectory(ignore_cleanup_errors=True) as profile:
    flags = ["--headless", "--disable-gpu", "--disable-background-networking"]
    flags += ["--remote-debugging-pipe", f"--user-data-dir={profile}"]
    if os.environ.get("STET_NO_BROWSER_SANDBOX") == "1":
        flags.append("--no-sandbox")

    # Chromium takes its commands on descriptor 3, and replies on 4.
    command = ["sh", "-c", 'exec "$@" 3<&0 4>&1 >/dev/null 2>&1', "sh", chromium, *flags]
    with subprocess.Popen(command, stdin=subprocess.PIPE, stdout=subprocess.PIPE) as browser:
        try:
            play(Tab(browser), f"http://127.0.0.1:{server.server_port}/")
        finally:
            browser.terminate()
