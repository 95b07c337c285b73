"""Drives Chromium over the built site, for the checks that a page test can't make."""
import contextlib, functools, http.server, json, os, pathlib, shutil, signal, subprocess, sys
import tempfile, threading, time

SOFTWARE_GPU = ["--use-angle=swiftshader", "--ignore-gpu-blocklist", "--enable-gpu-rasterization"]
BRIDGE_ANTS = "Number(document.querySelectorAll('.census b')[1].textContent)"


class Tab:
    def __init__(self, browser, url):
        self.browser, self.url, self.session = browser, url, {}
        target = self.call("Target.createTarget", url="about:blank")
        self.session = self.call("Target.attachToTarget", flatten=True, **target)
        self.call("Emulation.setFocusEmulationEnabled", enabled=True)

    def call(self, method, **params):
        return self.send({"id": 1, "method": method, "params": params, **self.session})

    def call_browser(self, method):
        return self.send({"id": 1, "method": method})

    def send(self, request):
        self.browser.stdin.write(json.dumps(request).encode() + b"\0")
        self.browser.stdin.flush()
        while True:
            message = bytearray()
            while (byte := self.browser.stdout.read(1)) != b"\0":
                message += byte or sys.exit("Chromium has gone")
            reply = json.loads(message)
            if "id" in reply:
                return reply["result"]

    def run(self, script):
        """Runs JavaScript in the page for its effect, and waits for any promise that it ends in."""
        reply = self.call(
            "Runtime.evaluate", expression=script, returnByValue=True, awaitPromise=True
        )
        assert "exceptionDetails" not in reply, reply["exceptionDetails"]
        return reply["result"]

    def evaluate(self, expression):
        """The same, for an expression that must have a value."""
        return self.run(expression)["value"]

    def install(self, script):
        """Has each page that's visited from now on run this script before its own."""
        self.call("Page.enable")
        self.call("Page.addScriptToEvaluateOnNewDocument", source=script)

    def screenshot(self, selector):
        """Returns JavaScript for a promise of an element's ImageData, as it's shown now."""
        box = f"document.querySelector('{selector}').getBoundingClientRect()"
        png = self.call("Page.captureScreenshot")["data"]
        return f"""(async () => {{
          const bytes = Uint8Array.from(atob('{png}'), letter => letter.charCodeAt())
          const picture = await createImageBitmap(new Blob([bytes])), box = {box}
          const sheet = new OffscreenCanvas(picture.width, picture.height)
          const pen = sheet.getContext('2d', {{ willReadFrequently: true }})
          pen.drawImage(picture, 0, 0)
          const sides = [box.x, box.y, box.width, box.height].map(side => side * devicePixelRatio)
          return pen.getImageData(...sides.map(Math.round))
        }})()"""

    def measure(self, selector, function):
        """Calls a JavaScript function on a screenshot of an element."""
        return self.evaluate(f"{self.screenshot(selector)}.then({function})")

    def wait_until(self, condition):
        while not self.evaluate(condition):
            time.sleep(0.05)

    def wait_for(self, selector):
        self.wait_until(f"document.querySelector('{selector}') != null")

    def wait_for_bridge_ants(self, ants):
        self.wait_until(f"{BRIDGE_ANTS} >= {ants}")

    def visit(self, width, height):
        size = {"width": width, "height": height, "deviceScaleFactor": 1, "mobile": False}
        self.call("Emulation.setDeviceMetricsOverride", **size)
        self.call("Page.navigate", url=self.url)
        self.wait_for("#hold")

    def choose(self, level):
        self.run(f"document.querySelector('#title-{level}').click()")

    def build_and_interrupt(self, ants):
        """Holds until there are this many bridge ants, and leaves the bridge unfinished. The page
        stops the hold itself, by a blur, so that no more join on a slow machine."""
        self.space("keyDown")
        self.run(f"""(async () => {{
          while ({BRIDGE_ANTS} < {ants}) await new Promise(requestAnimationFrame)
          dispatchEvent(new Event('blur'))
        }})()""")
        self.space("keyUp")

    def space(self, event):
        self.call("Input.dispatchKeyEvent", type=event, key=" ", windowsVirtualKeyCode=32)

    def type(self, letters):
        for letter in letters:
            for event in ["keyDown", "keyUp"]:
                self.call("Input.dispatchKeyEvent", type=event, key=letter)


class Site(http.server.SimpleHTTPRequestHandler):
    def log_message(self, *_):
        pass


@contextlib.contextmanager
def open_tab(gpu=False):
    """With `gpu`, canvases are drawn in the GPU process, though in software."""
    chromium = os.environ.get("CHROME_PATH") or shutil.which("chromium")
    if not chromium:
        pathlib.Path(os.environ["SKIP_FILE"]).write_text("It needs Chromium.")
        sys.exit()

    signal.signal(signal.SIGALRM, lambda *_: sys.exit("It timed out."))
    signal.alarm(240)
    site = functools.partial(Site, directory=os.environ["SITE"])
    server = http.server.ThreadingHTTPServer(("127.0.0.1", 0), site)
    threading.Thread(target=server.serve_forever, daemon=True).start()

    with tempfile.TemporaryDirectory(ignore_cleanup_errors=True) as profile:
        flags = ["--headless", "--disable-background-networking"]
        flags += SOFTWARE_GPU if gpu else ["--disable-gpu"]
        flags += ["--remote-debugging-pipe", f"--user-data-dir={profile}"]
        if os.environ.get("STET_NO_BROWSER_SANDBOX") == "1":
            flags.append("--no-sandbox")

        # Chromium takes its commands on descriptor 3, and replies on 4.
        command = ["sh", "-c", 'exec "$@" 3<&0 4>&1 >/dev/null 2>&1', "sh", chromium, *flags]
        with subprocess.Popen(command, stdin=subprocess.PIPE, stdout=subprocess.PIPE) as browser:
            try:
                yield Tab(browser, f"http://127.0.0.1:{server.server_port}/")
            finally:
                browser.terminate()
