"""Drives Chromium over the built site, for the checks that a page test can't make."""
import contextlib, functools, http.server, json, os, pathlib, shutil, signal, subprocess, sys
import tempfile, threading, time


class Tab:
    def __init__(self, browser, url):
        self.browser, self.url, self.session = browser, url, {}
        target = self.call("Target.createTarget", url="about:blank")
        self.session = self.call("Target.attachToTarget", flatten=True, **target)
        self.call("Emulation.setFocusEmulationEnabled", enabled=True)

    def call(self, method, **params):
        request = {"id": 1, "method": method, "params": params, **self.session}
        self.browser.stdin.write(json.dumps(request).encode() + b"\0")
        self.browser.stdin.flush()
        while True:
            message = b""
            while (byte := self.browser.stdout.read(1)) != b"\0":
                message += byte or sys.exit("Chromium has gone")
            reply = json.loads(message)
            if "id" in reply:
                return reply["result"]

    def evaluate(self, expression):
        reply = self.call(
            "Runtime.evaluate", expression=expression, returnByValue=True, awaitPromise=True
        )
        return reply["result"]["value"]

    def wait_until(self, condition):
        while not self.evaluate(condition):
            time.sleep(0.05)

    def wait_for(self, selector):
        self.wait_until(f"document.querySelector('{selector}') != null")

    def visit(self, width, height):
        size = {"width": width, "height": height, "deviceScaleFactor": 1, "mobile": False}
        self.call("Emulation.setDeviceMetricsOverride", **size)
        self.call("Page.navigate", url=self.url)
        self.wait_for("#hold")

    def space(self, event):
        self.call("Input.dispatchKeyEvent", type=event, key=" ", windowsVirtualKeyCode=32)

    def type(self, letters):
        for letter in letters:
            for event in ["keyDown", "keyUp"]:
                self.call("Input.dispatchKeyEvent", type=event, key=letter)


class Site(http.server.SimpleHTTPRequestHandler):
    def log_message(self, *_):
        pass


@contextlib.contextmanager
def open_tab():
    chromium = os.environ.get("CHROME_PATH") or shutil.which("chromium")
    if not chromium:
        pathlib.Path(os.environ["SKIP_FILE"]).write_text("It needs Chromium.")
        sys.exit()

    signal.signal(signal.SIGALRM, lambda *_: sys.exit("It timed out."))
    signal.alarm(240)
    site = functools.partial(Site, directory=os.environ["SITE"])
    server = http.server.ThreadingHTTPServer(("127.0.0.1", 0), site)
    threading.Thread(target=server.serve_forever, daemon=True).start()

    with tempfile.TemporaryDirectory(ignore_cleanup_errors=True) as profile:
        flags = ["--headless", "--disable-gpu", "--disable-background-networking"]
        flags += ["--remote-debugging-pipe", f"--user-data-dir={profile}"]
        if os.environ.get("STET_NO_BROWSER_SANDBOX") == "1":
            flags.append("--no-sandbox")

        # Chromium takes its commands on descriptor 3, and replies on 4.
        command = ["sh", "-c", 'exec "$@" 3<&0 4>&1 >/dev/null 2>&1', "sh", chromium, *flags]
        with subprocess.Popen(command, stdin=subprocess.PIPE, stdout=subprocess.PIPE) as browser:
            try:
                yield Tab(browser, f"http://127.0.0.1:{server.server_port}/")
            finally:
                browser.terminate()
