"""Drives the built page in Chromium, for what test_tabs can't do: sheets of paper, and themes."""
import base64
import contextlib
import functools
import http.server
import json
import os
import select
import shutil
import subprocess
import sys
import tempfile
import threading
import time


class QuietHandler(http.server.SimpleHTTPRequestHandler):
    def log_message(self, *_):
        pass


class Tab:
    def __init__(self, browser, address):
        self.browser, self.address, self.calls, self.session = browser, address, 0, {}
        self.unread = b""
        target = self.call("Target.createTarget", url="about:blank")
        self.session = self.call("Target.attachToTarget", flatten=True, **target)
        self.resize(1280, 800)

    def call(self, method, **params):
        self.calls += 1
        request = {"id": self.calls, "method": method, "params": params, **self.session}
        self.browser.stdin.write(json.dumps(request).encode() + b"\0")
        self.browser.stdin.flush()
        while True:
            while b"\0" not in self.unread:
                assert select.select([self.browser.stdout], [], [], 90)[0], f"{method} has hung"
                more = os.read(self.browser.stdout.fileno(), 1 << 20)
                assert more, "Chromium has gone"
                self.unread += more
            message, self.unread = self.unread.split(b"\0", 1)
            reply = json.loads(message)
            if reply.get("id") == self.calls:
                assert "error" not in reply, reply
                return reply["result"]

    def run(self, script):
        """Gives the value of some JavaScript, in which `one` and `all` find elements."""
        finders = """const one = css => document.querySelector(css),
                           all = (css, within = document) => [...within.querySelectorAll(css)];"""
        reply = self.call("Runtime.evaluate", expression=f"{{ {finders} {script} }}",
                          returnByValue=True, awaitPromise=True)
        assert "exceptionDetails" not in reply, reply
        return reply["result"].get("value")

    def act(self, script):
        self.run(script)
        self.run("new Promise(done => requestAnimationFrame(() => setTimeout(done)))")

    def visit(self, address, awaited):
        self.run("window.isStale = true")
        self.call("Page.navigate", url=address)
        deadline = time.monotonic() + 60
        while not self.run(f"!window.isStale && one({awaited!r}) != null"):
            assert time.monotonic() < deadline, "the page didn't load"
            time.sleep(0.02)

    def first_visit(self):
        self.call("Storage.clearDataForOrigin", origin=self.address, storageTypes="all")
        self.visit(self.address, "#bird-12")

    def resize(self, width, height, pixel_ratio=1):
        self.call("Emulation.setDeviceMetricsOverride", width=width, height=height,
                  deviceScaleFactor=pixel_ratio, mobile=False)

    def click(self, label):
        """Clicks the button that has these words, or else the element that has this #id."""
        self.act(f"""(all("button").find(it => it.textContent.trim() == {label!r})
                      ?? one({label!r})).click()""")

    def press(self, key):
        code = {"Tab": 9, "Enter": 13, "Escape": 27}[key]
        for kind in ["keyDown", "keyUp"]:
            self.call("Input.dispatchKeyEvent", type=kind, key=key, code=key,
                      windowsVirtualKeyCode=code, text="\r" if key == "Enter" else "")
        self.act("")

    def point_at(self, css, clicks=False):
        """Moves the mouse to an element, and leaves it there."""
        spot = self.run(f"""one({css!r}).scrollIntoView({{ block: "center" }});
            const box = one({css!r}).getClientRects()[0];
            ({{ x: box.x + box.width / 2, y: box.y + box.height / 2 }})""")
        self.call("Input.dispatchMouseEvent", type="mouseMoved", **spot)
        for kind in ["mousePressed", "mouseReleased"] if clicks else []:
            self.call("Input.dispatchMouseEvent", type=kind, button="left", clickCount=1, **spot)
        self.act("")

    def type(self, css, text):
        self.act(f"""one({css!r}).value = {json.dumps(text)};
            for (const kind of ["input", "change"])
              one({css!r}).dispatchEvent(new Event(kind, {{ bubbles: true }}))""")

    def rename(self, number, name):
        self.click(f"#name-{number}")
        self.type("#bird-name", name)
        self.click("Rename")
        self.click("[aria-label=Close]")

    def saved_picture(self):
        self.run("""const make = URL.createObjectURL;
                    URL.createObjectURL = file => make(window.saved = file)""")
        self.call("Browser.setDownloadBehavior", behavior="deny")
        self.click("Save picture")
        return self.run("saved.text()")

    def show_picture(self, svg):
        self.visit("data:image/svg+xml;base64," + base64.b64encode(svg.encode()).decode(), "text")


@contextlib.contextmanager
def open_tab(*flags):
    program = os.environ.get("CHROME_PATH") or shutil.which("chromium") or sys.exit("no Chromium")
    handler = functools.partial(QuietHandler, directory=os.environ["SITE"])
    server = http.server.ThreadingHTTPServer(("127.0.0.1", 0), handler)
    threading.Thread(target=server.serve_forever, daemon=True).start()
    with tempfile.TemporaryDirectory(ignore_cleanup_errors=True) as profile:
        # Chromium takes its orders on descriptor 3, answers on 4, and ends when they close.
        browser = subprocess.Popen(
            ["sh", "-c", 'exec "$@" 3<&0 4>&1 </dev/null >/dev/null 2>&1', "sh", program,
             "--headless", "--no-sandbox", "--remote-debugging-pipe", "--hide-scrollbars",
             "--disable-background-networking", f"--user-data-dir={profile}", *flags],
            stdin=subprocess.PIPE, stdout=subprocess.PIPE)
        try:
            yield Tab(browser, f"http://127.0.0.1:{server.server_port}")
        finally:
            browser.stdin.close()
            browser.wait(60)


def finish(faults):
    print("\n".join(faults))
    sys.exit(1 if faults else 0)
