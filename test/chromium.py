"""Serves the built site on the loopback address, and drives one tab of Chromium through a pipe."""
import contextlib
import functools
import http.server
import json
import os
import shutil
import subprocess
import tempfile
import threading
import time

SOFTWARE_GPU = ["--use-angle=swiftshader", "--ignore-gpu-blocklist"]
MOUSE_EVENTS = {"down": "mousePressed", "move": "mouseMoved", "up": "mouseReleased"}
TOUCH_EVENTS = {"down": "touchStart", "move": "touchMove", "up": "touchEnd"}


class QuietHandler(http.server.SimpleHTTPRequestHandler):
    def log_message(self, *_):
        pass


class Tab:
    def __init__(self, process, address):
        self.process, self.address = process, address
        self.unread, self.events, self.session = b"", [], {}
        self.is_phone = False
        target = self.call("Target.createTarget", url="about:blank")
        self.session = self.call("Target.attachToTarget", flatten=True, **target)
        self.call("Page.enable")

    def load(self, first_script):
        script = self.call("Page.addScriptToEvaluateOnNewDocument", source=first_script)
        self.events.clear()
        self.call("Page.navigate", url=self.address)
        while "Page.loadEventFired" not in self.events:
            self.receive()
        self.call("Page.removeScriptToEvaluateOnNewDocument", **script)

    def run(self, code):
        options = {"awaitPromise": True, "returnByValue": True}
        reply = self.call("Runtime.evaluate", expression=code, **options)
        assert "exceptionDetails" not in reply, reply
        return reply["result"].get("value")

    def point_in(self, selector, across=0.5, down=0.5):
        box = self.run(f"document.querySelector({selector!r}).getBoundingClientRect().toJSON()")
        return box["x"] + across * box["width"], box["y"] + down * box["height"]

    def texts(self, selector):
        return self.run(f"[...document.querySelectorAll({selector!r})].map((it) => it.textContent)")

    def resize(self, width, height, is_phone=False):
        """A phone has a touch screen, and scrollbars that take up no room."""
        self.is_phone = is_phone
        size = {"width": width, "height": height, "deviceScaleFactor": 1}
        self.call("Emulation.setDeviceMetricsOverride", mobile=is_phone, **size)
        self.call("Emulation.setTouchEmulationEnabled", enabled=is_phone)

    def forget_storage(self):
        self.call("Storage.clearDataForOrigin", origin=self.address, storageTypes="local_storage")

    def mouse(self, step, point, button="left", **more):
        x, y = point
        self.call("Input.dispatchMouseEvent", type=MOUSE_EVENTS[step], x=x, y=y, button=button, **more)

    def finger(self, step, *points):
        """There's a point for each finger, in the order in which they came down."""
        touches = [{"id": at, "x": x, "y": y} for at, (x, y) in enumerate(points)]
        self.call("Input.dispatchTouchEvent", type=TOUCH_EVENTS[step], touchPoints=touches)

    def click(self, point):
        for step in ["down", "up"]:
            self.mouse(step, point, clickCount=1)

    def scroll_down(self):
        # A finger on the piano would pour, so this is done in the margin.
        if self.is_phone:
            for step, y in [("down", 350), ("move", 300), ("move", 50), ("up", 50)]:
                self.finger(step, (5, y))
        else:
            self.call("Input.dispatchMouseEvent", type="mouseWheel", x=5, y=350, deltaX=0, deltaY=300)

        for _ in range(200):
            if self.run("scrollY + innerHeight + 1 >= document.documentElement.scrollHeight"):
                return
            time.sleep(0.1)
        raise AssertionError("the page didn't scroll to its end")

    def call(self, method, **params):
        self.send(method, **params)
        return self.result()

    def send(self, method, **params):
        """Each of these needs a call of `result`, before the next `call`."""
        request = {"id": 1, "method": method, "params": params, **self.session}
        self.process.stdin.write(json.dumps(request).encode() + b"\0")
        self.process.stdin.flush()

    def result(self):
        while "id" not in (reply := self.receive()):
            pass
        assert "result" in reply, reply
        return reply["result"]

    def receive(self):
        while b"\0" not in self.unread:
            more = self.process.stdout.read1(1 << 20)
            assert more, "Chromium has stopped"
            self.unread += more
        text, _, self.unread = self.unread.partition(b"\0")
        message = json.loads(text)
        self.events.append(message.get("method"))
        return message


@contextlib.contextmanager
def open_tab(site, has_gpu=False):
    program = os.environ.get("CHROME_PATH") or os.environ.get("CHROME") or shutil.which("chromium")
    assert program, "put chromium on PATH, or set CHROME_PATH"

    handler = functools.partial(QuietHandler, directory=site)
    server = http.server.ThreadingHTTPServer(("127.0.0.1", 0), handler)
    threading.Thread(target=server.serve_forever, daemon=True).start()
    with server, tempfile.TemporaryDirectory(ignore_cleanup_errors=True) as profile:
        flags = ["--headless", "--remote-debugging-pipe", "--disable-background-networking"]
        flags += ["--window-size=1280,900", f"--user-data-dir={profile}"]
        flags += SOFTWARE_GPU if has_gpu else ["--disable-gpu"]

        # Chromium has no sandbox for root, so `stet test` starts it like this too.
        if os.geteuid() == 0:
            flags.append("--no-sandbox")

        # It talks on files 3 and 4, and quits when they're closed.
        command = ["sh", "-c", 'exec "$@" 3<&0 4>&1 </dev/null >/dev/null 2>&1', "sh", program]
        process = subprocess.Popen(command + flags, stdin=subprocess.PIPE, stdout=subprocess.PIPE)
        try:
            yield Tab(process, f"http://127.0.0.1:{server.server_port}/")
        finally:
            process.communicate()
            server.shutdown()
