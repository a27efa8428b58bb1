"""Plays the built page in a window of any size, with onlooker.js in it."""
import pathlib
import time

from piano import Piano

ONLOOKER = pathlib.Path(__file__).with_name("onlooker.js").read_text()
FRAMES_A_SECOND = 15
DOOR = 137


def hammer(number):
    return 12.5 + 5 * number


def resize(tab, width, height, is_phone):
    size = {"width": width, "height": height, "deviceScaleFactor": 1}
    tab.call("Emulation.setDeviceMetricsOverride", mobile=is_phone, **size)
    tab.call("Emulation.setTouchEmulationEnabled", enabled=is_phone)


class Visit:
    """A first visit, in which the onlooker sees every frame."""

    def __init__(self, tab, width, height, is_phone=False):
        self.tab, self.is_phone = tab, is_phone
        resize(tab, width, height, is_phone)
        tab.call("Storage.clearDataForOrigin", origin=tab.address, storageTypes="local_storage")
        self.piano = Piano(tab, seconds=1)
        tab.call("Animation.setPlaybackRate", playbackRate=0)
        tab.run(f"{ONLOOKER}\nonlooker.start()")

    def earned(self):
        return self.tab.run("[...document.querySelectorAll('.earned')].map((star) => star.textContent)")

    def wait(self, seconds):
        for _ in range(round(seconds * FRAMES_A_SECOND)):
            self.tab.run("onlooker.playFrame()")

    def wait_for(self, test):
        for _ in range(60):
            self.wait(1)
            if test():
                return
        raise AssertionError(f"a minute has passed, with only {self.earned()}")

    def wait_for_report(self):
        self.wait_for(lambda: self.tab.run("document.querySelector('.report') !== null"))

    def point(self, step, x):
        x, y = self.tab.point_in("canvas", (x + 2) / 168, 0.6)
        if self.is_phone:
            event = {"down": "touchStart", "move": "touchMove", "up": "touchEnd"}[step]
            self.tab.call("Input.dispatchTouchEvent", type=event, touchPoints=[{"x": x, "y": y}])
        else:
            event = {"down": "mousePressed", "move": "mouseMoved", "up": "mouseReleased"}[step]
            self.tab.call("Input.dispatchMouseEvent", type=event, x=x, y=y, button="left")

    def pour(self, jar, seconds, start, end=None):
        self.piano.press(jar)
        self.point("down", start)
        frames = round(seconds * FRAMES_A_SECOND)
        for frame in range(frames):
            if end:
                self.point("move", start + (end - start) * (frame + 1) / frames)
            self.wait(1 / FRAMES_A_SECOND)
        self.point("up", end or start)

    def scroll_down(self):
        # A finger on the piano would pour, so this is done in the margin.
        if self.is_phone:
            for event, y in [("touchStart", 350), ("touchMove", 300), ("touchMove", 50), ("touchEnd", 50)]:
                self.tab.call("Input.dispatchTouchEvent", type=event, touchPoints=[{"x": 5, "y": y}])
        else:
            self.tab.call("Input.dispatchMouseEvent", type="mouseWheel", x=5, y=350, deltaX=0, deltaY=300)

        for _ in range(200):
            if self.tab.run("scrollY + innerHeight + 1 >= document.documentElement.scrollHeight"):
                return
            time.sleep(0.1)
        raise AssertionError("the page didn't scroll to its end")
