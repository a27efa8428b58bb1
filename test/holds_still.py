#!/usr/bin/env -S python3 -B
"""Earning a star moves nothing but that star, in a browser whose scrollbars take up room."""
import os
import pathlib
import random
import signal
import time
import unittest

import chromium
from piano import Piano

ONLOOKER = pathlib.Path(__file__).with_name("onlooker.js").read_text()
FRAMES_A_SECOND = 15
DOOR = 137

WHOLE_STARS = """[...document.querySelectorAll(".stars li")].filter((star) => {
  const { top, bottom } = star.getBoundingClientRect();
  return top >= 0 && bottom <= innerHeight;
}).length"""


def hammer(number):
    return 12.5 + 5 * number


def resize(width, height, is_phone):
    size = {"width": width, "height": height, "deviceScaleFactor": 1}
    tab.call("Emulation.setDeviceMetricsOverride", mobile=is_phone, **size)
    tab.call("Emulation.setTouchEmulationEnabled", enabled=is_phone)


def earned():
    return tab.run("[...document.querySelectorAll('.earned')].map((star) => star.textContent)")


def scrollbar_width():
    return tab.run("innerWidth - document.documentElement.clientWidth")


class Visit:
    """A first visit, in which the onlooker sees every frame."""

    def __init__(self, width, height, is_phone=False):
        self.is_phone = is_phone
        resize(width, height, is_phone)
        tab.call("Storage.clearDataForOrigin", origin=tab.address, storageTypes="local_storage")
        self.piano = Piano(tab, seconds=1)
        tab.call("Animation.setPlaybackRate", playbackRate=0)
        tab.run(f"{ONLOOKER}\nonlooker.start()")

    def wait(self, seconds):
        for _ in range(round(seconds * FRAMES_A_SECOND)):
            tab.run("onlooker.playFrame()")

    def wait_for(self, test):
        for _ in range(60):
            self.wait(1)
            if test():
                return
        raise AssertionError(f"a minute has passed, with only {earned()}")

    def wait_for_report(self):
        self.wait_for(lambda: tab.run("document.querySelector('.report') !== null"))

    def point(self, step, x):
        x, y = tab.point_in("canvas", (x + 2) / 168, 0.6)
        if self.is_phone:
            event = {"down": "touchStart", "move": "touchMove", "up": "touchEnd"}[step]
            tab.call("Input.dispatchTouchEvent", type=event, touchPoints=[{"x": x, "y": y}])
        else:
            event = {"down": "mousePressed", "move": "mouseMoved", "up": "mouseReleased"}[step]
            tab.call("Input.dispatchMouseEvent", type=event, x=x, y=y, button="left")

    def pour(self, jar, seconds, start, end=None):
        self.piano.press(jar)
        self.point("down", start)
        frames = round(seconds * FRAMES_A_SECOND)
        for frame in range(frames):
            if end:
                self.point("move", start + (end - start) * (frame + 1) / frames)
            self.wait(1 / FRAMES_A_SECOND)
        self.point("up", end or start)

    def scroll_down(self):
        # A finger on the piano would pour, so this is done in the margin.
        if self.is_phone:
            for event, y in [("touchStart", 350), ("touchMove", 300), ("touchMove", 50), ("touchEnd", 50)]:
                tab.call("Input.dispatchTouchEvent", type=event, touchPoints=[{"x": 5, "y": y}])
        else:
            tab.call("Input.dispatchMouseEvent", type="mouseWheel", x=5, y=350, deltaX=0, deltaY=300)

        for _ in range(200):
            if tab.run("scrollY + innerHeight + 1 >= document.documentElement.scrollHeight"):
                return
            time.sleep(0.1)
        raise AssertionError("the page didn't scroll to its end")


class Play(unittest.TestCase):
    maxDiff = None

    def expect_only_spins(self, *stars):
        self.assertEqual(tab.run("onlooker.spins"), list(stars))
        self.assertEqual(tab.run("onlooker.moves"), {})

    def muffle(self, *window):
        visit = Visit(*window)
        visit.pour("Chalk", 0.6, hammer(10))
        visit.wait(3)
        self.expect_only_spins("Muffle a string")
        return visit

    def test_muffling_a_string_on_a_desktop(self):
        for width, height, piano_width in [(1280, 800, 1136), (1536, 730, 996), (1920, 950, 1436)]:
            with self.subTest(size=(width, height)):
                self.muffle(width, height)
                self.assertEqual(scrollbar_width(), 0)
                self.assertEqual(tab.run("document.querySelector('canvas').offsetWidth"), piano_width)

    def test_gluing_a_chord(self):
        visit = Visit(1280, 800)
        visit.pour("Honey", 1, hammer(11))
        visit.wait(4)
        self.expect_only_spins("Glue a terrible chord")

    def test_getting_him_home(self):
        visit = Visit(1920, 950)
        visit.pour("Seeds", 3, hammer(2), DOOR)
        visit.wait_for_report()
        self.expect_only_spins("Catapult him", "Get him home")

    def test_the_days_stay_put_as_his_stars_go_on_the_chart(self):
        days = "[...document.querySelectorAll('.week button')].map((day) => day.offsetLeft)"
        visit = Visit(1280, 800)
        before = tab.run(days)
        visit.pour("Seeds", 3, hammer(2), DOOR)
        visit.wait_for_report()
        self.assertEqual(tab.run("document.querySelector('.best').textContent"), "2")
        self.assertEqual(tab.run(days), before)

    def test_his_report_brings_no_scrollbar_to_a_narrow_window(self):
        visit = Visit(500, 722)
        visit.pour("Seeds", 3, hammer(2), DOOR)
        visit.wait_for_report()
        self.expect_only_spins("Catapult him", "Get him home")

    def test_a_short_window_still_scrolls_to_the_stars(self):
        visit = self.muffle(1366, 640)
        self.assertGreater(scrollbar_width(), 0)
        self.assertLess(tab.run(WHOLE_STARS), 6)
        visit.scroll_down()
        self.assertEqual((tab.run(WHOLE_STARS), earned()), (6, ["Muffle a string"]))

    def test_a_phone_held_upright(self):
        self.muffle(390, 800, True)

    def test_a_phone_held_sideways_still_scrolls_to_the_stars(self):
        visit = self.muffle(667, 375, True)
        self.assertLess(tab.run(WHOLE_STARS), 6)
        visit.scroll_down()
        self.assertEqual(tab.run(WHOLE_STARS), 6)


class AnyWindow(unittest.TestCase):
    maxDiff = None

    def earn_every_star(self):
        visit = Visit(1280, 800)
        visit.pour("Seeds", 5.5, 4)
        visit.wait(4)
        for number in [5, 10]:
            visit.piano.pour("Seeds", 1, hammer(number))
        visit.wait_for(lambda: "Have him silence a note" in earned())
        visit.pour("Chalk", 2, hammer(1), hammer(12))
        visit.wait_for(lambda: "Sneeze a full load" in earned())

        # Once he's home, each star raises the figure on Monday's button as well.
        visit.piano.press("Start over")
        visit.pour("Seeds", 3, hammer(2), DOOR)
        visit.wait_for_report()
        tab.run("document.querySelector('.report button:nth-child(2)').click()")
        visit.pour("Chalk", 0.6, hammer(10))
        visit.wait_for(lambda: "Muffle a string" in earned())
        visit.pour("Honey", 1, hammer(11))
        visit.wait_for(lambda: "Glue a terrible chord" in earned())
        self.assertEqual(tab.run("document.querySelector('.best').textContent"), "4")
        self.assertEqual(len(set(tab.run("onlooker.spins"))), 6)
        return tab.run("onlooker.spins")

    def test_each_star_spins_and_nothing_else_moves(self):
        stars = self.earn_every_star()

        # There's one for each layout, and some that only just have room for the page or its title.
        windows = [(1280, 800), (1536, 730), (1366, 640), (900, 700), (640, 900), (605, 900), (544, 900)]
        windows = [(*size, False) for size in windows]
        windows += [(*size, True) for size in [(390, 800), (320, 568), (667, 375), (568, 320)]]
        dice = random.Random(1)
        for _ in range(6):
            windows.append((dice.randint(320, 2560), dice.randint(320, 1440), False))
            windows.append((dice.randint(280, 1024), dice.randint(280, 1024), True))

        for window in windows:
            resize(*window)
            can_scroll = tab.run("document.documentElement.scrollHeight > innerHeight")
            for scroll in [0, 10_000] if can_scroll else [0]:
                with self.subTest(window=window, scroll=scroll):
                    rewards = tab.run(f"onlooker.replayRewards({scroll})")
                    self.assertEqual([reward["moves"] for reward in rewards if reward["moves"]], [])
                    self.assertEqual([star for reward in rewards for star in reward["spins"]], stars)


if __name__ == "__main__":
    signal.alarm(600)
    with chromium.open_tab(os.environ["SITE"]) as tab:
        unittest.main()
