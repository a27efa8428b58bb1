#!/usr/bin/env -S python3 -B
"""Earning a star moves nothing but that star, in a browser whose scrollbars take up room."""
import os
import signal
import unittest

import chromium
from onlooker import WatchedPiano
from piano import DOOR, x_of

WHOLE_STARS = """[...document.querySelectorAll(".stars li")].filter((star) => {
  const { top, bottom } = star.getBoundingClientRect();
  return top >= 0 && bottom <= innerHeight;
}).length"""


def scrollbar_width():
    return tab.run("innerWidth - document.documentElement.clientWidth")


class Play(unittest.TestCase):
    maxDiff = None

    def expect_only_spins(self, *stars):
        self.assertEqual(tab.run("onlooker.spins"), list(stars))
        self.assertEqual(tab.run("onlooker.moves"), {})

    def muffle(self, *window):
        piano = WatchedPiano(tab, *window)
        piano.pour("Chalk", 0.6, x_of(9))
        piano.wait(3)
        self.expect_only_spins("Muffle a string")
        return piano

    def test_muffling_a_string_on_a_desktop(self):
        for width, height, piano_width in [(1280, 800, 1136), (1536, 730, 996), (1920, 950, 1436)]:
            with self.subTest(size=(width, height)):
                self.muffle(width, height)
                self.assertEqual(scrollbar_width(), 0)
                self.assertEqual(tab.run("document.querySelector('canvas').offsetWidth"), piano_width)

    def test_gluing_a_chord(self):
        piano = WatchedPiano(tab, 1280, 800)
        piano.pour("Honey", 1, x_of(10))
        piano.wait(4)
        self.expect_only_spins("Glue a terrible chord")

    def test_getting_him_home(self):
        piano = WatchedPiano(tab, 1920, 950)
        piano.pour("Seeds", 3, x_of(1), DOOR)
        piano.wait_for_report()
        self.expect_only_spins("Catapult him", "Get him home")

    def test_the_days_stay_put_as_his_stars_go_on_the_chart(self):
        days = "[...document.querySelectorAll('.week button')].map((day) => day.offsetLeft)"
        piano = WatchedPiano(tab, 1280, 800)
        before = tab.run(days)
        piano.pour("Seeds", 3, x_of(1), DOOR)
        piano.wait_for_report()
        self.assertEqual(tab.run("document.querySelector('.best').textContent"), "2")
        self.assertEqual(tab.run(days), before)

    def test_his_report_brings_no_scrollbar_to_a_narrow_window(self):
        piano = WatchedPiano(tab, 500, 722)
        piano.pour("Seeds", 3, x_of(1), DOOR)
        piano.wait_for_report()
        self.expect_only_spins("Catapult him", "Get him home")

    def test_a_short_window_still_scrolls_to_the_stars(self):
        piano = self.muffle(1366, 640)
        self.assertGreater(scrollbar_width(), 0)
        self.assertLess(tab.run(WHOLE_STARS), 6)
        tab.scroll_down()
        self.assertEqual((tab.run(WHOLE_STARS), piano.earned()), (6, ["Muffle a string"]))

    def test_a_phone_held_upright(self):
        self.muffle(390, 800, True)

    def test_a_phone_held_sideways_still_scrolls_to_the_stars(self):
        self.muffle(667, 375, True)
        self.assertLess(tab.run(WHOLE_STARS), 6)
        tab.scroll_down()
        self.assertEqual(tab.run(WHOLE_STARS), 6)


if __name__ == "__main__":
    signal.alarm(600)
    with chromium.open_tab(os.environ["SITE"]) as tab:
        unittest.main()
