#!/usr/bin/env -S python3 -B
"""No star, and no report, moves the rest of the page, whatever the size of the window."""
import os
import random
import signal
import unittest

import chromium
from onlooker import WatchedPiano
from piano import DOOR, x_of


class AnyWindow(unittest.TestCase):
    maxDiff = None

    def earn_every_star(self):
        piano = WatchedPiano(tab, 1280, 800)
        piano.pour("Seeds", 5.5, 4)
        piano.wait(4)
        for key in [4, 9]:
            piano.drop("Seeds", 1, x_of(key))
        piano.wait_for(lambda: "Have him silence a note" in piano.earned())
        piano.pour("Chalk", 2, x_of(0), x_of(11))
        piano.wait_for(lambda: "Sneeze a full load" in piano.earned())

        # Once he's home, each star raises the figure on Monday's button as well.
        piano.press("Start over")
        piano.pour("Seeds", 3, x_of(1), DOOR)
        piano.wait_for_report()
        tab.run("document.querySelector('.report button:nth-child(2)').click()")
        piano.pour("Chalk", 0.6, x_of(9))
        piano.wait_for(lambda: "Muffle a string" in piano.earned())
        piano.pour("Honey", 1, x_of(10))
        piano.wait_for(lambda: "Glue a terrible chord" in piano.earned())
        self.assertEqual(tab.run("document.querySelector('.best').textContent"), "4")
        self.assertEqual(len(set(tab.run("onlooker.spins"))), 6)
        return tab.run("onlooker.spins")

    def test_each_star_spins_and_nothing_else_moves(self):
        stars = self.earn_every_star()

        # There's one for each layout, and some that only just have room for the page or its title.
        windows = [(1280, 800), (1536, 730), (1366, 640), (900, 700), (640, 900), (605, 900), (544, 900)]
        windows = [(*size, False) for size in windows]
        windows += [(*size, True) for size in [(390, 800), (320, 568), (667, 375), (568, 320)]]
        dice = random.Random(1)
        for _ in range(6):
            windows.append((dice.randint(320, 2560), dice.randint(320, 1440), False))
            windows.append((dice.randint(280, 1024), dice.randint(280, 1024), True))

        for window in windows:
            tab.resize(*window)
            can_scroll = tab.run("document.documentElement.scrollHeight > innerHeight")
            for scroll in [0, 10_000] if can_scroll else [0]:
                with self.subTest(window=window, scroll=scroll):
                    rewards = tab.run(f"onlooker.replayRewards({scroll})")
                    self.assertEqual([reward["moves"] for reward in rewards if reward["moves"]], [])
                    self.assertEqual([star for reward in rewards for star in reward["spins"]], stars)


if __name__ == "__main__":
    signal.alarm(600)
    with chromium.open_tab(os.environ["SITE"]) as tab:
        unittest.main()
