#!/usr/bin/env -S python3 -B
"""A page test can't take the focus from a window without hiding it."""
import os
import signal
import unittest

import chromium
from piano import ON_KEYS, OVER_HAMMERS, Piano, x_of


class LostFocus(unittest.TestCase):
    def test_it_ends_a_pour_and_a_key_for_good_though_the_fingers_stay_down(self):
        with chromium.open_tab(os.environ["SITE"]) as tab:
            piano = Piano(tab)
            strings = piano.point_at(x_of(11), OVER_HAMMERS)
            top_d, top_e = [piano.point_at(x_of(key), ON_KEYS) for key in [22, 23]]
            tab.finger("down", strings)
            tab.finger("down", strings, top_e)
            self.assertEqual((piano.is_pouring(), piano.top_keys_down()), (True, [23]))

            # A headless browser has no other window to give the focus to.
            tab.run("dispatchEvent(new Event('blur'))")
            self.assertEqual((piano.is_pouring(), piano.top_keys_down()), (False, []))

            tab.finger("move", strings, top_d)
            self.assertNotIn(22, piano.run(2))
            self.assertEqual((piano.is_pouring(), piano.top_keys_down()), (False, []))


if __name__ == "__main__":
    signal.alarm(600)
    unittest.main()
