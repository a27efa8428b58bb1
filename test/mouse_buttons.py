#!/usr/bin/env -S python3 -B
"""A page test can't press the mouse's middle button, hold two, or let go of one unheard."""
import itertools
import os
import signal
import unittest

import chromium
from piano import ON_KEYS, OVER_HAMMERS, Piano, x_of


def status():
    return tab.run("document.querySelector('[role=status]').textContent")


# Each is an element, and how far across and down it.
PLACES = {
    "title": ("h1", 0.1, 0.5),
    "strings": ("canvas", 0.5, 0.5),
    "keys": ("canvas", 0.5, 0.94),
}
BUTTONS = {"left": 1, "right": 2, "middle": 4}


def drag(button, start, end):
    held = BUTTONS[button]
    for step, place, buttons in [("down", start, held), ("move", end, held), ("up", end, 0)]:
        tab.mouse(step, tab.point_in(*PLACES[place]), button, buttons=buttons)


class StrayPresses(unittest.TestCase):
    def test_only_a_pour_or_a_key_starts_the_sound_and_no_press_brings_up_the_hint(self):
        for button, start, end in itertools.product(BUTTONS, PLACES, PLACES):
            with self.subTest(button=button, start=start, end=end):
                Piano(tab)
                drag(button, start, end)
                is_on = tab.run("document.querySelector('[aria-label=Sound]').ariaPressed")
                self.assertNotIn("arrow keys", status())
                self.assertEqual(is_on == "true", button == "left" and start != "title")


class MouseButtons(unittest.TestCase):
    def setUp(self):
        self.piano = Piano(tab)
        self.mouse("down", 23, "left", buttons=1)
        self.expect(struck=[23], down=[23])

    def mouse(self, step, key, button, buttons):
        tab.mouse(step, self.piano.point_at(x_of(key), ON_KEYS), button, buttons=buttons)

    def expect(self, struck, down):
        self.assertEqual([key for key in self.piano.run(2) if key >= 21], struck)
        self.assertEqual(self.piano.top_keys_down(), down)

    def test_a_key_comes_up_with_the_main_button_though_another_is_held(self):
        self.mouse("down", 23, "right", buttons=3)
        self.expect(struck=[], down=[23])
        self.mouse("up", 23, "left", buttons=2)
        self.expect(struck=[], down=[])
        self.mouse("up", 23, "right", buttons=0)

    def test_a_key_comes_up_at_the_next_move_if_the_release_was_never_reported(self):
        self.mouse("move", 22, "none", buttons=0)
        self.expect(struck=[], down=[])


class RightButton(unittest.TestCase):
    def setUp(self):
        self.piano = Piano(tab)
        self.strings = self.piano.point_at(x_of(17), OVER_HAMMERS)

        # This notes whether the page has let the menu open, and then keeps it shut.
        tab.run("""const menus = [];
        addEventListener("contextmenu", (event) => {
          menus.push(!event.defaultPrevented);
          event.preventDefault();
        })""")

    def test_a_pour_lasts_until_both_buttons_are_let_go(self):
        tab.mouse("down", self.strings, "left", buttons=1)
        tab.mouse("down", self.strings, "right", buttons=3)
        tab.mouse("up", self.strings, "left", buttons=2)
        self.assertTrue(self.piano.is_pouring())
        tab.mouse("up", self.strings, "right", buttons=0)
        self.assertFalse(self.piano.is_pouring())

    def test_the_menu_opens_only_if_nothing_is_held(self):
        for point in [self.strings, self.piano.point_at(x_of(23), ON_KEYS)]:
            tab.mouse("down", point, "left", buttons=1)
            tab.mouse("down", point, "right", buttons=3)
            tab.mouse("up", point, "right", buttons=1)
            tab.mouse("up", point, "left", buttons=0)
        tab.mouse("down", self.strings, "right", buttons=2)
        tab.mouse("up", self.strings, "right", buttons=0)
        self.assertEqual(tab.run("menus"), [False, False, True])


if __name__ == "__main__":
    signal.alarm(600)
    with chromium.open_tab(os.environ["SITE"]) as tab:
        unittest.main()
