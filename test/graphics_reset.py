#!/usr/bin/env -S python3 -B
"""A browser wipes every canvas when its graphics are reset, as after a crash of the driver."""
import os
import random
import signal
import unittest

import chromium
from piano import SILENT, Piano, peak

# Only the canvases that are on the GPU are lost, and it's the browser that decides which those are.
LOSSES = [
    "() => true",
    "(canvas) => canvas.isConnected",
    "(canvas) => !canvas.isConnected",
    "(_, at) => at % 7 === 3",
]


def picture_in(tab):
    return hash(tab.run("document.querySelector('canvas').toDataURL()"))


class GraphicsReset(unittest.TestCase):
    def test_the_hammers_come_back_after_a_real_reset(self):
        with chromium.open_tab(os.environ["SITE"], has_gpu=True) as tab:
            piano = Piano(tab)
            self.assertEqual(piano.next_strike(), [0, 14])
            tab.run("""const restored = new Promise((resolve) => {
              for (const canvas of ear.canvases) canvas.addEventListener("contextrestored", resolve);
            })""")
            tab.call("Browser.crashGpuProcess")
            tab.run("restored")
            self.assertEqual(piano.next_strike(), [9, 11, 16])

    def test_whatever_is_lost_and_however_often_the_same_picture_comes_back(self):
        dice = random.Random(1)
        with chromium.open_tab(os.environ["SITE"]) as tab:
            piano = Piano(tab)
            for loss in dice.sample(2 * LOSSES, 2 * len(LOSSES)):
                for jar in ["Seeds", "Honey", "Chalk"]:
                    piano.drop(jar, 2, x=dice.randrange(138))
                piano.run(dice.randrange(20))
                piano.press("Pause")
                piano.run(1)
                before = picture_in(tab)
                tab.run(f"ear.lose({loss})")

                # A hidden tab gets no frame before its canvases are restored.
                piano.run(dice.choice([0, 2]))
                tab.run("ear.restore()")
                piano.run(1)
                self.assertEqual(picture_in(tab), before, loss)

    def test_whatever_is_lost_a_note_is_heard_only_if_a_hammer_is_seen(self):
        with chromium.open_tab(os.environ["SITE"]) as tab:
            for loss in LOSSES:
                with self.subTest(loss):
                    piano = Piano(tab)
                    piano.press("Sound")
                    tab.run(f"ear.lose({loss})")
                    keys = piano.run(1)
                    frame = piano.listen(0.1)
                    self.assertEqual(peak(piano.recording()[frame]) > SILENT, bool(keys))

                    # Then the tune goes on from where it was.
                    tab.run("ear.restore()")
                    self.assertEqual(keys + piano.run(9), [0, 14, 9, 11, 16])


if __name__ == "__main__":
    signal.alarm(600)
    unittest.main()
