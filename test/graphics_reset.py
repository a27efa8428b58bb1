#!/usr/bin/env -S python3 -B
"""A browser wipes every canvas when its graphics are reset, as after a crash of the driver."""
import os
import signal
import unittest

import chromium
from piano import Piano


class GraphicsReset(unittest.TestCase):
    def test_the_hammers_come_back_after_a_real_reset(self):
        with chromium.open_tab(os.environ["SITE"], has_gpu=True) as tab:
            piano = Piano(tab, seconds=1)
            self.assertEqual(piano.next_strike(), [0, 14])
            tab.run("""const restored = new Promise((resolve) => {
              for (const canvas of ear.canvases) canvas.addEventListener("contextrestored", resolve);
            })""")
            tab.call("Browser.crashGpuProcess")
            tab.run("restored")
            self.assertEqual(piano.next_strike(), [9, 11, 16])


if __name__ == "__main__":
    signal.alarm(600)
    unittest.main()
