#!/usr/bin/env -S python3 -B
"""The job's progress bar is drawn by the browser, so only a screenshot shows how full it is."""
import os
import signal
import unittest

import chromium
from piano import Piano

YELLOWS = """async (png) => {
  const bytes = Uint8Array.from(atob(png), (letter) => letter.charCodeAt(0));
  const picture = await createImageBitmap(new Blob([bytes]));
  const pen = new OffscreenCanvas(picture.width, picture.height).getContext("2d");
  pen.drawImage(picture, 0, 0);

  // These stay a pixel inside the bar's edges, and clear of its round corners.
  const bar = document.querySelector("progress").getBoundingClientRect();
  const isYellow = (x, y) => {
    const [red, green, blue] = pen.getImageData(x, y, 1, 1).data;
    return red > 200 && green > 150 && blue < 100;
  };
  return [0.1, 0.5, 0.9].map((across) => [bar.top + 1, bar.top + bar.height / 2, bar.bottom - 1.5]
    .map((y) => isYellow(bar.left + across * bar.width, y)));
}"""

FULL, EMPTY = [True] * 3, [False] * 3


class ProgressBar(unittest.TestCase):
    def check(self, tab, columns):
        for width, height in [(667, 375), (1280, 800)]:
            tab.resize(width, height)
            png = tab.call("Page.captureScreenshot")["data"]
            self.assertEqual(tab.run(f"({YELLOWS})({png!r})"), columns, (width, height))

    def play_until(self, piano, progress):
        for _ in range(600):
            if progress in piano.tab.run("document.querySelector('.score').textContent"):
                return
            piano.run(1)
        self.fail(f"the job never got to {progress}")

    def test_the_yellow_is_as_high_as_its_track_and_fills_it_when_the_job_is_done(self):
        with chromium.open_tab(os.environ["SITE"]) as tab:
            piano = Piano(tab)
            piano.press("Tuesday, not home yet")
            self.check(tab, [EMPTY, EMPTY, EMPTY])
            for x in [115, 120, 125, 130]:
                piano.drop("Honey", 12, x)
            self.play_until(piano, "3 of 5")
            self.check(tab, [FULL, FULL, EMPTY])
            self.play_until(piano, "5 of 5")
            self.check(tab, [FULL, FULL, FULL])


if __name__ == "__main__":
    signal.alarm(600)
    unittest.main()
