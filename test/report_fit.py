#!/usr/bin/env -S python3 -B
"""The longest report has to show whole, in type that can be read."""
import itertools
import os
import signal
import unittest

import chromium
from piano import Piano

# It would take many minutes to play for these marks, so they're written into a real report.
# Wednesday has the longest name, so it's both the report's day and the next one.
WRITE = """(marks) => {
  document.querySelectorAll(".report dd").forEach((dd, at) => dd.textContent = marks[at]);
  for (const part of document.querySelectorAll(".report h2, .report button")) {
    part.textContent = part.textContent.replace(/\\w+day/, "Wednesday");
  }
}"""

FIGURES = [
    "888 seconds late", "Catapulted 888 times", "888 terrible chords",
    "888 notes muffled, 888 sat on", "888 seeds in one sneeze", "Will be writing to the governors",
]

REMARKS = [
    "On time, for once", "Forgot his kit again", "Far too tuneful",
    "Can be heard in the corridor", "Must learn to share", "Intact, somehow",
]

HALF_REMARKS = [
    [*FIGURES[:3], quiet_work, *FIGURES[4:]]
    for quiet_work in ["888 notes muffled, but fidgets", "Never mumbles, 888 sat on"]
]

MEASURE = """(() => {
  for (const animation of document.getAnimations()) animation.finish();
  const report = document.querySelector(".report");
  const parts = [...report.querySelectorAll("h2, p, dt, dd, button")];
  const shows = (part) => {
    const { left, right, top, bottom } = part.getBoundingClientRect();
    const [x, y] = [(left + right) / 2, (top + bottom) / 2];
    const edges = [[left + 1, y], [right - 1, y], [x, top + 1], [x, bottom - 1]];
    return edges.every((edge) => part.contains(document.elementFromPoint(...edge)));
  };
  return {
    parts: parts.length,
    cut_off: parts.filter((part) => !shows(part)).map((part) => part.textContent),
    scroll: [report.scrollWidth - report.clientWidth, report.scrollHeight - report.clientHeight],
    smallest_type: Math.min(...parts.map((part) => parseFloat(getComputedStyle(part).fontSize))),
  };
})()"""


def open_report(tab):
    piano = Piano(tab)
    for x in [37, 62, 82, 102, 133]:
        piano.drop("Seeds", 1, x)
    piano.wait_for_report()


class ReportFit(unittest.TestCase):
    def check(self, tab, width, height, has_touch):
        tab.resize(width, height, is_phone=has_touch)
        for marks in [FIGURES, REMARKS, *HALF_REMARKS]:
            tab.run(f"({WRITE})({marks})")
            report = tab.run(MEASURE)
            self.assertEqual(report["parts"], 17)
            self.assertEqual(report["cut_off"], [])
            self.assertEqual(report["scroll"], [0, 0])
            self.assertGreaterEqual(report["smallest_type"], 13)

    def test_all_of_it_shows_without_scrolling(self):
        sizes = [(667, 375), (844, 390), (390, 800), (280, 653), (412, 480), (1280, 800)]

        # Any other phone or tablet, held either way.
        for short, long in itertools.product(range(320, 561, 20), [568, 667, 740, 932, 1280]):
            sizes += [(long, short), (short, long)]

        with chromium.open_tab(os.environ["SITE"]) as tab:
            open_report(tab)
            for size in sizes:
                # Buttons are larger on a touch screen.
                for has_touch in [False, True]:
                    with self.subTest(size=size, has_touch=has_touch):
                        self.check(tab, *size, has_touch)


if __name__ == "__main__":
    signal.alarm(600)
    unittest.main()
