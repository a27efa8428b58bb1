"""Plays the built page a frame at a time, with ear.js in it.

As in site/src/helpers.tests, places are in the rules' tiles, with y up from the hammers, and keys
are counted from 0.
"""
import array
import base64
import json
import pathlib

KEYS = range(24)
SAMPLE_RATE = 16_000
FRAMES_A_SECOND = 15

# These are peaks, where 1 is the most that a loudspeaker can give.
AUDIBLE = 0.02
SILENT = 0.0002

# The edges of the picture, and some places in it.
LEFT, TOP, WIDTH, HEIGHT = -2, 58, 168, 84
DOOR = 137
OVER_HAMMERS = 7.6
ON_KEYS = -21

# How far the middle of each tile is below the top of a hammer's head.
TILE_DEPTHS = [0.44, 1.31, 2.19, 3.19, 4.06, 4.94]

EAR = pathlib.Path(__file__).with_name("ear.js").read_text()


def x_of(key):
    """The middle of a key, and of its hammer."""
    return 17.5 + 5 * key


def across(x):
    return (x - LEFT) / WIDTH


def down(y):
    return (TOP - y) / HEIGHT


# Where ear.js looks for the hammers' heads.
HEADS = {
    "columns": [across(x_of(key) + 0.06) for key in KEYS],
    "resting": [down(0 - depth) for depth in TILE_DEPTHS],
    "striking": [down(5 - depth) for depth in TILE_DEPTHS],
}


class Piano:
    """A new page. Its frames and its sound go on only when they're asked to."""

    def __init__(self, tab, seconds=1):
        """It can record this many seconds of sound."""
        self.tab = tab
        tab.load(f"{EAR}\nfitEar({seconds}, {SAMPLE_RATE}, {json.dumps(HEADS)})")
        tab.run("ear.frame()")

    def frame(self):
        """Returns the keys that were drawn striking, as `run` and `next_strike` do."""
        return self.tab.run("ear.frame()")

    def run(self, frames):
        return [key for _ in range(frames) for key in self.frame()]

    def next_strike(self):
        for _ in range(20):
            if keys := self.frame():
                return keys
        raise AssertionError("no hammer was drawn striking")

    def wait(self, seconds):
        self.run(round(seconds * FRAMES_A_SECOND))

    def wait_for(self, test):
        for _ in range(60):
            self.wait(1)
            if test():
                return
        raise AssertionError(f"a minute has passed, with only {self.earned()}")

    def wait_for_report(self):
        self.wait_for(lambda: self.tab.run("document.querySelector('.report') !== null"))

    def point_at(self, x, y):
        """Where this place is in the window."""
        return self.tab.point_in("canvas", across(x), down(y))

    def press(self, label):
        self.tab.click(self.tab.point_in(f'button[aria-label="{label}"]'))

    def play(self, key):
        self.tab.click(self.point_at(x_of(key), ON_KEYS))

    def drop(self, jar, tiles, x):
        """Clicks once for each tile, with no frames between."""
        self.press(jar)
        for _ in range(tiles):
            self.tab.click(self.point_at(x, OVER_HAMMERS))

    def pour(self, jar, seconds, start, end=None):
        """Holds the jar tipped as the frames go by, and carries it to `end` if there is one."""
        self.press(jar)
        pointer = self.tab.finger if self.tab.is_phone else self.tab.mouse
        pointer("down", self.point_at(start, OVER_HAMMERS))
        frames = round(seconds * FRAMES_A_SECOND)
        for frame in range(frames):
            if end:
                x = start + (end - start) * (frame + 1) / frames
                pointer("move", self.point_at(x, OVER_HAMMERS))
            self.frame()
        pointer("up", self.point_at(end or start, OVER_HAMMERS))

    def earned(self):
        return self.tab.texts(".earned")

    def is_pouring(self):
        """This watches the seed jar for two frames."""
        before = self.tab.texts(".ledger dd")[0]
        self.run(2)
        return self.tab.texts(".ledger dd")[0] != before

    def top_keys_down(self):
        """Which of the top three keys are drawn in their colors, and not in ivory."""
        def is_down(key):
            return min(self.tab.run(f"ear.colorAt({across(x_of(key))}, {down(-17.5)})")) < 170

        return list(filter(is_down, [21, 22, 23]))

    def listen(self, seconds):
        """Returns the slice of the recording that these seconds will be."""
        return slice(*self.tab.run(f"ear.listen({seconds})"))

    def recording(self):
        return array.array("f", base64.b64decode(self.tab.run("ear.finish()")))

    def sneeze(self):
        """Has him play each key by itself, and returns the sound of each one that's drawn."""
        self.drop("Seeds", 24, x=7)
        self.run(45)
        self.drop("Chalk", 1, x=7)
        self.run(18)
        self.listen(3)
        notes = {}
        for _ in KEYS:
            [key] = self.next_strike()
            notes[key] = self.listen(3)
        recording = self.recording()
        return [recording[notes[key]] for key in KEYS]


def peak(sound):
    return max(map(abs, sound))
