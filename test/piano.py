"""Plays the built page a frame at a time, with ear.js in it."""
import array
import base64
import pathlib

KEYS = range(24)
SAMPLE_RATE = 16_000

# These are peaks, where 1 is the most that a loudspeaker can give.
AUDIBLE = 0.02
SILENT = 0.0002

EAR = pathlib.Path(__file__).with_name("ear.js").read_text()


class Piano:
    """A new page. Its frames and its sound go on only when they're asked to."""

    def __init__(self, tab, seconds):
        self.tab = tab
        tab.load(f"{EAR}\nfitEar({seconds}, {SAMPLE_RATE})")
        self.run(1)

    def press(self, label):
        self.tab.click(f'button[aria-label="{label}"]')

    def pour(self, jar, tiles, x):
        self.press(jar)
        for _ in range(tiles):
            self.tab.click("canvas", (x + 2) / 168, 0.6)

    def play(self, key):
        self.tab.click("canvas", (19.5 + 5 * key) / 168, 79 / 84)

    def run(self, frames):
        """Returns the keys that were drawn striking."""
        return [key for _ in range(frames) for key in self.tab.run("ear.frame()")]

    def next_strike(self):
        for _ in range(20):
            if keys := self.run(1):
                return keys
        raise AssertionError("no hammer was drawn striking")

    def listen(self, seconds):
        """Returns the slice of the recording that these seconds will be."""
        return slice(*self.tab.run(f"ear.listen({seconds})"))

    def recording(self):
        return array.array("f", base64.b64decode(self.tab.run("ear.finish()")))

    def sneeze(self):
        """Has him play each key by itself, and returns the sound of each one that's drawn."""
        self.pour("Seeds", 24, x=7)
        self.run(45)
        self.pour("Chalk", 1, x=7)
        self.run(18)
        self.listen(3)
        notes = {}
        for _ in KEYS:
            [key] = self.next_strike()
            notes[key] = self.listen(3)
        recording = self.recording()
        return [recording[notes[key]] for key in KEYS]


def peak(sound):
    return max(map(abs, sound))
