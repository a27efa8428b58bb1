#!/usr/bin/env -S python3 -B
"""Plays the built page, and measures what its real speaker sends to the loudspeaker.

A page test can only listen at the Speaker port, since its own lines run outside the browser.
"""
import cmath
import math
import os
import signal
import time
import unittest

import chromium
from piano import AUDIBLE, ON_KEYS, SAMPLE_RATE, SILENT, Piano, peak, x_of

# The white keys from C3 to E6, in semitones, where 69 is the A of 440 Hz.
PITCHES = [
    48, 50, 52, 53, 55, 57, 59,
    60, 62, 64, 65, 67, 69, 71,
    72, 74, 76, 77, 79, 81, 83,
    84, 86, 88,
]


def stretch(sound, start, end):
    return sound[int(start * SAMPLE_RATE):int(end * SAMPLE_RATE)]


def frequency_of(pitch):
    return 440 * 2 ** ((pitch - 69) / 12)


def level(sound, pitch):
    """How much of a pitch there is in the first tenth of a second."""
    samples = stretch(sound, 0, 0.1)
    turn = -2j * math.pi * frequency_of(pitch) / SAMPLE_RATE
    return 4 / len(samples) * abs(sum(
        sample * math.sin(math.pi * at / len(samples)) ** 2 * cmath.exp(turn * at)
        for at, sample in enumerate(samples)
    ))


def is_near_harmonic(pitch, of):
    """Allows for the 20 Hz that `level` can't tell apart, and for the wire that's out of tune."""
    frequency, fundamental = frequency_of(pitch), frequency_of(of)
    harmonic = max(round(frequency / fundamental), 1) * fundamental
    return abs(frequency - harmonic) < 20 + 0.01 * harmonic


class Speaker(unittest.TestCase):
    def test_each_hammer_sounds_its_own_string_and_no_other(self):
        for own, sound in zip(PITCHES, Piano(tab, seconds=76).sneeze()):
            with self.subTest(pitch=own):
                levels = {pitch: level(sound, pitch) for pitch in range(36, 101)}
                strays = [levels[pitch] for pitch in levels if not is_near_harmonic(pitch, own)]

                # The two wires beat, so at times the octave is louder than the note itself.
                self.assertEqual(max(range(36, own + 11), key=levels.get), own)
                self.assertGreater(levels[own], 0.03)
                self.assertLess(max(strays), levels[own] / 20)

    def test_a_chord_sounds_each_of_its_strings(self):
        piano = Piano(tab, seconds=2)
        piano.next_strike()
        piano.press("Sound")
        self.assertEqual(piano.next_strike(), [9, 11, 16])
        chord = piano.listen(1)
        sound = piano.recording()[chord]

        # They're E4, G4 and E5. Any pitch above those could be a harmonic.
        heard = [pitch for pitch in range(36, 77) if level(sound, pitch) > 0.03]
        self.assertEqual(heard, [64, 67, 76])

    def test_it_is_silent_until_a_hammer_strikes_and_then_the_note_dies_away(self):
        piano = Piano(tab, seconds=8)
        piano.press("Sound")
        before = piano.listen(1)
        self.assertEqual(piano.run(1), [0, 14])
        after = piano.listen(6)
        recording = piano.recording()
        self.assertEqual(peak(recording[before]), 0)
        self.assertGreater(peak(stretch(recording[after], 0, 1 / 60)), AUDIBLE)
        self.assertLess(peak(stretch(recording[after], 5, 6)), SILENT)

    def test_all_through_a_feast_and_a_sneeze_only_frames_with_a_strike_make_a_sound(self):
        piano = Piano(tab, seconds=40)
        frames = []
        for jar, x in [("Seeds", 7), ("Honey", 70), ("Chalk", 7)]:
            piano.drop(jar, 6, x)
            for _ in range(40):
                keys = piano.run(1)
                frames.append((keys, piano.listen(0.1)))

                # Switching the sound off has to stop the strings that are still ringing.
                if keys:
                    piano.press("Sound")
                    piano.listen(0.3)
                    piano.press("Sound")

        recording = piano.recording()
        self.assertLessEqual(set(range(6)), {key for keys, _ in frames for key in keys})
        for keys, frame in frames:
            if keys:
                self.assertGreater(peak(recording[frame]), AUDIBLE)
            else:
                self.assertLess(peak(recording[frame]), SILENT)

    def test_a_note_that_the_browser_refused_does_not_sound_later(self):
        piano = Piano(tab, seconds=3)
        tab.run("ear.allowsSound = false")
        piano.press("Sound")
        piano.next_strike()
        tab.run("ear.allowsSound = true")
        piano.drop("Seeds", 1, x=102)
        before = piano.listen(1)
        piano.next_strike()
        after = piano.listen(1)
        recording = piano.recording()
        self.assertEqual(peak(recording[before]), 0)
        self.assertGreater(peak(recording[after]), AUDIBLE)

    def test_the_first_key_waits_for_the_browser_to_start_the_sound(self):
        piano = Piano(tab, seconds=2)
        piano.next_strike()
        tab.run("ear.allowsSound = false")
        piano.play(23)
        self.assertEqual(piano.run(3), [])
        tab.run("ear.start()")
        self.assertEqual(piano.next_strike(), [23])
        note = piano.listen(1)
        sound = piano.recording()[note]
        self.assertEqual([pitch for pitch in range(36, 89) if level(sound, pitch) > 0.03], [88])

    def test_if_the_sound_never_starts_only_the_first_phrase_waits(self):
        piano = Piano(tab)
        tab.run("ear.allowsSound = false")
        piano.play(23)
        self.assertNotIn(23, piano.run(5))
        self.assertIn(23, piano.run(2))

        # This is played 7 frames after the first, so it strikes about as long after it.
        piano.play(17)
        self.assertNotIn(17, piano.run(5))
        self.assertIn(17, piano.run(2))

        # A frame is four ticks, so that makes a second's rest.
        piano.run(8)
        piano.play(17)
        self.assertIn(17, piano.run(1))

    def test_a_first_slide_keeps_its_spacing_though_starting_the_sound_freezes_the_page(self):
        piano = Piano(tab)
        piano.press("Tuesday, not home yet")
        tab.run("ear.allowsSound = false; ear.freezeMs = 600")

        # The page is too busy to hear these, so the browser passes on the two moves as one.
        places = [piano.point_at(x_of(key), ON_KEYS) for key in [21, 22, 23]]
        began = time.time()
        for turn, (x, y) in enumerate(places):
            event = "touchMove" if turn else "touchStart"
            touch = {"touchPoints": [{"x": x, "y": y}], "timestamp": began + 0.14 * turn}
            tab.send("Input.dispatchTouchEvent", type=event, **touch)
            time.sleep(0.14)
        for _ in places:
            tab.result()
        tab.call("Input.dispatchTouchEvent", type="touchEnd", touchPoints=[])

        # That's eight ticks between keys, which is two frames.
        tab.run("ear.start()")
        frames = [[key for key in piano.run(1) if key >= 21] for _ in range(10)]
        first = frames.index(next(filter(None, frames)))
        self.assertEqual(frames[first:first + 6], [[21], [], [22], [], [23], []])

    def test_chalk_makes_its_own_note_quieter_shorter_and_duller(self):
        clean_notes = Piano(tab, seconds=76).sneeze()
        piano = Piano(tab, seconds=76)

        # The tune never plays this key, so the chalk is still there for the sneeze.
        chalked_key, pitch = 17, PITCHES[17]
        piano.drop("Chalk", 12, x_of(chalked_key))
        for key, (sound, clean) in enumerate(zip(piano.sneeze(), clean_notes)):
            loudness = peak(sound) / peak(clean)
            if key != chalked_key:
                self.assertAlmostEqual(loudness, 1, delta=0.02)
                continue

            ring = peak(stretch(sound, 0.5, 1)) / peak(stretch(clean, 0.5, 1))
            brightness = level(sound, pitch + 19) / level(clean, pitch + 19)
            self.assertGreater(peak(sound), AUDIBLE)
            self.assertLess(loudness, 0.6)
            self.assertLess(ring, loudness / 10)
            self.assertLess(brightness, loudness / 2)


if __name__ == "__main__":
    signal.alarm(600)
    with chromium.open_tab(os.environ["SITE"]) as tab:
        unittest.main()
