fn letters_on(beat: Int) -> Text {
  keys_at(beat * ticks_per_beat).map(key => Text(letter_of(key))).join("")
}

test "the tune opens with a rising chord of C, over an oom-pah-pah" {
  expect [0, 1, 2, 3, 4].map(letters_on) == ["CC", "EGE", "EGG", "CC", "EG"]
}

test "keys are pressed on every beat, and never between beats" (tick: TuneTick) {
  expect keys_at(tick).is_empty() == (tick % 32 != 0)
}

test "the keyboard runs from C3 to E6, at concert pitch" {
  expect [0, 7, 12, 23].map(key => frequency_of(key).to_fixed(1))
    == ["130.8", "261.6", "440.0", "1318.5"]
}
