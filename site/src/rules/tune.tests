fn letters_on(beat: Int) -> Text {
  keys_at(:monday, beat * 32).map(key => Text(letter_of(key))).join("")
}

test "the tune opens with a rising chord of C, over an oom-pah-pah" {
  expect [0, 1, 2, 3, 4].map(letters_on) == ["CC", "EGE", "EGG", "CC", "EG"]
}

test "keys are pressed on every beat, and never between beats" {
  (day, pace) =
    each((Day.monday, 32), (:tuesday, 28), (:wednesday, 42), (:thursday, 36), (:friday, 24))
  for tick in 0..2 * tune_ticks(day) { expect keys_at(day, tick).is_empty() == (tick % pace != 0) }
}

test "every bar of a tune has the same number of beats" {
  for day in Day.all {
    expect bars_of(day).all(bar => bar.1.size == beats_per_bar(day))
  }
}

// That would pass for a terrible chord.
test "no tune plays two neighbors at once, or one key twice" {
  for day in Day.all {
    for tick in 0..tune_ticks(day) {
      keys = keys_at(day, tick)
      for at in 1..max(keys.size, 1) { expect keys[at] >= keys[at - 1] + 2 }
    }
  }
}

test "Tuesday's tune never plays the top three hammers" {
  for tick in 0..tune_ticks(:tuesday) { expect keys_at(:tuesday, tick).all(key => key < 21) }
}

test "the keyboard runs from C3 to E6, at concert pitch" {
  expect [0, 7, 12, 23].map(key => frequency_of(key).to_fixed(1))
    == ["130.8", "261.6", "440.0", "1318.5"]
}
