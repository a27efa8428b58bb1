// What the player's presses do to the hammers, the tune and the stars.
import ./helpers { drop, fed, keys_of, run, stars_of }
import ./layout { Key, middle_of, ticks_per_second }
import ./piano { Piano }

// The ticks from now on which this key sounds.
fn strikes_of(edit piano: Piano, key: Key, ticks: Int) -> List<Int> {
  var heard = List<Int>()
  for tick in 1..=ticks {
    if run(edit piano, 1).any(note => note.key == key) { heard.push(tick) }
  }

  heard
}

test "a pressed key sounds once, four ticks later" {
  var piano = Piano(1, day: :tuesday)
  piano.press(23)
  expect strikes_of(edit piano, 23, 120) == [4]
}

test "a press shares the note of a rising hammer, and waits for one that's at its string" {
  for delay, strike in [4, 3, 2, 1, 8, 7, 6, 5, 4, 4] {
    // She begins with this G, and plays it again on her next beat.
    var piano = Piano(1, day: :tuesday)
    run(edit piano, delay)
    piano.press(18)
    expect strikes_of(edit piano, 18, 32 - delay) == [strike, 32 - delay]
  }
}

test "she loses no note and no time to the keys that her tune leaves alone" (presses: [u8; 60]) {
  var alone = Piano(1, day: :tuesday), duet = Piano(1, day: :tuesday)
  for press in presses {
    duet.press(21 + press % 3)
    for _ in 0..press % 7 {
      expect run(edit duet, 1).filter(note => note.key < 21) == run(edit alone, 1)
      expect duet.pressed_keys() == alone.pressed_keys()
    }
  }
}

test "the player's hammer flings him, and chalk muffles its note" {
  var piano = Piano(1, day: :tuesday)
  drop(edit piano, 10, :chalk, middle_of(23))
  drop(edit piano, 1, :seed, middle_of(1))
  run(edit piano, 90)
  expect piano.hamster.sits_on(0) and stars_of(piano).is_empty()
  for key in [Key(0), 23] { piano.press(key) }
  expect keys_of(run(edit piano, 4)) == [0, 23] and stars_of(piano) == [:fling, :muffle]
}

test "he silences the player's note, and it doesn't sound once he has moved on" {
  var piano = fed(100, day: :tuesday)

  // Tuesday's tune never plays this F.
  drop(edit piano, 1, :seed, middle_of(4))
  while not piano.hamster.sits_on(3) { run(edit piano, 1) }
  before = piano.tally.silenced_notes
  piano.press(3)
  expect run(edit piano, 1).is_empty() and piano.tally.silenced_notes == before + 1
  drop(edit piano, 1, :seed, middle_of(9))
  expect strikes_of(edit piano, 3, 8 * ticks_per_second).is_empty() and not piano.hamster.sits_on(3)
}

test "the player can play while she has stopped for a run" {
  var piano = Piano(1)
  drop(edit piano, 3, :seed, 7.0)
  run(edit piano, 50)
  drop(edit piano, 1, :chalk, 7.0)
  run(edit piano, 69)
  piano.press(23)
  expect strikes_of(edit piano, 23, 4) == [4] and piano.is_in_run()
}

test "neighbors that the player presses together are a terrible chord only if they're glued" {
  var piano = Piano(1, day: :tuesday)
  for key in [Key(19), 22, 23] { piano.press(key) }
  expect keys_of(run(edit piano, 10)) == [4, 18, 19, 22, 23] and stars_of(piano).is_empty()
  drop(edit piano, 8, :honey, 130.0)
  run(edit piano, 2 * ticks_per_second)
  piano.press(23)
  expect keys_of(run(edit piano, 4)).has(22) and piano.tally.terrible_chords == 1
}

test "the player's keys count toward Tuesday's job only if all three strike together" {
  var piano = Piano(1, day: :tuesday)
  for gap in [1, 0] {
    for key in [Key(21), 22, 23] {
      piano.press(key)
      run(edit piano, gap)
    }

    run(edit piano, 20)
    expect piano.job.progress == 1 - gap
  }
}
