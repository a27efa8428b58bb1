// The tune, and what seeds, honey and chalk do to it.
import ./helpers { drop, fed, keys_of, run, run_until_tick, stars_of }
import ./layout { middle_of, ticks_per_second }
import ./tune { tune_ticks }

test "left alone, the piano plays its tune over and over, and he sleeps through it" {
  var piano = Piano(1)
  verse = run(edit piano, tune_ticks(:monday))
  expect keys_of(verse[..10]) == [0, 14, 9, 11, 16, 9, 11, 18, 0, 21]
  expect run(edit piano, tune_ticks(:monday)) == verse
  expect piano.hamster.posture == :asleep
  expect piano.tally == Tally { ticks_at_large: 4608 } and stars_of(piano).is_empty()
}

test "each day has its own tune, and he sleeps through two rounds of it" {
  var verses = Set<List<Int>>()
  for day in Day.all {
    var piano = Piano(1, day: day)
    verse = run(edit piano, tune_ticks(day))
    expect run(edit piano, tune_ticks(day)) == verse and verses.add(keys_of(verse))
    expect piano.hamster == Hamster() and stars_of(piano).is_empty()
    expect piano.job.progress == 0 and piano.job.is_latched() == (day != :monday)
  }
}

test "honey on a hammer makes its neighbors play too" {
  var piano = Piano(1)
  drop(edit piano, 15, :honey, middle_of(22))
  run(edit piano, 3 * ticks_per_beat(:monday))
  expect keys_of(run(edit piano, 3 * ticks_per_beat(:monday))) == [0, 21, 22, 23, 9, 11, 9, 11]
  expect keys_of(run(edit piano, ticks_per_beat(:monday))) == [1, 21, 22, 23]
  expect piano.tally.terrible_chords == 2 and stars_of(piano) == [:chord]
}

test "a heap of chalk muffles its own note" {
  var piano = Piano(1)
  drop(edit piano, 10, :chalk, middle_of(22))
  expect keys_of(run(edit piano, 7 * ticks_per_beat(:monday)).filter(note => note.is_muffled()))
    == [22]
  expect piano.tally.muffled_notes == 1 and stars_of(piano) == [:muffle]
}

test "the first note of a bar catapults a light hamster" {
  var piano = Piano(1)
  run(edit piano, 10)
  drop(edit piano, 1, :seed, middle_of(4))
  run(edit piano, 3 * ticks_per_beat(:monday) - 7)
  expect piano.hamster.posture == :afoot and piano.hamster.sits_on(0)
  expect keys_of(run(edit piano, 1)) == [0, 21]
  expect piano.hamster.posture is :flung(_)
  expect piano.tally.flings == 1 and stars_of(piano) == [:fling]
}

test "a feast makes him heavy enough to silence the bass, until chalk makes him sneeze it out" {
  var piano = fed(120)
  run_until_tick(edit piano, tune_ticks(:monday) - 300)
  drop(edit piano, 1, :seed, middle_of(2))
  run(edit piano, 300)
  expect piano.hamster.is_heavy() and piano.hamster.sits_on(0)
  expect keys_of(run(edit piano, 8)) == [14]
  expect piano.pressed_keys() == [0, 14]

  // He sat on the bottom C for the last two bars of the verse as well.
  expect piano.tally.silenced_notes == 3 and stars_of(piano) == [:silence]

  drop(edit piano, 1, :chalk, piano.hamster.x)
  run(edit piano, 50)
  expect piano.tally.biggest_sneeze == 121 and stars_of(piano) == [:silence, :sneeze]

  // The pianist stops, so all that's heard is two waves over the keys in front of him.
  expect keys_of(run(edit piano, 111)).sorted() == List.filled_by(42, i => 3 + i / 2)
}

test "a note sounds if he has only just stepped off its hammer" {
  var piano = fed(120)
  run_until_tick(edit piano, 1800)
  expect piano.hamster.posture == :asleep

  // A rehearsal finds how long he takes to get past the bottom C, with which each verse begins.
  var rehearsal = copy piano, ticks = 0
  drop(edit rehearsal, 1, :seed, 39.5)
  while rehearsal.hamster.x < 20.0 or rehearsal.hamster.sits_on(0) {
    run(edit rehearsal, 1)
    ticks += 1
  }

  run_until_tick(edit piano, tune_ticks(:monday) - ticks)
  drop(edit piano, 1, :seed, 39.5)
  run(edit piano, ticks - 1)
  expect piano.hamster.pins(0)
  run(edit piano, 1)
  expect not piano.hamster.pins(0)
  expect keys_of(run(edit piano, 8)) == [0, 14]
}

test "the keys that were down when he sneezed don't go down again after the run" {
  var piano = Piano(1)
  drop(edit piano, 3, :seed, 7.0)
  run(edit piano, 50)
  drop(edit piano, 1, :chalk, 7.0)
  run(edit piano, 49)
  expect piano.pressed_keys() == [0, 21]
  run(edit piano, 20)
  expect piano.is_in_run()
  while piano.pressed_keys().is_empty() { run(edit piano, 1) }
  expect piano.pressed_keys() == [9, 11]
}

test "the jar runs out, and sweeping fills it again" {
  var piano = Piano(1)
  drop(edit piano, 600, :seed, 100.0)
  run(edit piano, 100)
  expect (piano.seeds_in_jar, piano.mess.loose_seeds()) == (0, 500)
  piano.sweep()
  expect (piano.seeds_in_jar, piano.mess.loose_seeds()) == (500, 0)
}

// A minute of mischief, boiled down to a checksum of each note and its tick, and the tally.
fn record_of(day: Day) -> List<Int> {
  var piano = Piano(7, day: day), checksum = 0
  for tick in 0..60 * ticks_per_second {
    if tick % 50 == 0 { drop(edit piano, 12, :seed, piano.hamster.x + 6.0) }
    if tick % 20 == 0 { drop(edit piano, 3, :honey, F64(40 + tick % 97)) }
    if tick % 300 == 0 { drop(edit piano, 10, :chalk, F64(130 - tick / 30)) }
    if tick % 673 == 0 { piano.sweep() }
    for note in run(edit piano, 1) {
      checksum = (checksum * 31 + tick * 1000 + 24 * Int(note.dust) + note.key) % 1_000_000_007
    }
  }

  tally = piano.tally
  [checksum, tally.flings, tally.terrible_chords, tally.muffled_notes, tally.silenced_notes]
}

// These figures were recorded before the keys could be played.
test "with the keys left alone, every day plays as it always has" {
  set_time_limit(2m)
  expect Day.all.map(record_of) == [
    [510_647_130, 9, 108, 15, 7],
    [663_384_217, 8, 119, 17, 14],
    [114_762_983, 7, 80, 11, 7],
    [261_488_617, 9, 96, 12, 13],
    [903_559_239, 10, 139, 20, 21],
  ]
}
