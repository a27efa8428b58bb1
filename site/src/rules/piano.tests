import ./hamster { Facing }
import ./helpers { drop, each_day, fed, keys_of, lure_home, run, run_until_tick, stars_of }
import ./layout { Column, middle_of, ticks_per_second }
import ./mood { mood_of }
import ./tune { tune_ticks }

test "left alone, the piano plays its tune over and over, and he sleeps through it" {
  var piano = Piano(1)
  verse = run(edit piano, tune_ticks(:monday))
  expect keys_of(verse[..10]) == [0, 14, 9, 11, 16, 9, 11, 18, 0, 21]
  expect run(edit piano, tune_ticks(:monday)) == verse
  expect piano.hamster.posture == :asleep
  expect piano.tally == Tally { ticks_at_large: 4608 } and stars_of(piano).is_empty()
}

test "each day has its own tune, and he sleeps through two rounds of it" {
  var verses = Set<List<Int>>()
  for day in Day.all {
    var piano = Piano(1, day: day)
    verse = run(edit piano, tune_ticks(day))
    expect run(edit piano, tune_ticks(day)) == verse and verses.add(keys_of(verse))
    expect piano.hamster == Hamster() and stars_of(piano).is_empty()
    expect piano.job.progress == 0 and piano.job.is_latched() == (day != :monday)
  }
}

test "honey on a hammer makes its neighbors play too" {
  var piano = Piano(1)
  drop(edit piano, 15, :honey, middle_of(22))
  run(edit piano, 3 * ticks_per_beat(:monday))
  expect keys_of(run(edit piano, 3 * ticks_per_beat(:monday))) == [0, 21, 22, 23, 9, 11, 9, 11]
  expect keys_of(run(edit piano, ticks_per_beat(:monday))) == [1, 21, 22, 23]
  expect piano.tally.terrible_chords == 2 and stars_of(piano) == [:chord]
}

test "a heap of chalk muffles its own note" {
  var piano = Piano(1)
  drop(edit piano, 10, :chalk, middle_of(22))
  expect keys_of(run(edit piano, 7 * ticks_per_beat(:monday)).filter(note => note.is_muffled()))
    == [22]
  expect piano.tally.muffled_notes == 1 and stars_of(piano) == [:muffle]
}

test "the first note of a bar catapults a light hamster" {
  var piano = Piano(1)
  run(edit piano, 10)
  drop(edit piano, 1, :seed, middle_of(4))
  run(edit piano, 3 * ticks_per_beat(:monday) - 7)
  expect piano.hamster.posture == :afoot and piano.hamster.sits_on(0)
  expect keys_of(run(edit piano, 1)) == [0, 21]
  expect piano.hamster.posture is :flung(_)
  expect piano.tally.flings == 1 and stars_of(piano) == [:fling]
}

test "a feast makes him heavy enough to silence the bass, until chalk makes him sneeze it out" {
  var piano = fed(120)
  run_until_tick(edit piano, tune_ticks(:monday) - 300)
  drop(edit piano, 1, :seed, middle_of(2))
  run(edit piano, 300)
  expect piano.hamster.is_heavy() and piano.hamster.sits_on(0)
  expect keys_of(run(edit piano, 8)) == [14]
  expect piano.pressed_keys() == [0, 14]

  // He sat on the bottom C for the last two bars of the verse as well.
  expect piano.tally.silenced_notes == 3 and stars_of(piano) == [:silence]

  drop(edit piano, 1, :chalk, piano.hamster.x)
  run(edit piano, 50)
  expect piano.tally.biggest_sneeze == 121 and stars_of(piano) == [:silence, :sneeze]

  // The pianist stops, so all that's heard is two waves over the keys in front of him.
  expect keys_of(run(edit piano, 111)).sorted() == List.filled_by(42, i => 3 + i / 2)
}

test "a note sounds if he has only just stepped off its hammer" {
  var piano = fed(120)
  run_until_tick(edit piano, 1800)
  expect piano.hamster.posture == :asleep

  // A rehearsal finds how long he takes to get past the bottom C, with which each verse begins.
  var rehearsal = copy piano, ticks = 0
  drop(edit rehearsal, 1, :seed, 39.5)
  while rehearsal.hamster.x < 20.0 or rehearsal.hamster.sits_on(0) {
    run(edit rehearsal, 1)
    ticks += 1
  }

  run_until_tick(edit piano, tune_ticks(:monday) - ticks)
  drop(edit piano, 1, :seed, 39.5)
  run(edit piano, ticks - 1)
  expect piano.hamster.pins(0)
  run(edit piano, 1)
  expect not piano.hamster.pins(0)
  expect keys_of(run(edit piano, 8)) == [0, 14]
}

test "the keys that were down when he sneezed don't go down again after the run" {
  var piano = Piano(1)
  drop(edit piano, 3, :seed, 7.0)
  run(edit piano, 50)
  drop(edit piano, 1, :chalk, 7.0)
  run(edit piano, 49)
  expect piano.pressed_keys() == [0, 21]
  run(edit piano, 20)
  expect piano.is_in_run()
  while piano.pressed_keys().is_empty() { run(edit piano, 1) }
  expect piano.pressed_keys() == [9, 11]
}

test "the jar runs out, and sweeping fills it again" {
  var piano = Piano(1)
  drop(edit piano, 600, :seed, 100.0)
  run(edit piano, 100)
  expect (piano.seeds_in_jar, piano.mess.loose_seeds()) == (0, 500)
  piano.sweep()
  expect (piano.seeds_in_jar, piano.mess.loose_seeds()) == (500, 0)
}

test "one lure isn't enough for the hammers to carry him home" {
  var piano = Piano(each(1, 2, 3))
  drop(edit piano, 3, :seed, 40.0)
  run(edit piano, 80 * ticks_per_second)
  expect not piano.hamster.is_home()
}

type Prank = pour(Stuff, Column, u8) | press(Key) | wait(u8) | sweep

fn suffer(edit piano: Piano, prank: Prank) {
  match prank {
    :pour(stuff, column, tiles) => drop(edit piano, tiles, stuff, F64(column))
    :press(key) => piano.press(key)
    :wait(ticks) => run(edit piano, ticks)
    :sweep => piano.sweep()
  }
}

test "he can be lured home after any mischief" (seed: u16, pranks: [Prank; 12]) {
  set_time_limit(5m)
  var piano = Piano(seed, day: each_day())
  for prank in pranks { suffer(edit piano, prank) }
  expect lure_home(edit piano, 300)
}

// If the jar has been emptied, there are no fresh seeds to lead him with, and this takes minutes.
test "he can be lured home after any mischief by a player who never sweeps" (
  seed: u16,
  pranks: [Prank; 12],
) {
  set_time_limit(10m)
  var piano = Piano(seed, day: each_day())
  for prank in pranks.filter(prank => prank != :sweep) { suffer(edit piano, prank) }
  expect lure_home(edit piano, 3600, sweeps: false)
}

fn flood(edit piano: Piano) {
  for column in 0..138 {
    drop(edit piano, 4, :honey, F64(column))
    drop(edit piano, 4, :chalk, F64(column))
  }
}

test "he can be lured across a piano that's kept full of honey and chalk" {
  set_time_limit(5m)
  var piano = Piano(each(1, 2, 3), day: each_day())

  // Chalk that's always topped up never lets him gather the load that these two jobs need.
  while piano.day is :thursday | :friday and piano.job.is_latched() { _ = lure_home(edit piano, 1) }
  for _ in 0..60 {
    piano.sweep()
    flood(edit piano)
    if lure_home(edit piano, 5) { break }
  }

  expect piano.hamster.is_home()
}

// He's led to and fro, so that he doesn't get home before the flood is over.
test "in a flood that's never swept he keeps walking, and he can be lured home once it stops" {
  set_time_limit(5m)
  var piano = Piano(each(1, 2, 3), day: each_day()), lead = 15.0
  for _ in 0..6 {
    var walked = 0.0
    for tick in 0..30 * ticks_per_second {
      if tick % (5 * ticks_per_second) == 0 { flood(edit piano) }
      if piano.hamster.x > 90.0 { lead = -15.0 }
      if piano.hamster.x < 30.0 { lead = 15.0 }
      if tick % ticks_per_second == 0 { drop(edit piano, 1, :seed, piano.hamster.x + lead) }
      before = piano.hamster
      run(edit piano, 1)
      if before.posture == :afoot and piano.hamster.posture == :afoot {
        walked += (piano.hamster.x - before.x).abs()
      }
    }

    // He's in the air for most of each half minute, but he still walks the width of a hammer.
    expect walked > 5.0
  }

  expect lure_home(edit piano, 3600, sweeps: false)
}

// Feeds him in his bed, and once he has finished, leads him to a place with the last of the jar.
fn holding_every_seed_at(x: F64, seed: u16, day: Day) -> Piano {
  var piano = fed(500 - 32, day: day, seed: seed)
  for second in 0..39 {
    // A hammer may have flung a seed behind him.
    if second == 32 { piano.sweep() }
    drop(edit piano, 1, :seed, min(piano.hamster.x + 10.0, x))
    run(edit piano, ticks_per_second)
  }

  expect (piano.seeds_in_jar, piano.hamster.cheeks) == (0, 500)
  piano
}

test "with every seed in his cheeks, a pinch of chalk gets them back" {
  set_time_limit(5m)
  var piano = holding_every_seed_at(each(4.0, 70.0, 137.0), 1, each_day())
  piano.sweep()
  expect piano.seeds_in_jar == 0
  drop(edit piano, 5, :chalk, piano.hamster.x)
  run(edit piano, ticks_per_second)
  piano.sweep()
  expect piano.seeds_in_jar == 500
  expect lure_home(edit piano, 60)
}

test "with every seed in his cheeks and no chalk or sweeping, he still gets home" {
  set_time_limit(5m)
  var piano = holding_every_seed_at(each(4.0, 70.0, 137.0), each(1, 2), each_day())
  expect lure_home(edit piano, 3600, sweeps: false)
  expect piano.tally.biggest_sneeze == 500
}

test "with every seed in his cheeks he jams in his door again and again, but only until he sneezes" {
  set_time_limit(5m)
  var piano = holding_every_seed_at(137.0, 1, :monday), jams = 0
  while piano.hamster.cheeks > 0 {
    run(edit piano, 1)
    if piano.hamster.posture is :stuck(:doorway, 1) { jams += 1 }
  }

  expect jams >= 2
  run(edit piano, 3 * ticks_per_second)
  expect piano.hamster.is_home()
}

test "if the whole jar is poured where he can't smell it, the hammers bring him a seed in the end" {
  set_time_limit(5m)
  var piano = Piano(each(1, 2), day: each_day())
  drop(edit piano, 500, :seed, 137.0)
  run(edit piano, 30 * ticks_per_second)
  expect piano.hamster.posture == :asleep
  expect lure_home(edit piano, 3600, sweeps: false)
}

// Half a second of seeds, from the height at which the jar starts.
fn pour_lure(edit piano: Piano, x: F64) {
  for _ in 0..10 {
    piano.pour(:seed, Point { x, y: 36.0 })
    run(edit piano, 3)
  }
}

// He's in the middle of a clean piano, and has begun on 140 seeds that he sneezed toward one end.
fn eating_his_sneeze(toward: Facing, seed: u16) -> Piano {
  var piano = fed(120, seed: seed)
  for _ in 0..20 {
    drop(
      edit piano,
      1,
      :seed,
      min(piano.hamster.x + 10.0, if toward == :bass { 84.0 } else { 78.0 }),
    )
    run(edit piano, ticks_per_second)
  }

  while piano.hamster.cheeks < 140 { run(edit piano, 1) }
  drop(edit piano, 1, :chalk, piano.hamster.x)
  run(edit piano, 4 * ticks_per_second)
  while not piano.hamster.is_chewing() { run(edit piano, 1) }
  expect piano.tally.biggest_sneeze == 140 and piano.hamster.facing == toward
  piano
}

test "he turns from the seeds that he sneezed to a pour five hammers behind him" {
  set_time_limit(2m)
  toward = each(Facing.bass, :treble)
  var piano = eating_his_sneeze(toward, u16(each(1..=10)))
  lure = piano.hamster.x - 25.0 * toward.sign
  pour_lure(edit piano, lure)
  for _ in 0..570 {
    if (piano.hamster.x - lure).abs() > 8.0 { run(edit piano, 1) }
  }

  expect (piano.hamster.x - lure).abs() <= 8.0
}

test "he goes on eating the seeds that he sneezed if he can smell no new ones" {
  set_time_limit(2m)
  toward = each(Facing.bass, :treble)
  var piano = eating_his_sneeze(toward, each(1, 2, 3))
  before = piano.hamster
  if each(true, false) { pour_lure(edit piano, before.x - 50.0 * toward.sign) }
  run(edit piano, 10 * ticks_per_second)
  expect piano.hamster.cheeks > before.cheeks + 10
  expect (piano.hamster.x - before.x) * toward.sign > 0.0
}

fn fresh_seeds_in(piano: Piano) -> Int {
  piano.mess.heaps.columns.sum(tiles => tiles.count(tile => tile.is_fresh_seed(piano.mess.clock)))
    + piano.mess.fliers.count(flier => flier.as_tile().is_fresh_seed(piano.mess.clock))
}

// These are over the busiest hammers, and too far from his bed for him to eat anything.
type FarColumn = Int where 70 <= it < 138

test "a seed is fresh for just ten seconds, however it's flung, buried or slid about" (
  seed: u16,
  pours: [(Stuff, FarColumn, u8); 6],
) {
  set_time_limit(2m)
  var piano = Piano(seed), ages = List<Int>()
  for index, (stuff, column, pause) in pours {
    drop(edit piano, 20, stuff, F64(column))
    if stuff == :seed { ages.push(0) }
    for _ in 0..(if index == 5 { 601 } else { Int(pause) }) {
      expect fresh_seeds_in(piano) == 20 * ages.count(age => age < 600)
      run(edit piano, 1)
      for edit age in ages { age += 1 }
    }
  }
}

test "seeds that he sneezes are stale, though they were poured only a moment ago" {
  var piano = Piano(1)
  drop(edit piano, 5, :seed, 7.0)
  run(edit piano, 60)
  drop(edit piano, 1, :chalk, 7.0)
  for _ in 0..540 {
    run(edit piano, 1)
    expect fresh_seeds_in(piano) == 0
  }

  expect piano.tally.biggest_sneeze == 5
}

fn run_to_landing(edit piano: Piano) {
  landings = piano.hamster.landings
  while piano.hamster.landings == landings { run(edit piano, 1) }
}

test "a sneeze in his sleep leaves him sulking, and awake for twelve seconds" {
  var piano = Piano(1)

  // He has either slept from the start, or woken for a seed that was then swept up.
  if each(false, true) {
    drop(edit piano, 1, :seed, 30.0)
    run(edit piano, 1)
    piano.sweep()
    run(edit piano, 13 * ticks_per_second)
  }

  expect piano.hamster.posture == :asleep
  drop(edit piano, 1, :chalk, 7.0)
  run_to_landing(edit piano)
  expect mood_of(piano.hamster) == :affronted
  run(edit piano, 11 * ticks_per_second)
  expect piano.hamster.posture == :afoot
  run(edit piano, 2 * ticks_per_second)
  expect piano.hamster.posture == :asleep
}

test "left on a busy hammer, he sulks after every landing" {
  var piano = Piano(each(1, 2, 3))
  drop(edit piano, 1, :seed, middle_of(4))
  run(edit piano, 5 * ticks_per_second)
  drop(edit piano, 1, :seed, middle_of(9))
  for _ in 0..90 * ticks_per_second {
    run(edit piano, 1)
    expect not (piano.hamster.is_sulking() and piano.hamster.posture == :asleep)
  }

  expect piano.hamster.landings > 10
}

// A minute of mischief, boiled down to a checksum of each note and its tick, and the tally.
fn record_of(day: Day) -> List<Int> {
  var piano = Piano(7, day: day), checksum = 0
  for tick in 0..60 * ticks_per_second {
    if tick % 50 == 0 { drop(edit piano, 12, :seed, piano.hamster.x + 6.0) }
    if tick % 20 == 0 { drop(edit piano, 3, :honey, F64(40 + tick % 97)) }
    if tick % 300 == 0 { drop(edit piano, 10, :chalk, F64(130 - tick / 30)) }
    if tick % 673 == 0 { piano.sweep() }
    for note in run(edit piano, 1) {
      checksum = (checksum * 31 + tick * 1000 + 24 * Int(note.dust) + note.key) % 1_000_000_007
    }
  }

  tally = piano.tally
  [checksum, tally.flings, tally.terrible_chords, tally.muffled_notes, tally.silenced_notes]
}

// These figures were recorded before the keys could be played.
test "with the keys left alone, every day plays as it always has" {
  set_time_limit(2m)
  expect Day.all.map(record_of) == [
    [510_647_130, 9, 108, 15, 7],
    [663_384_217, 8, 119, 17, 14],
    [114_762_983, 7, 80, 11, 7],
    [261_488_617, 9, 96, 12, 13],
    [903_559_239, 10, 139, 20, 21],
  ]
}

// The ticks from now on which this key sounds.
fn strikes_of(edit piano: Piano, key: Key, ticks: Int) -> List<Int> {
  var heard = List<Int>()
  for tick in 1..=ticks {
    if run(edit piano, 1).any(note => note.key == key) { heard.push(tick) }
  }

  heard
}

test "a pressed key sounds once, four ticks later" {
  var piano = Piano(1, day: :tuesday)
  piano.press(23)
  expect strikes_of(edit piano, 23, 120) == [4]
}

test "a press shares the note of a rising hammer, and waits for one that's at its string" {
  for delay, strike in [4, 3, 2, 1, 8, 7, 6, 5, 4, 4] {
    // She begins with this G, and plays it again on her next beat.
    var piano = Piano(1, day: :tuesday)
    run(edit piano, delay)
    piano.press(18)
    expect strikes_of(edit piano, 18, 32 - delay) == [strike, 32 - delay]
  }
}

test "she loses no note and no time to the keys that her tune leaves alone" (presses: [u8; 60]) {
  var alone = Piano(1, day: :tuesday), duet = Piano(1, day: :tuesday)
  for press in presses {
    duet.press(21 + press % 3)
    for _ in 0..press % 7 {
      expect run(edit duet, 1).filter(note => note.key < 21) == run(edit alone, 1)
      expect duet.pressed_keys() == alone.pressed_keys()
    }
  }
}

test "the player's hammer flings him, and chalk muffles its note" {
  var piano = Piano(1, day: :tuesday)
  drop(edit piano, 10, :chalk, middle_of(23))
  drop(edit piano, 1, :seed, middle_of(1))
  run(edit piano, 90)
  expect piano.hamster.sits_on(0) and stars_of(piano).is_empty()
  for key in [Key(0), 23] { piano.press(key) }
  expect keys_of(run(edit piano, 4)) == [0, 23] and stars_of(piano) == [:fling, :muffle]
}

test "he silences the player's note, and it doesn't sound once he has moved on" {
  var piano = fed(100, day: :tuesday)

  // Tuesday's tune never plays this F.
  drop(edit piano, 1, :seed, middle_of(4))
  while not piano.hamster.sits_on(3) { run(edit piano, 1) }
  before = piano.tally.silenced_notes
  piano.press(3)
  expect run(edit piano, 1).is_empty() and piano.tally.silenced_notes == before + 1
  drop(edit piano, 1, :seed, middle_of(9))
  expect strikes_of(edit piano, 3, 8 * ticks_per_second).is_empty() and not piano.hamster.sits_on(3)
}

test "the player can play while she has stopped for a run" {
  var piano = Piano(1)
  drop(edit piano, 3, :seed, 7.0)
  run(edit piano, 50)
  drop(edit piano, 1, :chalk, 7.0)
  run(edit piano, 69)
  piano.press(23)
  expect strikes_of(edit piano, 23, 4) == [4] and piano.is_in_run()
}

test "neighbors that the player presses together are a terrible chord only if they're glued" {
  var piano = Piano(1, day: :tuesday)
  for key in [Key(19), 22, 23] { piano.press(key) }
  expect keys_of(run(edit piano, 10)) == [4, 18, 19, 22, 23] and stars_of(piano).is_empty()
  drop(edit piano, 8, :honey, 130.0)
  run(edit piano, 2 * ticks_per_second)
  piano.press(23)
  expect keys_of(run(edit piano, 4)).has(22) and piano.tally.terrible_chords == 1
}

test "the player's keys count toward Tuesday's job only if all three strike together" {
  var piano = Piano(1, day: :tuesday)
  for gap in [1, 0] {
    for key in [Key(21), 22, 23] {
      piano.press(key)
      run(edit piano, gap)
    }

    run(edit piano, 20)
    expect piano.job.progress == 1 - gap
  }
}
