import ./hamster { Facing }
import ./layout { Column, middle_of, ticks_per_second }
import ./mood { mood_of }
import ./tally { Star }
import ./tune { tune_ticks }

fn Piano.run(edit self, ticks: Int) -> List<Note> {
  var notes = List<Note>()
  for _ in 0..ticks { notes.append(@advance(1)) }
  notes
}

fn Piano.drop(edit self, tiles: Int, stuff: Stuff, x: F64) {
  for _ in 0..tiles { @pour(stuff, Point { x, y: 2.0 }) }
}

// A second's work on the day's job.
fn Piano.work_on_job(edit self) {
  x = @hamster.x
  match @day {
    :monday => {}
    :tuesday => for key in 17..24 { @drop(1, :honey, middle_of(key)) }
    :wednesday => for key in 0..24 { @drop(2, :chalk, middle_of(key)) }
    _ if @is_in_run() => {}
    :friday if @hamster.is_heavy() and x > 115.0 => @drop(2, :chalk, x)
    :thursday | :friday => {
      mark = if @day == :thursday { 87.5 } else { 127.5 }
      @drop(if @hamster.is_heavy() { 1 } else { 8 }, :seed, mark.clamp(x - 10.0, x + 10.0))
    }
  }
}

// Plays as a patient child would, who does the job first. Returns false if he isn't home in time.
fn Piano.lure_home(edit self, seconds: Int, sweeps: Bool = true) -> Bool {
  for second in 0..seconds {
    if @hamster.is_home() { return true }
    if sweeps and second % 10 == 9 { @sweep() }
    if @job.is_latched() {
      @work_on_job()
    } else {
      if @day == :thursday and @hamster.is_heavy() { @drop(1, :chalk, @hamster.x) }
      @drop(1, :seed, @hamster.x + 15.0)
    }

    _ = @run(ticks_per_second)
  }

  false
}

fn each_day() -> Day { Day.all[each(0..5)] }

fn Piano.stars(self) -> List<Star> { Star.all.filter(star => @tally.has_earned(star)) }

fn keys_of(notes: [Note]) -> List<Int> { notes.map(note => Int(note.key)) }

test "left alone, the piano plays its tune over and over, and he sleeps through it" {
  var piano = Piano(1)
  verse = piano.run(tune_ticks(:monday))
  expect keys_of(verse[..10]) == [0, 14, 9, 11, 16, 9, 11, 18, 0, 21]
  expect piano.run(tune_ticks(:monday)) == verse
  expect piano.hamster.posture == :asleep
  expect piano.tally == Tally { ticks_at_large: 4608 } and piano.stars().is_empty()
}

test "each day has its own tune, and he sleeps through two rounds of it" {
  var verses = Set<List<Int>>()
  for day in Day.all {
    var piano = Piano(1, day: day)
    verse = piano.run(tune_ticks(day))
    expect piano.run(tune_ticks(day)) == verse and verses.add(keys_of(verse))
    expect piano.hamster == Hamster() and piano.stars().is_empty()
    expect piano.job.progress == 0 and piano.job.is_latched() == (day != :monday)
  }
}

test "honey on a hammer makes its neighbors play too" {
  var piano = Piano(1)
  piano.drop(15, :honey, middle_of(22))
  _ = piano.run(3 * ticks_per_beat(:monday))
  expect keys_of(piano.run(3 * ticks_per_beat(:monday))) == [0, 21, 22, 23, 9, 11, 9, 11]
  expect keys_of(piano.run(ticks_per_beat(:monday))) == [1, 21, 22, 23]
  expect piano.tally.terrible_chords == 2 and piano.stars() == [:chord]
}

test "a heap of chalk muffles its own note" {
  var piano = Piano(1)
  piano.drop(10, :chalk, middle_of(22))
  expect keys_of(piano.run(7 * ticks_per_beat(:monday)).filter(note => note.is_muffled())) == [22]
  expect piano.tally.muffled_notes == 1 and piano.stars() == [:muffle]
}

test "the first note of a bar catapults a light hamster" {
  var piano = Piano(1)
  _ = piano.run(10)
  piano.drop(1, :seed, middle_of(4))
  _ = piano.run(3 * ticks_per_beat(:monday) - 7)
  expect piano.hamster.posture == :afoot and piano.hamster.sits_on(0)
  expect keys_of(piano.run(1)) == [0, 21]
  expect piano.hamster.posture is :flung(_)
  expect piano.tally.flings == 1 and piano.stars() == [:fling]
}

test "a feast makes him heavy enough to silence the bass, until chalk makes him sneeze it out" {
  var piano = Piano(1)

  // It comes in two helpings, so that it doesn't spill off his bed.
  for _ in 0..2 {
    piano.drop(60, :seed, 7.0)
    _ = piano.run((tune_ticks(:monday) - 300) / 2)
  }

  piano.drop(1, :seed, middle_of(2))
  _ = piano.run(300)
  expect piano.hamster.is_heavy() and piano.hamster.sits_on(0)
  expect keys_of(piano.run(8)) == [14]
  expect piano.pressed_keys() == [0, 14]

  // He sat on the bottom C for the last two bars of the verse as well.
  expect piano.tally.silenced_notes == 3 and piano.stars() == [:silence]

  piano.drop(1, :chalk, piano.hamster.x)
  _ = piano.run(50)
  expect piano.tally.biggest_sneeze == 121 and piano.stars() == [:silence, :sneeze]

  // The pianist stops, so all that's heard is two waves over the keys in front of him.
  expect keys_of(piano.run(111)).sorted() == List.filled_by(42, i => 3 + i / 2)
}

test "a note sounds if he has only just stepped off its hammer" {
  var piano = Piano(1)
  for _ in 0..2 {
    piano.drop(60, :seed, 7.0)
    _ = piano.run(400)
  }

  _ = piano.run(1000)
  expect piano.hamster.posture == :asleep

  // A rehearsal finds how long he takes to get past the bottom C, with which each verse begins.
  var rehearsal = copy piano, ticks = 0
  rehearsal.drop(1, :seed, 39.5)
  while rehearsal.hamster.x < 20.0 or rehearsal.hamster.sits_on(0) {
    _ = rehearsal.run(1)
    ticks += 1
  }

  _ = piano.run(tune_ticks(:monday) - 1800 - ticks)
  piano.drop(1, :seed, 39.5)
  _ = piano.run(ticks - 1)
  expect piano.hamster.pins(0)
  _ = piano.run(1)
  expect not piano.hamster.pins(0)
  expect keys_of(piano.run(8)) == [0, 14]
}

test "the keys that were down when he sneezed don't go down again after the run" {
  var piano = Piano(1)
  piano.drop(3, :seed, 7.0)
  _ = piano.run(50)
  piano.drop(1, :chalk, 7.0)
  _ = piano.run(49)
  expect piano.pressed_keys() == [0, 21]
  _ = piano.run(20)
  expect piano.is_in_run()
  while piano.pressed_keys().is_empty() { _ = piano.run(1) }
  expect piano.pressed_keys() == [9, 11]
}

test "the jar runs out, and sweeping fills it again" {
  var piano = Piano(1)
  piano.drop(600, :seed, 100.0)
  _ = piano.run(100)
  expect (piano.seeds_in_jar, piano.mess.loose_seeds()) == (0, 500)
  piano.sweep()
  expect (piano.seeds_in_jar, piano.mess.loose_seeds()) == (500, 0)
}

test "one lure isn't enough for the hammers to carry him home" {
  var piano = Piano(each(1, 2, 3))
  piano.drop(3, :seed, 40.0)
  _ = piano.run(80 * ticks_per_second)
  expect not piano.hamster.is_home()
}

type Prank = pour(Stuff, Column, u8) | press(Key) | wait(u8) | sweep

fn Piano.suffer(edit self, prank: Prank) {
  match prank {
    :pour(stuff, column, tiles) => @drop(tiles, stuff, F64(column))
    :press(key) => @press(key)
    :wait(ticks) => _ = @run(ticks)
    :sweep => @sweep()
  }
}

test "he can be lured home after any mischief" (seed: u16, pranks: [Prank; 12]) {
  set_time_limit(5m)
  var piano = Piano(seed, day: each_day())
  for prank in pranks { piano.suffer(prank) }
  expect piano.lure_home(300)
}

// If the jar has been emptied, there are no fresh seeds to lead him with, and this takes minutes.
test "he can be lured home after any mischief by a player who never sweeps" (
  seed: u16,
  pranks: [Prank; 12],
) {
  set_time_limit(10m)
  var piano = Piano(seed, day: each_day())
  for prank in pranks.filter(prank => prank != :sweep) { piano.suffer(prank) }
  expect piano.lure_home(3600, sweeps: false)
}

fn Piano.flood(edit self) {
  for column in 0..138 {
    @drop(4, :honey, F64(column))
    @drop(4, :chalk, F64(column))
  }
}

test "he can be lured across a piano that's kept full of honey and chalk" {
  set_time_limit(5m)
  var piano = Piano(each(1, 2, 3), day: each_day())

  // Chalk that's always topped up never lets him gather the load that these two jobs need.
  while piano.day is :thursday | :friday and piano.job.is_latched() { _ = piano.lure_home(1) }
  for _ in 0..60 {
    piano.sweep()
    piano.flood()
    if piano.lure_home(5) { break }
  }

  expect piano.hamster.is_home()
}

// He's led to and fro, so that he doesn't get home before the flood is over.
test "in a flood that's never swept he keeps walking, and he can be lured home once it stops" {
  set_time_limit(5m)
  var piano = Piano(each(1, 2, 3), day: each_day()), lead = 15.0
  for _ in 0..6 {
    var walked = 0.0
    for tick in 0..30 * ticks_per_second {
      if tick % (5 * ticks_per_second) == 0 { piano.flood() }
      if piano.hamster.x > 90.0 { lead = -15.0 }
      if piano.hamster.x < 30.0 { lead = 15.0 }
      if tick % ticks_per_second == 0 { piano.drop(1, :seed, piano.hamster.x + lead) }
      before = piano.hamster
      _ = piano.run(1)
      if before.posture == :afoot and piano.hamster.posture == :afoot {
        walked += (piano.hamster.x - before.x).abs()
      }
    }

    // He's in the air for most of each half minute, but he still walks the width of a hammer.
    expect walked > 5.0
  }

  expect piano.lure_home(3600, sweeps: false)
}

// Feeds him in his bed, and once he has finished, leads him to a place with the last of the jar.
fn holding_every_seed_at(x: F64, seed: u16, day: Day) -> Piano {
  var piano = Piano(seed, day: day)
  for second in 0..79 {
    // A hammer may have flung a seed behind him.
    if second == 72 { piano.sweep() }
    if piano.seeds_in_jar > 32 {
      piano.drop(12, :seed, 4.0)
    } else if piano.hamster.cheeks >= 500 - 32 {
      piano.drop(1, :seed, min(piano.hamster.x + 10.0, x))
    }

    _ = piano.run(ticks_per_second)
  }

  expect (piano.seeds_in_jar, piano.hamster.cheeks) == (0, 500)
  piano
}

test "with every seed in his cheeks, a pinch of chalk gets them back" {
  set_time_limit(5m)
  var piano = holding_every_seed_at(each(4.0, 70.0, 137.0), 1, each_day())
  piano.sweep()
  expect piano.seeds_in_jar == 0
  piano.drop(5, :chalk, piano.hamster.x)
  _ = piano.run(ticks_per_second)
  piano.sweep()
  expect piano.seeds_in_jar == 500
  expect piano.lure_home(60)
}

test "with every seed in his cheeks and no chalk or sweeping, he still gets home" {
  set_time_limit(5m)
  var piano = holding_every_seed_at(each(4.0, 70.0, 137.0), each(1, 2), each_day())
  expect piano.lure_home(3600, sweeps: false)
  expect piano.tally.biggest_sneeze == 500
}

test "with every seed in his cheeks he jams in his door again and again, but only until he sneezes" {
  set_time_limit(5m)
  var piano = holding_every_seed_at(137.0, 1, :monday), jams = 0
  while piano.hamster.cheeks > 0 {
    _ = piano.run(1)
    if piano.hamster.posture is :stuck(:doorway, 1) { jams += 1 }
  }

  expect jams >= 2
  _ = piano.run(3 * ticks_per_second)
  expect piano.hamster.is_home()
}

test "if the whole jar is poured where he can't smell it, the hammers bring him a seed in the end" {
  set_time_limit(5m)
  var piano = Piano(each(1, 2), day: each_day())
  piano.drop(500, :seed, 137.0)
  _ = piano.run(30 * ticks_per_second)
  expect piano.hamster.posture == :asleep
  expect piano.lure_home(3600, sweeps: false)
}

// Half a second of seeds, from the height at which the jar starts.
fn Piano.pour_lure(edit self, x: F64) {
  for _ in 0..10 {
    @pour(:seed, Point { x, y: 36.0 })
    _ = @run(3)
  }
}

// He's in the middle of a clean piano, and has begun on 140 seeds that he sneezed toward one end.
fn eating_his_sneeze(toward: Facing, seed: u16) -> Piano {
  var piano = Piano(seed)
  for _ in 0..10 {
    piano.drop(12, :seed, 4.0)
    _ = piano.run(ticks_per_second)
  }

  for _ in 0..20 {
    piano.drop(1, :seed, min(piano.hamster.x + 10.0, if toward == :bass { 84.0 } else { 78.0 }))
    _ = piano.run(ticks_per_second)
  }

  while piano.hamster.cheeks < 140 { _ = piano.run(1) }
  piano.drop(1, :chalk, piano.hamster.x)
  _ = piano.run(4 * ticks_per_second)
  while not piano.hamster.is_chewing() { _ = piano.run(1) }
  expect piano.tally.biggest_sneeze == 140 and piano.hamster.facing == toward
  piano
}

test "he turns from the seeds that he sneezed to a pour five hammers behind him" {
  set_time_limit(2m)
  toward = each(Facing.bass, :treble)
  var piano = eating_his_sneeze(toward, u16(each(1..=10)))
  lure = piano.hamster.x - 25.0 * toward.sign
  piano.pour_lure(lure)
  for _ in 0..570 {
    if (piano.hamster.x - lure).abs() > 8.0 { _ = piano.run(1) }
  }

  expect (piano.hamster.x - lure).abs() <= 8.0
}

test "he goes on eating the seeds that he sneezed if he can smell no new ones" {
  set_time_limit(2m)
  toward = each(Facing.bass, :treble)
  var piano = eating_his_sneeze(toward, each(1, 2, 3))
  before = piano.hamster
  if each(true, false) { piano.pour_lure(before.x - 50.0 * toward.sign) }
  _ = piano.run(10 * ticks_per_second)
  expect piano.hamster.cheeks > before.cheeks + 10
  expect (piano.hamster.x - before.x) * toward.sign > 0.0
}

fn Piano.fresh_seeds(self) -> Int {
  @mess.heaps.columns.sum(tiles => tiles.count(tile => tile.is_fresh_seed(@mess.clock)))
    + @mess.fliers.count(flier => flier.as_tile().is_fresh_seed(@mess.clock))
}

// These are over the busiest hammers, and too far from his bed for him to eat anything.
type FarColumn = Int where 70 <= it < 138

test "a seed is fresh for just ten seconds, however it's flung, buried or slid about" (
  seed: u16,
  pours: [(Stuff, FarColumn, u8); 6],
) {
  set_time_limit(2m)
  var piano = Piano(seed), ages = List<Int>()
  for index, (stuff, column, pause) in pours {
    piano.drop(20, stuff, F64(column))
    if stuff == :seed { ages.push(0) }
    for _ in 0..(if index == 5 { 601 } else { Int(pause) }) {
      expect piano.fresh_seeds() == 20 * ages.count(age => age < 600)
      _ = piano.run(1)
      for edit age in ages { age += 1 }
    }
  }
}

test "seeds that he sneezes are stale, though they were poured only a moment ago" {
  var piano = Piano(1)
  piano.drop(5, :seed, 7.0)
  _ = piano.run(60)
  piano.drop(1, :chalk, 7.0)
  for _ in 0..540 {
    _ = piano.run(1)
    expect piano.fresh_seeds() == 0
  }

  expect piano.tally.biggest_sneeze == 5
}

fn Piano.run_to_landing(edit self) {
  landings = @hamster.landings
  while @hamster.landings == landings { _ = @run(1) }
}

test "a sneeze in his sleep leaves him sulking, and awake for twelve seconds" {
  var piano = Piano(1)

  // He has either slept from the start, or woken for a seed that was then swept up.
  if each(false, true) {
    piano.drop(1, :seed, 30.0)
    _ = piano.run(1)
    piano.sweep()
    _ = piano.run(13 * ticks_per_second)
  }

  expect piano.hamster.posture == :asleep
  piano.drop(1, :chalk, 7.0)
  piano.run_to_landing()
  expect mood_of(piano.hamster) == :affronted
  _ = piano.run(11 * ticks_per_second)
  expect piano.hamster.posture == :afoot
  _ = piano.run(2 * ticks_per_second)
  expect piano.hamster.posture == :asleep
}

test "left on a busy hammer, he sulks after every landing" {
  var piano = Piano(each(1, 2, 3))
  piano.drop(1, :seed, middle_of(4))
  _ = piano.run(5 * ticks_per_second)
  piano.drop(1, :seed, middle_of(9))
  for _ in 0..90 * ticks_per_second {
    _ = piano.run(1)
    expect not (piano.hamster.is_sulking() and piano.hamster.posture == :asleep)
  }

  expect piano.hamster.landings > 10
}

// A minute of mischief, boiled down to a checksum of each note and its tick, and the tally.
fn record_of(day: Day) -> List<Int> {
  var piano = Piano(7, day: day), checksum = 0
  for tick in 0..60 * ticks_per_second {
    if tick % 50 == 0 { piano.drop(12, :seed, piano.hamster.x + 6.0) }
    if tick % 20 == 0 { piano.drop(3, :honey, F64(40 + tick % 97)) }
    if tick % 300 == 0 { piano.drop(10, :chalk, F64(130 - tick / 30)) }
    if tick % 673 == 0 { piano.sweep() }
    for note in piano.run(1) {
      checksum = (checksum * 31 + tick * 1000 + 24 * Int(note.dust) + note.key) % 1_000_000_007
    }
  }

  tally = piano.tally
  [checksum, tally.flings, tally.terrible_chords, tally.muffled_notes, tally.silenced_notes]
}

// These figures were recorded before the keys could be played.
test "with the keys left alone, every day plays as it always has" {
  set_time_limit(2m)
  expect Day.all.map(record_of) == [
    [510_647_130, 9, 108, 15, 7],
    [663_384_217, 8, 119, 17, 14],
    [114_762_983, 7, 80, 11, 7],
    [261_488_617, 9, 96, 12, 13],
    [903_559_239, 10, 139, 20, 21],
  ]
}

// The ticks from now on which this key sounds.
fn Piano.strikes_of(edit self, key: Key, ticks: Int) -> List<Int> {
  var heard = List<Int>()
  for tick in 1..=ticks {
    if @run(1).any(note => note.key == key) { heard.push(tick) }
  }

  heard
}

test "a pressed key sounds once, four ticks later" {
  var piano = Piano(1, day: :tuesday)
  piano.press(23)
  expect piano.strikes_of(23, 120) == [4]
}

test "a press shares the note of a rising hammer, and waits for one that's at its string" {
  for delay, strike in [4, 3, 2, 1, 8, 7, 6, 5, 4, 4] {
    // She begins with this G, and plays it again on her next beat.
    var piano = Piano(1, day: :tuesday)
    _ = piano.run(delay)
    piano.press(18)
    expect piano.strikes_of(18, 32 - delay) == [strike, 32 - delay]
  }
}

test "she loses no note and no time to the keys that her tune leaves alone" (presses: [u8; 60]) {
  var alone = Piano(1, day: :tuesday), duet = Piano(1, day: :tuesday)
  for press in presses {
    duet.press(21 + press % 3)
    for _ in 0..press % 7 {
      expect duet.run(1).filter(note => note.key < 21) == alone.run(1)
      expect duet.pressed_keys() == alone.pressed_keys()
    }
  }
}

test "the player's hammer flings him, and chalk muffles its note" {
  var piano = Piano(1, day: :tuesday)
  piano.drop(10, :chalk, middle_of(23))
  piano.drop(1, :seed, middle_of(1))
  _ = piano.run(90)
  expect piano.hamster.sits_on(0) and piano.stars().is_empty()
  for key in [Key(0), 23] { piano.press(key) }
  expect keys_of(piano.run(4)) == [0, 23] and piano.stars() == [:fling, :muffle]
}

test "he silences the player's note, and it doesn't sound once he has moved on" {
  var piano = Piano(1, day: :tuesday)
  while not piano.hamster.is_heavy() {
    piano.drop(12, :seed, 4.0)
    _ = piano.run(ticks_per_second)
  }

  // Tuesday's tune never plays this F.
  piano.drop(1, :seed, middle_of(4))
  while not piano.hamster.sits_on(3) { _ = piano.run(1) }
  before = piano.tally.silenced_notes
  piano.press(3)
  expect piano.run(1).is_empty() and piano.tally.silenced_notes == before + 1
  piano.drop(1, :seed, middle_of(9))
  expect piano.strikes_of(3, 8 * ticks_per_second).is_empty() and not piano.hamster.sits_on(3)
}

test "the player can play while she has stopped for a run" {
  var piano = Piano(1)
  piano.drop(3, :seed, 7.0)
  _ = piano.run(50)
  piano.drop(1, :chalk, 7.0)
  _ = piano.run(69)
  piano.press(23)
  expect piano.strikes_of(23, 4) == [4] and piano.is_in_run()
}

test "neighbors that the player presses together are a terrible chord only if they're glued" {
  var piano = Piano(1, day: :tuesday)
  for key in [Key(19), 22, 23] { piano.press(key) }
  expect keys_of(piano.run(10)) == [4, 18, 19, 22, 23] and piano.stars().is_empty()
  piano.drop(8, :honey, 130.0)
  _ = piano.run(2 * ticks_per_second)
  piano.press(23)
  expect keys_of(piano.run(4)).has(22) and piano.tally.terrible_chords == 1
}

test "the player's keys count toward Tuesday's job only if all three strike together" {
  var piano = Piano(1, day: :tuesday)
  for gap in [1, 0] {
    for key in [Key(21), 22, 23] {
      piano.press(key)
      _ = piano.run(gap)
    }

    _ = piano.run(20)
    expect piano.job.progress == 1 - gap
  }
}
