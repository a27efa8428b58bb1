// He's never stuck for good. A scripted player does the day's job and lures him home, whatever has
// been done to the piano.
import ./day { Day }
import ./heaps { Stuff }
import ./helpers { drop, each_day, fed, lure_home, run }
import ./layout { Column, Key, ticks_per_second }
import ./piano { Piano }

test "one lure isn't enough for the hammers to carry him home" {
  var piano = Piano(each(1, 2, 3))
  drop(edit piano, 3, :seed, 40.0)
  run(edit piano, 80 * ticks_per_second)
  expect not piano.hamster.is_home()
}

type Prank = pour(Stuff, Column, u8) | press(Key) | wait(u8) | sweep

fn suffer(edit piano: Piano, prank: Prank) {
  match prank {
    :pour(stuff, column, tiles) => drop(edit piano, tiles, stuff, F64(column))
    :press(key) => piano.press(key)
    :wait(ticks) => run(edit piano, ticks)
    :sweep => piano.sweep()
  }
}

test "he can be lured home after any mischief" (seed: u16, pranks: [Prank; 12]) {
  set_time_limit(5m)
  var piano = Piano(seed, day: each_day())
  for prank in pranks { suffer(edit piano, prank) }
  expect lure_home(edit piano, 300)
}

// If the jar has been emptied, there are no fresh seeds to lead him with, and this takes minutes.
test "he can be lured home after any mischief by a player who never sweeps" (
  seed: u16,
  pranks: [Prank; 12],
) {
  set_time_limit(10m)
  var piano = Piano(seed, day: each_day())
  for prank in pranks.filter(prank => prank != :sweep) { suffer(edit piano, prank) }
  expect lure_home(edit piano, 3600, sweeps: false)
}

fn flood(edit piano: Piano) {
  for column in 0..138 {
    drop(edit piano, 4, :honey, F64(column))
    drop(edit piano, 4, :chalk, F64(column))
  }
}

test "he can be lured across a piano that's kept full of honey and chalk" {
  set_time_limit(5m)
  var piano = Piano(each(1, 2, 3), day: each_day())

  // Chalk that's always topped up never lets him gather the load that these two jobs need.
  while piano.day is :thursday | :friday and piano.job.is_latched() { _ = lure_home(edit piano, 1) }
  for _ in 0..60 {
    piano.sweep()
    flood(edit piano)
    if lure_home(edit piano, 5) { break }
  }

  expect piano.hamster.is_home()
}

// He's led to and fro, so that he doesn't get home before the flood is over.
test "in a flood that's never swept he keeps walking, and he can be lured home once it stops" {
  set_time_limit(5m)
  var piano = Piano(each(1, 2, 3), day: each_day()), lead = 15.0
  for _ in 0..6 {
    var walked = 0.0
    for tick in 0..30 * ticks_per_second {
      if tick % (5 * ticks_per_second) == 0 { flood(edit piano) }
      if piano.hamster.x > 90.0 { lead = -15.0 }
      if piano.hamster.x < 30.0 { lead = 15.0 }
      if tick % ticks_per_second == 0 { drop(edit piano, 1, :seed, piano.hamster.x + lead) }
      before = piano.hamster
      run(edit piano, 1)
      if before.posture == :afoot and piano.hamster.posture == :afoot {
        walked += (piano.hamster.x - before.x).abs()
      }
    }

    // He's in the air for most of each half minute, but he still walks the width of a hammer.
    expect walked > 5.0
  }

  expect lure_home(edit piano, 3600, sweeps: false)
}

// Feeds him in his bed, and once he has finished, leads him to a place with the last of the jar.
fn holding_every_seed_at(x: F64, seed: u16, day: Day) -> Piano {
  var piano = fed(500 - 32, day: day, seed: seed)
  for second in 0..39 {
    // A hammer may have flung a seed behind him.
    if second == 32 { piano.sweep() }
    drop(edit piano, 1, :seed, min(piano.hamster.x + 10.0, x))
    run(edit piano, ticks_per_second)
  }

  expect (piano.seeds_in_jar, piano.hamster.cheeks) == (0, 500)
  piano
}

test "with every seed in his cheeks, a pinch of chalk gets them back" {
  set_time_limit(5m)
  var piano = holding_every_seed_at(each(4.0, 70.0, 137.0), 1, each_day())
  piano.sweep()
  expect piano.seeds_in_jar == 0
  drop(edit piano, 5, :chalk, piano.hamster.x)
  run(edit piano, ticks_per_second)
  piano.sweep()
  expect piano.seeds_in_jar == 500
  expect lure_home(edit piano, 60)
}

test "with every seed in his cheeks and no chalk or sweeping, he still gets home" {
  set_time_limit(5m)
  var piano = holding_every_seed_at(each(4.0, 70.0, 137.0), each(1, 2), each_day())
  expect lure_home(edit piano, 3600, sweeps: false)
  expect piano.tally.biggest_sneeze == 500
}

test "with every seed in his cheeks he jams in his door again and again, but only until he sneezes" {
  set_time_limit(5m)
  var piano = holding_every_seed_at(137.0, 1, :monday), jams = 0
  while piano.hamster.cheeks > 0 {
    run(edit piano, 1)
    if piano.hamster.posture is :stuck(:doorway, 1) { jams += 1 }
  }

  expect jams >= 2
  run(edit piano, 3 * ticks_per_second)
  expect piano.hamster.is_home()
}

test "if the whole jar is poured where he can't smell it, the hammers bring him a seed in the end" {
  set_time_limit(5m)
  var piano = Piano(each(1, 2), day: each_day())
  drop(edit piano, 500, :seed, 137.0)
  run(edit piano, 30 * ticks_per_second)
  expect piano.hamster.posture == :asleep
  expect lure_home(edit piano, 3600, sweeps: false)
}
