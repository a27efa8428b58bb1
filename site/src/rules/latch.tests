import ./helpers { drop, fed, lure_home, run }
import ./layout { middle_of, ticks_per_second }

// One tick of moving the tipped jar to and fro, which takes `crossing` ticks each way.
fn spread(edit piano: Piano, stuff: Stuff, tick: Int, from: F64, to: F64, crossing: Int, y: F64) {
  along = F64((tick % (2 * crossing) - crossing).abs()) / F64(crossing)
  if tick % (if stuff == :chalk { 2 } else { 3 }) == 0 {
    piano.pour(stuff, Point { x: to + (from - to) * along, y })
  }
}

// Leads him with a seed a second, until he has stopped beside the last of them.
fn lead_to(edit piano: Piano, x: F64) {
  for _ in 0..80 {
    if (piano.hamster.x - x).abs() <= 5.0 and piano.mess.loose_seeds() == 0 { return }
    if piano.mess.loose_seeds() == 0 {
      drop(edit piano, 1, :seed, x.clamp(piano.hamster.x - 25.0, piano.hamster.x + 25.0))
    }

    run(edit piano, ticks_per_second)
  }

  expect false
}

test "on Monday, a three-second trail of seeds gets him home" {
  var piano = Piano(u16(each(1..=12)))
  for tick in 0..180 {
    spread(edit piano, :seed, tick, 20.0, 135.0, 180, 20.0)
    run(edit piano, 1)
  }

  run(edit piano, 40 * ticks_per_second)
  expect piano.hamster.is_home()
}

test "he waits at a latched door without getting in or sticking, and can be lured away" {
  var piano = fed(each(0, 150), day: each(Day.tuesday, :wednesday, :thursday, :friday))
  lead_to(edit piano, 137.5)
  for _ in 0..30 * ticks_per_second {
    run(edit piano, 1)
    expect piano.hamster.posture is not (:home(_) | :stuck(_, _))
  }

  lead_to(edit piano, 137.5)
  lure = piano.hamster.x - 25.0
  drop(edit piano, 5, :seed, lure)
  for _ in 0..10 * ticks_per_second {
    if piano.hamster.x > lure + 8.0 { run(edit piano, 1) }
  }

  expect piano.hamster.x <= lure + 8.0 and piano.job.is_latched()
}

// Spreads honey over the top ten hammers for up to five seconds, and counts the strikes by ear.
fn glue_until(edit piano: Piano, strikes: Int, crossing: Int = 60, y: F64 = 20.0) {
  var heard: Int = piano.job.progress
  for tick in 0..30 * ticks_per_second {
    if tick < 5 * ticks_per_second { spread(edit piano, :honey, tick, 85.0, 135.0, crossing, y) }
    if run(edit piano, 1).count(note => note.key >= 21) == 3 { heard += 1 }
    expect piano.job.progress == heard and piano.job.is_latched() == (heard < 5)
    if heard == strikes { return }
  }

  expect heard == strikes
}

test "on Tuesday, honey over the top ten hammers lifts the latch on their fifth strike" {
  var piano = Piano(each(1, 2, 3), day: :tuesday)
  glue_until(edit piano, 5, crossing: each(30, 100, 300), y: each(8.0, 50.0))
}

test "on Tuesday, honey on just the three marked hammers is enough" {
  var piano = Piano(each(1, 2, 3), day: :tuesday)
  for key in 21..=23 { drop(edit piano, 20, :honey, middle_of(key)) }
  run(edit piano, 30 * ticks_per_second)
  expect not piano.job.is_latched()
}

test "on Tuesday, sweeping keeps the count, and then keeps the latch up" {
  var piano = Piano(1, day: :tuesday)
  glue_until(edit piano, 3)
  piano.sweep()
  run(edit piano, 10 * ticks_per_second)
  expect piano.job.progress == 3
  glue_until(edit piano, 5)
  piano.sweep()
  expect not piano.job.is_latched() and lure_home(edit piano, 60)
}

test "on Tuesday, a run over the top three hammers doesn't count" {
  var piano = fed(200, day: :tuesday)
  drop(edit piano, 1, :chalk, 7.0)
  expect run(edit piano, 4 * ticks_per_second).count(note => note.key >= 21) == 6
  expect piano.job.progress == 0
}

test "on Wednesday, chalk spread to and fro lifts the latch within a minute, and for good" {
  set_time_limit(2m)
  var piano = Piano(each(1, 2), day: :wednesday)
  (crossing, y) = (each(30, 70, 180, 400), each(8.0, 50.0))
  for tick in 0..60 * ticks_per_second {
    if not piano.job.is_latched() { break }
    spread(edit piano, :chalk, tick, 1.0, 137.0, crossing, y)
    run(edit piano, 1)
  }

  expect not piano.job.is_latched()
  piano.sweep()
  expect lure_home(edit piano, 60)
}

// His last seed is on the 15th hammer, and he has sat there with it for four seconds.
fn four_seconds_into_thursday() -> Piano {
  var piano = fed(100, day: :thursday)
  lead_to(edit piano, 70.0)
  drop(edit piano, 1, :seed, middle_of(14))
  while not piano.hamster.sits_on(14) {
    expect piano.job.progress == 0
    run(edit piano, 1)
  }

  run(edit piano, 239)
  expect piano.job.progress == 240
  piano
}

test "on Thursday, the latch lifts after five seconds, and he still has to sneeze to get in" {
  var piano = four_seconds_into_thursday()
  piano.sweep()
  run(edit piano, 59)
  expect piano.job.is_latched()
  run(edit piano, 1)
  expect not piano.job.is_latched()

  lead_to(edit piano, 137.5)
  while not piano.hamster.is_home() and piano.hamster.posture is not :stuck(:doorway, _) {
    run(edit piano, 1)
  }

  expect not piano.hamster.is_home()
  drop(edit piano, 1, :chalk, piano.hamster.x)
  expect lure_home(edit piano, 10)
}

test "on Thursday, walking off or sneezing at four seconds puts the progress back to 0" {
  var piano = four_seconds_into_thursday()
  if each(true, false) {
    drop(edit piano, 1, :seed, 60.0)
  } else {
    drop(edit piano, 1, :chalk, piano.hamster.x)
  }

  run(edit piano, 59)
  expect piano.job.progress == 0
}

// Feeds him in his bed, and leads him to stand near `x` with just this many seeds.
fn standing_with(day: Day, seeds: u8, x: F64) -> Piano {
  var piano = fed(seeds - 12, day: day)
  lead_to(edit piano, x + 5.0)
  while piano.hamster.cheeks < seeds or piano.hamster.posture != :afoot {
    if piano.mess.loose_seeds() == 0 and piano.hamster.cheeks < seeds {
      drop(edit piano, 1, :seed, x + 5.0)
    }

    run(edit piano, 1)
  }

  expect piano.hamster.cheeks == seeds and (piano.hamster.x - x).abs() < 7.0
  piano
}

test "on Thursday, with 99 seeds it never starts" {
  var piano = standing_with(:thursday, 99, middle_of(14)), ticks_sat = 0
  for _ in 0..15 * ticks_per_second {
    run(edit piano, 1)
    if piano.hamster.sits_on(14) { ticks_sat += 1 }
    expect piano.job.progress == 0
  }

  expect ticks_sat > 0
}

fn sneeze(edit piano: Piano) {
  drop(edit piano, 3, :chalk, piano.hamster.x)
  while not piano.is_in_run() { run(edit piano, 1) }
}

test "on Friday, a sneeze from the 22nd hammer lifts the latch as it lands on its 18th" {
  var piano = standing_with(:friday, each(100, 120), middle_of(21))
  expect 120.0 <= piano.hamster.x < 125.0
  sneeze(edit piano)

  // The run's first wave lands on a new hammer every four ticks.
  run(edit piano, 19)
  for hammers in 0..18 {
    expect piano.job.progress == hammers and piano.job.is_latched()
    run(edit piano, 1)
    expect piano.job.progress == hammers + 1
    if hammers < 17 { run(edit piano, 3) }
  }

  expect not piano.job.is_latched() and lure_home(edit piano, 10)
}

// Sweeps up all his seeds, and does Friday's job from where he is.
fn try_friday_again(edit piano: Piano) {
  run(edit piano, 4 * ticks_per_second)
  piano.sweep()
  lead_to(edit piano, 132.0)
  while not piano.hamster.is_heavy() {
    drop(edit piano, 1, :seed, 132.0)
    run(edit piano, 6)
  }

  sneeze(edit piano)
  expect lure_home(edit piano, 20)
}

test "on Friday, a sneeze that's too small or from the wrong place leaves it for another try" {
  (seeds, x, progress) = each((u8(99), 122.5, 0), (120, 7.0, 0), (120, 87.5, 13))
  var piano = if x == 7.0 { fed(seeds, day: :friday) } else { standing_with(:friday, seeds, x) }
  sneeze(edit piano)
  run(edit piano, 125)
  expect piano.tally.biggest_sneeze == seeds and not piano.is_in_run()
  expect piano.job.progress == progress and piano.job.is_latched()
  try_friday_again(edit piano)
}

test "on Friday, seeds that are swept out of the air never land, and don't add to the next try" {
  var piano = standing_with(:friday, 120, middle_of(21))
  sneeze(edit piano)
  while piano.job.progress < 10 { run(edit piano, 1) }
  piano.sweep()
  run(edit piano, 3 * ticks_per_second)
  expect piano.job.progress == 10

  // These land on hammers 1 to 13, and the first try's landed on 11 to 20.
  lead_to(edit piano, 82.5)
  while not piano.hamster.is_heavy() or (piano.hamster.x - 87.5).abs() > 2.0 {
    drop(edit piano, 1, :seed, if piano.hamster.x < 85.5 { 92.5 } else { 82.5 })
    run(edit piano, 6)
  }

  piano.sweep()
  sneeze(edit piano)
  run(edit piano, 125)
  expect piano.job.progress == 13
  try_friday_again(edit piano)
}
