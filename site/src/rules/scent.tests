// Fresh and stale seeds, in a whole piano. hamster.tests has how he chooses between them.
import ./hamster { Facing }
import ./heaps { Stuff }
import ./helpers { drop, fed, run }
import ./layout { Point, ticks_per_second }
import ./piano { Piano }

// Half a second of seeds, from the height at which the jar starts.
fn pour_lure(edit piano: Piano, x: F64) {
  for _ in 0..10 {
    piano.pour(:seed, Point { x, y: 36.0 })
    run(edit piano, 3)
  }
}

// He's in the middle of a clean piano, and has begun on 140 seeds that he sneezed toward one end.
fn eating_his_sneeze(toward: Facing, seed: u16) -> Piano {
  var piano = fed(120, seed: seed)
  for _ in 0..20 {
    drop(
      edit piano,
      1,
      :seed,
      min(piano.hamster.x + 10.0, if toward == :bass { 84.0 } else { 78.0 }),
    )
    run(edit piano, ticks_per_second)
  }

  while piano.hamster.cheeks < 140 { run(edit piano, 1) }
  drop(edit piano, 1, :chalk, piano.hamster.x)
  run(edit piano, 4 * ticks_per_second)
  while not piano.hamster.is_chewing() { run(edit piano, 1) }
  expect piano.tally.biggest_sneeze == 140 and piano.hamster.facing == toward
  piano
}

test "he turns from the seeds that he sneezed to a pour five hammers behind him" {
  set_time_limit(2m)
  toward = each(Facing.bass, :treble)
  var piano = eating_his_sneeze(toward, u16(each(1..=10)))
  lure = piano.hamster.x - 25.0 * toward.sign
  pour_lure(edit piano, lure)
  for _ in 0..570 {
    if (piano.hamster.x - lure).abs() > 8.0 { run(edit piano, 1) }
  }

  expect (piano.hamster.x - lure).abs() <= 8.0
}

test "he goes on eating the seeds that he sneezed if he can smell no new ones" {
  set_time_limit(2m)
  toward = each(Facing.bass, :treble)
  var piano = eating_his_sneeze(toward, each(1, 2, 3))
  before = piano.hamster
  if each(true, false) { pour_lure(edit piano, before.x - 50.0 * toward.sign) }
  run(edit piano, 10 * ticks_per_second)
  expect piano.hamster.cheeks > before.cheeks + 10
  expect (piano.hamster.x - before.x) * toward.sign > 0.0
}

fn fresh_seeds_in(piano: Piano) -> Int {
  piano.mess.heaps.columns.sum(tiles => tiles.count(tile => tile.is_fresh_seed(piano.mess.clock)))
    + piano.mess.fliers.count(flier => flier.as_tile().is_fresh_seed(piano.mess.clock))
}

// These are over the busiest hammers, and too far from his bed for him to eat anything.
type FarColumn = Int where 70 <= it < 138

test "a seed is fresh for just ten seconds, however it's flung, buried or slid about" (
  seed: u16,
  pours: [(Stuff, FarColumn, u8); 6],
) {
  set_time_limit(2m)
  var piano = Piano(seed), ages = List<Int>()
  for index, (stuff, column, pause) in pours {
    drop(edit piano, 20, stuff, F64(column))
    if stuff == :seed { ages.push(0) }
    for _ in 0..(if index == 5 { 601 } else { Int(pause) }) {
      expect fresh_seeds_in(piano) == 20 * ages.count(age => age < 600)
      run(edit piano, 1)
      for edit age in ages { age += 1 }
    }
  }
}

test "seeds that he sneezes are stale, though they were poured only a moment ago" {
  var piano = Piano(1)
  drop(edit piano, 5, :seed, 7.0)
  run(edit piano, 60)
  drop(edit piano, 1, :chalk, 7.0)
  for _ in 0..540 {
    run(edit piano, 1)
    expect fresh_seeds_in(piano) == 0
  }

  expect piano.tally.biggest_sneeze == 5
}
