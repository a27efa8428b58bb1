import ./heaps { Stuff, Tile }
import ./mood { mood_of }

data Bench {
  hamster: Hamster = Hamster(),
  mess: Mess = Mess {},
  hammers: Hammers = Hammers(),
  dice: Dice = Dice(1),
  sneezes: List<Int> = [],
  is_latched: Bool = false,
}

fn standing_at(x: F64, cheeks: Size = 0) -> Bench {
  Bench { hamster: Hamster { x, cheeks, posture: :afoot } }
}

fn Bench.put(edit self, tiles: Int, stuff: Stuff, column: Column) {
  for _ in 0..tiles { @mess.heaps.add(column, Tile { stuff }) }
}

// The bench's clock stands still, so this seed stays fresh until a test moves it on.
fn Bench.put_fresh_seed(edit self, column: Column) {
  @mess.heaps.add(column, Tile { stuff: :seed, fresh_until: 1 })
}

fn Bench.run(edit self, ticks: Int) {
  for _ in 0..ticks {
    if @hamster.sniff(edit @mess, edit @dice) is some(seeds) { @sneezes.push(seeds) }
    @hamster.step(edit @mess, @hammers, @is_latched)
  }
}

test "he follows a trail of seeds, pouches them all, and dozes off at its end" {
  var bench = Bench {}
  for column in [30, 60, 90] { bench.put(2, :seed, column) }
  bench.run(1500)
  expect bench.hamster.cheeks == 6 and bench.mess.loose_seeds() == 0
  expect 85.0 < bench.hamster.x < 86.0
  expect bench.hamster.posture == :asleep
}

test "he prefers a seed in front, and then turns back for one behind" {
  var bench = standing_at(60.0)
  bench.put(1, :seed, 50)
  bench.put(1, :seed, 75)
  bench.run(90)
  expect bench.mess.heaps.has(50, :seed) and bench.hamster.cheeks == 1
  bench.run(200)
  expect bench.hamster.facing == :bass and bench.hamster.cheeks == 2
}

test "he passes stale seeds for a fresh one in front, then one behind, and eats the stale last" {
  var bench = standing_at(60.0)
  for column in 45..80 { bench.put(1, :seed, column) }
  for column in [50, 75] { bench.put_fresh_seed(column) }
  bench.run(90)
  expect bench.mess.has_fresh_seed(50) and not bench.mess.has_fresh_seed(75)
  expect bench.hamster.cheeks == 1
  while bench.hamster.cheeks == 1 { bench.run(1) }
  expect not bench.mess.has_fresh_seed(50)
  bench.run(600)
  expect bench.hamster.cheeks == 37
}

test "he smells a fresh seed no farther off than a stale one" {
  (column, eaten) = each((23, 1), (24, 0), (96, 0), (97, 1))
  var bench = standing_at(60.0)
  bench.put(1, :seed, 61)
  bench.put_fresh_seed(column)
  bench.run(10)
  expect bench.hamster.cheeks == eaten
}

test "he digs a fresh seed out from under stale ones" {
  var bench = standing_at(60.0)
  bench.put_fresh_seed(61)
  bench.put(3, :seed, 61)
  bench.run(2)
  expect bench.hamster.cheeks == 1 and not bench.mess.has_fresh_seed(61)
}

test "he waits for a fresh seed that's in the air over stale ones, until it goes stale too" {
  var bench = standing_at(60.0)
  bench.put(3, :seed, 61)
  bench.mess.pour(:seed, Point { x: 61.5, y: 20.0 }, edit bench.dice)
  bench.run(60)
  expect bench.hamster.cheeks == 0
  bench.mess.clock = 600
  bench.run(60)
  expect bench.hamster.cheeks == 3
}

test "if he's flung just as a fresh seed is poured, he aims for that" {
  (stale, fresh) = each((40, 80), (80, 40))
  var bench = standing_at(60.0)
  bench.put(1, :seed, stale)
  bench.run(1)
  bench.put_fresh_seed(fresh)
  bench.hamster.fling(bench.mess, edit bench.dice)
  bench.run(60)
  expect bench.hamster.posture is :flung(_) and bench.hamster.offset_to(fresh).abs() < 17.0
}

test "he can reach a seed in the far corner of his bed" {
  var bench = Bench {}
  bench.put(1, :seed, 0)
  bench.run(60)
  expect bench.hamster.cheeks == 1
}

test "he stays on top of a heap that's tipped over him" {
  var bench = standing_at(60.0)
  for column in 55..66 { bench.put(10, :seed, column) }
  bench.run(1)
  expect bench.hamster.y() == 10.0
}

test "he sits on the hammer that's under him, and on its neighbors" {
  for (x, keys) in [
    (7.0, List<Int>()),
    (12.0, [0]),
    (45.1, [5, 6, 7]),
    (49.9, [5, 6, 7]),
    (133.0, [22, 23]),
  ] {
    hamster = standing_at(x).hamster
    expect List.filled_by(24, key => Int(key)).filter(key => hamster.sits_on(key)) == keys
  }
}

test "he's flung less high with a load, and lands on his feet in a sulk" {
  (cheeks, lowest, highest) = each((0, 18.0, 29.0), (99, 4.0, 11.0))
  var bench = standing_at(60.0, cheeks: cheeks), top = 0.0
  bench.hamster.fling(bench.mess, edit bench.dice)
  for _ in 0..80 {
    bench.run(1)
    top = max(top, bench.hamster.y())
  }

  expect lowest < top < highest
  expect bench.hamster.posture == :afoot and bench.hamster.is_sulking()
}

// A sneeze in the air doesn't lengthen his flight, so it can come just as he lands.
test "his whole sulk shows, however drowsy he was and whenever he sneezed" {
  var bench = standing_at(60.0), sulk = 0
  bench.run(each(0, 660, 800))
  bench.put(1, :chalk, 60)
  bench.run(each(1..50))
  if each(true, false) { bench.hamster.take_off(shortest_fling, 0.0) }
  while bench.sneezes.is_empty() { bench.run(1) }
  expect mood_of(bench.hamster) == :sneezing
  for _ in 0..300 {
    bench.run(1)
    if mood_of(bench.hamster) == :affronted { sulk += 1 }
  }

  expect sulk == 100
}

test "honey holds him for a while, and then he tiptoes across the rest" {
  var bench = standing_at(40.0)
  for column in 40..70 { bench.put(1, :honey, column) }
  bench.put(1, :seed, 75)
  bench.run(130)
  expect bench.hamster.posture is :stuck(:honey, _) and bench.hamster.x == 40.0
  bench.run(250)
  expect bench.hamster.cheeks == 1
}

test "he tiptoes across the honey after a hammer or a sneeze has thrown him out of it" {
  var bench = standing_at(45.0)
  for column in 30..80 { bench.put(1, :honey, column) }
  bench.put(1, :seed, 70)
  bench.run(1)
  expect bench.hamster.posture is :stuck(:honey, _)

  if each(true, false) {
    bench.hamster.fling(bench.mess, edit bench.dice)
  } else {
    bench.put(1, :chalk, 45)
  }

  bench.run(140)
  expect bench.hamster.posture == :afoot and bench.hamster.errand == :walking
}

test "near his cage he goes in, and empties his cheeks into his bowl" {
  var bench = standing_at(126.0, cheeks: 99)
  bench.run(100)
  expect bench.hamster.is_home()
  expect (bench.hamster.cheeks, bench.hamster.bowl) == (0, 99)
}

test "with full cheeks he jams in the doorway, pops out, and can be lured away" {
  var bench = standing_at(door_x, cheeks: 100)
  bench.run(100)
  expect bench.hamster.posture is :stuck(:doorway, _)
  bench.put(1, :seed, 100)
  bench.run(500)
  expect bench.hamster.cheeks == 101
}

test "he doesn't head for a latched door, and follows seeds to it and away again" {
  var bench = standing_at(126.0, cheeks: each(0, 150))
  before = bench.hamster.cheeks
  bench.is_latched = true
  bench.run(100)
  expect bench.hamster.x == 126.0
  bench.put(1, :seed, 137)
  bench.run(300)
  expect bench.hamster.x > 132.0 and bench.hamster.posture == :afoot
  bench.put(1, :seed, 108)
  bench.run(300)
  expect bench.hamster.x < 114.0 and bench.hamster.cheeks == before + 2
}

test "one tile of chalk makes him sneeze his whole load, once" {
  var bench = standing_at(100.0, cheeks: 110)
  bench.put(1, :chalk, 106)
  bench.run(1000)
  expect bench.sneezes == [110]
  expect bench.hamster.cheeks == 0 and bench.mess.loose_seeds() == 110

  // He sneezed toward the bass, so the recoil took him toward his cage.
  expect bench.hamster.x > 106.0
}

test "he can't sniff chalk that's out of reach" {
  var bench = standing_at(100.0, cheeks: 110)
  bench.put(5, :chalk, 108)
  bench.run(1000)
  expect bench.sneezes.is_empty()
}

test "with no chalk at all, he sneezes after carrying seeds for ninety seconds" {
  var bench = standing_at(each(60.0, door_x), cheeks: 110)
  bench.run(90 * 60 - 1)
  expect bench.sneezes.is_empty()
  bench.run(1)
  expect bench.sneezes == [110]
}

test "with empty cheeks and no chalk, he never sneezes" {
  var bench = Bench {}
  bench.run(100 * 60)
  expect bench.sneezes.is_empty()
}
