import ./layout { middle_of }

data Bench { mess: Mess = Mess {}, hammers: Hammers = Hammers(), dice: Dice = Dice(1) }

fn Bench.run(edit self, ticks: Int) {
  for _ in 0..ticks {
    @mess.fly(edit @hammers)
    @mess.settle(edit @hammers, edit @dice)
  }
}

// Pours from just above the middle of a hammer, and waits for the tiles to settle.
fn Bench.pour_on(edit self, key: Key, stuff: Stuff, tiles: Int) {
  for _ in 0..tiles {
    @mess.pour(stuff, Point { x: middle_of(key), y: 2.0 }, edit @dice)
  }

  @run(600)
}

test "poured tiles land without playing anything" {
  var bench = Bench {}
  bench.pour_on(10, :seed, 4)
  expect bench.mess.fliers.is_empty()
  expect bench.mess.heaps.count_on(10, :seed) == 4
  expect bench.hammers == Hammers()
}

test "a hammer flings what's on it, and leaves its neighbor's load alone" {
  var bench = Bench {}
  bench.pour_on(10, :seed, 4)
  bench.pour_on(11, :seed, 3)
  bench.mess.fling(10, edit bench.dice)
  bench.run(15)
  expect bench.mess.fliers.count(tile => tile.y > 8.0) == 4
  expect bench.mess.heaps.count_on(11, :seed) == 3
}

test "honey oozes into the gaps beside its hammer, and no others" {
  var bench = Bench {}
  bench.pour_on(10, :honey, 8)
  expect bench.hammers.are_joined(9, 11)
  expect bench.hammers.glue.count(glue => glue > 0) == 2
}

test "honey on an end hammer has only one gap to go to" {
  var bench = Bench {}
  bench.pour_on(each(0, 23), :honey, 8)
  expect bench.hammers.glue.count(glue => glue > 0) == 1
}

test "chalk dusts only the string above it" {
  var bench = Bench {}
  bench.pour_on(10, :chalk, 7)
  expect bench.hammers.row[9..12].map(hammer => Int(hammer.dust)) == [0, 7, 0]
}

test "a tile bounces off the end of the piano" {
  var bench = Bench {}
  bench.mess.fliers.push(Flier { stuff: :seed, x: 2.0, y: 30.0, dx: -1.0, dy: 0.0 })
  bench.run(10)
  expect bench.mess.fliers[0].x == 4.5
}
