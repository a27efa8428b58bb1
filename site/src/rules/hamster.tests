import ./heaps { Stuff }

data Bench { hamster: Hamster = Hamster(), mess: Mess = Mess {}, hammers: Hammers = Hammers() }

fn standing_at(x: F64, cheeks: Size = 0) -> Bench {
  Bench { hamster: Hamster { x, cheeks, posture: :afoot } }
}

fn Bench.put(edit self, tiles: Int, stuff: Stuff, column: Column) {
  for _ in 0..tiles { @mess.heaps.add(column, stuff) }
}

fn Bench.run(edit self, ticks: Int) {
  for _ in 0..ticks { @hamster.step(edit @mess, @hammers) }
}

test "he sleeps until he can smell a seed" {
  var bench = Bench {}
  bench.put(1, :seed, 44)
  bench.put(1, :honey, 20)
  bench.run(100)
  expect bench.hamster.posture == :asleep
  bench.put(1, :seed, 43)
  bench.run(1)
  expect bench.hamster.posture == :afoot
}

test "he follows a trail of seeds, pouches them all, and dozes off at its end" {
  var bench = Bench {}
  for column in [30, 60, 90] { bench.put(2, :seed, column) }
  bench.run(1500)
  expect bench.hamster.cheeks == 6 and bench.mess.seed_count() == 0
  expect 85.0 < bench.hamster.x < 86.0
  expect bench.hamster.posture == :asleep
}

test "he prefers a seed in front, and then turns back for one behind" {
  var bench = standing_at(60.0)
  bench.put(1, :seed, 50)
  bench.put(1, :seed, 75)
  bench.run(90)
  expect bench.mess.heaps.has(50, :seed) and bench.hamster.cheeks == 1
  bench.run(200)
  expect bench.hamster.facing == :bass and bench.hamster.cheeks == 2
}

test "he can reach a seed in the far corner of his bed" {
  var bench = Bench {}
  bench.put(1, :seed, 0)
  bench.run(60)
  expect bench.hamster.cheeks == 1
}

test "he stays on top of a heap that's tipped over him" {
  var bench = standing_at(60.0)
  for column in 55..66 { bench.put(10, :seed, column) }
  bench.run(1)
  expect bench.hamster.y() == 10.0
}
