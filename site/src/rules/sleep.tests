// The bench is in hamster.tests.
import ./mood { mood_of }

test "he sleeps until he can smell a seed" {
  var bench = Bench {}
  bench.put(1, :seed, 44)
  bench.put(1, :honey, 20)
  bench.run(100)
  expect bench.hamster.posture == :asleep
  bench.put(1, :seed, 43)
  bench.run(1)
  expect bench.hamster.posture == :afoot
}

test "a hammer that flings him in his sleep wakes him for twelve seconds" {
  var bench = standing_at(60.0)
  bench.run(720)
  expect bench.hamster.posture == :asleep
  bench.hamster.fling(bench.mess, edit bench.dice)
  while bench.hamster.landings == 0 { bench.run(1) }
  expect mood_of(bench.hamster) == :affronted
  bench.run(719)
  expect bench.hamster.posture == :afoot
  bench.run(1)
  expect bench.hamster.posture == :asleep
}

test "he dozes off just twelve seconds after he last smelled a seed, however drowsy he was" {
  var bench = standing_at(60.0)
  bench.run(each(0, 600, 719, 800))
  bench.mess.pour(:seed, Point { x: 61.5, y: 20.0 }, edit bench.dice)
  bench.run(each(1, 24, 800))
  bench.mess = Mess {}
  bench.run(719)
  expect bench.hamster.posture == :afoot
  bench.run(1)
  expect bench.hamster.posture == :asleep
}

test "after a meal, his twelve seconds begin once he has stopped eating" {
  var bench = standing_at(60.0)
  bench.run(600)
  bench.put(1, :seed, 61)
  while bench.hamster.cheeks == 0 { bench.run(1) }
  bench.run(1)
  expect bench.hamster.errand == :waiting
  bench.run(719)
  expect bench.hamster.posture == :afoot
  bench.run(1)
  expect bench.hamster.posture == :asleep
}

test "time that he spends stuck in the honey brings him no nearer to sleep" {
  var bench = standing_at(60.0)
  bench.run(700)
  bench.put(1, :honey, 60)
  bench.run(131 + 19)
  expect bench.hamster.posture == :afoot
  bench.run(1)
  expect bench.hamster.posture == :asleep
}
