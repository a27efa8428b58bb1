// Some of these use the bench in hamster.tests, and some a whole piano.
import ./helpers { drop, run }
import ./mood { mood_of }
import ./piano { Piano }

test "he sleeps until he can smell a seed" {
  var bench = Bench {}
  bench.put(1, :seed, 44)
  bench.put(1, :honey, 20)
  bench.run(100)
  expect bench.hamster.posture == :asleep
  bench.put(1, :seed, 43)
  bench.run(1)
  expect bench.hamster.posture == :afoot
}

test "a hammer that flings him in his sleep wakes him for twelve seconds" {
  var bench = standing_at(60.0)
  bench.run(720)
  expect bench.hamster.posture == :asleep
  bench.hamster.fling(bench.mess, edit bench.dice)
  while bench.hamster.landings == 0 { bench.run(1) }
  expect mood_of(bench.hamster) == :affronted
  bench.run(719)
  expect bench.hamster.posture == :afoot
  bench.run(1)
  expect bench.hamster.posture == :asleep
}

test "he dozes off just twelve seconds after he last smelled a seed, however drowsy he was" {
  var bench = standing_at(60.0)
  bench.run(each(0, 600, 719, 800))
  bench.mess.pour(:seed, Point { x: 61.5, y: 20.0 }, edit bench.dice)
  bench.run(each(1, 24, 800))
  bench.mess = Mess {}
  bench.run(719)
  expect bench.hamster.posture == :afoot
  bench.run(1)
  expect bench.hamster.posture == :asleep
}

test "after a meal, his twelve seconds begin once he has stopped eating" {
  var bench = standing_at(60.0)
  bench.run(600)
  bench.put(1, :seed, 61)
  while bench.hamster.cheeks == 0 { bench.run(1) }
  bench.run(1)
  expect bench.hamster.errand == :waiting
  bench.run(719)
  expect bench.hamster.posture == :afoot
  bench.run(1)
  expect bench.hamster.posture == :asleep
}

test "time that he spends stuck in the honey brings him no nearer to sleep" {
  var bench = standing_at(60.0)
  bench.run(700)
  bench.put(1, :honey, 60)
  bench.run(131 + 19)
  expect bench.hamster.posture == :afoot
  bench.run(1)
  expect bench.hamster.posture == :asleep
}

fn run_to_landing(edit piano: Piano) {
  landings = piano.hamster.landings
  while piano.hamster.landings == landings { run(edit piano, 1) }
}

test "a sneeze in his sleep leaves him sulking, and awake for twelve seconds" {
  var piano = Piano(1)

  // He has either slept from the start, or woken for a seed that was then swept up.
  if each(false, true) {
    drop(edit piano, 1, :seed, 30.0)
    run(edit piano, 1)
    piano.sweep()
    run(edit piano, 13 * ticks_per_second)
  }

  expect piano.hamster.posture == :asleep
  drop(edit piano, 1, :chalk, 7.0)
  run_to_landing(edit piano)
  expect mood_of(piano.hamster) == :affronted
  run(edit piano, 11 * ticks_per_second)
  expect piano.hamster.posture == :afoot
  run(edit piano, 2 * ticks_per_second)
  expect piano.hamster.posture == :asleep
}

test "left on a busy hammer, he sulks after every landing" {
  var piano = Piano(each(1, 2, 3))
  drop(edit piano, 1, :seed, middle_of(4))
  run(edit piano, 5 * ticks_per_second)
  drop(edit piano, 1, :seed, middle_of(9))
  for _ in 0..90 * ticks_per_second {
    run(edit piano, 1)
    expect not (piano.hamster.is_sulking() and piano.hamster.posture == :asleep)
  }

  expect piano.hamster.landings > 10
}
