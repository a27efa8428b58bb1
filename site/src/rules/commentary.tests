import ./heaps { Stuff }
import ./layout { Point }

fn drop(edit piano: Piano, tiles: Int, stuff: Stuff, x: F64) {
  for _ in 0..tiles { piano.pour(stuff, Point { x, y: 2.0 }) }
}

fn comes_to_say(edit piano: Piano, words: Str) -> Bool {
  for _ in 0..1000 {
    if commentary_on(piano).contains(words) { return true }
    _ = piano.advance(4)
  }

  false
}

test "its advice gets an overfed hamster home" {
  var piano = Piano(1)
  expect comes_to_say(edit piano, "asleep")
  drop(edit piano, 120, :seed, 7.0)
  expect comes_to_say(edit piano, "fresh seeds just ahead")
  expect comes_to_say(edit piano, "so heavy")
  expect piano.hamster.cheeks == 100

  for x in [37.0, 62.0, 82.0, 102.0, 120.0, 136.0] { drop(edit piano, 1, :seed, x) }
  expect comes_to_say(edit piano, "Try a pinch of chalk")
  drop(edit piano, 1, :chalk, piano.hamster.x)
  expect comes_to_say(edit piano, "up his nose")
  expect comes_to_say(edit piano, "the whole load")
  expect comes_to_say(edit piano, "is home")
}

test "it asks for fresh seeds while he's busy with stale ones, until he can smell some" {
  var piano = Piano(1)
  drop(edit piano, 80, :seed, 70.0)
  for _ in 0..150 { _ = piano.advance(4) }
  drop(edit piano, 1, :seed, 40.0)
  expect comes_to_say(edit piano, "stale seeds. Pour fresh ones")
  drop(edit piano, 1, :seed, 130.0)
  expect commentary_on(piano).contains("stale seeds")
  drop(edit piano, 1, :seed, piano.hamster.x - 20.0)
  expect commentary_on(piano).contains("follows his nose")
}

test "it says when the jar is empty, until that's been put right" {
  var piano = Piano(1)
  drop(edit piano, 500, :seed, 120.0)
  expect commentary_on(piano).contains("jar is empty")
  piano.sweep()
  expect commentary_on(piano).contains("asleep")
}

test "it says when he's in the honey, and when he's out again" {
  var piano = Piano(1)
  drop(edit piano, 3, :honey, 9.5)
  drop(edit piano, 1, :seed, 35.0)
  expect comes_to_say(edit piano, "in the honey")
  expect comes_to_say(edit piano, "follows his nose")
}
