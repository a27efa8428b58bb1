import ./hammers { Hammers }
import ./mess { Mess }

// The keys that a sneeze sounds, with those that sound together in one list.
fn run_of(seeds: Size, from: Point) -> List<List<Int>> {
  var dice = Dice(1), hammers = Hammers(), heard = List<List<Int>>()
  var mess = Mess { fliers: spray(seeds, from, edit dice) }
  for _ in 0..150 {
    mess.fly(edit hammers)
    keys = hammers.step().map(note => Int(note.key))
    if not keys.is_empty() { heard.push(keys) }
  }

  expect mess.loose_seeds() == seeds and mess.fliers.is_empty()
  heard
}

test "a few seeds play a few notes, away from him" {
  y = each(4.0, 40.0)
  expect run_of(3, Point { x: 30.0, y }) == [[5], [6], [7]]
  expect run_of(3, Point { x: 100.0, y }) == [[14], [13], [12]]
}

test "from his bed, a seed for each key runs up the whole keyboard" {
  expect run_of(24, Point { x: 7.0, y: 4.0 }) == List.filled_by(24, key => List.filled(1, Int(key)))
}

test "a full load runs down the keyboard in thirds" {
  run = run_of(each(60, 500), Point { x: 133.0, y: 4.0 })
  expect run.size == 24
  expect run[..4] == [[21], [20], [19, 21], [18, 20]]
  expect run[21..] == [[0, 2], [1], [0]]
}

test "an empty sneeze plays nothing" { expect run_of(0, Point { x: 70.0, y: 4.0 }).is_empty() }

test "wherever he stands, there are keys in front of him to sneeze at" {
  expect run_of(3, Point { x: F64(each(5..134)), y: 4.0 }).size == 3
}

// Friday's job relies on this to tell one sneeze's seeds from the next's.
test "the longest run is over before he can sneeze again" {
  var dice = Dice(1), hammers = Hammers()
  from = Point { x: F64(each(5..134)), y: each(4.0, 46.0) }
  var mess = Mess { fliers: spray(48, from, edit dice) }
  for _ in 0..held_breath_ticks { mess.fly(edit hammers) }
  expect mess.fliers.is_empty()
}

test "from anywhere that he sits on one of Friday's marked hammers, a run covers 18 bass keys" {
  x = F64(each(114..134))
  expect not aims_at_treble(x) and keys_of_run(x).size >= 18
}
