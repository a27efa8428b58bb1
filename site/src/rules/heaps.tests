fn tiles_in(heaps: Heaps) -> Int { heaps.columns.sum(tiles => tiles.size) }

// Drops tiles on one column, slowly enough that they have time to slump.
fn heap_of(stuff: Stuff, tiles: Int, column: Column) -> Heaps {
  var heaps = Heaps(), dice = Dice(1)
  for _ in 0..tiles {
    heaps.add(column, Tile { stuff })
    for _ in 0..100 { heaps.slump(edit dice) }
  }

  heaps
}

test "seeds slump into a gentle heap" {
  heaps = heap_of(:seed, 25, 60)
  expect tiles_in(heaps) == 25
  for column in 1..floor_width {
    expect (heaps.height(column) - heaps.height(column - 1)).abs() <= 1
  }
}

test "chalk piles up higher than seeds do" {
  expect heap_of(:chalk, 40, 60).height(60) > heap_of(:seed, 40, 60).height(60)
}

test "no seed slides off either end of the floor" {
  expect tiles_in(heap_of(:seed, 30, each(0, 137))) == 30
}

test "honey sinks under the other tiles" {
  var heaps = Heaps()
  for stuff in [Stuff.seed, :chalk, :honey] { heaps.add(3, Tile { stuff }) }
  expect heaps.columns[3].map(tile => tile.stuff) == [:honey, :seed, :chalk]
}

test "a buried seed can be dug out, but only once" {
  var heaps = Heaps()
  for stuff in [Stuff.seed, :chalk] { heaps.add(3, Tile { stuff }) }
  expect heaps.remove(3, :seed)
  expect not heaps.remove(3, :seed)
  expect heaps.columns[3].map(tile => tile.stuff) == [:chalk]
}

test "a full column spills chalk and honey, but keeps a seed" {
  var heaps = Heaps()
  for _ in 0..20 { heaps.add(3, Tile { stuff: :chalk }) }
  heaps.add(3, Tile { stuff: :honey })
  heaps.add(3, Tile { stuff: :seed })
  expect Stuff.all.map(stuff => heaps.count(3, stuff)) == [1, 0, 14]
}
