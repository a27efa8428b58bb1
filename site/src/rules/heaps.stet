// The tiles that are lying on the floor, stacked in columns.
import ./dice { Dice }
import ./layout { Column, Key, first_column, floor_width, key_width }

// A heap slumps where it's more than `steepness` tiles higher than the next column.
pub table Stuff | steepness: Int | slump_chance: F64 {
  seed          | 1              | 0.6
  honey         | 1              | 0.2
  chalk         | 2              | 0.3
}

// A seed is fresh until the Mess's clock reaches this tick. By default it never is.
pub data Tile { stuff: Stuff, fresh_until: Int = 0 }

pub fn Tile.is_fresh_seed(self, now: Size) -> Bool { @stuff == :seed and now < @fresh_until }

// Honey and chalk that land on a column this high spill down the back of the piano. Seeds never do.
pub const spilling_height = 14

// Each column lists its tiles from the bottom.
pub type Heaps { pub readonly columns: List<List<Tile>> }
  claim @columns.size == floor_width

pub fn Heaps.new() -> Heaps {
  claim result.seed_count() == 0

  Heaps { columns: List.filled(floor_width, List<Tile>()) }
}

pub spec fn Stuff.seed_count(self) -> Int {
  if self == :seed { 1 } else { 0 }
}

pub fn seeds_among(tiles: [Tile]) -> Size { tiles.count(tile => tile.stuff == :seed) }

pub spec fn Heaps.seed_count(self) -> Int { @columns.sum(tiles => seeds_among(tiles)) }

pub spec fn Heaps.stale_seed_count(self, now: Size) -> Int {
  @columns.sum(tiles => tiles.count(tile => tile.stuff == :seed and not tile.is_fresh_seed(now)))
}

pub fn Heaps.height(self, column: Column) -> Size { @columns[column].size }

pub spec fn Heaps.are_no_higher_than(self, before: Heaps) -> Bool {
  every column: Column { @height(column) <= before.height(column) }
}

pub fn Heaps.has(self, column: Column, stuff: Stuff) -> Bool {
  @columns[column].any(tile => tile.stuff == stuff)
}

pub fn Heaps.count(self, column: Column, stuff: Stuff) -> Size {
  @columns[column].count(tile => tile.stuff == stuff)
}

pub fn Heaps.count_on(self, key: Key, stuff: Stuff) -> Int {
  first = first_column(key)
  @columns[first..first + key_width].sum(tiles => tiles.count(tile => tile.stuff == stuff))
}

// Honey sinks to the bottom of a column, and anything else stays on top.
pub fn Heaps.add(edit self, column: Column, tile: Tile) {
  claim @seed_count() == old @seed_count() + tile.stuff.seed_count()

  if tile.stuff != :seed and @height(column) >= spilling_height { return }
  if tile.stuff == :honey { @columns[column].insert(0, tile) } else { @columns[column].push(tile) }
}

// Takes out the column's highest tile of this stuff. Returns false if it has none.
pub fn Heaps.remove(edit self, column: Column, stuff: Stuff) -> Bool {
  claim @seed_count() == old @seed_count() - (if result { stuff.seed_count() } else { 0 })

  level = @columns[column].find_last_where(tile => tile.stuff == stuff) else return false
  _ = @remove_at(column, level)
  true
}

pub fn Heaps.remove_at(edit self, column: Column, level: Size) -> Tile {
  claim @seed_count() == old @seed_count() - result.stuff.seed_count()

  @columns[column].remove(level)
}

pub fn Heaps.remove_chalk(edit self, column: Column) {
  claim @seed_count() == old @seed_count()

  @columns[column].retain(tile => tile.stuff != :chalk)
}

pub fn Heaps.remove_all(edit self, column: Column) -> List<Tile> {
  claim @seed_count() + seeds_among(result) == old @seed_count()

  replace(edit @columns[column], [])
}

// Lets the top tile of each column slide to one side, if the slope there is too steep for it.
pub fn Heaps.slump(edit self, edit dice: Dice) {
  claim @seed_count() == old @seed_count()

  for column in 0..floor_width {
    top = @columns[column].last()?.stuff else continue
    beside = Column.of(if dice.chance(0.5) { column - 1 } else { column + 1 }) else continue
    is_steep = @height(column) - @height(beside) > top.steepness
    if is_steep and dice.chance(top.slump_chance) { @move(top, column, beside) }
  }
}

pub fn Heaps.move(edit self, stuff: Stuff, from: Column, to: Column) {
  claim @seed_count() == old @seed_count()

  level = @columns[from].find_last_where(tile => tile.stuff == stuff) else return
  moved = @remove_at(from, level)
  @add(to, moved)
}
