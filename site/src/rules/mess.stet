// All the loose tiles in the piano, and what they and the hammers do to each other.
import ./dice { Dice }
import ./flier { Flier, seeds_in }
import ./hammers { Gap, Hammers, string_height }
import ./heaps { Heaps, Stuff, seeds_among }
import ./layout {
  Column, Key, Point, column_at, first_column, key_count, key_under, key_width, ticks_per_second,
}

const fresh_ticks: Int = 10 * ticks_per_second
const ooze_chance = 0.05

// Each time that chalk is flung, some of it blows away.
const blow_away_chance = 0.12

// The fastest that a hammer throws a tile upward.
table fling_speed(stuff: Stuff) -> F64 {
  :seed  => 1.3
  :honey => 0.4
  :chalk => 0.7
}

// The clock counts ticks since the last sweep, to tell which seeds are fresh.
pub data Mess { heaps: Heaps = Heaps(), fliers: List<Flier> = [], clock: Size = 0 }

pub spec fn Mess.seed_count(self) -> Int { @heaps.seed_count() + seeds_in(@fliers) }

pub fn Mess.loose_seeds(self) -> Int {
  claim result == @seed_count()

  @heaps.columns.sum(tiles => seeds_among(tiles)) + seeds_in(@fliers)
}

// Whether any of this stuff is lying in the piano, or in the air.
pub fn Mess.has(self, stuff: Stuff) -> Bool {
  @fliers.any(tile => tile.stuff == stuff)
    or @heaps.columns.any(tiles => tiles.any(tile => tile.stuff == stuff))
}

// Whether a fresh seed is lying in this column, or in the air over it.
pub fn Mess.has_fresh_seed(self, column: Column) -> Bool {
  @heaps.columns[column].any(tile => tile.is_fresh_seed(@clock))
    or @fliers.any(
      tile => not tile.is_sneezed
        and tile.as_tile().is_fresh_seed(@clock)
        and column_at(tile.x) == column
    )
}

pub fn Mess.pour(edit self, stuff: Stuff, from: Point, edit dice: Dice) {
  claim @seed_count() == old @seed_count() + stuff.seed_count()

  spread = if stuff == :honey { 0.004 } else { 0.07 }
  dx = dice.between(-spread, spread)
  dy = dice.between(-0.25, -0.15)
  @fliers.push(Flier { stuff, x: from.x, y: from.y, dx, dy, fresh_until: @clock + fresh_ticks })
}

pub spec fn Mess.is_bare(self, key: Key) -> Bool {
  every column: Column {
    if key_under(column) == key { @heaps.height(column) == 0 }
  }
}

// Throws all that lies on a hammer, which has just been stopped short by its string.
pub fn Mess.fling(edit self, key: Key, edit dice: Dice) {
  claim @seed_count() == old @seed_count()
  claim @is_bare(key)
  claim every other: Key {
    if old @is_bare(other) { @is_bare(other) }
  }

  first = first_column(key)
  for column in first..first + key_width { @fling_column(column, edit dice) }
}

fn Mess.fling_column(edit self, column: Column, edit dice: Dice) {
  claim @seed_count() == old @seed_count()

  for level, tile in @heaps.remove_all(column) {
    if tile.stuff == :chalk and dice.chance(blow_away_chance) { continue }
    @fliers.push(Flier {
      stuff: tile.stuff,
      x: F64(column) + 0.5,
      y: string_height + F64(level),
      dx: dice.between(-0.055, 0.055),
      dy: fling_speed(tile.stuff) * dice.between(0.45, 1.0),
      fresh_until: tile.fresh_until,
    })
  }
}

// Moves the tiles that are in the air, and heaps up those that land. Returns the hammer under
// each sneezed seed that lands.
pub fn Mess.fly(edit self, edit hammers: Hammers) -> ignorable List<Key> {
  claim @seed_count() == old @seed_count()
  claim hammers.keep_swings_of(old hammers)
  claim result == (old @fliers).filter_map(tile => tile.hammer_it_trips())

  var tripped = List<Key>()
  for before in replace(edit @fliers, []) {
    var tile = before
    tile.fly()
    column = column_at(tile.x)

    // A sneezed seed goes right through any heap, so that it hits its hammer on time.
    ground = if tile.is_sneezed { 0.0 } else { @surface(column, hammers) }
    if tile.dy > 0.0 or tile.y > ground {
      @fliers.push(tile)
    } else {
      @heaps.add(column, tile.as_tile())
      if tile.is_sneezed and key_under(column) is some(key) {
        hammers.kick(key)
        tripped.push(key)
      }
    }
  }

  tripped
}

// The height of the top of a column, which rides up and down on its hammer.
pub fn Mess.surface(self, column: Column, hammers: Hammers) -> F64 {
  hammers.lift_at(column) + F64(@heaps.height(column))
}

// Lets heaps slump, honey ooze toward the edges of its hammer, and chalk rub off on the strings.
pub fn Mess.settle(edit self, edit hammers: Hammers, edit dice: Dice) {
  claim @seed_count() == old @seed_count()
  claim hammers.keep_swings_of(old hammers)

  @heaps.slump(edit dice)
  for key in 0..key_count {
    hammers.dust_string(key, @heaps.count_on(key, :chalk))
    @ooze(key, edit hammers, edit dice)
  }
}

fn Mess.ooze(edit self, key: Key, edit hammers: Hammers, edit dice: Dice) {
  claim @seed_count() == old @seed_count()
  claim hammers.keep_swings_of(old hammers)

  for offset in 0..key_width {
    column = first_column(key) + offset
    if not @heaps.has(column, :honey) or not dice.chance(ooze_chance) { continue }

    goes_right = dice.chance(F64(offset) / F64(key_width - 1))
    beside = if goes_right { column + 1 } else { column - 1 }
    if key_under(beside) == key {
      is_thinner = @heaps.count(beside, :honey) < @heaps.count(column, :honey)
      if is_thinner { @heaps.move(:honey, column, beside) }
    } else if Gap.of(if goes_right { key } else { key - 1 }) is some(gap) {
      if hammers.soak_up_honey(gap) { _ = @heaps.remove(column, :honey) }
    }
  }
}

pub fn Mess.has_chalk_near(self, place: Point, range: F64) -> Bool {
  for column in column_at(place.x - range)..=column_at(place.x + range) {
    if @heaps.has(column, :chalk) and @is_heap_near(column, place, range) { return true }
  }

  @fliers.any(tile => tile.stuff == :chalk and place.is_near(tile.x, tile.y, range))
}

pub fn Mess.blow_chalk_away(edit self, place: Point, range: F64) {
  claim @seed_count() == old @seed_count()
  claim @heaps.are_no_higher_than(old @heaps)

  for column in column_at(place.x - range)..=column_at(place.x + range) {
    if @is_heap_near(column, place, range) { @heaps.remove_chalk(column) }
  }
}

fn Mess.is_heap_near(self, column: Column, place: Point, range: F64) -> Bool {
  place.is_near(F64(column) + 0.5, F64(@heaps.height(column)), range)
}
