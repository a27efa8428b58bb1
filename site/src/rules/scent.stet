// Which seed the hamster goes after.
import ./heaps { Tile }
import ./layout { Column, column_at }
import ./mess { Mess }

const smelling_range = 36.0

// These count as extra distance, so that he doesn't dither between seeds.
const turning_effort = 10.0
const waiting_effort = 25.0

pub spec fn can_smell(x: F64, column: Column) -> Bool {
  column_at(x - 36.0) <= column <= column_at(x + 36.0)
}

// He smells any seed that's in range, fresh or stale, except one that's flying from his sneeze.
pub spec fn can_smell_seed(mess: Mess, x: F64) -> Bool {
  (any column: Column { can_smell(x, column) and mess.heaps.has(column, :seed) })
    or mess.fliers.any(
      tile => tile.stuff == :seed and not tile.is_sneezed and can_smell(x, column_at(tile.x))
    )
}

pub spec fn can_smell_fresh_seed(mess: Mess, x: F64) -> Bool {
  any column: Column { can_smell(x, column) and mess.has_fresh_seed(column) }
}

// The column of the seed that he goes after from `x`, which is a fresh one if he can smell any.
// `ahead` is 1 if he's facing the treble, and otherwise -1.
pub fn best_seed(mess: Mess, x: F64, ahead: F64) -> Column? {
  claim if result is some(column) { can_smell(x, column) }
  claim if can_smell_fresh_seed(mess, x) { result is some(column) and mess.has_fresh_seed(column) }
  claim if can_smell_seed(mess, x) { result is not none }

  if easiest_seed(mess, x, ahead, :fresh_seeds) is some(column) { return column }
  easiest_seed(mess, x, ahead, :any_seeds)
}

// The level of the seed that he'd eat from this column. He digs past stale seeds for a fresh one,
// and waits for it if it's in the air.
pub fn level_to_eat(mess: Mess, column: Column) -> Size? {
  appetite: Appetite = if mess.has_fresh_seed(column) { :fresh_seeds } else { :any_seeds }
  mess.heaps.columns[column].find_last_where(tile => appetite.wants(tile, mess.clock))
}

type Appetite = fresh_seeds | any_seeds

fn Appetite.wants(self, tile: Tile, now: Size) -> Bool {
  if self == :fresh_seeds { tile.is_fresh_seed(now) } else { tile.stuff == :seed }
}

// The column of the seed that's the least effort to reach. He has to smell seeds in the air too.
// When all the hammers are glued together, he and the seeds are seldom on the ground at the same
// time.
fn easiest_seed(mess: Mess, x: F64, ahead: F64, appetite: Appetite) -> Column? {
  claim if result is some(column) { can_smell(x, column) }
  claim if appetite == :fresh_seeds and result is some(column) { mess.has_fresh_seed(column) }
  claim if appetite == :fresh_seeds and result is none { not can_smell_fresh_seed(mess, x) }
  claim if appetite == :any_seeds and result is none { not can_smell_seed(mess, x) }

  (first, last) = (column_at(x - smelling_range), column_at(x + smelling_range))
  var scents = List<(Column, F64)>()
  for column in first..=last {
    invariant if scents.is_empty() {
      every done in first..column {
        not mess.heaps.columns[done].any(tile => appetite.wants(tile, mess.clock))
      }
    }

    if mess.heaps.columns[column].any(tile => appetite.wants(tile, mess.clock)) {
      scents.push((column, effort(column, x, ahead)))
    }
  }

  for tile in mess.fliers {
    column = column_at(tile.x)
    if appetite.wants(tile.as_tile(), mess.clock)
        and not tile.is_sneezed
        and first <= column <= last {
      scents.push((column, effort(column, x, ahead) + waiting_effort))
    }
  }

  prove if scents.is_empty() { not can_smell_fresh_seed(mess, x) }
  scents.min_by(scent => scent.1).map(scent => scent.0)
}

fn effort(column: Column, x: F64, ahead: F64) -> F64 {
  distance = (F64(column) + 0.5 - x) * ahead
  if distance >= 0.0 { distance } else { turning_effort - 3.0 * distance }
}
