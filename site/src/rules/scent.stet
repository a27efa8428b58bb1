// Which seed the hamster goes after.
import ./layout { Column, column_at }
import ./mess { Mess }

const smelling_range = 36.0

// These count as extra distance, so that he doesn't dither between seeds.
const turning_effort = 10.0
const waiting_effort = 25.0

pub spec fn can_smell(x: F64, column: Column) -> Bool {
  column_at(x - 36.0) <= column <= column_at(x + 36.0)
}

pub spec fn can_smell_fresh_seed(mess: Mess, x: F64) -> Bool {
  any column: Column { can_smell(x, column) and mess.has_fresh_seed(column) }
}

// The column of the seed that's the least effort to reach from `x`. `ahead` is 1 if he's facing the
// treble, and otherwise -1. He has to smell seeds in the air too. When all the hammers are glued
// together, he and the seeds are seldom on the ground at the same time.
pub fn best_seed(mess: Mess, x: F64, ahead: F64) -> Column? {
  (first, last) = (column_at(x - smelling_range), column_at(x + smelling_range))
  var scents = List<(Column, F64)>()
  for column in first..=last {
    if mess.heaps.has(column, :seed) { scents.push((column, effort(column, x, ahead))) }
  }

  for tile in mess.fliers {
    column = column_at(tile.x)
    if tile.stuff == :seed and not tile.is_sneezed and first <= column <= last {
      scents.push((column, effort(column, x, ahead) + waiting_effort))
    }
  }

  scents.min_by(scent => scent.1).map(scent => scent.0)
}

fn effort(column: Column, x: F64, ahead: F64) -> F64 {
  distance = (F64(column) + 0.5 - x) * ahead
  if distance >= 0.0 { distance } else { turning_effort - 3.0 * distance }
}
