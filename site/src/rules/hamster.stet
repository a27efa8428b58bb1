// Gerald, the class hamster.
import ./hammers { Hammers }
import ./heaps { Heaps }
import ./layout { Column, Key, column_at, floor_width, key_count, middle_of, ticks_per_second }
import ./mess { Mess }

// With this many seeds in his cheeks, no hammer can lift him.
pub const heavy_load = 60

// These are measured from his middle.
const reach = 5.0
const smelling_range = 36.0
const seat_radius = 7.5

const bed_x = 7.0
pub const door_x: F64 = F64(floor_width) - reach

const ticks_per_bite = 5
const ticks_to_doze: Int = 12 * ticks_per_second

pub table Facing | sign: F64 {
  bass           | -1.0
  treble         | 1.0
}

pub type Posture = asleep | afoot

// What he's doing while he's on his feet.
pub type Errand = waiting | walking | eating

pub type Hamster {
  pub readonly x: F64 = bed_x,
  pub readonly facing: Facing = :treble,
  pub readonly posture: Posture = :asleep,
  pub readonly errand: Errand = :waiting,
  pub readonly cheeks: Size = 0,
  footing: F64 = 0.0,
  errand_ticks: Int = 0,
}
  // He never leaves the piano.
  claim reach <= @x <= door_x

pub fn Hamster.new() -> Hamster { Hamster {} }

pub fn Hamster.is_heavy(self) -> Bool { @cheeks >= heavy_load }

// The height of his feet.
pub fn Hamster.y(self) -> F64 { @footing }

pub fn Hamster.sits_on(self, key: Key) -> Bool { (middle_of(key) - @x).abs() < seat_radius }

pub fn Hamster.step(edit self, edit mess: Mess, hammers: Hammers) {
  claim @cheeks + mess.seed_count() == old (@cheeks + mess.seed_count())

  @find_footing(mess.heaps, hammers)
  match @posture {
    :asleep => if @best_seed(mess.heaps) is not none { @posture = :afoot }
    :afoot => @forage(edit mess.heaps)
  }
}

// He's pushed up at once by whatever is under him, so that he's never buried, and sinks back
// gently.
fn Hamster.find_footing(edit self, heaps: Heaps, hammers: Hammers) {
  var lift = 0.0
  for key in 0..key_count {
    if @sits_on(key) { lift = max(lift, hammers.row[key].lift()) }
  }

  depth = min(heaps.height(column_at(@x - 2.0)), heaps.height(column_at(@x + 2.0)))
  @footing = max(lift + F64(depth), @footing - 0.4)
}

fn Hamster.forage(edit self, edit heaps: Heaps) {
  claim @cheeks + heaps.seed_count() == old (@cheeks + heaps.seed_count())

  column = @best_seed(heaps) else {
    @carry_on(:waiting)
    if @errand_ticks >= ticks_to_doze { @posture = :asleep }
    return
  }

  offset = @offset_to(column)
  @facing = if offset < 0.0 { :bass } else { :treble }
  if offset.abs() > reach {
    @walk()
  } else {
    @carry_on(:eating)
    if @errand_ticks % ticks_per_bite == 1 and heaps.remove(column, :seed) { @cheeks += 1 }
  }
}

fn Hamster.carry_on(edit self, errand: Errand) {
  @errand_ticks = if errand == @errand { @errand_ticks + 1 } else { 0 }
  @errand = errand
}

fn Hamster.walk(edit self) {
  @carry_on(:walking)
  @slide(@facing.sign * (if @is_heavy() { 0.08 } else { 0.13 }))
}

fn Hamster.slide(edit self, distance: F64) {
  x = @x + distance
  @x = if x > door_x { door_x } else if x > reach { x } else { reach }
}

fn Hamster.offset_to(self, column: Column) -> F64 { F64(column) + 0.5 - @x }

// The nearest seed that he can smell. One that's behind him counts as further off, or he'd dither.
fn Hamster.best_seed(self, heaps: Heaps) -> Column? {
  var best: Column? = none, least_effort = 0.0
  for column in column_at(@x - smelling_range)..=column_at(@x + smelling_range) {
    if not heaps.has(column, :seed) { continue }
    ahead = @offset_to(column) * @facing.sign
    effort = if ahead >= 0.0 { ahead } else { 2.0 * reach - 3.0 * ahead }
    if best is none or effort < least_effort {
      best = column
      least_effort = effort
    }
  }

  best
}
