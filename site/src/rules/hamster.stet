// Gerald, the class hamster.
import ./dice { Dice }
import ./hammers { Hammers }
import ./heaps { Heaps }
import ./layout {
  Column, Key, Point, column_at, first_column, floor_width, key_count, key_width, middle_of,
  ticks_per_second,
}
import ./mess { Mess }
import ./posture { Flight, FlightTicks, Posture, Trap, longest_flight, longest_struggle }
import ./scent { best_seed, can_smell, can_smell_fresh_seed, can_smell_seed, level_to_eat }
import ./sneeze { Nose, aims_at_treble, recoil_ticks, spray }

part sleep

// With this many seeds in his cheeks, no hammer can lift him.
pub const heavy_load = 100

// These are measured from his middle.
const reach = 5.0
const seat_radius = 7.5
const homing_range = 9.0
const sniffing_range = 7.0
const blast_range = 11.0

// However he's thrown, he stops short of the lid.
const headroom = 42.0

const bed_x = 7.0
pub const door_x: F64 = F64(floor_width) - reach

const ticks_per_bite = 5
const ticks_to_chew = 20
const ticks_to_sulk = 100
const shortest_fling = 30

// After he's been stuck in honey, he tiptoes over it until he has been free for this long.
const ticks_to_tiptoe: Int = 6 * ticks_per_second

pub table Facing | sign: F64 {
  bass           | -1.0
  treble         | 1.0
}

// What he's doing while he's on his feet.
pub type Errand = waiting | walking | eating

pub type Hamster {
  pub readonly x: F64 = bed_x,
  pub readonly facing: Facing = :treble,
  pub readonly posture: Posture = :asleep,
  pub readonly errand: Errand = :waiting,
  pub readonly cheeks: Size = 0,
  pub readonly bowl: Size = 0,
  pub readonly nose: Nose = Nose(),
  pub readonly landings: Size = 0,
  pub readonly tiptoe_ticks: Int = 0,
  goal: Column? = none,
  footing: F64 = 0.0,
  idle_ticks: Size = 0,
  // This times his bites, and starts again with each meal and each landing.
  eating_ticks: Size = 0,
  chew_ticks: Int = 0,
  sulk_ticks: Int = 0,
}
  // He never leaves the piano.
  claim reach <= @x <= door_x
  claim if @posture is :home(_) { @cheeks == 0 }
  claim if @posture is :stuck(:honey, _) { @tiptoe_ticks == ticks_to_tiptoe }

pub fn Hamster.new() -> Hamster { Hamster {} }

pub spec fn Hamster.seed_count(self) -> Int { @cheeks + @bowl }

// He's never stuck for good, since each tick of a mishap brings him nearer to its end.
pub spec fn Hamster.is_nearer_freedom_than(self, before: Hamster) -> Bool {
  ticks_left = before.posture.ticks_to_freedom()
  if ticks_left > 0 { @posture.ticks_to_freedom() < ticks_left }
}

// Each tick either empties his cheeks, or brings him nearer to the sneeze that will.
pub spec fn Hamster.is_nearer_empty_than(self, before: Hamster) -> Bool {
  if before.cheeks > 0 { @cheeks == 0 or @nose.sneeze_in < before.nose.sneeze_in }
}

// Over one tick, his respite from honey shrinks only if he's free, and he's safe while it lasts.
pub spec fn Hamster.keeps_respite_of(self, before: Hamster) -> Bool {
  left = before.tiptoe_ticks - (if before.posture is :asleep | :afoot { 1 } else { 0 })
  is_caught = @posture is :stuck(:honey, _) and before.posture is not :stuck(:honey, _)
  if is_caught { left <= 0 } else { @tiptoe_ticks >= left }
}

pub fn Hamster.smells_seed(self) -> Bool { @goal is not none }

pub fn Hamster.is_heavy(self) -> Bool { @cheeks >= heavy_load }

pub fn Hamster.is_home(self) -> Bool { @posture is :home(_) }

// He's through his door, or jammed in it.
pub spec fn Hamster.is_in_door(self) -> Bool { @posture is :home(_) | :stuck(:doorway, _) }

pub fn Hamster.is_chewing(self) -> Bool { @chew_ticks > 0 }

pub fn Hamster.is_sulking(self) -> Bool { @sulk_ticks > 0 }

// The height of his feet.
pub fn Hamster.y(self) -> F64 {
  flown = if @posture is :flung(flight) { flight.height() } else { 0.0 }
  min(@footing + flown, headroom)
}

pub fn Hamster.middle(self) -> Point { Point { x: @x, y: @y() + 4.0 } }

pub fn Hamster.sits_on(self, key: Key) -> Bool {
  // Unless he's in the air or at home, he sits on the hammer that's under his middle.
  spec is_above = F64(first_column(key)) <= @x <= F64(first_column(key) + key_width)
  claim if is_above and @posture is :asleep | :afoot | :stuck(_, _) { result }

  // He sits on none that's over 6 tiles from his middle, so he can't silence a note from afar.
  spec is_near = F64(first_column(key) - 6) <= @x <= F64(first_column(key) + key_width + 6)
  claim if result { is_near and @posture is :asleep | :afoot | :stuck(_, _) }

  @posture is not (:flung(_) | :home(_)) and (middle_of(key) - @x).abs() < seat_radius
}

pub fn Hamster.pins(self, key: Key) -> Bool { @is_heavy() and @sits_on(key) }

// The lighter he is, the higher he goes. He gains ground only if he has a seed to aim for.
pub fn Hamster.fling(edit self, mess: Mess, edit dice: Dice) {
  claim if can_smell_fresh_seed(mess, @x) and @goal is some(column) { mess.has_fresh_seed(column) }

  // He chose his goal on the last tick, and a fresh seed may have been poured since.
  if @goal is some(column) and not mess.has_fresh_seed(column) {
    if best_seed(mess, @x, @facing.sign) is some(best) and mess.has_fresh_seed(best) {
      @goal = best
    }
  }

  strength = dice.between(0.8, 1.0) - 0.4 * F64(@cheeks) / F64(heavy_load)
  aim = if @goal is some(column) { (@offset_to(column) / 80.0).clamp(-0.12, 0.12) } else { -0.06 }
  dx = aim + dice.between(-0.05, 0.05)
  @take_off((strength * F64(longest_flight)).to_int_clamped(shortest_fling, longest_flight), dx)
}

// If he's in the air already, this only changes his course.
fn Hamster.take_off(edit self, ticks: FlightTicks, dx: F64) {
  @posture = match @posture {
    :flung(flight) => :flung(Flight { ..flight, dx })
    else => :flung(Flight { ticks, ticks_left: ticks, dx })
  }
}

// If he sneezes on this tick, returns how many seeds came out.
pub fn Hamster.sniff(edit self, edit mess: Mess, edit dice: Dice) -> Size? {
  claim @seed_count() + mess.seed_count() == old (@seed_count() + mess.seed_count())
  claim mess.heaps.are_no_higher_than(old mess.heaps)
  claim if result is some(seeds) { seeds == old @cheeks and @cheeks == 0 }
  claim if old @cheeks > 0 and result is none { @nose.sneeze_in < old @nose.sneeze_in }

  if @is_home() { return none }
  if @nose.is_winding_up() {
    @facing = if aims_at_treble(@x) { :treble } else { :bass }
  }

  if not @nose.step(@cheeks > 0, mess.has_chalk_near(@middle(), sniffing_range)) { return none }

  load = replace(edit @cheeks, 0)
  mess.blow_chalk_away(@middle(), blast_range)
  mess.fliers.append(spray(load, @middle(), edit dice))
  recoil = 0.02 + 0.002 * F64(min(load, 100))
  @take_off(recoil_ticks, -@facing.sign * recoil)
  load
}

pub fn Hamster.step(edit self, edit mess: Mess, hammers: Hammers, is_latched: Bool) {
  claim @seed_count() + mess.seed_count() == old (@seed_count() + mess.seed_count())
  claim mess.heaps.are_no_higher_than(old mess.heaps)
  claim @is_nearer_freedom_than(old self)
  claim if can_smell_seed(old mess, old @x) { @smells_seed() }

  // While he can smell a fresh seed, he's after a fresh one, and eats no stale one.
  claim if can_smell_fresh_seed(old mess, old @x) {
    @goal is some(column) and (old mess).has_fresh_seed(column)
  }

  claim if can_smell_fresh_seed(old mess, old @x) {
    mess.heaps.stale_seed_count(mess.clock) == old mess.heaps.stale_seed_count(mess.clock)
  }

  // He's only ever after what he can smell. Except near an open door, he never walks away from it.
  claim if @goal is some(column) { can_smell(old @x, column) }
  spec is_door_out_of_mind = is_latched or old @x <= door_x - homing_range
  claim if old @posture is :afoot and is_door_out_of_mind and @goal is some(column) {
    if (old self).offset_to(column) < 0.0 { @x <= old @x } else { @x >= old @x }
  }

  claim if is_latched and not old @is_in_door() { not @is_in_door() }

  before = self
  @chew_ticks = max(@chew_ticks - 1, 0)
  @sulk_ticks = max(@sulk_ticks - 1, 0)
  if @posture is :asleep | :afoot { @tiptoe_ticks = max(@tiptoe_ticks - 1, 0) }
  @find_footing(mess.heaps, hammers)
  @goal = best_seed(mess, @x, @facing.sign)
  match @posture {
    :asleep => if @goal is not none { @posture = :afoot }
    :afoot => if not @nose.is_winding_up() { @potter(edit mess, is_latched) }
    :flung(flight) => @fly(flight)
    :stuck(trap, 1) => @break_free(trap)
    :stuck(trap, ticks_left) => @posture = :stuck(trap, ticks_left - 1)
    :home(ticks) => @posture = :home(ticks + 1)
  }

  @wait_for_sleep(before)
}

fn Hamster.fly(edit self, flight: Flight) {
  @slide(flight.dx)
  if flight.ticks_left > 1 {
    @posture = :flung(Flight { ..flight, ticks_left: flight.ticks_left - 1 })
  } else {
    @posture = :afoot
    @landings += 1
    @eating_ticks = 0

    // If he sneezed on the way down, his sulk waits for that to be over.
    @sulk_ticks = @nose.atchoo_ticks_left() + ticks_to_sulk
  }
}

fn Hamster.break_free(edit self, trap: Trap) {
  @sulk_ticks = ticks_to_sulk
  match trap {
    :honey => @posture = :afoot
    :doorway => @take_off(40, -0.18)
  }
}

// Near his cage he forgets about seeds, unless the door is latched or he's too fat for it.
fn Hamster.potter(edit self, edit mess: Mess, is_latched: Bool) {
  is_homing = not is_latched
    and @x > door_x - homing_range
    and (not @is_heavy() or (not @is_sulking() and @goal is none))

  if @tiptoe_ticks == 0 and mess.heaps.has(column_at(@x), :honey) {
    @posture = :stuck(:honey, longest_struggle)
    @tiptoe_ticks = ticks_to_tiptoe
  } else if is_homing {
    @head_home()
  } else {
    @forage(edit mess)
  }
}

fn Hamster.head_home(edit self) {
  @facing = :treble
  if @x < door_x {
    @walk()
  } else if @is_heavy() {
    @posture = :stuck(:doorway, longest_struggle)
  } else {
    @posture = :home(0)
    @bowl += replace(edit @cheeks, 0)
  }
}

// He's pushed up at once by whatever is under him, so that he's never buried, and sinks back
// gently.
fn Hamster.find_footing(edit self, heaps: Heaps, hammers: Hammers) {
  var lift = 0.0
  for key in 0..key_count {
    if @sits_on(key) { lift = max(lift, hammers.row[key].lift()) }
  }

  depth = min(heaps.height(column_at(@x - 2.0)), heaps.height(column_at(@x + 2.0)))
  @footing = max(lift + F64(depth), @footing - 0.4)
}

fn Hamster.forage(edit self, edit mess: Mess) {
  require @posture is :afoot
  claim @cheeks + mess.seed_count() == old (@cheeks + mess.seed_count())

  column = @goal else {
    @errand = :waiting
    return
  }

  // He doesn't turn around for a seed that's right under him.
  offset = @offset_to(column)
  if offset.abs() > 2.0 {
    @facing = if offset < 0.0 { :bass } else { :treble }
  }

  if offset.abs() > reach {
    @walk()
  } else if level_to_eat(mess, column) is some(level) {
    @eating_ticks = if @errand == :eating { @eating_ticks + 1 } else { 0 }
    @errand = :eating
    if @eating_ticks % ticks_per_bite == 1 {
      _ = mess.heaps.remove_at(column, level)
      @cheeks += 1
      @chew_ticks = ticks_to_chew
    }
  } else {
    @errand = :waiting
  }
}

fn Hamster.walk(edit self) {
  claim if @facing == :bass { @x <= old @x } else { @x >= old @x }

  @errand = :walking
  @slide(@facing.sign * (if @is_heavy() { 0.08 } else { 0.13 }))
}

fn Hamster.slide(edit self, distance: F64) {
  x = @x + distance
  @x = if x > door_x { door_x } else if x > reach { x } else { reach }
}

fn Hamster.offset_to(self, column: Column) -> F64 { F64(column) + 0.5 - @x }
