// When the hamster sneezes, and where his seeds go.
import ./dice { Dice }
import ./flier { Flier, gravity, seeds_in }
import ./layout { Key, Point, all_keys, key_count, middle_of, ticks_per_second }

// This is the "Ah… ah…".
pub const wind_up_ticks = 50

// A sneeze throws him in the air for this long. His "ATCHOO!" is over on the last of these ticks,
// so that he lands sulking.
pub const recoil_ticks = 45

// It's a dusty old piano, so he sneezes anyway once he has carried seeds for this long.
pub const longest_carry: Int = 90 * ticks_per_second

// After a sneeze he holds his breath, which lets him get through a drift of chalk.
const held_breath_ticks: Int = 3 * ticks_per_second

const first_landing_tick = 20
const ticks_per_note = 4

// The run starts far enough from him to miss the hammers that he's on.
const clearance = 8.0

type Countdown = Int where 1 <= it <= longest_carry

pub type Nose { pub readonly sneeze_in: Countdown = longest_carry, breath_held_for: Size = 0 }

pub fn Nose.new() -> Nose { Nose {} }

pub fn Nose.is_winding_up(self) -> Bool { @sneeze_in <= wind_up_ticks }

// For this many more ticks, nothing can set him off.
pub spec fn Nose.ticks_of_peace(self) -> Int {
  max(min(@breath_held_for, @sneeze_in - wind_up_ticks), 0)
}

pub fn Nose.atchoo_ticks_left(self) -> Int {
  since_sneeze = held_breath_ticks - @breath_held_for
  max(recoil_ticks - 1 - since_sneeze, 0)
}

pub fn Nose.has_just_sneezed(self) -> Bool { @atchoo_ticks_left() > 0 }

// Returns true on the tick that he sneezes.
pub fn Nose.step(edit self, has_seeds: Bool, is_near_chalk: Bool) -> Bool {
  claim result == (old @is_winding_up() and not @is_winding_up())
  claim if is_near_chalk and old @breath_held_for == 0 { result or @is_winding_up() }
  claim if has_seeds or old @is_winding_up() { result or @sneeze_in < old @sneeze_in }

  if is_near_chalk and @breath_held_for == 0 { @sneeze_in = min(@sneeze_in, wind_up_ticks) }
  @breath_held_for = max(@breath_held_for - 1, 0)
  if @sneeze_in == 1 {
    self = Nose { breath_held_for: held_breath_ticks }
    return true
  }

  if has_seeds or @is_winding_up() { @sneeze_in -= 1 }
  false
}

// He sneezes toward the end that has more keys.
pub fn aims_at_treble(x: F64) -> Bool { x < middle_of(key_count / 2) }

// Aims a load of seeds to land on one hammer after another. If there are more seeds than hammers, a
// second wave follows two notes behind the first, which makes a run in thirds.
pub fn spray(seeds: Size, from: Point, edit dice: Dice) -> List<Flier> {
  claim seeds_in(result) == seeds

  // A sneezed seed is never fresh.
  claim every flier in result { flier.fresh_until == 0 }

  keys = keys_of_run(from.x)
  var fliers = List<Flier>()
  for seed in 0..seeds {
    (wave, place) = (seed / keys.size % 2, seed % keys.size)
    ticks = first_landing_tick + (place + 2 * wave) * ticks_per_note
    fliers.push(aimed_seed(from, middle_of(keys[place]) + dice.between(-2.2, 2.2), F64(ticks)))
  }

  fliers
}

// The keys in front of him, from the nearest.
fn keys_of_run(x: F64) -> List<Key> {
  if aims_at_treble(x) {
    return all_keys.filter(key => middle_of(key) > x + clearance)
  }

  all_keys.filter(key => middle_of(key) < x - clearance).reversed()
}

// It's aimed a hair below the felt, so that rounding can't make it land a tick late.
fn aimed_seed(from: Point, x: F64, ticks: F64) -> Flier {
  dy = gravity * (ticks + 1.0) / 2.0 - (from.y + 0.01) / ticks
  Flier { stuff: :seed, x: from.x, y: from.y, dx: (x - from.x) / ticks, dy, is_sneezed: true }
}
