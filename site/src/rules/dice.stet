// Repeatable random numbers. The piano rolls hundreds of times a tick, so this is a small generator
// (Park and Miller's) whose arithmetic is cheap in a browser.

const modulus = 2_147_483_647

type State = Int where 0 <= it < modulus

pub type Dice { state: State }

pub fn Dice.new(seed: u16) -> Dice { Dice { state: (Int(seed) + 1) * 30_011 } }

// A number from `low` up to `high`.
pub fn Dice.between(edit self, low: F64, high: F64) -> F64 {
  @state = @state * 48_271 % modulus
  low + (high - low) * F64(@state) / F64(modulus)
}

pub fn Dice.chance(edit self, probability: F64) -> Bool { @between(0.0, 1.0) < probability }
