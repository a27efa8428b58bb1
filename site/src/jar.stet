// What's in the jar that the player has chosen, and where it is. fingers.stet says if it's tipped.
import ./rules/heaps { Stuff }
import ./rules/layout { Point, floor_width }

const lowest_spout = 8.0
const highest_spout = 52.0

pub var stuff = Stuff.seed
pub var spout = Point { x: 35.0, y: 36.0 }

pub fn choose(choice: Stuff) { @stuff = choice }

// The jar stays over the floor, so that nothing can be poured outside the piano.
pub fn move_to(x: F64, y: F64) {
  @spout = Point {
    x: x.clamp(1.0, F64(floor_width) - 1.0),
    y: y.clamp(lowest_spout, highest_spout),
  }
}
