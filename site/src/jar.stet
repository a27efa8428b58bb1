// The jar in the player's hand.
import ./rules/heaps { Stuff }
import ./rules/layout { Point, floor_width }

const lowest_spout = 8.0
const highest_spout = 52.0

// What's holding the jar tipped. Only that can let go of it, so a second finger doesn't interfere.
pub type Grip = pointer(id: Int) | space_bar

pub var stuff = Stuff.seed
pub var spout = Point { x: 35.0, y: 36.0 }
pub var grip: Grip? = none
pub var has_been_tipped = false

pub fn choose(choice: Stuff) { @stuff = choice }

// The jar stays over the floor, so that nothing can be poured outside the piano.
pub fn move_to(x: F64, y: F64) {
  @spout = Point {
    x: x.clamp(1.0, F64(floor_width) - 1.0),
    y: y.clamp(lowest_spout, highest_spout),
  }
}

pub fn tip(holder: Grip) {
  @grip = holder
  @has_been_tipped = true
}

pub fn let_go(holder: Grip) {
  if @grip == holder { put_down() }
}

pub fn put_down() { @grip = none }

// A button or a key that's let go in another window is never reported.
task put_down_on_leaving {
  loop {
    await Window.wait_for(["blur", "visibilitychange"])
    put_down()
  }
}
