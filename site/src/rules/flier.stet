// A tile in the air. Its speeds are in tiles a tick.
import ./heaps { Stuff, Tile }
import ./layout { Key, column_at, floor_width, key_under }

pub const gravity = 0.028

// Chalk is so light that it drifts down no faster than this.
const chalk_fall_speed = 0.5

// Only a sneezed seed flies hard enough to trip the hammer that it lands on.
pub data Flier {
  stuff: Stuff,
  x: F64,
  y: F64,
  dx: F64,
  dy: F64,
  is_sneezed: Bool = false,
  fresh_until: Int = 0,
}

pub fn Flier.as_tile(self) -> Tile { Tile { stuff: @stuff, fresh_until: @fresh_until } }

pub fn Flier.fly(edit self) {
  @dy -= gravity
  if @stuff == :chalk { @dy = max(@dy, -chalk_fall_speed) }
  @x += @dx
  @y += @dy

  inside = @x.clamp(0.5, F64(floor_width) - 0.5)
  if @x != inside {
    @x = inside
    @dx *= -0.5
  }
}

// The hammer that this lands on in the next tick, if it's a sneezed seed. It's for claims alone.
pub fn Flier.hammer_it_trips(self) -> Key? {
  var next = self
  next.fly()
  if @is_sneezed and not (next.dy > 0.0 or next.y > 0.0) {
    key_under(column_at(next.x))
  } else {
    none
  }
}

pub fn seeds_in(fliers: [Flier]) -> Size { fliers.count(flier => flier.stuff == :seed) }
