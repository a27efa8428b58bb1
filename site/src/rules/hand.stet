// The player's hand on the keys.
import ./layout { Column, Key, Point, all_keys, column_at, first_column, key_under, key_width }

// The row of keys is this far below the tops of the hammers.
pub const key_top = 14.0
pub const key_length = 10.0

// Whatever can be held down. A pointer is a mouse, a pen or a finger on the screen.
pub type Finger = pointer(id: Int) | space_bar | enter

// Each finger that came down on the keys, with the column that it's in while it's level with them.
pub type Hand { pub readonly fingers: Map<Finger, Column?> = Map() }

pub fn Hand.new() -> Hand { Hand {} }

fn column_in_row(place: Point) -> Column? {
  if key_top <= -place.y < key_top + key_length { column_at(place.x) } else { none }
}

// The black keys are only decoration.
pub fn key_at(place: Point) -> Key? { key_under(try column_in_row(place)) }

pub spec fn Hand.holds(self, finger: Finger, key: Key) -> Bool {
  @fingers.get(finger) is some(some(column)) and key_under(column) == key
}

pub spec fn Hand.moves_only(self, finger: Finger, before: Hand) -> Bool {
  every other: Finger {
    other == finger or @fingers.get(other) == before.fingers.get(other)
  }
}

pub fn Hand.keys_down(self) -> List<Key> {
  claim every key: Key {
    result.has(key) == (any finger: Finger { @holds(finger, key) })
  }

  all_keys.filter(key => @fingers.any((_, at) => at is some(column) and key_under(column) == key))
}

pub fn Hand.press(edit self, finger: Finger, key: Key) {
  claim @holds(finger, key) and @moves_only(finger, old self)

  @fingers[finger] = some(first_column(key))
}

// Returns the keys that it slides onto. A quick slide along the row may pass several in one move.
pub fn Hand.slide(edit self, finger: Finger, place: Point) -> List<Key> {
  claim @moves_only(finger, old self)

  // A finger that didn't come down on the keys, such as one that's pouring, never presses one.
  claim if not (old @fingers).has(finger) { result.is_empty() and identical(self, old self) }

  // The key that it was on isn't played again, and any other that it ends on is played.
  claim every key in result { not (old self).holds(finger, key) }
  claim if (old @fingers).has(finger) and key_at(place) is some(key) {
    @holds(finger, key) and (result.has(key) or (old self).holds(finger, key))
  }

  before = @fingers.get(finger) else return []
  after = column_in_row(place)
  @fingers[finger] = after
  to = after else return []
  from = before else to
  all_keys.filter(key => {
    was_on = before is some(column) and key_under(column) == key
    not was_on and min(from, to) - key_width < first_column(key) <= max(from, to)
  })
}

pub fn Hand.lift(edit self, finger: Finger) {
  claim not @fingers.has(finger) and @moves_only(finger, old self)

  _ = @fingers.swap_remove(finger)
}
