// The player's hand on the keys.
import ./layout { Column, Key, Point, all_keys, column_at, first_column, key_under, key_width }

// The row of keys is this far below the tops of the hammers.
pub const key_top = 14.0
pub const key_length = 10.0

pub type Finger = pointer(id: Int) | enter

// Each finger that came down on the keys, with the column that it's in while it's level with them.
pub type Hand { pub readonly fingers: Map<Finger, Column?> = Map() }

pub fn Hand.new() -> Hand { Hand {} }

fn column_in_row(place: Point) -> Column? {
  if key_top <= -place.y < key_top + key_length { column_at(place.x) } else { none }
}

// The black keys are only decoration.
pub fn key_at(place: Point) -> Key? { key_under(try column_in_row(place)) }

pub fn Hand.keys_down(self) -> List<Key> {
  all_keys.filter(key => @fingers.any((_, at) => at is some(column) and key_under(column) == key))
}

pub fn Hand.press(edit self, finger: Finger, key: Key) {
  @fingers[finger] = some(first_column(key))
}

// Returns the keys that it slides onto. A quick slide along the row may pass several in one move.
pub fn Hand.slide(edit self, finger: Finger, place: Point) -> List<Key> {
  before = @fingers.get(finger) else return []
  after = column_in_row(place)
  @fingers[finger] = after
  to = after else return []
  from = before else to
  all_keys.filter(key => {
    was_on = before is some(column) and key_under(column) == key
    not was_on and min(from, to) - key_width < first_column(key) <= max(from, to)
  })
}

pub fn Hand.lift(edit self, finger: Finger) { _ = @fingers.swap_remove(finger) }
