// Where things are inside the piano. Distances are in tiles, with x running from the bass end and y
// running up from the tops of the resting hammers. Time is in ticks.

pub const ticks_per_second = 60

pub fn ms_to_ticks(milliseconds: F64) -> F64 { milliseconds * F64(ticks_per_second) / 1000.0 }

// From left to right, the floor is the hamster's bed, the hammers, and the doorstep of his cage.
pub const bed_width = 15
pub const key_count = 24
pub const key_width = 5
pub const doorstep_width = 3
pub const floor_width: Int = bed_width + key_count * key_width + doorstep_width

// The white keys from C3 to E6. Each has one hammer and one string.
pub type Key = Int where 0 <= it < key_count

pub const all_keys = List.filled_by(key_count, key => Key(key))

// A strip of the floor that's one tile wide.
pub type Column = Int where 0 <= it < floor_width

pub data Point { x: F64, y: F64 }

pub fn Point.is_near(self, x: F64, y: F64, range: F64) -> Bool {
  (x - @x).abs() < range and (y - @y).abs() < range
}

// Beyond either end of the floor, this is the column at that end.
pub fn column_at(x: F64) -> Column { x.floor().to_int_clamped(0, floor_width - 1) }

// The bed and the doorstep have no key.
pub fn key_under(column: Column) -> Key? { Key.of((column - bed_width).floor_div(key_width)) }

pub fn nearest_key(column: Column) -> Key {
  key_under(column) else (if column < bed_width { 0 } else { key_count - 1 })
}

pub fn first_column(key: Key) -> Column { bed_width + key * key_width }

pub fn middle_of(key: Key) -> F64 { F64(first_column(key)) + F64(key_width) / 2.0 }
