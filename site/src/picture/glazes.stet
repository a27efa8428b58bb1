// The colors that several parts of the picture share.
import ../rules/layout { Key }
import ./mosaic { Glaze }

pub const gold = Glaze(44.0, 95.0, 58.0)
pub const ivory = Glaze(42.0, 65.0, 90.0)
pub const walnut = Glaze(16.0, 55.0, 30.0)
pub const beech = Glaze(30.0, 58.0, 58.0)
pub const crimson = Glaze(350.0, 78.0, 48.0)
pub const honey = Glaze(38.0, 100.0, 52.0)
pub const chalk = Glaze(300.0, 60.0, 96.0)
pub const fur = Glaze(27.0, 88.0, 58.0)
pub const ebony = Glaze(262.0, 30.0, 18.0)

// Each letter has its own color, like the stickers on a school's keys.
pub fn of_key(key: Key) -> Glaze {
  Glaze([354.0, 24.0, 52.0, 115.0, 176.0, 268.0, 318.0][key % 7], 88.0, 58.0)
}
