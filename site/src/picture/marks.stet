// Marks the hammers that the day's job is about.
import browser
import ../rules/day { Day }
import ../rules/job { thursdays_seat, top_three }
import ../rules/layout { Key, first_column, key_width }
import ./glazes { ivory }
import ./mosaic { Area, Glaze, lay_block }
import ./sprite { Sprite }

// Honey and chalk both show up against this.
const blue = Glaze(198.0, 100.0, 52.0)

// He stops a hammer short of a seed. On Friday that's still near enough to the treble, if the seed
// is on any of these.
table marked_keys(day: Day) -> List<Key> {
  :tuesday or :friday   => top_three
  :thursday             => [thursdays_seat]
  :monday or :wednesday => []
}

// An arrow hangs above his head, and the wall behind the hammer is painted to match.
pub fn lay_mark() -> Sprite {
  width = F64(key_width)
  Sprite(Area(0.0, -27.0, width, 40.0), pen => {
    lay_block(pen, Area(0.0, 0.0, width, 13.0), (_, _) => blue)
    lay_block(pen, Area(0.05, -26.0, 4.9, 7.0), arrow_glaze, size: 0.7)
  })
}

fn arrow_glaze(column: Int, row: Int) -> Glaze? {
  to_edge = (if row < 6 { 2 } else { 9 - row }) - (column - 3).abs()
  if to_edge < 0 { return none }
  if to_edge == 0 or row == 0 { ivory.lighter(8.0) } else { blue }
}

pub fn draw_marks(pen: CanvasRenderingContext2D, mark: Sprite, day: Day) {
  for key in marked_keys(day) { mark.stamp(pen, x: F64(first_column(key))) }
}
