// The hammers, the honey between them, and the keys that work them.
import browser
import ../rules/hammers { Hammers, most_glue }
import ../rules/hand { key_length, key_top }
import ../rules/layout { Key, first_column, key_count, key_width }
import ../rules/tune { letter_of }
import ./glazes { beech, ebony, ivory }
import ./mosaic { Area, Glaze, circle, fill_oval, grout, lay_block }
import ./sprite { Sprite }

const width = F64(key_width)
const drip_count = 5
const key_area = Area(0.0, 13.0, width, 11.0)

pub type Keyboard {
  hammers: List<Sprite>,
  keys: List<Sprite>,
  drips: List<Sprite>,
  black_key: Sprite,
}

pub fn Keyboard.new() -> Keyboard {
  black_area = Area(-1.5, 14.0, 3.0, 5.0)
  Keyboard {
    hammers: List.filled_by(key_count, key => lay_hammer(key)),
    keys: List.filled_by(key_count, key => lay_key(key)),
    drips: List.filled_by(drip_count, size => lay_drip(7 + size)),
    black_key: Sprite(black_area, pen => lay_block(pen, black_area, (_, _) => ebony)),
  }
}

fn lay_hammer(key: Key) -> Sprite {
  (shank, head) = (Area(1.7, 4.0, 1.6, 14.0), Area(0.25, 0.0, 4.5, 5.4))
  Sprite(Area(0.0, 0.0, width, 18.0), pen => {
    lay_block(pen, shank, (column, _) => beech.lighter(F64(-8 * column)), size: 0.8)
    lay_block(pen, head, (column, row) => head_glaze(key, column, row), size: 0.9)
  })
}

// A hammer's head is felt, wrapped around a core in its key's color.
fn head_glaze(key: Key, column: Int, row: Int) -> Glaze? {
  match (column, row) {
    (0 | 4, 5) => none
    (0 | 4, _) | (_, 0) => ivory.lighter(-4.0)
    else => glazes.of_key(key)
  }
}

fn lay_key(key: Key) -> Sprite {
  Sprite(key_area, pen => {
    lay_block(pen, key_area, (_, _) => ivory.lighter(3.0))
    pen.stroke_style = grout
    pen.line_width = 0.35
    pen.stroke_rect(key_area.left, key_area.top, key_area.width, key_area.height)
    fill_oval(pen, circle(2.5, 21.3, 1.6), glazes.of_key(key).lighter(8.0).css())
    pen.fill_style = grout
    pen.font = "bold 2.2px sans-serif"
    pen.text_align = :center
    pen.fill_text(letter_of(key), 2.5, 22.1)
  })
}

pub fn Keyboard.draw(self, pen: CanvasRenderingContext2D, hammers: Hammers, pressed: [Key]) {
  for key in 0..key_count {
    left = F64(first_column(key))
    @hammers[key].stamp(pen, x: left, y: -hammers.row[key].lift())
    @keys[key].stamp(pen, x: left, y: if pressed.has(key) { 0.8 } else { 0.0 })
    if pressed.has(key) {
      pen.fill_style = glazes.of_key(key).faded(0.55)
      pen.fill_rect(left, key_top, width, key_length)
    }

    if letter_of(key) is not "C" | "F" { @black_key.stamp(pen, x: left) }
  }

  for gap, glue in hammers.glue {
    if glue == 0 { continue }
    lift = min(hammers.row[gap].lift(), hammers.row[gap + 1].lift())
    @drips[glue * (drip_count - 1) / most_glue].stamp(pen, x: F64(first_column(gap + 1)), y: -lift)
  }
}

// Honey runs down between two hammers, and hangs lower the more of it there is.
fn lay_drip(length: Int) -> Sprite {
  area = Area(-1.5, 0.0, 3.0, F64(length))
  Sprite(area, pen => lay_block(pen, area, (column, row) => drip_glaze(column, length - row)))
}

fn drip_glaze(column: Int, rows_from_tip: Int) -> Glaze? {
  if rows_from_tip <= [2, 0, 3][column] { return none }
  glazes.honey.lighter(F64(8 - 7 * column))
}
