// The cage at the treble end, with its wheel and its bowl.
import browser
import math { tau }
import ../rules/hamster { Hamster }
import ./glazes { beech, crimson, ebony, gold, ivory }
import ./loose_tiles { LooseTiles }
import ./mosaic { Area, Glaze, angles_around, grout, lay_block, lay_tile, wobble }
import ./sprite { Sprite, placed }

const wheel_x = 152.0
const wheel_y = -11.2
const wheel_radius = 10.2
const trotting_speed = 0.2
const bowl_rows = 14

const wire = Glaze(262.0, 55.0, 42.0)
const sawdust = beech.lighter(16.0)
const tray = Glaze(150.0, 62.0, 40.0)

pub type Cage { frame: Sprite, wheel: Sprite, bowl: Sprite, door: Sprite, padlock: Sprite }

pub fn Cage.new() -> Cage {
  bowl_area = Area(139.0, -3.0, 9.0, 3.0)
  door_area = Area(138.0, -13.0, 2.0, 13.0)
  Cage {
    frame: Sprite(Area(134.0, -33.0, 31.0, 46.0), pen => {
      lay_bars_and_roof(pen)
      lay_base(pen)
    }),
    wheel: Sprite(Area(-12.0, -12.0, 24.0, 24.0), pen => lay_wheel(pen)),
    bowl: Sprite(bowl_area, pen => lay_block(pen, bowl_area, bowl_glaze)),
    door: Sprite(door_area, pen => lay_block(pen, door_area, (_, _) => crimson)),
    padlock: Sprite(Area(139.0, -14.0, 9.0, 10.0), pen => lay_padlock(pen)),
  }
}

fn bowl_glaze(column: Int, row: Int) -> Glaze? {
  if row == 2 and column is 0 | 8 { return none }
  if row == 1 { ivory } else { Glaze(212.0, 85.0, 50.0) }
}

fn lay_bars_and_roof(pen: CanvasRenderingContext2D) {
  // The first bar is the door, which has been slid up.
  for bar in 0..=8 {
    length = if bar == 0 { 11.4 } else { 24.0 }
    lay_block(pen, Area(138.2 + 3.1 * F64(bar), -24.0, 0.6, length), (_, _) => wire, size: 0.6)
  }

  lay_block(pen, Area(137.0, -13.0, 3.0, 1.0), (_, _) => crimson)
  lay_block(pen, Area(136.0, -31.0, 29.0, 8.0), (column, row) => {
    if (column - 14).abs() > 2 * row { none } else { wire.lighter(F64(row % 2) * 16.0) }
  })
}

fn lay_padlock(pen: CanvasRenderingContext2D) {
  pen.stroke_style = grout
  pen.line_width = 1.6
  pen.begin_path()
  pen.arc(143.5, -10.0, 2.0, tau / 2.0, tau)
  pen.stroke()
  pen.stroke_style = "#e6ecf5"
  pen.line_width = 0.9
  pen.stroke()

  pen.fill_style = grout
  pen.fill_rect(139.6, -10.4, 7.8, 5.8)
  lay_block(pen, Area(140.0, -10.0, 7.0, 5.0), (column, row) => {
    if column == 3 and row is 1..=3 { ebony } else { gold }
  })
}

// The doorstep, the tray of sawdust, and his nameplate.
fn lay_base(pen: CanvasRenderingContext2D) {
  lay_block(pen, Area(135.0, 0.0, 3.0, 2.0), (_, _) => beech)
  lay_block(pen, Area(138.0, 0.0, 26.0, 12.0), (_, row) => if row < 2 { sawdust } else { tray })
  lay_block(pen, Area(142.0, 4.0, 18.0, 6.0), (column, row) => {
    if column is 0 | 17 or row is 0 | 5 { gold } else { ivory.lighter(4.0) }
  })

  pen.fill_style = grout
  pen.font = "bold 3.2px Georgia, serif"
  pen.text_align = :center
  pen.fill_text("GERALD", 151, 8.1)
}

fn lay_wheel(pen: CanvasRenderingContext2D) {
  for spoke in 0..6 {
    angle = F64(spoke) * tau / 6.0
    for step in 1..14 {
      (x, y) = (0.75 * F64(step) * angle.cos(), 0.75 * F64(step) * angle.sin())
      lay_tile(pen, x, y, 0.8, crimson.lighter(14.0), angle: angle)
    }
  }

  pen.stroke_style = grout
  pen.line_width = 1.6
  pen.begin_path()
  pen.arc(0, 0, wheel_radius, 0, tau)
  pen.stroke()
  for i, angle in angles_around(wheel_radius, 1.33) {
    glaze = if i % 4 == 0 { ivory } else { crimson }
    lay_tile(pen, wheel_radius * angle.cos(), wheel_radius * angle.sin(), 1.33, glaze, angle: angle)
  }
}

// Where his feet are in the picture. Once he's home, he trots from the door into his wheel.
pub fn feet_of(hamster: Hamster) -> (F64, F64) {
  :home(ticks) = hamster.posture else return (hamster.x, -hamster.y())
  x = min(hamster.x + trotting_speed * F64(ticks), wheel_x)
  along = (x - hamster.x) / (wheel_x - hamster.x)
  (x, -(1.0 - along) * hamster.y() - along * 2.2)
}

pub fn Cage.draw(self, pen: CanvasRenderingContext2D, hamster: Hamster, clock: Int) {
  @frame.stamp(pen)
  spin = if feet_of(hamster).0 == wheel_x { 0.06 * F64(clock) } else { 0.0 }
  placed(pen, wheel_x, wheel_y, spin, () => @wheel.stamp(pen))
}

// The seeds are heaped in a triangle, which has room for all that he can bring in.
pub fn Cage.draw_bowl(self, pen: CanvasRenderingContext2D, seeds: Size, tiles: LooseTiles) {
  var left: Int = seeds
  for row in 0..bowl_rows {
    for place in 0..min(bowl_rows - row, left) {
      (x, y) = (140.0 + 0.27 * F64(row + 2 * place), -3.2 - 0.4 * F64(row))
      tiles.draw_seed(pen, x, y, wobble(x, y))
    }

    left = max(left - (bowl_rows - row), 0)
  }

  @bowl.stamp(pen)
}

pub fn Cage.draw_shut_door(self, pen: CanvasRenderingContext2D) { @door.stamp(pen) }

pub fn Cage.draw_padlock(self, pen: CanvasRenderingContext2D) { @padlock.stamp(pen) }
