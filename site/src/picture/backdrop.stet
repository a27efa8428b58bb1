// The parts of the piano that never move. Each day has its own sky over the soundboard.
import browser
import math { tau }
import ../rules/day { Day }
import ./glazes { crimson, gold, ivory, walnut }
import ./mosaic { Area, Glaze, angles_around, circle, lay_block, lay_oval, lay_tile }
import ./sprite { Sprite }

// All that the canvas shows. Its origin is the same as the rules' origin.
pub const stage = Area(-2.0, -58.0, 168.0, 84.0)

// The sun rises behind the cage.
const sun_x = 152.0
const sun_y = -6.0

const sky_tile = 1.3

// The sky is its own color beside the sun, and its hue turns by `drift` with each tile from there.
data Colors { sky: Glaze, drift: F64, frame_hue: F64 }

table colors_of(day: Day) -> Colors {
  :monday    => Colors { sky: Glaze(165.0, 72.0, 43.0), drift: 0.5, frame_hue: 372.0 }
  :tuesday   => Colors { sky: Glaze(85.0, 62.0, 33.0), drift: 0.5, frame_hue: 215.0 }
  :wednesday => Colors { sky: Glaze(305.0, 58.0, 44.0), drift: -0.3, frame_hue: 175.0 }
  :thursday  => Colors { sky: Glaze(205.0, 75.0, 20.0), drift: 0.3, frame_hue: 295.0 }
  :friday    => Colors { sky: Glaze(372.0, 70.0, 39.0), drift: -0.3, frame_hue: 55.0 }
}

// The lower edge of the iron frame, from which the strings hang.
pub fn frame_edge(x: F64) -> F64 { -42.0 - 9.5 * (x / 164.0 * tau / 2.0).cos() }

pub fn lay_backdrop(day: Day) -> Sprite {
  Sprite(stage, pen => {
    lay_soundboard(pen, colors_of(day))
    lay_iron_frame(pen, colors_of(day).frame_hue)
    lay_block(pen, Area(0.0, 0.0, 164.0, 14.0), (_, row) => Glaze(258.0, 48.0, 31.0 - F64(row)))
    lay_bed(pen)
  })
}

fn lay_soundboard(pen: CanvasRenderingContext2D, colors: Colors) {
  pen.fill_style = "#1d2f6b"
  pen.fill_rect(stage.left, stage.top, stage.width, stage.height)
  for ring in 0..126 {
    radius = F64(ring) * sky_tile
    for angle in angles_around(radius, sky_tile) {
      (x, y) = (sun_x + radius * angle.cos(), sun_y + radius * angle.sin())
      if -1.0 < x < 165.0 and frame_edge(x) - 1.0 < y < 1.0 {
        lay_tile(pen, x, y, sky_tile, sky_glaze(colors, radius, angle), angle: angle)
      }
    }
  }
}

fn sky_glaze(colors: Colors, radius: F64, angle: F64) -> Glaze {
  ray = (angle * 44.0).sin()
  if radius < 17.0 { return Glaze(52.0 - radius / 2.0, 100.0, 86.0 - radius) }
  if radius < 22.0 + 3.5 * (angle * 16.0).sin() { return Glaze(36.0, 100.0, 62.0) }
  glaze = Glaze { ..colors.sky, hue: colors.sky.hue + radius * colors.drift }
  glaze.lighter(if ray > 0.0 { 8.0 } else { 0.0 })
}

fn lay_iron_frame(pen: CanvasRenderingContext2D, hue: F64) {
  for column in 0..138 {
    x = F64(column) * 1.2
    slope = (frame_edge(x + 0.5) - frame_edge(x - 0.5)).atan()
    pen.fill_style = "#7a2145"
    pen.fill_rect(x - 0.6, stage.top, 1.25, frame_edge(x) - stage.top)
    for course in 0..22 {
      y = frame_edge(x) - F64(course) * 1.2
      lay_tile(pen, x, y, 1.2, frame_glaze(hue, column, course), angle: slope)
    }
  }

  for x in [77.0, 91.0, 108.0, 128.0, 151.0] { lay_rosette(pen, x) }
}

fn frame_glaze(hue: F64, column: Int, course: Int) -> Glaze {
  match course {
    0..=2 => gold
    3 => if column % 2 == 0 { ivory } else { crimson }
    else => Glaze(hue - 2.5 * F64(course), 82.0, 63.0)
  }
}

// A rosette is as large as the frame has room for.
fn lay_rosette(pen: CanvasRenderingContext2D, x: F64) {
  (top, bottom) = (stage.top + 3.5, frame_edge(x) - 6.0)
  lay_oval(pen, circle(x, (top + bottom) / 2.0, (bottom - top) / 2.0), (across, down) => {
    distance = across.hypot(down)
    if distance < 0.22 or distance > 0.86 { return gold }
    is_petal = distance < 0.56 + 0.26 * (down.atan2(across) * 6.0).cos()
    if is_petal { ivory } else { Glaze(186.0, 75.0, 40.0) }
  })
}

// He sleeps on a yellow duster, on a stack of hymn books.
fn lay_bed(pen: CanvasRenderingContext2D) {
  for book, hue in [145.0, 352.0, 212.0] {
    area = Area(F64(book % 2), 1.0 + 4.0 * F64(book), 13.0, 4.0)
    lay_block(pen, area, (column, row) => {
      if row is 1..=2 and column > 0 { ivory } else { Glaze(hue, 62.0, 42.0) }
    })
  }

  lay_block(pen, Area(0.0, 0.0, 15.0, 2.0), (column, row) => {
    if row == 1 and column % 2 == 0 { crimson } else { Glaze(52.0, 95.0, 66.0) }
  })
}

// The wooden case, which goes in front of everything else.
pub fn lay_case() -> Sprite { Sprite(stage, pen => lay_block(pen, stage, case_glaze)) }

fn case_glaze(column: Int, row: Int) -> Glaze? {
  if row is not 2..=81 or column is not 2..=165 { return walnut }
  if row is 70..=71 { return crimson }
  if row < 70 or column is 17..=136 { return none }

  // The blocks at each end of the keyboard are inlaid with diamonds.
  is_inlay = [9, 142, 151, 160].any(middle => (column - middle).abs() + (row - 77).abs() is 0 | 3)
  if is_inlay { gold } else { walnut.lighter(6.0) }
}
