// Ways of laying tiles. The pen's unit is one loose tile, and its y runs down the screen.
import browser
import math { tau }

pub const grout = "#241537"

const joint_width = 0.13

pub data Glaze { hue: F64, saturation: F64, lightness: F64 }

pub fn Glaze.new(hue: F64, saturation: F64, lightness: F64) -> Glaze {
  Glaze { hue, saturation, lightness }
}

pub fn Glaze.lighter(self, amount: F64) -> Glaze { Glaze(@hue, @saturation, @lightness + amount) }

pub fn Glaze.css(self) -> Text { "hsl({@hue.round()} {@saturation}% {@lightness.round()}%)" }

pub fn Glaze.faded(self, opacity: F64) -> Text {
  "hsl({@hue} {@saturation}% {@lightness}% / {opacity.to_fixed(2)})"
}

// A number from -1 to 1 that looks random, but is always the same for the same place.
pub fn wobble(x: F64, y: F64) -> F64 {
  noise = (x * 12.9898 + y * 78.233).sin() * 43758.5453
  (noise - noise.floor()) * 2.0 - 1.0
}

// Lays one tile around a point. No two are cut or glazed quite alike.
pub fn lay_tile(
  pen: CanvasRenderingContext2D,
  x: F64,
  y: F64,
  size: F64,
  glaze: Glaze,
  angle: F64 = 0.0,
) {
  fired = Glaze { ..glaze, hue: glaze.hue + 5.0 * wobble(y, x) }
  pen.fill_style = fired.lighter(4.5 * wobble(x, y)).css()
  pen.begin_path()
  for corner in [0.5, 1.5, 2.5, 3.5] {
    radius = (size - joint_width * min(size, 1.0)) * (0.71 + 0.045 * wobble(x + corner, y))
    turn = angle + corner * tau / 4.0
    pen.line_to(x + radius * turn.cos(), y + radius * turn.sin())
  }

  pen.fill()
}

pub data Area { left: F64, top: F64, width: F64, height: F64 }

pub fn Area.new(left: F64, top: F64, width: F64, height: F64) -> Area {
  Area { left, top, width, height }
}

// Fills an area with rows of tiles. `glaze_at` is given each one's column and row.
pub fn lay_block(
  pen: CanvasRenderingContext2D,
  area: Area,
  glaze_at: fn(Int, Int) -> Glaze?,
  size: F64 = 1.0,
) {
  for row in 0..tiles_across(area.height, size) {
    for column in 0..tiles_across(area.width, size) {
      glaze = glaze_at(column, row) else continue
      (left, top) = (area.left + F64(column) * size, area.top + F64(row) * size)
      pen.fill_style = glaze.lighter(-24.0).css()
      pen.fill_rect(left, top, size, size)
      lay_tile(pen, left + size / 2.0, top + size / 2.0, size, glaze)
    }
  }
}

pub data Oval { x: F64 = 0.0, y: F64 = 0.0, across: F64, down: F64 }

pub fn circle(x: F64, y: F64, radius: F64) -> Oval { Oval { x, y, across: radius, down: radius } }

pub fn fill_oval(pen: CanvasRenderingContext2D, oval: Oval, color: Str) {
  pen.fill_style = color
  pen.begin_path()
  pen.ellipse(oval.x, oval.y, oval.across, oval.down, 0, 0, tau)
  pen.fill()
}

// Fills an oval with rings of tiles. `glaze_at` is given each one's place, from -1 to 1 each way.
pub fn lay_oval(
  pen: CanvasRenderingContext2D,
  oval: Oval,
  glaze_at: fn(F64, F64) -> Glaze,
  size: F64 = 0.8,
) {
  fill_oval(pen, Oval { ..oval, across: oval.across + 0.25, down: oval.down + 0.25 }, grout)
  fill_oval(pen, oval, glaze_at(0.0, 0.0).lighter(-22.0).css())
  for ring in 0..tiles_across(min(oval.across, oval.down), size) {
    inset = (F64(ring) + 0.5) * size
    (across, down) = (oval.across - inset, oval.down - inset)
    for angle in angles_around((across + down) / 2.0, size) {
      (x, y) = (across * angle.cos(), down * angle.sin())
      glaze = glaze_at(x / oval.across, y / oval.down)
      lay_tile(pen, oval.x + x, oval.y + y, size, glaze, angle: angle)
    }
  }
}

// The angles at which tiles fit around a circle.
pub fn angles_around(radius: F64, size: F64) -> List<F64> {
  count = max(tiles_across(tau * radius, size), 1)
  List.filled_by(count, i => (F64(i) + wobble(radius, size)) * tau / F64(count))
}

pub fn tiles_across(length: F64, size: F64) -> Size {
  (length / size).round().to_int_clamped(0, 9999)
}
