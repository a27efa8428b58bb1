// The strings, which shake and light up when they're struck, and turn furry with chalk.
import browser
import math { pi }
import ../echoes { Echo, echo_ticks }
import ../rules/hammers { Dust, Hammers, string_height }
import ../rules/layout { Key, key_count, middle_of }
import ./backdrop { frame_edge }
import ./glazes { gold }
import ./mosaic { Oval, circle, fill_oval, grout, lay_tile, wobble }

pub fn draw_strings(pen: CanvasRenderingContext2D, hammers: Hammers, echoes: [Echo]) {
  for key in 0..key_count {
    echo = echoes.last_where(each => each.note.key == key)
    strength = echo.map(each => strength_of(each)) else 0.0
    draw_glow(pen, key, strength)
    draw_string(pen, key, strength * (F64(echo?.age else 0) * 1.3).cos())
    draw_dust(pen, key, hammers.row[key].dust)
    if hammers.row[key].is_touching_string() { draw_spark(pen, key) }
  }

  for echo in echoes {
    if not echo.note.is_muffled() { draw_crotchet(pen, echo) }
  }
}

fn strength_of(echo: Echo) -> F64 {
  left = 1.0 - F64(echo.age) / F64(echo_ticks)
  left * left * echo.note.clearness()
}

fn draw_glow(pen: CanvasRenderingContext2D, key: Key, strength: F64) {
  if strength == 0.0 { return }

  x = middle_of(key)
  glaze = glazes.of_key(key)
  glow = pen.create_linear_gradient(0, 0, 0, frame_edge(x))
  glow.add_color_stop(0, glaze.faded(strength))
  glow.add_color_stop(1, glaze.faded(0.3 * strength))
  pen.fill_style = glow
  pen.global_composite_operation = :screen
  pen.fill_rect(x - 2.5, frame_edge(x), 5, -frame_edge(x))
  pen.global_composite_operation = :source_over
}

// Bass strings are thicker, and shake in longer waves.
fn draw_string(pen: CanvasRenderingContext2D, key: Key, swing: F64) {
  x = middle_of(key)
  top = frame_edge(x) - 1.2
  pen.begin_path()
  for step in 0..=24 {
    along = F64(step) / 24.0
    wave = (along * pi * F64(2 + key / 6)).sin()
    pen.line_to(x + 1.2 * swing * wave, top - along * (top + string_height))
  }

  thickness = 0.5 - 0.011 * F64(key)
  for (color, width) in [("#24153780", thickness + 0.3), ("#ffe0a3", thickness)] {
    pen.stroke_style = color
    pen.line_width = width
    pen.stroke()
  }

  for y in [top, -string_height - 0.5] {
    fill_oval(pen, circle(x, y, 0.9), grout)
    fill_oval(pen, circle(x, y, 0.65), glazes.of_key(key).css())
  }
}

fn draw_dust(pen: CanvasRenderingContext2D, key: Key, dust: Dust) {
  for speck in 0..dust * 3 {
    y = -string_height - 1.6 - F64(speck) * 0.55
    lean = wobble(F64(key), y)
    lay_tile(pen, middle_of(key) + 0.65 * lean, y, 1.15, glazes.chalk, angle: lean)
  }
}

fn draw_spark(pen: CanvasRenderingContext2D, key: Key) {
  for ray in 1..=5 {
    angle = F64(ray) * pi / 6.0
    for (distance, size) in [(2.2, 0.7), (3.3, 1.0)] {
      (x, y) = (middle_of(key) + distance * angle.cos(), -string_height - distance * angle.sin())
      lay_tile(pen, x, y, size, gold.lighter(28.0), angle: -angle)
    }
  }
}

fn draw_crotchet(pen: CanvasRenderingContext2D, echo: Echo) {
  age = F64(echo.age) / F64(echo_ticks)
  (x, y) = (middle_of(echo.note.key) + 2.0 + (age * 7.0).sin(), -9.0 - 22.0 * age)
  color = glazes.of_key(echo.note.key).lighter(24.0).faded(1.0 - age * age)
  fill_oval(pen, Oval { x, y, across: 1.1, down: 0.85 }, color)
  pen.fill_rect(x + 0.7, y - 3.6, 0.4, 3.6)
}
