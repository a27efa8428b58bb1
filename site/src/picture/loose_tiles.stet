// The seeds, honey and chalk that are lying or flying about, and what they're poured from.
import browser
import ../rules/hammers { Hammers }
import ../rules/heaps { Stuff, Tile }
import ../rules/layout { Point, floor_width }
import ../rules/mess { Mess }
import ./glazes { beech, crimson, ivory }
import ./mosaic { Area, Glaze, Oval, fill_oval, grout, lay_block, lay_tile, wobble }
import ./sprite { Sprite, placed }

pub type LooseTiles { tiles: List<Sprite>, stale_seed: Sprite }

pub fn LooseTiles.new() -> LooseTiles {
  area = Area(-1.0, -1.0, 2.0, 2.0)
  LooseTiles {
    tiles: Stuff.all.map(stuff => Sprite(area, pen => lay(pen, stuff))),
    stale_seed: Sprite(area, pen => lay_seed(pen, "#a8a5b0", "#55505e")),
  }
}

fn lay(pen: CanvasRenderingContext2D, stuff: Stuff) {
  match stuff {
    :seed => lay_seed(pen, "#fff06e", "#c98a1b")
    :honey => {
      lay_tile(pen, 0.0, 0.0, 1.35, glazes.honey.lighter(-18.0))
      lay_tile(pen, 0.0, 0.0, 1.1, glazes.honey)
      lay_tile(pen, -0.2, -0.2, 0.35, glazes.honey.lighter(36.0))
    }
    :chalk => {
      lay_tile(pen, 0.0, 0.0, 1.25, Glaze(270.0, 30.0, 62.0))
      lay_tile(pen, 0.0, 0.0, 1.0, glazes.chalk.lighter(5.0))
    }
  }
}

fn lay_seed(pen: CanvasRenderingContext2D, husk: Str, stripe: Str) {
  for (across, down, color) in [(0.92, 0.62, grout), (0.76, 0.47, husk), (0.7, 0.15, stripe)] {
    fill_oval(pen, Oval { across, down }, color)
  }
}

pub fn LooseTiles.draw(self, pen: CanvasRenderingContext2D, mess: Mess, hammers: Hammers) {
  for column in 0..floor_width {
    (x, lift) = (F64(column) + 0.5, hammers.lift_at(column))
    for level, tile in mess.heaps.columns[column] {
      tilt = if tile.stuff == :seed { 0.6 * wobble(x, F64(level)) } else { 0.0 }
      draw_tile(pen, @sprite_of(tile, mess.clock), x, -lift - F64(level) - 0.5, tilt)
    }
  }

  for tile in mess.fliers {
    if tile.is_sneezed { draw_streak(pen, tile.x, -tile.y, tile.dx, -tile.dy) }
    spin = if tile.stuff == :honey { 0.0 } else { tile.x + 4.0 * tile.dy }
    draw_tile(pen, @sprite_of(tile.as_tile(), mess.clock), tile.x, -tile.y, spin)
  }
}

fn LooseTiles.sprite_of(self, tile: Tile, now: Size) -> read Sprite {
  if tile.stuff == :seed and not tile.is_fresh_seed(now) {
    @stale_seed
  } else {
    @tiles[Int(tile.stuff)]
  }
}

pub fn LooseTiles.draw_seed(self, pen: CanvasRenderingContext2D, x: F64, y: F64, angle: F64) {
  draw_tile(pen, @tiles[Int(Stuff.seed)], x, y, angle)
}

fn draw_tile(pen: CanvasRenderingContext2D, sprite: Sprite, x: F64, y: F64, angle: F64) {
  if angle == 0.0 {
    sprite.stamp(pen, x: x, y: y)
  } else {
    placed(pen, x, y, angle, () => sprite.stamp(pen))
  }
}

fn draw_streak(pen: CanvasRenderingContext2D, x: F64, y: F64, dx: F64, dy: F64) {
  pen.stroke_style = "#fff3b099"
  pen.line_width = 0.45
  pen.begin_path()
  pen.move_to(x, y)
  pen.line_to(x - 4.0 * dx, y - 4.0 * dy)
  pen.stroke()
}

// A jar is drawn with its mouth at the spout. `fullness` is from 0 to 1.
pub fn draw_jar(
  pen: CanvasRenderingContext2D,
  stuff: Stuff,
  spout: Point,
  tilt: F64,
  fullness: F64,
) {
  placed(pen, spout.x, -spout.y, tilt, () => {
    pen.fill_style = grout
    pen.fill_rect(-2.75, -0.25, 5.5, 10.5)
    pen.fill_rect(-3.75, 1.75, 7.5, 7.5)
    lay_block(
      pen,
      Area(-3.5, 0.0, 7.0, 10.0),
      (column, row) => jar_glaze(stuff, column, row, fullness),
    )
  })
}

fn jar_glaze(stuff: Stuff, column: Int, row: Int, fullness: F64) -> Glaze? {
  if column is 0 | 6 and row is not 2..=8 { return none }
  if row == 0 { return crimson }
  if column is 0 | 6 or row is 1 | 9 or F64(8 - row) >= 7.0 * fullness {
    return Glaze(186.0, 70.0, 80.0)
  }

  match stuff {
    :seed => if (column + row) % 2 == 0 { ivory.lighter(-10.0) } else { beech.lighter(-26.0) }
    :honey => glazes.honey
    :chalk => glazes.chalk
  }
}
