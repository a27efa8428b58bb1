// The whole picture, from the back to the front.
import browser
import ../game
import ../jar
import ../rules/piano { all_seeds }
import ./backdrop { lay_backdrop, lay_case, stage }
import ./keyboard { Keyboard }
import ./loose_tiles { LooseTiles, draw_jar }
import ./sprite { Sprite, aim_at }
import ./strings { draw_strings }

pub type Scene { backdrop: Sprite, keyboard: Keyboard, tiles: LooseTiles, case: Sprite }

pub fn Scene.new() -> Scene {
  Scene { backdrop: lay_backdrop(), keyboard: Keyboard(), tiles: LooseTiles(), case: lay_case() }
}

pub fn Scene.draw(self, pen: CanvasRenderingContext2D) {
  piano = game.piano
  aim_at(pen, stage)
  @backdrop.stamp(pen)
  draw_strings(pen, piano.hammers, game.echoes)
  @keyboard.draw(pen, piano.hammers, piano.pressed_keys())
  @tiles.draw(pen, piano.mess, piano.hammers)
  @case.stamp(pen)
  draw_held_jar(pen)
}

fn draw_held_jar(pen: CanvasRenderingContext2D) {
  tilt = if jar.grip is none { 0.45 } else { 2.3 + 0.07 * (F64(game.clock) * 0.5).sin() }
  fullness = if jar.stuff == :seed { F64(game.piano.seeds_in_jar) / F64(all_seeds) } else { 1.0 }
  draw_jar(pen, jar.stuff, jar.spout, tilt, fullness)
}
