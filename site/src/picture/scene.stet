// The whole picture, from the back to the front.
import browser
import ../game
import ./backdrop { lay_backdrop, lay_case, stage }
import ./keyboard { Keyboard }
import ./sprite { Sprite, aim_at }
import ./strings { draw_strings }

pub type Scene { backdrop: Sprite, keyboard: Keyboard, case: Sprite }

pub fn Scene.new() -> Scene {
  Scene { backdrop: lay_backdrop(), keyboard: Keyboard(), case: lay_case() }
}

pub fn Scene.draw(self, pen: CanvasRenderingContext2D) {
  piano = game.piano
  aim_at(pen, stage)
  @backdrop.stamp(pen)
  draw_strings(pen, piano.hammers, game.echoes)
  @keyboard.draw(pen, piano.hammers, piano.pressed_keys())
  @case.stamp(pen)
}
