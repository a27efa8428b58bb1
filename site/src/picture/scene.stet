// The whole picture, from the back to the front.
import browser
import ../echoes
import ../fingers
import ../game
import ../jar
import ../rules/day { Day }
import ../rules/hamster { Hamster }
import ../rules/mood { remark_of }
import ../rules/piano { all_seeds }
import ./backdrop { lay_backdrop, lay_case, stage }
import ./bubble { draw_bubble }
import ./cage { Cage, feet_of }
import ./keyboard { Keyboard }
import ./loose_tiles { LooseTiles, draw_jar }
import ./marks { draw_marks, lay_mark }
import ./portrait { Portrait }
import ./sprite { Sprite, aim_at }
import ./strings { draw_strings }

pub type Scene {
  day: Day,
  backdrop: Sprite,
  mark: Sprite,
  keyboard: Keyboard,
  tiles: LooseTiles,
  portrait: Portrait,
  cage: Cage,
  case: Sprite,
}

pub fn Scene.new() -> Scene {
  Scene {
    day: game.piano.day,
    backdrop: lay_backdrop(game.piano.day),
    mark: lay_mark(),
    keyboard: Keyboard(),
    tiles: LooseTiles(),
    portrait: Portrait(),
    cage: Cage(),
    case: lay_case(),
  }
}

pub fn Scene.draw(edit self, pen: CanvasRenderingContext2D) {
  piano = game.piano
  if @day != piano.day {
    @day = piano.day
    @backdrop = lay_backdrop(@day)
  }

  aim_at(pen, stage)
  @backdrop.stamp(pen)
  @cage.draw(pen, piano.hamster, game.clock)
  draw_strings(pen, piano.hammers, echoes.ringing)
  if piano.job.is_latched() {
    @cage.draw_shut_door(pen)
    draw_marks(pen, @mark, piano.day)
  }

  @tiles.draw(pen, piano.mess, piano.hammers)
  @draw_hamster(pen, piano.hamster)
  @cage.draw_bowl(pen, piano.hamster.bowl, @tiles)
  if piano.job.is_latched() { @cage.draw_padlock(pen) }
  draw_held_jar(pen)

  // The hammers go in front of all that moves, so that nothing can hide one as it strikes.
  @keyboard.draw(pen, piano.hammers, piano.pressed_keys() + fingers.hand.keys_down())
  @case.stamp(pen)
}

fn Scene.draw_hamster(self, pen: CanvasRenderingContext2D, hamster: Hamster) {
  (x, y) = feet_of(hamster)
  @portrait.draw(pen, hamster, (x, y), game.clock)
  if remark_of(hamster) is some(words) {
    draw_bubble(pen, words, x + 3.0 * hamster.facing.sign, y - 15.5)
  }
}

fn draw_held_jar(pen: CanvasRenderingContext2D) {
  tilt = if fingers.pouring is none { 0.45 } else { 2.3 + 0.07 * (F64(game.clock) * 0.5).sin() }
  fullness = if jar.stuff == :seed { F64(game.piano.seeds_in_jar) / F64(all_seeds) } else { 1.0 }
  draw_jar(pen, jar.stuff, jar.spout, tilt, fullness)
  if not fingers.has_poured {
    draw_bubble(pen, "Press and hold to pour", jar.spout.x, -jar.spout.y - 2.0)
  }
}
