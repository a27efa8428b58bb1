// What the computer's keyboard does while the piano has the focus.
import ./fingers
import ./game
import ./jar
import ./keyboard_hint
import ./rules/layout { column_at, nearest_key }

const arrow_step = 2.5

pub fn hear_keydown(event: KeyEvent) {
  if event.alt or event.ctrl or event.meta { return }
  (x, y) = (jar.spout.x, jar.spout.y)
  match event.key {
    "ArrowLeft" => jar.move_to(x - arrow_step, y)
    "ArrowRight" => jar.move_to(x + arrow_step, y)
    "ArrowUp" => jar.move_to(x, y + arrow_step)
    "ArrowDown" => jar.move_to(x, y - arrow_step)
    " " => {
      keyboard_hint.retire()
      game.start_pouring(:space_bar)
    }
    "Enter" => if not event.repeat {
      game.press_key(:enter, nearest_key(column_at(x)), event.time_stamp)
    }
    else => return
  }

  event.prevent_default()
}

pub fn hear_keyup(event: KeyEvent) {
  if event.key == " " { fingers.let_go(:space_bar) }
  if event.key == "Enter" { fingers.let_go(:enter) }
}
