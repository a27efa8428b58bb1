// The player's fingers on the keys.
import browser
import ./game
import ./rules/hand { Finger, Hand }
import ./rules/layout { Key, Point }

pub var hand = Hand()
pub var has_pointed = false

pub fn press(finger: Finger, key: Key, time_stamp: F64) {
  if finger is :pointer(_) { @has_pointed = true }
  @hand.press(finger, key)
  game.play_key(key, time_stamp)
}

pub fn slide(finger: Finger, place: Point, time_stamp: F64) {
  for key in @hand.slide(finger, place) { game.play_key(key, time_stamp) }
}

pub fn lift(finger: Finger) { @hand.lift(finger) }

pub fn lift_all() { @hand = Hand() }

// There's no pointerup for a main button that's let go while another is held. This hears the move
// that comes in its place before the piano can take it for a slide.
pub fn watch() {
  window.on_pointermove(
    event => if event.buttons & 1 == 0 { lift(:pointer(event.pointer_id)) },
    capture: true,
  )
}

// A button or a key that's let go in another window is never reported.
task lift_all_on_leaving {
  loop {
    await Window.wait_for(["blur", "visibilitychange"])
    lift_all()
  }
}
