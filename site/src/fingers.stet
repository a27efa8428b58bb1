// All that the player is holding down, and what ends each press.
//
// - A pour or a key ends when the finger that began it lets go, and no other finger can end it.
// - The space bar and Enter let go when the piano loses the focus.
// - The pour and all the keys end when the report opens.
// - Everything ends when the window is left.
// - If a release goes unreported, the pointer's next move or press stands in for it, as
//   `check_buttons` says.
import browser
import ./rules/hand { Finger, Hand }
import ./rules/layout { Key, Point }

// The one finger that's holding the jar tipped, and those that came down on the keys.
pub var pouring: Finger? = none
pub var hand = Hand()
pub var has_poured = false

// The pointers that are down anywhere in the window, whatever they're holding.
var pointers_down = Set<Finger>()
pub live is_any_pointer_down = not @pointers_down.is_empty()

// A task can miss a quick press and release, but it can't miss this going up.
pub var pointer_presses = 0

pub fn is_holding_jar_or_keys() -> Bool { @pouring is not none or not @hand.fingers.is_empty() }

pub fn tip_jar(finger: Finger) {
  @pouring = finger
  @has_poured = true
}

pub fn hold_key(finger: Finger, key: Key) { @hand.press(finger, key) }

// Returns the keys that it slides onto.
pub fn slide(finger: Finger, place: Point) -> List<Key> { @hand.slide(finger, place) }

pub fn let_go(finger: Finger) {
  if @pouring == finger { @pouring = none }
  @hand.lift(finger)
}

pub fn let_go_of_keyboard() {
  let_go(:space_bar)
  let_go(:enter)
}

pub fn let_go_of_jar_and_keys() {
  @pouring = none
  @hand = Hand()
}

// A button or a key that's let go in another window is never reported.
task let_go_on_leaving {
  loop {
    await Window.wait_for(["blur", "visibilitychange"])
    let_go_of_jar_and_keys()
    @pointers_down = Set<Finger>()
  }
}

pub fn watch_pointers() {
  window.on_pointerdown(event => {
    _ = @pointers_down.add(:pointer(event.pointer_id))
    @pointer_presses += 1
  })

  window.on_pointerup(event => forget(:pointer(event.pointer_id)))
  window.on_pointercancel(event => forget(:pointer(event.pointer_id)))

  // This hears a move before the piano can take it for a slide.
  window.on_pointermove(
    event => check_buttons(:pointer(event.pointer_id), event.buttons),
    capture: true,
  )
}

// There's no pointerup for a button that's let go while another is held, or over the browser's own
// menu, but each move says which buttons are held. A key needs the main one, and any of them keeps
// a pointer down. No move ends a pour, which lasts until the piano hears its pointer go up or down.
fn check_buttons(pointer: Finger, buttons: Int) {
  if buttons & 1 == 0 { @hand.lift(pointer) }
  if buttons == 0 { forget(pointer) }
}

fn forget(pointer: Finger) { _ = @pointers_down.swap_remove(pointer) }
