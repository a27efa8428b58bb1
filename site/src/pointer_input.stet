// What a mouse, a pen or a finger does on the piano.
import browser
import ./fingers
import ./game
import ./jar
import ./keyboard_hint
import ./picture/backdrop { stage }
import ./rules/hand { Finger, key_at }
import ./rules/layout { Point }
import ./sound

fn finger_of(event: PointerEvent) -> Finger { :pointer(event.id) }

fn place_of(event: PointerEvent) -> Point {
  scale = stage.width / event.width
  Point { x: stage.left + event.x * scale, y: -(stage.top + event.y * scale) }
}

// Where a press starts settles whether it plays or pours, until it's let go.
pub fn hear_down(event: PointerEvent) {
  claim before game.start_pouring(_) { last key_at returned none }
  claim before game.press_key(_, key, _) { last key_at returned found and found == key }

  if event.button != 0 { return hear_move(event) }
  keyboard_hint.retire()

  // The end of this pointer's last press may never have been reported.
  fingers.let_go(finger_of(event))
  if key_at(place_of(event)) is some(key) {
    return game.press_key(finger_of(event), key, event.time_stamp)
  }

  carry_jar(event)
  game.start_pouring(finger_of(event))
}

pub fn hear_move(event: PointerEvent) {
  claim game.start_pouring never called and game.press_key never called

  if fingers.hand.fingers.has(finger_of(event)) {
    slide_along_keys(event)
  } else {
    carry_jar(event)
  }
}

// A browser allows no sound for a finger's press until it's lifted.
pub fn hear_up(event: PointerEvent) {
  fingers.let_go(finger_of(event))
  sound.retry()
}

pub fn hear_cancel(event: PointerEvent) { fingers.let_go(finger_of(event)) }

// While one pointer pours, no other can move the jar.
fn carry_jar(event: PointerEvent) {
  if fingers.pouring is some(:pointer(id)) and id != event.id { return }
  place = place_of(event)
  jar.move_to(place.x, place.y)
}

fn slide_along_keys(event: PointerEvent) {
  for move in moves_merged_into(event) + [event] {
    game.slide_finger(finger_of(event), place_of(move), move.time_stamp)
  }
}

// A busy page gets several moves as one, and not every browser can take them apart.
fn moves_merged_into(event: PointerEvent) -> List<PointerEvent> {
  merged = browser.event_of(event.handle)?.as<browser.PointerEvent>() else return []
  if not merged.supports("getCoalescedEvents") { return [] }
  merged.get_coalesced_events().map(move => PointerEvent {
    ..event,
    x: event.x + move.client_x - merged.client_x,
    y: event.y + move.client_y - merged.client_y,
    time_stamp: event.time_stamp + move.time_stamp - merged.time_stamp,
  })
}
