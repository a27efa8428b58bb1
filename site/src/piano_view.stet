// The canvas, with the handlers that pour into it and play its keys.
import browser
import ./fingers
import ./frames
import ./game
import ./jar
import ./picture/backdrop { stage }
import ./picture/sprite { pixels_in }
import ./rules/hand { key_at }
import ./rules/layout { Point, column_at, nearest_key }
import ./sound

pub const key_hint =
  "The arrow keys move the jar, the space bar pours, and Enter plays the key below."

const arrow_step = 2.5

// Any of the mouse's buttons gives the piano the focus, but the hint is for keyboard players.
var has_focus = false
var was_clicked = false

pub live needs_key_hint =
  @has_focus and not (@was_clicked or fingers.has_poured or fingers.has_pointed)

fn place_of(event: PointerEvent) -> Point {
  scale = stage.width / event.width
  Point { x: stage.left + event.x * scale, y: -(stage.top + event.y * scale) }
}

// Where a press starts settles whether it plays or pours, until it's let go.
fn press(event: PointerEvent) {
  claim before game.start_pouring(_) { last key_at returned none }
  claim before game.press_key(_, key, _) { last key_at returned found and found == key }

  if event.button != 0 { return follow(event) }

  // The end of this pointer's last press may never have been reported.
  let_go(event)
  if key_at(place_of(event)) is some(key) {
    return game.press_key(:pointer(event.id), key, event.time_stamp)
  }

  follow(event)
  game.start_pouring(:pointer(event.id))
}

fn follow(event: PointerEvent) {
  claim game.start_pouring never called and game.press_key never called

  if fingers.hand.fingers.has(:pointer(event.id)) {
    for move in moves_merged_into(event) + [event] {
      game.slide_finger(:pointer(event.id), place_of(move), move.time_stamp)
    }

    return
  }

  if fingers.pouring is some(:pointer(id)) and id != event.id { return }
  place = place_of(event)
  jar.move_to(place.x, place.y)
}

// A busy page gets several moves as one, and not every browser can take them apart.
fn moves_merged_into(event: PointerEvent) -> List<PointerEvent> {
  merged = browser.event_of(event.handle)?.as<browser.PointerEvent>() else return []
  if not merged.supports("getCoalescedEvents") { return [] }
  merged.get_coalesced_events().map(move => PointerEvent {
    ..event,
    x: event.x + move.client_x - merged.client_x,
    y: event.y + move.client_y - merged.client_y,
    time_stamp: event.time_stamp + move.time_stamp - merged.time_stamp,
  })
}

fn let_go(event: PointerEvent) { fingers.let_go(:pointer(event.id)) }

// A finger doesn't count as a press that allows sound until it's lifted.
fn lift(event: PointerEvent) {
  let_go(event)
  sound.retry()
}

fn press_key(event: KeyEvent) {
  if event.alt or event.ctrl or event.meta { return }
  (x, y) = (jar.spout.x, jar.spout.y)
  match event.key {
    "ArrowLeft" => jar.move_to(x - arrow_step, y)
    "ArrowRight" => jar.move_to(x + arrow_step, y)
    "ArrowUp" => jar.move_to(x, y + arrow_step)
    "ArrowDown" => jar.move_to(x, y - arrow_step)
    " " => game.start_pouring(:space_bar)
    "Enter" => if not event.repeat {
      game.press_key(:enter, nearest_key(column_at(x)), event.time_stamp)
    }
    else => return
  }

  event.prevent_default()
}

fn lift_key(event: KeyEvent) {
  if event.key == " " { fingers.let_go(:space_bar) }
  if event.key == "Enter" { fingers.let_go(:enter) }
}

pub view PianoView() {
  <canvas
    width={pixels_in(stage.width)}
    height={pixels_in(stage.height)}
    role="application"
    aria-label="Inside the piano. {key_hint}"
    tabindex="0"
    on.pointerdown={press(event)}
    on.pointermove={follow(event)}
    on.pointerup={lift(event)}
    on.pointercancel={let_go(event)}
    on.contextmenu={if fingers.is_holding_jar_or_keys() { event.prevent_default() }}
    on.keydown={press_key(event)}
    on.keyup={lift_key(event)}
    on.mousedown={@was_clicked = true}
    on.focus={@has_focus = true}
    on.blur={
      @has_focus = false

      // If it's the whole window that has been left, the click's focus will come back with it.
      if document.has_focus() { @was_clicked = false }
      fingers.let_go_of_keyboard()
    }
    on.mount={await frames.run(element)}
  ></canvas>
}
