// The canvas, which passes on each of its events to the file that deals with it.
import browser
import ./fingers
import ./frames
import ./keyboard_hint
import ./keyboard_input
import ./picture/backdrop { stage }
import ./picture/sprite { pixels_in }
import ./pointer_input

pub view PianoView() {
  <canvas
    width={pixels_in(stage.width)}
    height={pixels_in(stage.height)}
    role="application"
    aria-label="Inside the piano. {keyboard_hint.words}"
    tabindex="0"
    on.pointerdown={pointer_input.hear_down(event)}
    on.pointermove={pointer_input.hear_move(event)}
    on.pointerup={pointer_input.hear_up(event)}
    on.pointercancel={pointer_input.hear_cancel(event)}
    on.contextmenu={if fingers.is_holding_jar_or_keys() { event.prevent_default() }}
    on.keydown={keyboard_input.hear_keydown(event)}
    on.keyup={keyboard_input.hear_keyup(event)}
    on.mousedown={keyboard_hint.hear_mousedown()}
    on.focus={keyboard_hint.hear_focus()}
    on.blur={
      keyboard_hint.hear_blur()
      fingers.let_go_of_keyboard()
    }
    on.mount={await frames.run(element)}
  ></canvas>
}
