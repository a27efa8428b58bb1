// The canvas, with the loop that runs and draws the piano, and the handlers that pour into it.
import browser
import ./game
import ./jar
import ./picture/backdrop { stage }
import ./picture/scene { Scene }
import ./picture/sprite { pixels_in }
import ./saved_chart
import ./sound

pub const key_hint = "The arrow keys move the jar, and the space bar pours."
const arrow_step = 2.5

// A pointer tips the jar as it gives the piano the focus, so only a keyboard's player needs this.
var has_focus = false
pub live needs_key_hint = @has_focus and not jar.has_been_tipped

// While a browser is resetting its graphics, the canvas may show nothing.
var is_canvas_lost = false

fn animate(canvas: HTMLCanvasElement) {
  pen = canvas.get_context("2d") else return
  canvas.on_contextlost(_ => @is_canvas_lost = true)
  canvas.on_contextrestored(_ => @is_canvas_lost = false)

  var scene = Scene(), wipes_mended = 0
  var last_frame = await Window.next_frame()
  loop {
    scene.draw(pen)
    now = await Window.next_frame()
    if sprite.wiped_count > wipes_mended {
      wipes_mended = sprite.wiped_count
      scene = Scene()
    }

    if not @is_canvas_lost { game.run_frame(now - last_frame) }
    saved_chart.record(game.piano)
    last_frame = now
  }
}

fn follow(event: PointerEvent) {
  if jar.grip is some(:pointer(id)) and id != event.id { return }
  scale = stage.width / event.width
  jar.move_to(stage.left + event.x * scale, -(stage.top + event.y * scale))
}

// A finger doesn't count as a press that allows sound until it's lifted.
fn lift(event: PointerEvent) {
  jar.let_go(:pointer(event.id))
  sound.start_unless_off()
}

fn press_key(event: KeyEvent) {
  if event.alt or event.ctrl or event.meta { return }
  (x, y) = (jar.spout.x, jar.spout.y)
  match event.key {
    "ArrowLeft" => jar.move_to(x - arrow_step, y)
    "ArrowRight" => jar.move_to(x + arrow_step, y)
    "ArrowUp" => jar.move_to(x, y + arrow_step)
    "ArrowDown" => jar.move_to(x, y - arrow_step)
    " " => game.start_pouring(:space_bar)
    else => return
  }

  event.prevent_default()
}

pub view PianoView() {
  <canvas
    width={pixels_in(stage.width)}
    height={pixels_in(stage.height)}
    role="application"
    aria-label="Inside the piano. {key_hint}"
    tabindex="0"
    on.pointerdown={
      follow(event)
      if event.button == 0 { game.start_pouring(:pointer(event.id)) }
    }
    on.pointermove={follow(event)}
    on.pointerup={lift(event)}
    on.pointercancel={jar.let_go(:pointer(event.id))}
    on.contextmenu={if jar.grip is not none { event.prevent_default() }}
    on.keydown={press_key(event)}
    on.keyup={if event.key == " " { jar.let_go(:space_bar) }}
    on.focus={@has_focus = true}
    on.blur={
      @has_focus = false
      jar.let_go(:space_bar)
    }
    on.mount={await animate(element)}
  ></canvas>
}
