// The canvas, and the loop that runs the piano and draws it.
import browser
import ./game
import ./picture/backdrop { stage }
import ./picture/scene { Scene }
import ./picture/sprite { pixels_in }

fn animate(canvas: HTMLCanvasElement) {
  pen = canvas.get_context("2d") else return
  scene = Scene()
  var last_frame = await Window.next_frame()
  loop {
    scene.draw(pen)
    now = await Window.next_frame()
    game.run_frame(now - last_frame)
    last_frame = now
  }
}

pub view PianoView() {
  <canvas
    width={pixels_in(stage.width)}
    height={pixels_in(stage.height)}
    role="img"
    aria-label="Inside the piano"
    on.mount={await animate(element)}
  ></canvas>
}
