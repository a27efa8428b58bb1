// The loop that runs the game and draws it, for as long as the page is open.
import browser
import ./game
import ./picture/easel
import ./saved_chart

pub fn run(canvas: HTMLCanvasElement) {
  var picture = easel.set_up(canvas) else return
  var last_frame = await Window.next_frame()
  loop {
    picture.draw()
    now = await Window.next_frame()
    picture.mend()

    // No hammer may strike unseen.
    if not easel.is_canvas_lost { game.run_frame(now - last_frame) }
    saved_chart.record(game.piano)
    last_frame = now
  }
}
