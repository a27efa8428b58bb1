import browser
import ./picture/backdrop { lay_backdrop, lay_case, stage }
import ./picture/sprite { aim_at, pixels_in }

fn draw(canvas: HTMLCanvasElement) {
  pen = canvas.get_context("2d") else return
  aim_at(pen, stage)
  lay_backdrop().stamp(pen)
  lay_case().stamp(pen)
}

view Page() {
  <main class="dark">
    <header><h1>"Hamster in the School Piano"</h1></header>
    <canvas
      width={pixels_in(stage.width)}
      height={pixels_in(stage.height)}
      role="img"
      aria-label="Inside the piano"
      on.mount={draw(element)}
    ></canvas>
  </main>
}
