// The page's canvas and its scene. A browser that resets its graphics can wipe either of them.
import browser
import ./scene { Scene }
import ./sprite

// Until the reset is over, the canvas may show nothing.
pub var is_canvas_lost = false

pub type Easel { pen: CanvasRenderingContext2D, scene: Scene, wipes_mended: Int = 0 }

pub fn set_up(canvas: HTMLCanvasElement) -> Easel? {
  pen = try canvas.get_context("2d")
  canvas.on_contextlost(_ => @is_canvas_lost = true)
  canvas.on_contextrestored(_ => @is_canvas_lost = false)
  Easel { pen, scene: Scene() }
}

pub fn Easel.draw(edit self) { @scene.draw(@pen) }

// Lays the whole scene again if any of its sprites has been wiped.
pub fn Easel.mend(edit self) {
  if sprite.wiped_count > @wipes_mended {
    @wipes_mended = sprite.wiped_count
    @scene = Scene()
  }
}
