// Laying tiles is slow, so each piece of the picture is laid once, and then stamped on every frame.
import browser
import ./mosaic { Area, tiles_across }

// Pixels that the screen can't show would only slow the page down. This goes by the window's longer
// side, since a phone may be turned.
var pixels_per_tile = sharpness_for(Window.size(), window.device_pixel_ratio)

fn sharpness_for(size: (Int, Int), pixel_ratio: F64) -> F64 {
  if F64(max(size.0, size.1)) * pixel_ratio > 1500.0 { 12.0 } else { 8.0 }
}

// A browser wipes a canvas when its graphics are reset, and the sprite then has to be laid again.
pub var wiped_count = 0

pub type Sprite { canvas: HTMLCanvasElement, area: Area }

pub fn Sprite.new(area: Area, lay: fn(CanvasRenderingContext2D)) -> Sprite {
  canvas = document.create_element("canvas")
  canvas.width = pixels_in(area.width)
  canvas.height = pixels_in(area.height)
  canvas.on_contextlost(_ => @wiped_count += 1, once: true)
  if canvas.get_context("2d") is some(pen) {
    aim_at(pen, area)
    lay(pen)
  }

  Sprite { canvas, area }
}

pub fn pixels_in(length: F64) -> Size { tiles_across(length, 1.0 / @pixels_per_tile) }

// Makes the pen's canvas show this area.
pub fn aim_at(pen: CanvasRenderingContext2D, area: Area) {
  pen.reset_transform()
  pen.scale(@pixels_per_tile, @pixels_per_tile)
  pen.translate(-area.left, -area.top)
}

pub fn Sprite.stamp(self, pen: CanvasRenderingContext2D, x: F64 = 0.0, y: F64 = 0.0) {
  pen.draw_image(@canvas, @area.left + x, @area.top + y, @area.width, @area.height)
}

// Draws with the pen moved and turned, and then puts it back as it was.
pub fn placed(pen: CanvasRenderingContext2D, x: F64, y: F64, angle: F64, draw: fn()) {
  pen.save()
  pen.translate(x, y)
  pen.rotate(angle)
  draw()
  pen.restore()
}
