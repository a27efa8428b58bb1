import browser
import ./backdrop { stage }
import ./mosaic { grout }

const height = 4.4

// Draws a speech bubble that points down at a place, or as near to it as fits in the picture.
pub fn draw_bubble(pen: CanvasRenderingContext2D, words: Str, x: F64, y: F64) {
  pen.font = "italic bold 2.7px Georgia, serif"
  width = pen.measure_text(words).width + 3.0
  left = max(x - width / 2.0, 0.5)
  bottom = max(y - 1.5, stage.top + height + 1.0)

  pen.begin_path()
  pen.round_rect(left, bottom - height, width, height, 1.6)
  pen.move_to(x + 1.0, bottom - 0.1)
  pen.line_to(x, bottom + 1.5)
  pen.line_to(x - 1.0, bottom - 0.1)
  pen.stroke_style = grout
  pen.line_width = 0.5
  pen.stroke()
  pen.fill_style = "#fffaf0"
  pen.fill()

  pen.fill_style = grout
  pen.text_align = :center
  pen.fill_text(words, left + width / 2.0, bottom - 1.3)
}
