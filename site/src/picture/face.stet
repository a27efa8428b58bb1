// The hamster's face, which is cut from finer pieces than the rest. Its origin is his nose.
import browser
import math { pi }
import ../rules/mood { Mood }
import ./glazes { fur, ivory }
import ./mosaic { Oval, circle, fill_oval, grout }

// `lids` is how far his eyes are shut, and `frown` how far his brows slope toward his nose. `arch`
// raises just one brow. `tilt` is the angle at which he puts his nose in the air.
pub data Expression {
  lids: F64 = 0.0,
  frown: F64 = 0.0,
  arch: F64 = 0.0,
  smile: F64 = 0.0,
  gape: F64 = 0.0,
  tilt: F64 = 0.0,
}

pub table expression_of(mood: Mood) -> Expression {
  :sleepy    => Expression { lids: 1.0, frown: -0.2, smile: 0.5, tilt: -0.25 }
  :hopeful   => Expression { frown: -0.3, smile: 0.6 }
  :greedy    => Expression { lids: 1.0, frown: -0.3, gape: 0.5, tilt: -0.3 }
  :smug      => Expression { lids: 0.4, smile: 0.9 }
  :alarmed   => Expression { frown: -0.6, gape: 0.7 }
  :affronted => Expression { lids: 0.5, frown: 0.5, arch: 0.7, smile: -0.8, tilt: 0.25 }
  :straining => Expression { lids: 1.0, frown: 0.7, smile: -0.9 }
  :tickled   => Expression { lids: 0.65, frown: -0.7, gape: 0.9, tilt: 0.5 }
  :sneezing  => Expression { lids: 1.0, frown: 0.7, gape: 1.2, tilt: -0.2 }
}

pub fn draw_face(pen: CanvasRenderingContext2D, expression: Expression) {
  pen.line_cap = :round
  fill_oval(pen, Oval { y: 0.7, across: 1.7, down: 1.6 }, ivory.lighter(6.0).css())
  for side in [-1.0, 1.0] {
    draw_eye(pen, side * 2.0, expression.lids)
    draw_brow(pen, side, expression)
    for droop in [-0.7, 0.4, 1.5] {
      draw_curve(pen, (side * 1.5, 0.5), (side * 5.4, droop), -0.3, width: 0.1)
    }
  }

  draw_mouth(pen, expression)
  fill_oval(pen, Oval { across: 0.8, down: 0.6 }, grout)
  fill_oval(pen, Oval { across: 0.62, down: 0.42 }, "#ff7d9c")
}

const eye_y = -1.8
const eye_radius = 1.15

fn draw_eye(pen: CanvasRenderingContext2D, x: F64, lids: F64) {
  if lids == 1.0 {
    draw_curve(pen, (x - 1.0, eye_y), (x + 1.0, eye_y), 1.0)
    return
  }

  fill_oval(pen, circle(x, eye_y, eye_radius + 0.15), grout)
  fill_oval(pen, circle(x, eye_y, eye_radius), "white")
  fill_oval(pen, circle(x + 0.2 - lids, eye_y + 0.1, 0.75), grout)
  fill_oval(pen, circle(x + 0.45 - lids, eye_y - 0.2, 0.24), "white")
  if lids == 0.0 { return }

  reach = (1.0 - 2.0 * lids).acos()
  pen.begin_path()
  pen.arc(x, eye_y, eye_radius, -pi / 2.0 - reach, -pi / 2.0 + reach)
  pen.close_path()
  pen.fill_style = fur.lighter(-4.0).css()
  pen.fill()
  pen.stroke_style = grout
  pen.line_width = 0.22
  pen.stroke()
}

fn draw_brow(pen: CanvasRenderingContext2D, side: F64, expression: Expression) {
  arch = if side > 0.0 { expression.arch } else { 0.0 }
  y = eye_y - 1.8 - arch
  slope = expression.frown / 2.0
  draw_curve(pen, (side * 1.1, y + slope), (side * 2.9, y - slope), -0.2 - arch)
}

fn draw_mouth(pen: CanvasRenderingContext2D, expression: Expression) {
  gape = expression.gape
  if gape == 0.0 {
    y = 1.4 - expression.smile / 3.0
    draw_curve(pen, (-0.9, y), (0.9, y), expression.smile, width: 0.25)
    return
  }

  fill_oval(pen, Oval { y: 0.8 + gape, across: 0.5 + gape / 2.0, down: gape }, "#5c1230")
  pen.fill_style = "white"
  for left in [-0.42, 0.04] { pen.fill_rect(left, 0.85, 0.38, 0.6) }
}

fn draw_curve(
  pen: CanvasRenderingContext2D,
  from: (F64, F64),
  to: (F64, F64),
  sag: F64,
  width: F64 = 0.36,
) {
  pen.stroke_style = grout
  pen.line_width = width
  pen.begin_path()
  pen.move_to(from.0, from.1)
  pen.quadratic_curve_to((from.0 + to.0) / 2.0, (from.1 + to.1) / 2.0 + sag, to.0, to.1)
  pen.stroke()
}
