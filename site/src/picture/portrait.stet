// The hamster, as a puppet made of mosaic parts. He's laid facing right, around his middle.
import browser
import math { tau }
import ../rules/hamster { Hamster }
import ../rules/mood { mood_of }
import ../rules/piano { all_seeds }
import ./face { Expression, draw_face, expression_of }
import ./glazes { fur, ivory }
import ./mosaic { Area, Glaze, Oval, lay_oval, tiles_across }
import ./sprite { Sprite, placed }

const half_height = 5.4
const pink = Glaze(348.0, 95.0, 79.0)
const empty_cheek = 1.6
const cheek_step = 0.2

// There's a cheek for each size, so that its tiles stay the same size as it swells.
pub type Portrait { body: Sprite, head: Sprite, ear: Sprite, paw: Sprite, cheeks: List<Sprite> }

pub fn Portrait.new() -> Portrait {
  Portrait {
    body: oval_part(6.8, 5.2, body_glaze),
    head: oval_part(4.7, 4.4, head_glaze),
    ear: oval_part(1.6, 1.8, (x, y) => if x.hypot(y) < 0.6 { pink } else { fur.lighter(-8.0) }),
    paw: oval_part(1.2, 0.7, (_, _) => pink),
    cheeks: List.filled_by(cheek_size(all_seeds) + 1, size => {
      radius = cheek_radius(size)
      oval_part(radius, radius, cheek_glaze)
    }),
  }
}

fn oval_part(across: F64, down: F64, glaze_at: fn(F64, F64) -> Glaze) -> Sprite {
  area = Area(-across - 0.5, -down - 0.5, 2.0 * across + 1.0, 2.0 * down + 1.0)
  Sprite(area, pen => lay_oval(pen, Oval { across, down }, glaze_at))
}

fn body_glaze(x: F64, y: F64) -> Glaze {
  if y + 0.5 * x > 0.4 { ivory } else { fur.lighter(8.0 * y) }
}

fn head_glaze(x: F64, y: F64) -> Glaze {
  is_blaze = (x - 0.1).abs() < 0.12
  if y > 0.35 or is_blaze { ivory } else { fur.lighter(5.0) }
}

fn cheek_glaze(_x: F64, y: F64) -> Glaze {
  if y < -0.05 { fur.lighter(9.0) } else { ivory }
}

fn cheek_size(seeds: Size) -> Size { tiles_across(0.25 * F64(seeds).sqrt(), cheek_step) }

fn cheek_radius(size: Int) -> F64 { empty_cheek + F64(size) * cheek_step }

// Draws him with his feet at a point of the picture.
pub fn Portrait.draw(
  self,
  pen: CanvasRenderingContext2D,
  hamster: Hamster,
  feet: (F64, F64),
  clock: Int,
) {
  time = F64(clock)
  stretch = stretch_of(hamster, time)
  placed(pen, feet.0, feet.1 - half_height * stretch, tumble_of(hamster, time), () => {
    pen.scale(hamster.facing.sign / stretch.sqrt(), stretch)
    @draw_body(pen, stride_of(hamster, time))
    @draw_head(pen, expression_at(hamster, time), cheek_size(hamster.cheeks))
  })
}

fn Portrait.draw_body(self, pen: CanvasRenderingContext2D, stride: F64) {
  @paw.stamp(pen, x: -7.6, y: 1.6)
  for x in [-3.0, 3.4] { @paw.stamp(pen, x: x - stride, y: 4.7) }
  @body.stamp(pen, x: -0.8)
  for x in [-4.2, 2.0] { @paw.stamp(pen, x: x + stride, y: 4.8) }
}

fn Portrait.draw_head(self, pen: CanvasRenderingContext2D, expression: Expression, size: Size) {
  radius = cheek_radius(size)

  // Large cheeks prop his head up, and leave it less room to tilt.
  tilt = expression.tilt * min(1.0, 3.0 / radius)
  placed(pen, 3.2, min(-2.0, 3.4 - radius), -tilt, () => {
    for x in [-3.0, 3.2] { @ear.stamp(pen, x: x, y: -4.0) }
    @head.stamp(pen)
    for side in [-1.0, 1.0] {
      @cheeks[size].stamp(pen, x: 0.5 + side * (radius + 1.2), y: 2.0)
    }

    placed(pen, 0.5, 1.0, 0.0, () => draw_face(pen, expression))
  })
}

fn expression_at(hamster: Hamster, time: F64) -> Expression {
  mood = mood_of(hamster)
  var expression = expression_of(mood)
  if mood == :greedy { expression.gape += 0.25 * (time * 0.9).sin() }
  expression
}

// He turns one somersault in each flight, and rocks about when he's stuck.
fn tumble_of(hamster: Hamster, time: F64) -> F64 {
  match hamster.posture {
    :flung(flight) => {
      along = flight.progress()
      -hamster.facing.sign * tau * along * along * (3.0 - 2.0 * along)
    }
    :stuck(_, _) => 0.1 * (time * 0.4).sin()
    else => 0.0
  }
}

fn stretch_of(hamster: Hamster, time: F64) -> F64 {
  match mood_of(hamster) {
    :sleepy => 0.88 + 0.03 * (time * 0.06).sin()
    :tickled => 1.25 - F64(hamster.nose.sneeze_in) / 200.0
    :straining => 1.08 + 0.08 * (time * 0.2).sin()
    else => 1.0 + 0.025 * stride_of(hamster, time)
  }
}

fn stride_of(hamster: Hamster, time: F64) -> F64 {
  is_still =
    hamster.posture == :asleep or (hamster.posture == :afoot and hamster.errand != :walking)
  if is_still { 0.0 } else { 0.9 * (time * 0.45).sin() }
}
