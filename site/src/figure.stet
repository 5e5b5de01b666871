// The cartoon figure, as shapes from back to front. Its feet are at (0, 0).
import ./color { Color, hex }
import ./scene { eye_height, head_half_height, head_half_width }
import ./shapes { Shape, both_sides, dot, ink, line, oval, polygon }

const white = hex(0xfffdf7)
const red = hex(0xe8283c)
const skin = hex(0xf2b88b)

pub fn figure() -> List<Shape> { legs() + arms() + torso() + head() }

fn legs() -> List<Shape> {
  both_sides([
    line([(0.09, 0.66), (0.11, 0.1)], 0.045, skin),
    oval(0.16, 0.06, 0.125, 0.058, red),
    oval(0.2, 0.082, 0.035, 0.013, white).bare(),
  ])
}

fn arms() -> List<Shape> {
  both_sides([
    line([(0.17, 1.1), (0.31, 0.93), (0.38, 0.74)], 0.038, skin),
    dot(0.39, 0.7, 0.066, white),
  ])
}

fn torso() -> List<Shape> {
  [polygon([(-0.15, 0.7), (0.15, 0.7), (0.125, 1.13), (-0.125, 1.13)], 0.05, white)]
}

// The face is the very oval that the head counter looks for.
fn head() -> List<Shape> {
  both_sides([dot(0.235, 1.385, 0.045, skin)])
    + [oval(0.0, eye_height, head_half_width, head_half_height, skin)]
    + both_sides([
      oval(0.15, 1.325, 0.042, 0.027, skin.toward(red, 0.3)).bare(),
      oval(0.085, 1.415, 0.046, 0.054, white),
      dot(0.078, 1.408, 0.024, ink).bare(),
      dot(0.07, 1.418, 0.008, white).bare(),
    ])
    + grin()
    + [oval(0.0, 1.345, 0.028, 0.02, skin.toward(red, 0.4))]
}

fn grin() -> List<Shape> {
  lips = [
    (-0.085, 1.29), (0.085, 1.29), (0.065, 1.25), (0.025, 1.228), (-0.025, 1.228), (-0.065, 1.25),
  ]
  [
    polygon(lips, 0.008, ink).bare(),
    line([(-0.06, 1.281), (0.06, 1.281)], 0.009, white).bare(),
    oval(0.0, 1.243, 0.034, 0.014, hex(0xff7b8d)).bare(),
  ]
}
