// The figure's head, and all that goes on it, as shapes from back to front.
import ./color { Color, gold, hex, red, white }
import ./outfit { Face, Hair, Hat, Outfit }
import ./scene { medium_eye_height, head_half_height, head_half_width }
import ./shapes { Shape, both_sides, dot, ink, line, oval, polygon }

const ginger = hex(0xf0631f)
const brunette = hex(0x5b2f1d)
const blond = hex(0xffdf6b)
const black = hex(0x463a5c)

pub fn head(outfit: Outfit) -> List<Shape> {
  hair_behind(outfit.hair)
    + bare_head(outfit.skin.color)
    + fringe(outfit.hair)
    + disguise(outfit.face)
    + hat(outfit.hat, outfit.dye.color)
}

// The face is the very oval that the head counter looks for.
fn bare_head(skin: Color) -> List<Shape> {
  both_sides([dot(0.235, 1.385, 0.045, skin)])
    + [oval(0.0, medium_eye_height, head_half_width, head_half_height, skin)]
    + both_sides([
      oval(0.155, 1.325, 0.042, 0.027, skin.toward(red, 0.3)).bare(),
      oval(0.085, 1.415, 0.046, 0.052, white),
      dot(0.08, 1.411, 0.029, ink).bare(),
      dot(0.07, 1.423, 0.009, white).bare(),
    ])
    + grin()
    + [oval(0.0, 1.345, 0.03, 0.021, skin.toward(hex(0xa8322a), 0.45)).bare()]
}

fn grin() -> List<Shape> {
  lips = [
    (-0.085, 1.29), (0.085, 1.29), (0.065, 1.25), (0.025, 1.228), (-0.025, 1.228), (-0.065, 1.25),
  ]
  [
    polygon(lips, 0.008, ink).bare(),
    line([(-0.06, 1.281), (0.06, 1.281)], 0.009, white).bare(),
    oval(0.0, 1.243, 0.034, 0.014, hex(0xff7b8d)).bare(),
  ]
}

fn hair_behind(hair: Hair) -> List<Shape> {
  match hair {
    :tuft => []
    :curls => both_sides([dot(0.255, 1.46, 0.07, ginger), dot(0.21, 1.555, 0.08, ginger)])
    :bob => [
      polygon(
        [(-0.22, 1.27), (0.22, 1.27), (0.19, 1.5), (0.08, 1.59), (-0.08, 1.59), (-0.19, 1.5)],
        0.075,
        black,
      ),
    ]
    :bunches => both_sides([oval(0.32, 1.44, 0.07, 0.13, blond), dot(0.25, 1.54, 0.035, red)])
    :spikes => both_sides([
      polygon(
        [
          (0.2, 1.42), (0.34, 1.52), (0.23, 1.54), (0.28, 1.68), (0.14, 1.62), (0.1, 1.74),
          (0.0, 1.6),
        ],
        0.004,
        brunette,
      ),
    ])
  }
}

fn fringe(hair: Hair) -> List<Shape> {
  match hair {
    :tuft => both_sides([line([(0.02, 1.6), (0.04, 1.66), (0.09, 1.69)], 0.012, brunette)])
    :curls => both_sides([dot(0.115, 1.595, 0.07, ginger)]) + [dot(0.0, 1.61, 0.072, ginger)]
    :bob => [polygon([(-0.2, 1.52), (0.2, 1.52), (0.1, 1.61), (-0.1, 1.61)], 0.02, black).bare()]
    :bunches => both_sides([
      polygon([(0.015, 1.615), (0.12, 1.595), (0.215, 1.49), (0.1, 1.53)], 0.018, blond),
    ])
    :spikes => both_sides([
      polygon(
        [
          (0.0, 1.63), (0.16, 1.6), (0.23, 1.48), (0.14, 1.54), (0.1, 1.5), (0.05, 1.56),
          (0.0, 1.51),
        ],
        0.004,
        brunette,
      ).bare(),
    ])
  }
}

fn disguise(face: Face) -> List<Shape> {
  match face {
    :plain => []
    :clown => [dot(0.0, 1.345, 0.04, red), dot(-0.014, 1.359, 0.009, white).bare()]
    :glasses => both_sides([line(ring(0.092, 1.415, 0.076), 0.011, hex(0x7a1fa8)).bare()])
    :mustache => both_sides([
      line([(0.015, 1.315), (0.08, 1.3), (0.135, 1.315), (0.155, 1.35)], 0.017, brunette).bare(),
    ])
    :shades => [line([(-0.225, 1.45), (0.225, 1.45)], 0.011, ink).bare()] + both_sides([
      polygon([(0.045, 1.45), (0.155, 1.45), (0.135, 1.385), (0.06, 1.385)], 0.022, black),
      line([(0.075, 1.41), (0.105, 1.445)], 0.006, white).bare(),
    ])
  }
}

fn ring(x: F64, y: F64, radius: F64) -> List<(F64, F64)> {
  angles = List.filled_by(17, i => (F64(i) * 22.5).to_radians())
  angles.map(angle => (x + radius * angle.cos(), y + radius * angle.sin()))
}

fn hat(style: Hat, dye: Color) -> List<Shape> {
  match style {
    :bare => []
    :topper => [
      polygon([(-0.125, 1.62), (0.125, 1.62), (0.15, 1.92), (-0.15, 1.92)], 0.012, black),
      polygon([(-0.135, 1.63), (0.135, 1.63), (0.141, 1.7), (-0.141, 1.7)], 0.0, dye).bare(),
      line([(-0.23, 1.61), (0.23, 1.61)], 0.022, black),
    ]
    :party => [
      polygon([(-0.115, 1.64), (0.115, 1.64), (0.0, 1.93)], 0.012, dye),
      line([(-0.085, 1.69), (0.07, 1.74)], 0.017, red).bare(),
      line([(-0.045, 1.79), (0.035, 1.82)], 0.017, red).bare(),
      dot(0.0, 1.96, 0.042, white),
    ]
    :crown => [
      polygon(
        [
          (-0.14, 1.6), (0.14, 1.6), (0.19, 1.81), (0.08, 1.72), (0.0, 1.85), (-0.08, 1.72),
          (-0.19, 1.81),
        ],
        0.008,
        gold,
      ),
      oval(0.0, 1.67, 0.025, 0.032, red),
    ]
    :bunny => both_sides([
      oval(0.105, 1.82, 0.062, 0.21, white),
      oval(0.105, 1.82, 0.028, 0.15, hex(0xffa9c4)).bare(),
    ])
  }
}
