// The cartoon figure, as shapes from back to front. Its feet are at (0, 0). Each part is
// drawn as it is at Medium, and then raised to the outfit's height.
import ./color { Color, gold, hex, red, white }
import ./headwear { head }
import ./outfit { Height, Outfit, Pose }
import ./shapes { Shape, both_sides, dot, ink, line, oval, polygon }
import ./vector { Point }

const denim = hex(0x2c4a9e)
const shoulder = (0.17, 1.1)
const hips = 0.685
const ankles = 0.12

pub fn figure(outfit: Outfit) -> List<Shape> {
  (left, right) = arms_of(outfit.pose)
  upper_body = arm(left, outfit).map(shape => shape.flipped())
    + arm(right, outfit)
    + torso(outfit)
    + head(outfit)
  legs(outfit).map(shape => shape.raised(y => leg_rise(y, outfit.height)))
    + skirt(outfit).map(shape => shape.raised(y => skirt_rise(y, outfit.height)))
    + upper_body.map(shape => shape.raised(_ => outfit.height.rise))
}

// The legs stretch evenly from the top of the shoes to the hem of the shirt.
fn leg_rise(y: F64, height: Height) -> F64 {
  height.rise * ((y - ankles) / (hips - ankles)).clamp(0.0, 1.0)
}

// A skirt stretches half as much, or it would be squashed flat on the shortest legs.
fn skirt_rise(y: F64, height: Height) -> F64 { (leg_rise(y, height) + height.rise) / 2.0 }

fn legs(outfit: Outfit) -> List<Shape> {
  (skin, dye) = (outfit.skin.color, outfit.dye.color)
  match outfit.legs {
    :socks => both_sides([leg(0.66, skin), leg(0.4, white)] + sock_stripes() + shoe() + [shorts()])
    :jeans => both_sides([trouser_leg(ankles, 0.07, denim)] + shoe())
    :tutu => both_sides([leg(0.66, white)] + shoe())
    :boots => both_sides([leg(0.66, skin), shorts(), boot(dye)])
    :baggy => both_sides([oval(0.13, 0.42, 0.135, 0.3, hex(0x8b46e0))] + polka_dots() + shoe())
  }
}

fn leg(from_y: F64, color: Color) -> Shape { line([(0.105, from_y), (0.105, 0.1)], 0.046, color) }

fn trouser_leg(to_y: F64, half_width: F64, color: Color) -> Shape {
  (inside, outside) = (0.11 - half_width, 0.11 + half_width)
  polygon([(0.0, 0.72), (0.18, 0.72), (outside, to_y), (inside, to_y), (0.0, 0.6)], 0.008, color)
}

fn shorts() -> Shape { trouser_leg(0.51, 0.09, denim) }

fn sock_stripes() -> List<Shape> {
  [0.19, 0.28, 0.37].map(y => band(0.059, 0.151, y, 0.045, red))
}

fn polka_dots() -> List<Shape> {
  [
    dot(0.17, 0.55, 0.03, white).bare(),
    dot(0.09, 0.42, 0.03, white).bare(),
    dot(0.17, 0.29, 0.03, white).bare(),
  ]
}

fn shoe() -> List<Shape> {
  [oval(0.16, 0.06, 0.125, 0.058, red), oval(0.2, 0.082, 0.035, 0.013, white).bare()]
}

fn boot(color: Color) -> Shape {
  polygon(
    [(0.07, 0.34), (0.145, 0.34), (0.14, 0.1), (0.24, 0.07), (0.25, 0.035), (0.07, 0.035)],
    0.028,
    color,
  )
}

fn skirt(outfit: Outfit) -> List<Shape> {
  if outfit.legs == :tutu { [tutu(0.5, white), tutu(0.57, hex(0xff9ad5))] } else { [] }
}

fn tutu(hem: F64, color: Color) -> Shape {
  frills = List.filled_by(9, i => (F64(4 - i) * 0.085, hem + F64(i % 2) * 0.04))
  polygon(frills + [(-0.17, 0.72), (0.17, 0.72)], 0.012, color)
}

// A level stripe with square ends.
fn band(left: F64, right: F64, bottom: F64, height: F64, color: Color) -> Shape {
  top = bottom + height
  polygon([(left, bottom), (right, bottom), (right, top), (left, top)], 0.0, color).bare()
}

// An arm as it would be on the right side.
data Arm { elbow: (F64, F64), hand: (F64, F64) }

const hanging = Arm { elbow: (0.31, 0.92), hand: (0.37, 0.7) }
const raised = Arm { elbow: (0.4, 1.18), hand: (0.52, 1.42) }
const akimbo = Arm { elbow: (0.41, 0.93), hand: (0.25, 0.77) }
const outstretched = Arm { elbow: (0.4, 1.06), hand: (0.63, 1.1) }

table arms_of(pose: Pose) -> (Arm, Arm) {
  :easy   => (hanging, hanging)
  :wave   => (hanging, raised)
  :hooray => (raised, raised)
  :hips   => (akimbo, akimbo)
  :wide   => (outstretched, outstretched)
}

fn arm(joints: Arm, outfit: Outfit) -> List<Shape> {
  var sleeve: List<(F64, F64)> = [shoulder, joints.elbow]
  if outfit.top is :ringmaster | :ruff { sleeve.push(joints.hand) }
  [
    line([joints.elbow, joints.hand], 0.036, outfit.skin.color),
    line(sleeve, 0.05, shirt_color(outfit)),
    dot(joints.hand.0, joints.hand.1, 0.066, white),
  ]
}

fn shirt_color(outfit: Outfit) -> Color {
  if outfit.top == :braces { white } else { outfit.dye.color }
}

fn torso(outfit: Outfit) -> List<Shape> {
  shirt =
    polygon([(-0.15, 0.73), (0.15, 0.73), (0.15, 1.13), (-0.15, 1.13)], 0.045, shirt_color(outfit))
  trimmings: List<Shape> = match outfit.top {
    :stripes => [0.76, 0.89, 1.02].map(y => band(-0.195, 0.195, y, 0.06, white))
    :star => [star(Point { x: 0.0, y: 0.93 })]
    :ringmaster => [polygon([(-0.09, 1.17), (0.09, 1.17), (0.0, 0.88)], 0.0, white)]
      + both_sides([dot(0.085, 0.87, 0.02, gold), dot(0.085, 0.77, 0.02, gold)])
      + bow_tie(ink)
    :braces => both_sides([band(0.085, 0.135, 0.685, 0.49, outfit.dye.color)]) + bow_tie(red)
    :ruff => [dot(0.0, 0.8, 0.038, white), dot(0.0, 0.96, 0.038, white)]
      + both_sides([dot(0.19, 1.19, 0.06, white), dot(0.105, 1.15, 0.06, white)])
      + [dot(0.0, 1.135, 0.06, white)]
  }

  [shirt] + trimmings
}

fn star(center: Point) -> Shape {
  corners = List.filled_by(10, i => {
    (angle, radius) = ((F64(i) * 36.0).to_radians(), if i % 2 == 0 { 0.14 } else { 0.06 })
    (center.x + radius * angle.sin(), center.y + radius * angle.cos())
  })

  polygon(corners, 0.003, white)
}

fn bow_tie(color: Color) -> List<Shape> {
  both_sides([polygon([(0.0, 1.11), (0.075, 1.145), (0.075, 1.075)], 0.008, color)])
}
