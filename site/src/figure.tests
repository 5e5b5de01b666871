import codec
import sha256
import ./cutout { Cutout }
import ./outfit { Dye, Face, Hair, Hat, Legs, Skin, Top }
import ./shapes { ink_width }
import ./reference { eye_level }
import ./scene { head_half_height, head_half_width }

test "the figure fills the whole oval that the counter takes for its head" {
  height = Height.all[each(0..5)]
  cutout = Cutout(figure(Outfit { hat: Hat.bare, hair: Hair.tuft, height }))
  angle = F64(30 * each(0..12)).to_radians()
  edge = Point { x: head_half_width * angle.cos(), y: head_half_height * angle.sin() }
  expect cutout.covers(Point { x: 0.0, y: eye_level(height) } + edge * 0.999)
}

test "a hat and a pose change the figure's outline" {
  (over_head, out_wide) = (Point { x: 0.0, y: 1.85 }, Point { x: -0.63, y: 1.1 })
  plain = Cutout(figure(Outfit { hat: :bare, pose: :easy }))
  fancy = Cutout(figure(Outfit { hat: :topper, pose: :wide }))
  expect not plain.covers(over_head) and not plain.covers(out_wide)
  expect fancy.covers(over_head) and fancy.covers(out_wide)
}

// Of these 25 outfits, one has each hat with each hair, each top with each pose, and each kind of
// legs with each height.
fn sample_outfit(i: Int, j: Int) -> Outfit {
  Outfit {
    hat: Hat.all[i],
    hair: Hair.all[j],
    face: Face.all[i],
    top: Top.all[i],
    legs: Legs.all[i],
    height: Height.all[j],
    pose: Pose.all[j],
    dye: Dye.all[i],
    skin: Skin.all[j],
  }
}

// Each is of one sample outfit's shapes. Take one afresh only when a shape is meant to change.
const fingerprints = [
  "4cd9e9e29c548cec", "f61bff41dc6b87d6", "9bc13e90ca777a92", "8374a925316edcd4",
  "b40fa65235fa811c",
]

test "at Medium, everything in the wardrobe has just the shapes that were fingerprinted" {
  i = each(0..5)
  drawn = figure(Outfit { ..sample_outfit(i, i), height: :medium }).map(shape => {
    "{shape.path()} {shape.padding} {shape.color.css()} {shape.is_outlined}"
  })

  expect codec.hex(sha256.sha256(drawn.join("\n"))[..8]) == fingerprints[i]
}

// How low and how high a shape reaches, without its outline.
fn reach(shape: Shape) -> (F64, F64) {
  levels: List<F64> = match shape.form {
    :oval(center, radii) => [center.y - radii.y, center.y + radii.y]
    :line(points) | :polygon(points) => points.map(point => point.y)
  }

  upward = levels.sorted()
  (upward[0] - shape.padding, upward[upward.size - 1] + shape.padding)
}

test "in every outfit, the shoes are on the floor and the hat is under the ceiling" {
  worn = Outfit { legs: Legs.all[each(0..5)], height: Height.all[each(0..5)] }
  for n in 0..3125 {
    outfit = Outfit {
      ..worn,
      hat: Hat.all[n % 5],
      hair: Hair.all[n / 5 % 5],
      face: Face.all[n / 25 % 5],
      top: Top.all[n / 125 % 5],
      pose: Pose.all[n / 625],
    }

    reaches = figure(outfit).map(reach)
    expect reaches.all(((low, high)) => low >= 0.0 and high + ink_width < 2.45)
    expect reaches.any(((low, _)) => low <= ink_width)
  }
}

fn is_painted(cutout: Cutout, at: Point) -> Bool {
  clear = hex(0x010203)
  cutout.color_over(clear, at, 0.0) != clear
}

// How many separate pieces are painted, on a grid of 5 millimeters.
fn pieces(outfit: Outfit) -> Int {
  (cutout, columns) = (Cutout(figure(outfit)), 300)
  var unvisited = List.filled_by(490 * columns, i => {
    is_painted(cutout, Point { x: 0.005 * F64(i % columns - 150), y: 0.005 * F64(i / columns) })
  })

  var count = 0
  for start in 0..unvisited.size {
    if not unvisited[start] { continue }
    count += 1
    var waiting: List<Int> = [start]
    while waiting.pop() is some(i) {
      if i < 0 or not unvisited[i] { continue }
      unvisited[i] = false
      waiting.extend([i - 1, i + 1, i - columns, i + columns])
    }
  }

  count
}

// Any two choices from racks that change the figure's shape meet in one of these 125 outfits.
test "the figure is in one piece, in every outfit and at every height" {
  (i, j) = (each(0..5), each(0..5))
  for k in 0..5 {
    outfit = Outfit {
      ..sample_outfit(i, j),
      hat: Hat.all[(i + k) % 5],
      hair: Hair.all[(j + k) % 5],
      face: Face.all[(i + j + k) % 5],
      top: Top.all[k],
      pose: Pose.all[(i + j) % 5],
    }

    expect pieces(outfit) == 1
  }
}

test "from the hips up the figure only rides up or down, and its shoes stay as they are" {
  j = each(0..5)
  (outfit, rise) = (sample_outfit(each(0..5), j), [-0.4, -0.2, 0.0, 0.15, 0.3][j])
  (chosen, medium) = (Cutout(figure(outfit)), Cutout(figure(Outfit { ..outfit, height: :medium })))
  for across in -60..=60 {
    for up in 0..=170 {
      at = Point { x: 0.0123 * F64(across), y: 0.0123 * F64(up) }
      if 0.075 < at.y < 0.75 { continue }
      moved = Point { ..at, y: if at.y > 0.5 { at.y + rise } else { at.y } }
      error = chosen.color_over(denim, moved, 0.01) - medium.color_over(denim, at, 0.01)
      expect error.red.abs() + error.green.abs() + error.blue.abs() < 1e-6
    }
  }
}

test "at every height, Rain boots end below the hips, and a Tutu ends above the shoes" {
  j = each(0..5)
  (height, shirt_hem) = (Height.all[j], [0.285, 0.485, 0.685, 0.835, 0.985][j])
  boots = figure(Outfit { legs: :boots, height, top: :braces, dye: :blue, hat: :bare })
    .filter(shape => shape.color == Dye.blue.color and shape.is_outlined)
  expect boots.size == 2 and boots.all(shape => 0.2 < reach(shape).1 < shirt_hem - 0.05)

  dancer = Cutout(figure(Outfit { legs: :tutu, height }))
  expect every across in 20..40 { not dancer.covers(Point { x: 0.01 * F64(across), y: 0.14 }) }
}
