import ./color { hex }
import ./figure { figure }
import ./outfit { Face, Hair, Hat, Height, Legs, Outfit, Pose, Top }
import ./shapes { dot }

const blue = hex(0x0000ff)

test "a later shape is in front, and has an outline" {
  (red, green) = (hex(0xff0000), hex(0x00ff00))
  cutout = Cutout([dot(0.0, 1.0, 0.3, red), dot(0.0, 1.0, 0.1, green)])
  seen = [0.0, 0.105, 0.2, 0.5].map(x => cutout.color_over(blue, Point { x, y: 1.0 }, 0.0))
  expect seen == [green, ink, red, blue]
  expect cutout.covers(Point { x: 0.29, y: 1.0 }) and not cutout.covers(Point { x: 0.31, y: 1.0 })
}

test "the grid gives the same colors as trying every shape, for everything in the wardrobe" {
  i = each(0..5)
  outfit = Outfit {
    hat: Hat.all[i],
    hair: Hair.all[i],
    face: Face.all[i],
    top: Top.all[i],
    legs: Legs.all[i],
    height: Height.all[i],
    pose: Pose.all[i],
  }

  cutout = Cutout(figure(outfit))
  for across in -70..=70 {
    for up in 0..=205 {
      at = Point { x: F64(across) * 0.0123, y: F64(up) * 0.0123 }
      var plain = blue
      for shape in cutout.shapes { plain = paint_over(plain, shape, at, 1.0 / max_blur) }
      error = cutout.color_over(blue, at, max_blur) - plain
      expect error.red.abs() + error.green.abs() + error.blue.abs() < 1e-6
    }
  }
}
