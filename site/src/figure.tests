import ./cutout { Cutout }
import ./outfit { Hair, Hat }
import ./scene { eye_height, head_half_height, head_half_width }

test "the figure fills the whole oval that the counter takes for its head" {
  cutout = Cutout(figure(Outfit { hat: Hat.bare, hair: Hair.tuft }))
  angle = F64(30 * each(0..12)).to_radians()
  edge = Point { x: head_half_width * angle.cos(), y: head_half_height * angle.sin() }
  expect cutout.covers(Point { x: 0.0, y: eye_height } + edge * 0.999)
}

test "a hat and a pose change the figure's outline" {
  (over_head, out_wide) = (Point { x: 0.0, y: 1.85 }, Point { x: -0.63, y: 1.1 })
  plain = Cutout(figure(Outfit { hat: :bare, pose: :easy }))
  fancy = Cutout(figure(Outfit { hat: :topper, pose: :wide }))
  expect not plain.covers(over_head) and not plain.covers(out_wide)
  expect fancy.covers(over_head) and fancy.covers(out_wide)
}
