import ./heads { Facing }
import ./mirror { Mirror }
import ./scene { Scene, center_ray_count, center_ray_y }

fn settled(trick: Trick) -> Scene {
  var mirror = Mirror()
  mirror.set_clamps(trick.clamps())
  mirror.advance(30.0)
  Scene { surface: mirror.surface(), distance: trick.distance, height: :medium }
}

fn facings(trick: Trick) -> List<Facing> { settled(trick).heads().map(head => head.facing) }

// How many times as tall a part of the figure looks as it does in a flat mirror.
fn stretch(trick: Trick, low: F64, high: F64) -> F64 {
  scene = settled(trick)
  sights = List.filled_by(center_ray_count, ray => scene.look_at_center(center_ray_y(ray)))
  rays = sights.count(sight => sight.crossing is some(at) and low <= at.y <= high)
  F64(rays) * 0.002 / ((high - low) / 2.0)
}

test "each trick has the heads that its name promises" {
  expect facings(:upside_down) == [:inverted]
  expect facings(:triplets) == [:upright, :inverted, :upright]
  expect facings(:totem).size == 7
  for trick in [Trick.beanpole, :big_head, :melted] { expect facings(trick) == [:upright] }
}

test "each trick stretches what its name promises" {
  expect stretch(:beanpole, 0.0, 1.62) > 1.35
  expect stretch(:big_head, 1.18, 1.62) > 1.6 and stretch(:big_head, 0.0, 1.18) < 0.7
  expect stretch(:melted, 0.0, 0.5) > 1.8 and stretch(:melted, 1.18, 1.62).is_near(1.0, 0.1)
}
