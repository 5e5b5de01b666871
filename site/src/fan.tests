import ./shapes { ink, line }
import ./surface { Surface }

const flat = Scene { surface: Surface.flat(), distance: 2.0, height: :medium }

// A post from the floor to a height of 1.7 meters.
fn post() -> Cutout { Cutout([line([(0.0, 0.0), (0.0, 1.6)], 0.1, ink)]) }

test "the rays of a flat mirror end on the floor, the figure, the back wall and the ceiling" {
  rays = fan(flat, post())
  ends = rays.map(ray => ray.wall?.name else "figure")
  expect ends[..4].all(end => end == "floor") and ends[4..14].all(end => end == "figure")
  expect ends[14..] == ["back", "back", "back", "back", "ceiling", "ceiling"]

  for ray in rays {
    fall_in = (ray.eye.y - ray.on_mirror.y) / (ray.eye.x - ray.on_mirror.x)
    fall_out = (ray.on_mirror.y - ray.end.y) / (ray.end.x - ray.on_mirror.x)
    expect fall_in.is_near(fall_out, 1e-9)
  }
}

test "a head's beam runs from its chin to its crown" {
  [chin, _, crown] = beam(flat, post(), flat.heads()[0]) else panic("a beam has three rays")
  expect chin.end.y.is_near(1.18, 0.005) and crown.end.y.is_near(1.62, 0.005)
}
