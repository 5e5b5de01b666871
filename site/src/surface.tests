import random

fn crumpled(seed: u8) -> Surface {
  var dice = random.new(seed)
  Surface { depths: List.filled_by(node_count, _ => dice.float() * 0.2 - 0.1) }
}

test "a tilted plane has the same slope everywhere, out to its edges" {
  plane = Surface.shaped((x, y) => 0.1 * x - 0.25 * (y - 1.2))
  (x, y) = (each(-0.6, -0.33, 0.0, 0.6), each(0.4, 0.41, 1.234, 2.0))
  patch = plane.strip(y).patch(x)
  expect patch.depth.is_near(0.1 * x - 0.25 * (y - 1.2), 1e-9)
  expect patch.slope.across.is_near(0.1, 1e-9) and patch.slope.up.is_near(-0.25, 1e-9)
}

test "the slope is how fast the depth changes" (seed: u8, across: u8, up: u8) {
  surface = crumpled(seed)
  (x, y) = ((F64(across) / 127.5 - 1.0) * half_width, bottom + F64(up) / 255.0 * height)
  step = 1e-6
  slope = surface.strip(y).patch(x).slope
  rise_across = surface.depth_at(x + step, y) - surface.depth_at(x - step, y)
  rise_up = surface.depth_at(x, y + step) - surface.depth_at(x, y - step)
  expect slope.across.is_near(rise_across / (2.0 * step), 1e-6)
  expect slope.up.is_near(rise_up / (2.0 * step), 1e-6)
}

test "there is no crease at any row of nodes" (seed: u8) {
  surface = crumpled(seed)
  for row in 1..rows - 1 {
    below = surface.strip(node_y(row) - 1e-9).patch(0.1)
    above = surface.strip(node_y(row) + 1e-9).patch(0.1)
    expect below.depth.is_near(above.depth, 1e-6) and below.slope.up.is_near(above.slope.up, 1e-5)
  }
}
