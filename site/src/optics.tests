const straight_at_it = Vector { z: -1.0 }

test "a flat mirror turns only the part of a ray that heads into it" {
  expect reflect(Vector { x: 0.5, y: -1.0, z: -2.0 }, Slope {})
    == Vector { x: 0.5, y: -1.0, z: 2.0 }
}

test "a mirror that leans over by 45 degrees sends a level ray to the floor" {
  expect reflect(straight_at_it, Slope { up: 1.0 }) == Vector { y: -1.0 }
}

test "a mirror whose right side comes forward sends a ray to the left" {
  expect reflect(straight_at_it, Slope { across: 1.0 }) == Vector { x: -1.0 }
}

test "tilting the mirror turns the ray by twice as much" {
  tilt = F64(each(-40..=40)).to_radians()
  outgoing = reflect(straight_at_it, Slope { up: -tilt.tan() })
  expect outgoing.y.atan2(outgoing.z).is_near(2.0 * tilt, 1e-12)
}
