fn Shape.is_from(self, x: F64, y: F64, expected: F64) -> Bool {
  @distance(Point { x, y }).is_near(expected, 1e-9)
}

test "an oval knows its middle, its edge and what's outside" {
  egg = oval(1.0, 2.0, 0.5, 0.25, ink)
  expect egg.is_from(1.0, 2.0, -0.25) and egg.is_from(1.5, 2.0, 0.0) and egg.is_from(1.0, 2.5, 0.25)
}

test "a line has round ends, and doesn't close up" {
  elbow = line([(0.0, 0.0), (1.0, 0.0), (1.0, 1.0)], 0.1, ink)
  expect elbow.is_from(0.5, 0.0, -0.1) and elbow.is_from(-0.3, -0.4, 0.4)
  expect elbow.is_from(0.5, 0.5, 0.4)
}

test "a polygon may have a notch" {
  crown = polygon([(0.0, 0.0), (4.0, 0.0), (4.0, 3.0), (2.0, 1.0), (0.0, 3.0)], 0.0, ink)
  expect crown.is_from(2.0, 0.25, -0.25) and crown.is_from(2.0, 3.0, (2.0).sqrt())
}

test "a flipped shape is on the other side" {
  expect dot(1.0, 2.0, 0.5, ink).flipped().is_from(-1.0, 2.0, -0.5)
}

test "a shape that's raised more at its top is stretched, unless it's a dot" {
  egg = oval(1.0, 2.0, 0.5, 0.25, ink).raised(y => y)
  expect egg.is_from(1.0, 3.5, 0.0) and egg.is_from(1.0, 4.5, 0.0) and egg.is_from(1.5, 4.0, 0.0)
  expect dot(1.0, 2.0, 0.5, ink).raised(y => y) == dot(1.0, 4.0, 0.5, ink)
  post = line([(0.0, 0.0), (0.0, 1.0)], 0.1, ink).raised(y => y)
  expect post == line([(0.0, 0.0), (0.0, 2.0)], 0.1, ink)
}
