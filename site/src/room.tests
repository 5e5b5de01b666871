const middle = Vector { y: 1.0, z: 1.0 }

fn toward(x: F64, y: F64, z: F64) -> Landing {
  land(Ray { origin: middle, direction: Vector { x, y, z } })
}

fn floor_red(x: F64, z: F64, blur: F64 = 0.0) -> F64 {
  landing = Landing { wall: :floor, at: Vector { x, z }, travel: 1.0 }
  landing.color(Vector { x: blur, z: blur }, Vector { z: 2.0 }).red
}

test "a ray ends on the first wall in its way" {
  expect toward(0.0, -1.0, 1.0) == Landing { wall: :floor, at: Vector { z: 2.0 }, travel: 1.0 }
  expect toward(0.0, -0.1, 1.0).wall == :back
  expect toward(0.0, 1.0, 1.0).wall == :ceiling
  expect toward(each(-1.0, 1.0), 0.1, 1.0).wall == :side
  expect toward(0.0, 0.0, -1.0).wall == :front
}

test "no ray leaves the room" (x: i8, y: i8, z: i8) {
  if x == 0 and y == 0 and z == 0 { return }
  at = toward(F64(x), F64(y), F64(z)).at
  gaps = [half_width - at.x.abs(), at.y, height - at.y, at.z - front, back - at.z]
  expect (gaps.min() else 1.0).abs() < 1e-9
}

test "the floor's squares take turns both ways" {
  expect floor_red(0.1, 1.2) < 70.0 and floor_red(0.1 + tile, 1.2 - tile) < 70.0
  expect floor_red(0.1 + tile, 1.2) > 180.0 and floor_red(0.1, 1.2 - tile) > 180.0
}

test "squares that are far smaller than a pixel fade together" {
  expect floor_red(0.1, 1.2, blur: 5.0).is_near(floor_red(-0.1, 1.2, blur: 5.0), 2.0)
}
