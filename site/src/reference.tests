// A slow, plain account of what a mirror shows, for tests to compare the page with. It takes only
// the sheet's depth, the distance and the choice of height from a scene, and has its own numbers
// and its own way to bounce a ray.
import random
import ./clamps { Clamps, Setting, eyelet_count }
import ./mirror { Mirror, both_hands, palm }
import ./outfit { Height }
import ./scene { Distance, Scene }
import ./vector { Point, Vector }

fn unit(vector: Vector) -> Vector { vector / vector.dot(vector).sqrt() }

pub table eye_level(height: Height) -> F64 {
  :pint_sized => 1.0
  :short      => 1.2
  :medium     => 1.4
  :tall       => 1.55
  :towering   => 1.7
}

// The eye's ray to a point of the mirror carries on as if it came from the eye's image, behind the
// mirror. This gives that image and that point.
fn image_and_spot(scene: Scene, x: F64, y: F64) -> (Vector, Vector) {
  (shape, step) = (scene.surface, 1e-6)
  normal = unit(Vector {
    x: shape.depth_at(x - step, y) - shape.depth_at(x + step, y),
    y: shape.depth_at(x, y - step) - shape.depth_at(x, y + step),
    z: 2.0 * step,
  })

  spot = Vector { x, y, z: shape.depth_at(x, y) }
  eye = Vector { y: eye_level(scene.height), z: scene.distance }
  (eye - normal * (2.0 * normal.dot(eye - spot)), spot)
}

// Where the eye's ray to a point of the mirror passes the figure's plane, if there were no walls.
pub fn point_seen(scene: Scene, x: F64, y: F64) -> Point? {
  (image, spot) = image_and_spot(scene, x, y)
  if image.z >= spot.z { return none }
  at = image + (spot - image) * ((scene.distance - image.z) / (spot.z - image.z))
  Point { x: at.x, y: at.y }
}

// Where a ray ends. `on_wall` is the same point, measured along the wall that has these two colors.
pub data Ending { at: Vector, on_wall: Point, light: Int, dark: Int }

// Where the eye's ray to a point of the mirror leaves the room, if there were no figure.
pub fn ending_seen(scene: Scene, x: F64, y: F64) -> Ending {
  (image, spot) = image_and_spot(scene, x, y)
  var inside = spot, outside = spot + unit(spot - image) * 10.0
  for _ in 0..32 {
    at = (inside + outside) / 2.0
    is_inside = at.x.abs() < 1.4 and 0.0 < at.y < 2.45 and -0.42 < at.z < 3.15
    if is_inside { inside = at } else { outside = at }
  }

  (across, up, out) = (outside.x, outside.y, outside.z)
  (along, light, dark) = if up <= 0.0 {
    ((across, out), 0xfdf0d5, 0x44305f)
  } else if up >= 2.45 {
    ((across, out), 0x6a55b8, 0x4a3a92)
  } else if across.abs() >= 1.4 {
    ((up, out), 0xf2866b, 0xc94f57)
  } else if out > 0.0 {
    ((across, up), 0x5cc4bd, 0x3ba2a8)
  } else {
    ((across, up), 0x7a2148, 0x571638)
  }

  Ending { at: outside, on_wall: Point { x: along.0, y: along.1 }, light, dark }
}

// A stretch of the center line where the head is seen. Going up it ray by ray, `rises` counts the
// rays that find a higher part of the head than the last did, and `falls` counts the rest.
pub data Place { bottom: F64, top: F64, rises: Int = 0, falls: Int = 0 }

// From the bottom up, by rays that are eight times as close together as the counter's. The rim
// hides 16 millimeters at each end.
pub fn places_seen(scene: Scene) -> List<Place> {
  var places = List<Place>(), below: F64? = none
  for ray in 0..=6272 {
    y = 0.416 + F64(ray) * 0.00025
    height = height_on_head(point_seen(scene, 0.0, y), eye_level(scene.height))
    match (below, height) {
      (none, some(_)) => places.push(Place { bottom: y, top: y })
      (some(before), some(now)) => {
        edit place = places[places.size - 1]
        place.top = y
        if now > before { place.rises += 1 } else { place.falls += 1 }
      }
      else => {}
    }

    below = height
  }

  places
}

fn height_on_head(seen: Point?, middle: F64) -> F64? {
  at = try seen
  if (at.x / 0.235).hypot((at.y - middle) / 0.22) <= 1.0 { at.y } else { none }
}

pub fn clamped(settings: [Setting?; eyelet_count], distance: Distance) -> Scene {
  var mirror = Mirror()
  mirror.set_clamps(Clamps { settings })
  mirror.advance(30.0)
  Scene { surface: mirror.surface(), distance, height: :medium }
}

// A sheet that's caught in mid-wobble, as clamps, hands and a shake fight over it.
pub fn manhandled(seed: Int, height: Height) -> Scene {
  var dice = random.new(seed), mirror = Mirror(), clamps = Clamps {}
  for edit setting in clamps.settings { setting = [none, none, -15, 15, -10, 4][dice.below(6)] }
  mirror.set_clamps(clamps)
  mirror.shake()
  for id in 0..dice.below(4) {
    at = Point { x: dice.float() - 0.5, y: 0.4 + 1.6 * dice.float() }
    depth = [-0.14, 0.14][dice.below(2)]
    mirror.hold(id, if id == 1 { both_hands(at.y, 2.0 * depth) } else { palm(at, depth) })
  }

  mirror.advance(dice.float())
  Scene { surface: mirror.surface(), distance: [1.0, 1.5, 2.1, 2.7][dice.below(4)], height }
}
