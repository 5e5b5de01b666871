// The rays of the center line that the side view draws, flattened so that x is the distance from
// the mirror.
import ./cutout { Cutout }
import ./heads { Head }
import ./room { Wall }
import ./scene { Scene, center_ray_count, center_ray_y }
import ./vector { Point, Vector }

const fan_size = 20

// `wall` is none for a ray that ends on the figure.
pub data Bounce { eye: Point, on_mirror: Point, end: Point, wall: Wall? }

// Rays that are spread evenly over the mirror.
pub fn fan(scene: Scene, figure: Cutout) -> List<Bounce> {
  gap = center_ray_count / fan_size
  List.filled_by(fan_size, i => bounce(scene, figure, i * gap + gap / 2))
}

// The first, middle and last of the rays that see a head.
pub fn beam(scene: Scene, figure: Cutout, head: Head) -> List<Bounce> {
  [head.start, (head.start + head.end) / 2, head.end - 1].map(ray => bounce(scene, figure, ray))
}

fn bounce(scene: Scene, figure: Cutout, ray: Int) -> Bounce {
  sight = scene.look_at_center(center_ray_y(ray))
  (eye, on_mirror) = (flatten(scene.eye()), flatten(sight.reflected.origin))
  if sight.crossing is some(at) and figure.covers(at) {
    Bounce { eye, on_mirror, end: Point { x: scene.distance, y: at.y }, wall: none }
  } else {
    Bounce { eye, on_mirror, end: flatten(sight.landing.at), wall: sight.landing.wall }
  }
}

fn flatten(at: Vector) -> Point { Point { x: at.z, y: at.y } }
