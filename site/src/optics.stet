// The law of reflection.
import ./vector { Vector }

// How fast the mirror comes out toward the room, for each meter across it and each meter up it.
pub data Slope { across: F64 = 0.0, up: F64 = 0.0 }

// The direction can have any length.
pub data Ray { origin: Vector, direction: Vector }

pub fn Ray.at(self, travel: F64) -> Vector { @origin + @direction * travel }

// The direction in which a ray leaves a mirror of this slope.
pub fn reflect(incoming: Vector, slope: Slope) -> Vector {
  claim if is_ordinary(incoming, slope) { is_reflection(result, incoming, slope) }

  normal = Vector { x: -slope.across, y: -slope.up, z: 1.0 }
  incoming - normal * (2.0 * incoming.dot(normal) / normal.dot(normal))
}

// The angle out equals the angle in. That is, the ray goes on as it was along both of the mirror's
// tangents, and what was heading into the mirror now heads out of it.
pub spec fn is_reflection(outgoing: Vector, incoming: Vector, slope: Slope) -> Bool {
  (across_mirror(outgoing, slope) - across_mirror(incoming, slope)).abs() <= 1e-9
    and (up_mirror(outgoing, slope) - up_mirror(incoming, slope)).abs() <= 1e-9
    and (out_of_mirror(outgoing, slope) + out_of_mirror(incoming, slope)).abs() <= 1e-9
}

// The room is less than 5 meters each way, and a slope of 50 is nearly 89 degrees.
spec fn is_ordinary(direction: Vector, slope: Slope) -> Bool {
  direction.x.abs() <= 5.0
    and direction.y.abs() <= 5.0
    and direction.z.abs() <= 5.0
    and slope.across.abs() <= 50.0
    and slope.up.abs() <= 50.0
}

spec fn across_mirror(direction: Vector, slope: Slope) -> F64 {
  direction.x + direction.z * slope.across
}

spec fn up_mirror(direction: Vector, slope: Slope) -> F64 { direction.y + direction.z * slope.up }

spec fn out_of_mirror(direction: Vector, slope: Slope) -> F64 {
  direction.z - direction.x * slope.across - direction.y * slope.up
}
