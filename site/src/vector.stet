// Positions and directions, in meters. x runs across the mirror from its center line, y runs up
// from the floor, and z runs out into the room from where the mirror hangs at rest.
pub data Vector { x: F64 = 0.0, y: F64 = 0.0, z: F64 = 0.0 }
pub Vector is vector

pub fn Vector.dot(self, other: Vector) -> F64 { @x * other.x + @y * other.y + @z * other.z }

// A position on something flat, such as the figure or a wall, with y pointing up.
pub data Point { x: F64, y: F64 }
pub Point is vector

pub fn Point.dot(self, other: Point) -> F64 { @x * other.x + @y * other.y }
pub fn Point.length(self) -> F64 { @dot(self).sqrt() }
