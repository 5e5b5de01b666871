// The checkered room, which is a box with the mirror near one end.
import ./color { Color, hex }
import ./optics { Ray }
import ./vector { Vector }

pub const half_width = 1.4
pub const height = 2.45
pub const front = -0.42
pub const back = 3.15
pub const tile = 0.35

pub table Wall | light: Color  | dark: Color {
  floor        | hex(0xfdf0d5) | hex(0x44305f)
  ceiling      | hex(0x6a55b8) | hex(0x4a3a92)
  side         | hex(0xf2866b) | hex(0xc94f57)
  back         | hex(0x5cc4bd) | hex(0x3ba2a8)
  front        | hex(0x7a2148) | hex(0x571638)
}

// Where a ray ends, and how far along the ray that is.
pub data Landing { wall: Wall, at: Vector, travel: F64 }

pub fn land(ray: Ray) -> Landing {
  (from, heading) = (ray.origin, ray.direction)
  to_side = travel_to(from.x, heading.x, -half_width, half_width)
  to_level = travel_to(from.y, heading.y, 0.0, height)
  to_end = travel_to(from.z, heading.z, front, back)
  if to_level <= to_side and to_level <= to_end {
    wall: Wall = if heading.y < 0.0 { :floor } else { :ceiling }
    Landing { wall, at: ray.at(to_level), travel: to_level }
  } else if to_side <= to_end {
    Landing { wall: :side, at: ray.at(to_side), travel: to_side }
  } else {
    wall: Wall = if heading.z < 0.0 { :front } else { :back }
    Landing { wall, at: ray.at(to_end), travel: to_end }
  }
}

fn travel_to(from: F64, heading: F64, low: F64, high: F64) -> F64 {
  (if heading < 0.0 { from - low } else { high - from }) / heading.abs()
}

// The room's color at a landing. `blur` is how much of the room one pixel covers each way, so that
// squares too small to see fade together and don't flicker. `feet` is where the figure stands.
pub fn Landing.color(self, blur: Vector, feet: Vector) -> Color {
  pattern = match @wall {
    :floor | :ceiling => stripe(@at.x, blur.x) * stripe(@at.z, blur.z)
    :side => stripe(@at.y, blur.y) * stripe(@at.z, blur.z)
    :back | :front => stripe(@at.x, blur.x) * stripe(@at.y, blur.y)
  }

  @wall.dark.toward(@wall.light, 0.5 + 0.5 * pattern) * @brightness(feet)
}

// This is 1 on one row of tiles and -1 on the next, and passes through 0 at the blurred edge.
fn stripe(position: F64, blur: F64) -> F64 {
  pairs = position * (0.5 / tile) + 0.25
  from_edge = (0.25 - (pairs - pairs.floor() - 0.5).abs()) * (2.0 * tile)
  (2.0 * from_edge / (blur + 1e-4)).clamp(-1.0, 1.0)
}

// The light is strongest behind the figure, and the figure casts a soft shadow.
fn Landing.brightness(self, feet: Vector) -> F64 {
  from_lamp = @at - Vector { y: 0.9, z: feet.z + 0.5 }
  glow = 1.06 - 0.045 * from_lamp.dot(from_lamp)
  if @wall != :floor { return glow.clamp(0.55, 1.0) }

  from_feet = @at - feet
  shadow = 0.2 + 4.0 * from_feet.x * from_feet.x + 9.0 * from_feet.z * from_feet.z
  glow.clamp(0.55, 1.0) * shadow.clamp(0.45, 1.0)
}
