import ./vector { Point }

// The part of the world that a canvas shows, in meters, and how many pixels it has for each meter.
pub data Frame { left: F64, right: F64, bottom: F64, top: F64, scale: F64 }

pub const front = Frame { left: -0.92, right: 0.92, bottom: 0.24, top: 2.2, scale: 500.0 }

// Seen from the side, the distance from the mirror runs from left to right.
pub const side = Frame { left: -0.5, right: 3.23, bottom: -0.14, top: 2.53, scale: 300.0 }

pub fn Frame.width(self) -> F64 { @right - @left }
pub fn Frame.height(self) -> F64 { @top - @bottom }
pub fn Frame.pixels_wide(self) -> Int { (@width() * @scale).round().to_int_clamped() }
pub fn Frame.pixels_high(self) -> Int { (@height() * @scale).round().to_int_clamped() }

pub fn Frame.point_under(self, pointer: PointerEvent) -> Point {
  Point {
    x: @left + pointer.x / pointer.width * @width(),
    y: @top - pointer.y / pointer.height * @height(),
  }
}

pub fn Frame.percent_across(self, x: F64) -> F64 { 100.0 * (x - @left) / @width() }
pub fn Frame.percent_down(self, y: F64) -> F64 { 100.0 * (@top - y) / @height() }
