import ./vector { Point }

// The part of the world that a canvas shows, in meters, and how many pixels it has for each meter.
pub data Frame { left: F64, right: F64, bottom: F64, top: F64, scale: F64 }

pub const front = Frame { left: -0.92, right: 0.92, bottom: 0.24, top: 2.2, scale: 500.0 }

pub fn Frame.width(self) -> F64 { @right - @left }
pub fn Frame.height(self) -> F64 { @top - @bottom }
pub fn Frame.pixels_wide(self) -> Int { (@width() * @scale).round().to_int_clamped() }
pub fn Frame.pixels_high(self) -> Int { (@height() * @scale).round().to_int_clamped() }

// The point that lies these shares of the way across and down the canvas.
pub fn Frame.point_at(self, across: F64, down: F64) -> Point {
  Point { x: @left + across * @width(), y: @top - down * @height() }
}

pub fn Frame.percent_across(self, x: F64) -> F64 { 100.0 * (x - @left) / @width() }
pub fn Frame.percent_down(self, y: F64) -> F64 { 100.0 * (@top - y) / @height() }
