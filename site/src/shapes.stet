// The flat shapes that the figure is cut from. Each can say how far a point is from its edge, so a
// ray finds a sharp outline however much the mirror magnifies it.
import ./color { Color, hex }
import ./vector { Point }

pub const ink = hex(0x24132f)
pub const ink_width = 0.011

pub type Form =
  | oval(center: Point, radii: Point)
  | line(points: List<Point>)
  | polygon(points: List<Point>)

// `padding` grows the form on every side, which gives a line its thickness and rounds corners.
pub data Shape { form: Form, color: Color, padding: F64 = 0.0, is_outlined: Bool = true }

pub fn oval(x: F64, y: F64, half_width: F64, half_height: F64, color: Color) -> Shape {
  Shape { form: :oval(Point { x, y }, Point { x: half_width, y: half_height }), color }
}

pub fn dot(x: F64, y: F64, radius: F64, color: Color) -> Shape { oval(x, y, radius, radius, color) }

pub fn line(points: [(F64, F64)], padding: F64, color: Color) -> Shape {
  Shape { form: :line(points.map(((x, y)) => Point { x, y })), color, padding }
}

pub fn polygon(points: [(F64, F64)], padding: F64, color: Color) -> Shape {
  Shape { form: :polygon(points.map(((x, y)) => Point { x, y })), color, padding }
}

// The same shape with no outline.
pub fn Shape.bare(self) -> Shape { Shape { ..self, is_outlined: false } }

// The same shape on the other side of the figure.
pub fn Shape.flipped(self) -> Shape {
  form: Form = match @form {
    :oval(center, radii) => :oval(flip(center), radii)
    :line(points) => :line(points.map(flip))
    :polygon(points) => :polygon(points.map(flip))
  }

  Shape { ..self, form }
}

fn flip(point: Point) -> Point { Point { x: -point.x, y: point.y } }

// The same shape, with each of its levels raised by `rise_at` that level. Its padding stays as
// thick, and a dot stays round.
pub fn Shape.raised(self, rise_at: fn(F64) -> F64) -> Shape {
  form: Form = match @form {
    :oval(center, radii) if radii.x == radii.y => :oval(raise(center, rise_at(center.y)), radii)
    :oval(center, radii) => {
      (below, above) = (rise_at(center.y - radii.y), rise_at(center.y + radii.y))
      :oval(raise(center, (above + below) / 2.0), raise(radii, (above - below) / 2.0))
    }
    :line(points) => :line(points.map(point => raise(point, rise_at(point.y))))
    :polygon(points) => :polygon(points.map(point => raise(point, rise_at(point.y))))
  }

  Shape { ..self, form }
}

fn raise(point: Point, rise: F64) -> Point { Point { x: point.x, y: point.y + rise } }

pub fn both_sides(shapes: [Shape]) -> List<Shape> {
  shapes.flat_map(shape => [shape, shape.flipped()])
}

// How far a point is outside the shape, which is negative if it's inside.
pub fn Shape.distance(self, at: Point) -> F64 {
  from_form = match @form {
    :oval(center, radii) => oval_distance(at - center, radii)
    :line(points) => line_distance(at, points)
    :polygon(points) => polygon_distance(at, points)
  }

  from_form - @padding
}

// This is an estimate, which is exact for a circle, and close near the edge of any oval.
fn oval_distance(offset: Point, radii: Point) -> F64 {
  scaled = Point { x: offset.x / radii.x, y: offset.y / radii.y }
  size = scaled.length()
  if size < 1e-9 { return -min(radii.x, radii.y) }
  size * (size - 1.0) / Point { x: scaled.x / radii.x, y: scaled.y / radii.y }.length()
}

fn line_distance(at: Point, points: [Point]) -> F64 {
  var least = F64.max_value()
  for i in 1..points.size {
    least = min(least, squared_distance(at, points[i - 1], points[i]))
  }

  least.sqrt()
}

fn polygon_distance(at: Point, corners: [Point]) -> F64 {
  var least = F64.max_value(), is_inside = false, from = corners[corners.size - 1]
  for to in corners {
    least = min(least, squared_distance(at, from, to))
    if passes_right_of(at, from, to) { is_inside = not is_inside }
    from = to
  }

  if is_inside { -least.sqrt() } else { least.sqrt() }
}

fn squared_distance(at: Point, from: Point, to: Point) -> F64 {
  (edge, offset) = (to - from, at - from)
  gap = offset - edge * (offset.dot(edge) / edge.dot(edge)).clamp(0.0, 1.0)
  gap.dot(gap)
}

fn passes_right_of(at: Point, from: Point, to: Point) -> Bool {
  (from.y > at.y) != (to.y > at.y)
    and at.x < from.x + (at.y - from.y) / (to.y - from.y) * (to.x - from.x)
}

// The form as an SVG path, to be stroked by twice the padding.
pub fn Shape.path(self) -> Text {
  match @form {
    :oval(center, radii) => {
      arc = "a {radii.x} {radii.y} 0 0 0"
      "M {center.x - radii.x} {center.y} {arc} {2.0 * radii.x} 0 {arc} {-2.0 * radii.x} 0 Z"
    }
    // A line comes back along itself, so that filling it adds nothing.
    :line(points) => path_through(points + points.reversed())
    :polygon(points) => path_through(points)
  }
}

fn path_through(points: [Point]) -> Text {
  "M {points.map(point => "{point.x} {point.y}").join(" L ")} Z"
}
