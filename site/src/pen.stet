// Drawing on a canvas in meters, with y pointing up.
import browser
import math { tau }
import ./frame { Frame }
import ./shapes { Shape, ink, ink_width }
import ./vector { Point }

pub type Pen = CanvasRenderingContext2D

pub fn set_frame(pen: Pen, frame: Frame) {
  scale = frame.scale
  pen.set_transform(scale, 0, 0, -scale, -frame.left * scale, frame.top * scale)
  pen.line_cap = :round
  pen.line_join = :round
}

pub fn fill_box(pen: Pen, left: F64, bottom: F64, width: F64, height: F64, color: Str) {
  pen.fill_style = color
  pen.fill_rect(left, bottom, width, height)
}

pub fn fill_circle(pen: Pen, center: Point, radius: F64, color: Str) {
  pen.begin_path()
  pen.arc(center.x, center.y, radius, 0, tau)
  pen.fill_style = color
  pen.fill()
}

pub fn fill_polygon(pen: Pen, corners: [Point], color: Str) {
  follow(pen, corners)
  pen.fill_style = color
  pen.fill()
}

pub fn draw_line(pen: Pen, points: [Point], width: F64, color: Str) {
  follow(pen, points)
  pen.line_width = width
  pen.stroke_style = color
  pen.stroke()
}

fn follow(pen: Pen, points: [Point]) {
  pen.begin_path()
  for point in points { pen.line_to(point.x, point.y) }
}

pub fn draw_shape(pen: Pen, shape: Shape) {
  path = Path2D(shape.path())
  if shape.is_outlined { draw_padded(pen, path, shape.padding + ink_width, ink.css()) }
  draw_padded(pen, path, shape.padding, shape.color.css())
}

fn draw_padded(pen: Pen, path: Path2D, padding: F64, color: Str) {
  pen.fill_style = color
  pen.fill(path, :nonzero)
  if padding > 0.0 {
    pen.stroke_style = color
    pen.line_width = 2.0 * padding
    pen.stroke(path)
  }
}
