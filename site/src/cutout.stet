// A pile of shapes, which rays can ask for a color. A grid remembers which shapes are near each
// cell, so that a ray tries a few of them and not all.
import ./color { Color }
import ./shapes { Shape, ink, ink_width }
import ./vector { Point }

const half_width = 0.75
const cell_size = 0.075
const columns = 20

// These reach the ceiling.
const rows = 33

// Edges are never softened over more than this, so a cell needn't know of shapes further away.
const max_blur = 0.03

// The shapes go from back to front, and each cell has its shapes' positions in that list.
pub data Cutout { shapes: List<Shape>, cells: List<List<Size>> }

pub fn Cutout.new(take shapes: List<Shape>) -> Cutout {
  cells = List.filled_by(columns * rows, cell => shapes_near(shapes, middle_of(cell)))
  Cutout { shapes, cells }
}

fn middle_of(cell: Int) -> Point {
  Point {
    x: (F64(cell % columns) + 0.5) * cell_size - half_width,
    y: (F64(cell / columns) + 0.5) * cell_size,
  }
}

fn shapes_near(shapes: [Shape], middle: Point) -> List<Size> {
  reach = 0.75 * cell_size + max_blur
  var near = List<Size>()
  for i, shape in shapes {
    distance = shape.distance(middle)

    // A shape that fills the cell hides all that's behind it.
    if distance < -reach { near.clear() }
    if distance < reach + ink_width { near.push(i) }
  }

  near
}

// The color at a point, with `backdrop` showing wherever there's no shape. Edges are softened over
// `blur` meters.
pub fn Cutout.color_over(self, backdrop: Color, at: Point, blur: F64) -> Color {
  cell = cell_at(at) else return backdrop
  sharpness = 1.0 / blur.clamp(1e-4, max_blur)
  var color = backdrop
  for i in @cells[cell] { color = paint_over(color, @shapes[i], at, sharpness) }
  color
}

fn paint_over(backdrop: Color, shape: Shape, at: Point, sharpness: F64) -> Color {
  distance = shape.distance(at)
  outline = if shape.is_outlined { coverage((distance - ink_width) * sharpness) } else { 0.0 }
  backdrop.toward(ink, outline).toward(shape.color, coverage(distance * sharpness))
}

fn coverage(pixels_outside: F64) -> F64 { (0.5 - pixels_outside).clamp(0.0, 1.0) }

pub fn Cutout.covers(self, at: Point) -> Bool {
  cell = cell_at(at) else return false
  @cells[cell].any(i => @shapes[i].distance(at) <= 0.0)
}

fn cell_at(at: Point) -> Int? {
  (column, row) = ((at.x + half_width) / cell_size, at.y / cell_size)
  if not (0.0 <= column < F64(columns) and 0.0 <= row < F64(rows)) { return none }
  row.to_int_clamped(0, rows - 1) * columns + column.to_int_clamped(0, columns - 1)
}
