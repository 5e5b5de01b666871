// The mirror's shape at one moment. It's a smooth surface, a cubic B-spline, that's steered by a
// grid of nodes. Its slope is the exact derivative of its depth, so the two can't disagree.
import ./optics { Slope }

pub const half_width = 0.6
pub const bottom = 0.4
pub const top = 2.0
pub const height = top - bottom

// The rim is wrapped around the sheet's edge, and hides this much of it. That's a whole number of
// pixels, so none of the picture is half hidden.
pub const rim_overlap = 0.016

pub const columns = 7
pub const rows = 33
pub const node_count = columns * rows
pub const column_gap = 2.0 * half_width / F64(columns - 1)
pub const row_gap = height / F64(rows - 1)

// Each node's depth is how far it stands out into the room. They're in rows, from the bottom up.
pub data Surface { depths: List<F64> } where depths.size == node_count

pub data Patch { depth: F64, slope: Slope }

// One level line across the surface, which is quick to read at many points. It has an extra node
// beyond each edge.
pub type Strip { pub readonly y: F64, depths: [F64; columns + 2], slopes: [F64; columns + 2] }

// A point on a spline.
data Blend { value: F64, rate: F64 }

pub fn node_x(column: Int) -> F64 { F64(column) * column_gap - half_width }
pub fn node_y(row: Int) -> F64 { bottom + F64(row) * row_gap }

pub fn Surface.flat() -> Surface { Surface { depths: List.filled(node_count, 0.0) } }

pub fn Surface.shaped(depth_at: fn(F64, F64) -> F64) -> Surface {
  depths = List.filled_by(node_count, i => depth_at(node_x(i % columns), node_y(i / columns)))
  Surface { depths }
}

pub fn Surface.depth_at(self, x: F64, y: F64) -> F64 { @strip(y).patch(x).depth }

pub fn Surface.strip(self, y: F64) -> Strip {
  (row, along) = locate((y - bottom) / row_gap, rows)
  var depths = [0.0; columns + 2], slopes = [0.0; columns + 2]
  for column in 0..columns {
    point = blend(
      @node(column, row - 1),
      @node(column, row),
      @node(column, row + 1),
      @node(column, row + 2),
      along,
    )

    depths[column + 1] = point.value
    slopes[column + 1] = point.rate / row_gap
  }

  extend_ends(edit depths)
  extend_ends(edit slopes)
  Strip { y, depths, slopes }
}

pub fn Strip.patch(self, x: F64) -> Patch {
  (i, along) = locate((x + half_width) / column_gap, columns)
  depth = blend(@depths[i], @depths[i + 1], @depths[i + 2], @depths[i + 3], along)
  slope_up = blend(@slopes[i], @slopes[i + 1], @slopes[i + 2], @slopes[i + 3], along)
  Patch { depth: depth.value, slope: Slope { across: depth.rate / column_gap, up: slope_up.value } }
}

// Just beyond the top and the bottom, the grid carries straight on.
fn Surface.node(self, column: Int, row: Int) -> F64 {
  if row < 0 { return 2.0 * @node(column, 0) - @node(column, 1) }
  if row >= rows {
    return 2.0 * @node(column, rows - 1) - @node(column, rows - 2)
  }

  @depths[row * columns + column]
}

fn extend_ends(edit nodes: [F64; columns + 2]) {
  nodes[0] = 2.0 * nodes[1] - nodes[2]
  nodes[columns + 1] = 2.0 * nodes[columns] - nodes[columns - 1]
}

// The node that comes before a position, and how far it is from there toward the next.
fn locate(position: F64, count: Int) -> (Int, F64) {
  node = position.to_int_clamped(0, count - 2)
  (node, position - F64(node))
}

// The spline between nodes b and c, whose neighbors are a and d.
fn blend(a: F64, b: F64, c: F64, d: F64, along: F64) -> Blend {
  constant = (a + 4.0 * b + c) * (1.0 / 6.0)
  linear = (c - a) * 0.5
  square = (a + c) * 0.5 - b
  cube = (d - a + 3.0 * (b - c)) * (1.0 / 6.0)
  Blend {
    value: constant + along * (linear + along * (square + along * cube)),
    rate: linear + along * (2.0 * square + along * 3.0 * cube),
  }
}
