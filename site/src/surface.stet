// The mirror's shape at one moment. It's a smooth surface, a cubic B-spline, that's steered by a
// grid of nodes. Its slope is the exact derivative of its depth, so the two can't disagree.
import ./optics { Slope }

pub const half_width = 0.6
pub const bottom = 0.4
pub const top = 2.0
pub const height = top - bottom

// The rim is wrapped around the sheet's edge, and hides this much of it. That's a whole number of
// pixels, so none of the picture is half hidden.
pub const rim_overlap = 0.016

pub const columns = 7
pub const rows = 33
pub const node_count = columns * rows
pub const column_gap = 2.0 * half_width / F64(columns - 1)
pub const row_gap = height / F64(rows - 1)

// No node swings further than this, which keeps the sheet clear of the wall and the figure.
pub const max_swing = 0.35
pub type Depth = F64 where -max_swing <= it <= max_swing

// Each node's depth is how far it stands out into the room. They're in rows, from the bottom up.
pub data Surface { depths: List<Depth> } where depths.size == node_count

pub data Patch { depth: F64, slope: Slope }

// One level line across the surface, which is quick to read at many points. It has an extra node
// beyond each edge.
pub type Strip { pub readonly y: F64, depths: [F64; columns + 2], slopes: [F64; columns + 2] }
  // These bounds are loose, and only have to be enough for those of `patch`.
  claim if is_within_height(@y) {
    is_row_within(@depths, 0.53) and is_row_within(@slopes, 21.0)
  }

// A point on a spline.
data Blend { value: F64, rate: F64 }

pub fn node_x(column: Int) -> F64 { F64(column) * column_gap - half_width }
pub fn node_y(row: Int) -> F64 { bottom + F64(row) * row_gap }

pub fn Surface.flat() -> Surface { Surface { depths: List.filled(node_count, 0.0) } }

pub fn Surface.shaped(depth_at: fn(F64, F64) -> Depth) -> Surface {
  depths = List.filled_by(node_count, i => depth_at(node_x(i % columns), node_y(i / columns)))
  Surface { depths }
}

pub fn Surface.depth_at(self, x: F64, y: F64) -> F64 { @strip(y).patch(x).depth }

pub fn Surface.strip(self, y: F64) -> Strip {
  claim identical(result.y, y)

  (row, along) = locate((y - bottom) / row_gap, rows)
  var depths = [0.0; columns + 2], slopes = [0.0; columns + 2]
  for column in 0..columns {
    invariant if is_within_height(y) {
      every i in 1..=column { depths[i].abs() <= 0.53 and slopes[i].abs() <= 21.0 }
    }

    (a, b) = (@node(column, row - 1), @node(column, row))
    (c, d) = (@node(column, row + 1), @node(column, row + 2))
    proof if is_within_height(y) { grid_blend_is_bounded(a, b, c, d, along) }
    point = blend(a, b, c, d, along)
    depths[column + 1] = point.value
    slopes[column + 1] = point.rate / row_gap
  }

  extend_ends(edit depths)
  extend_ends(edit slopes)
  Strip { y, depths, slopes }
}

pub fn Strip.patch(self, x: F64) -> Patch {
  // The sheet never reaches the figure, or leans by more than `reflect` is proved for.
  claim if is_within_width(x) and is_within_height(@y) {
    result.depth.abs() <= 0.99
      and result.slope.across.abs() <= 50.0
      and result.slope.up.abs() <= 50.0
  }

  (i, along) = locate((x + half_width) / column_gap, columns)
  proof if is_within_width(x) and is_within_height(@y) {
    depth_blend_is_bounded(@depths[i], @depths[i + 1], @depths[i + 2], @depths[i + 3], along)
    slope_blend_is_bounded(@slopes[i], @slopes[i + 1], @slopes[i + 2], @slopes[i + 3], along)
  }

  depth = blend(@depths[i], @depths[i + 1], @depths[i + 2], @depths[i + 3], along)
  slope_up = blend(@slopes[i], @slopes[i + 1], @slopes[i + 2], @slopes[i + 3], along)
  Patch { depth: depth.value, slope: Slope { across: depth.rate / column_gap, up: slope_up.value } }
}

// These allow a little extra, for rounding and because the picture goes a pixel past each side.
pub spec fn is_within_width(x: F64) -> Bool { -0.62 <= x <= 0.62 }
pub spec fn is_within_height(y: F64) -> Bool { 0.39999 <= y <= 2.00001 }

// Just beyond the top and the bottom, the grid carries straight on.
fn Surface.node(self, column: Int, row: Int) -> F64 {
  if row < 0 { return 2.0 * @node(column, 0) - @node(column, 1) }
  if row >= rows {
    return 2.0 * @node(column, rows - 1) - @node(column, rows - 2)
  }

  @depths[row * columns + column]
}

fn extend_ends(edit nodes: [F64; columns + 2]) {
  nodes[0] = 2.0 * nodes[1] - nodes[2]
  nodes[columns + 1] = 2.0 * nodes[columns] - nodes[columns - 1]
}

// The node that comes before a position, and how far it is from there toward the next.
fn locate(position: F64, count: Int) -> (Int, F64) {
  require 2 <= count <= rows
  claim 0 <= result.0 <= count - 2
  claim if -0.0005 <= position <= F64(count - 1) + 0.0005 { -0.001 <= result.1 <= 1.001 }
  claim if -0.105 <= position <= F64(count - 1) + 0.105 { -0.11 <= result.1 <= 1.11 }

  node = position.to_int_clamped(0, count - 2)
  (node, position - F64(node))
}

// The spline between nodes b and c, whose neighbors are a and d.
fn blend(a: F64, b: F64, c: F64, d: F64, along: F64) -> Blend {
  constant = (a + 4.0 * b + c) * (1.0 / 6.0)
  linear = (c - a) * 0.5
  square = (a + c) * 0.5 - b
  cube = (d - a + 3.0 * (b - c)) * (1.0 / 6.0)
  Blend {
    value: constant + along * (linear + along * (square + along * cube)),
    rate: linear + along * (2.0 * square + along * 3.0 * cube),
  }
}

// A node that's added beyond an edge may be three times as far out as the others.
spec fn is_row_within(nodes: [F64; columns + 2], limit: F64) -> Bool {
  (every i in 1..=columns { nodes[i].abs() <= limit })
    and nodes[0].abs() <= 3.01 * limit
    and nodes[columns + 1].abs() <= 3.01 * limit
}

spec fn are_within(a: F64, b: F64, c: F64, d: F64, limit: F64) -> Bool {
  a.abs() <= 3.01 * limit and b.abs() <= limit and c.abs() <= limit and d.abs() <= 3.01 * limit
}

// A spline doesn't stray far from its nodes, be they the grid's, a strip's depths or its slopes.
proof fn grid_blend_is_bounded(a: F64, b: F64, c: F64, d: F64, along: F64) {
  require are_within(a, b, c, d, max_swing), -0.001 <= along <= 1.001
  claim blend(a, b, c, d, along).value.abs() <= 0.53
  claim blend(a, b, c, d, along).rate.abs() <= 1.0
}

proof fn depth_blend_is_bounded(a: F64, b: F64, c: F64, d: F64, along: F64) {
  require are_within(a, b, c, d, 0.53), -0.11 <= along <= 1.11
  claim blend(a, b, c, d, along).value.abs() <= 0.99
  claim blend(a, b, c, d, along).rate.abs() <= 8.0
}

proof fn slope_blend_is_bounded(a: F64, b: F64, c: F64, d: F64, along: F64) {
  require are_within(a, b, c, d, 21.0), -0.11 <= along <= 1.11
  claim blend(a, b, c, d, along).value.abs() <= 50.0
}
