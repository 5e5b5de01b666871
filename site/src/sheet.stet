// How the sheet moves. It hangs from a rod by its top row of nodes, and bends easily from top to
// bottom, but is stiff from side to side.
import ./surface {
  Depth, Surface, column_gap, columns, max_swing, node_count, node_x, node_y, row_gap, rows,
}
import ./vector { Point }

// Each of these is an acceleration, for a unit of whatever it resists.
const gravity = 12.0
const tension = 0.6
const stiffness = 0.012
const side_stiffness = 16.0
const air_drag = 0.8
const inner_friction = 0.003

// The stiffest grip would make longer steps unstable.
const longest_step = 1.0 / 360.0

// Something that holds part of the sheet, and draws it toward a depth like a damped spring. Its
// hold fades with distance from `at`, over `reach` each way.
pub data Grip { at: Point, depth: F64, reach: Point, strength: F64 }

// However far a grip is from its depth, it moves the sheet no faster than this.
const grip_speed = 1.2

pub type Sheet { pub readonly surface: Surface, speeds: List<F64>, pub readonly is_settled: Bool }

pub fn Sheet.new() -> Sheet {
  Sheet { surface: Surface.flat(), speeds: List.filled(node_count, 0.0), is_settled: true }
}

pub fn Sheet.advance(edit self, seconds: F64, grips: [Grip]) {
  steps = (seconds / longest_step).ceil().to_int_clamped()
  pads = grips.map(grip => Pad(grip))
  for _ in 0..steps {
    var forces = @own_forces()
    for pad in pads { pad.add_forces(edit forces, self) }
    @move(forces, seconds / F64(steps))
  }
}

fn Sheet.move(edit self, forces: [F64], seconds: F64) {
  @is_settled = true

  // The top row is on the rod, and stays there.
  for i in 0..node_count - columns {
    speed = @speeds[i] + forces[i] * seconds
    depth = @surface.depths[i] + speed * seconds
    @speeds[i] = if depth.abs() > max_swing { 0.0 } else { speed }
    @surface.depths[i] = stopped(depth)

    // A sheet that's at the end of a swing has no speed either, but it does have a force on it.
    if speed.abs() > 0.0005 or forces[i].abs() > 0.002 { @is_settled = false }
  }
}

// However hard the sheet is driven, it stops at the end of its swing.
fn stopped(depth: F64) -> Depth {
  require not depth.is_nan()
  claim never panics

  depth.clamp(-max_swing, max_swing)
}

fn Sheet.own_forces(self) -> List<F64> {
  depths = @surface.depths
  var forces = List.filled_by(node_count, i => -gravity * depths[i] - air_drag * @speeds[i])
  for i in 0..node_count {
    (right, above, below) = (i + 1, i + columns, i - columns)
    if right % columns != 0 {
      pull = side_stiffness * (depths[right] - depths[i]) / (column_gap * column_gap)
      exchange(edit forces, i, right, pull)
    }

    if above >= node_count { continue }
    stretch = tension * (depths[above] - depths[i]) + inner_friction * (@speeds[above] - @speeds[i])
    exchange(edit forces, i, above, stretch / (row_gap * row_gap))

    if below < 0 { continue }
    bend = stiffness * (depths[above] - 2.0 * depths[i] + depths[below]) / row_gap.powi(4)
    exchange(edit forces, i, above, bend)
    exchange(edit forces, i, below, bend)
  }

  forces
}

// One node pulls on another, and is pulled back just as hard.
fn exchange(edit forces: [F64], pulled: Int, puller: Int, force: F64) {
  forces[pulled] += force
  forces[puller] -= force
}

// A grip, with how firmly it holds each row and each column.
type Pad { grip: Grip, row_holds: List<F64>, column_holds: List<F64> }

fn Pad.new(grip: Grip) -> Pad {
  Pad {
    grip,
    row_holds: List.filled_by(rows, row => bell((node_y(row) - grip.at.y) / grip.reach.y)),
    column_holds: List.filled_by(columns, i => bell((node_x(i) - grip.at.x) / grip.reach.x)),
  }
}

fn bell(distance: F64) -> F64 { (-0.5 * distance * distance).exp() }

// A pad pulls on each column by the average of what's under it. That bends the sheet smoothly,
// where pulling on each node by itself would iron a flat spot into it.
fn Pad.add_forces(self, edit forces: [F64], sheet: Sheet) {
  damping = 1.5 * @grip.strength.sqrt()
  max_pull = damping * grip_speed
  for column, column_hold in @column_holds {
    gap = @grip.depth - @average(sheet.surface.depths, column)
    pull = (@grip.strength * gap).clamp(-max_pull, max_pull)
    force = column_hold * (pull - damping * @average(sheet.speeds, column))
    for row, row_hold in @row_holds { forces[row * columns + column] += row_hold * force }
  }
}

fn Pad.average(self, nodes: [F64], column: Int) -> F64 {
  var total = 0.0, weight = 0.0
  for row, hold in @row_holds {
    total += hold * nodes[row * columns + column]
    weight += hold
  }

  total / weight
}
