// Paints the mirror from the front, with the booth that it hangs in.
import browser
import ./clamps { Clamps }
import ./cutout { Cutout }
import ./fittings {
  clamp_orange, dark_gold, edge_heights, gold, outline, pure_white, silver, steel,
}
import ./frame { front }
import ./mirror { Syrup }
import ./pen { Pen, draw_line, fill_box, fill_circle, fill_polygon, set_frame }
import ./picture
import ./scene { Scene, center_ray_count }
import ./surface { Surface }
import ./vector { Point, Vector }

const amber = "#e8920c"
const rod_y = surface.top + 0.055

pub fn paint_front(pen: Pen, scene: Scene, figure: Cutout, rows: Int) {
  set_frame(pen, front)
  rim = rim_of(scene.surface)
  paint_curtain(pen)
  fill_polygon(pen, rim.map(shadow_of), "rgb(20 4 20 / 0.45)")
  paint_reflection(pen, scene, figure, rows)
  paint_rim(pen, rim.map(at => Point { x: at.x, y: at.y }))
  paint_rod(pen)
  paint_bulbs(pen)
}

// The sheet's outline as it's drawn, up the right side and down the left.
fn rim_of(shape: Surface) -> List<Vector> {
  right = edge_heights.map(y => edge_at(shape, y))
  right + right.reversed().map(at => Vector { ..at, x: -at.x }) + [right[0]]
}

fn edge_at(shape: Surface, y: F64) -> Vector {
  strip = shape.strip(y)
  Vector { x: surface.half_width * picture.zoom(strip), y, z: strip.patch(0.0).depth }
}

// The further the sheet is from the curtain, the further its shadow falls.
fn shadow_of(at: Vector) -> Point { Point { x: at.x + 0.04 + 0.15 * at.z, y: at.y - 0.04 } }

fn paint_curtain(pen: Pen) {
  folds = pen.create_linear_gradient(front.left, 0, front.right, 0)
  for i in 0..=28 {
    folds.add_color_stop(F64(i) / 28.0, if i % 2 == 0 { "#4a0f2e" } else { "#7d1c42" })
  }

  pen.fill_style = folds
  pen.fill_rect(front.left, front.bottom, front.width(), front.height())
}

// A coarse picture could miss a thin head, so the center line is always traced in full detail.
fn paint_reflection(pen: Pen, scene: Scene, figure: Cutout, rows: Int) {
  paint_pixels(pen, picture.trace_picture(scene, figure, rows), picture.columns_for(rows), rows)
  if rows < center_ray_count {
    paint_pixels(pen, picture.trace_center(scene, figure), picture.center_columns, center_ray_count)
  }
}

// The outermost columns are left off. The first has no neighbor to tell it how sharp to be.
fn paint_pixels(pen: Pen, pixels: [u8], columns: Int, rows: Int) {
  // Pixels can't be scaled as they're put down, so they go by way of a spare canvas.
  spare = OffscreenCanvas(columns - 2, rows)
  spare_pen = spare.get_context("2d") else return
  spare_pen.put_image_data(ImageData(pixels, columns, rows), -1, 0)

  width = surface.height * F64(columns - 2) / F64(rows)
  pen.save()
  pen.scale(1, -1)
  pen.draw_image(spare, -width / 2.0, -surface.top, width, surface.height)
  pen.restore()
}

fn paint_rim(pen: Pen, rim: [Point]) {
  draw_line(pen, rim, 2.0 * surface.rim_overlap, outline)
  draw_line(pen, rim, 0.02, steel)
  draw_line(pen, rim, 0.007, pure_white)
}

fn paint_rod(pen: Pen) {
  ends = [Point { x: -0.74, y: rod_y }, Point { x: 0.74, y: rod_y }]
  draw_line(pen, ends, 0.036, dark_gold)
  draw_line(pen, ends, 0.022, gold)
  for end in ends {
    fill_circle(pen, end, 0.04, dark_gold)
    fill_circle(pen, end, 0.032, gold)
  }

  for i in -2..=2 {
    x = F64(i) * 0.27
    hook = [Point { x, y: rod_y + 0.016 }, Point { x, y: surface.top }]
    draw_line(pen, hook, 0.026, outline)
    draw_line(pen, hook, 0.015, silver)
  }
}

fn paint_bulbs(pen: Pen) {
  for y in [front.top - 0.035, front.bottom + 0.035] {
    fill_box(pen, front.left, y - 0.035, front.width(), 0.07, "#2b0c25")
    for i in -7..=7 {
      bulb = Point { x: F64(i) * 0.12, y }
      fill_circle(pen, bulb, 0.028, "rgb(255 190 80 / 0.22)")
      fill_circle(pen, bulb, 0.015, "#ffe9a8")
    }
  }
}

// A clamp has a jaw on each edge, at the end of an arm from the side of the booth.
pub fn paint_front_clamps(pen: Pen, shape: Surface, clamps: Clamps) {
  for y in clamps.heights() {
    for side in [-1.0, 1.0] {
      edge = edge_at(shape, y).x
      arm = [Point { x: side * front.right, y }, Point { x: side * edge, y }]
      jaw = [Point { x: side * (edge + 0.05), y }, Point { x: side * (edge - 0.015), y }]
      draw_line(pen, arm, 0.026, outline)
      draw_line(pen, arm, 0.012, steel)
      draw_line(pen, jaw, 0.075, outline)
      draw_line(pen, jaw, 0.058, clamp_orange)
      fill_circle(pen, jaw[0], 0.014, outline)
    }
  }
}

// Syrup drips from the hem, and never covers the reflection.
pub fn paint_syrup(pen: Pen, shape: Surface, syrup: Syrup) {
  if syrup == 0 { return }
  thickness = F64(syrup) / 100.0
  edge = edge_at(shape, surface.bottom).x
  y = surface.bottom - 0.012
  draw_line(pen, [Point { x: -edge, y }, Point { x: edge, y }], 0.012 + 0.02 * thickness, amber)
  for i, length in [0.5, 0.9, 0.3, 0.7, 1.0, 0.35, 0.6, 0.25, 0.85, 0.45, 0.75] {
    x = edge * (F64(i) - 5.0) / 5.3
    tip = Point { x, y: y - 0.11 * length * thickness }
    draw_line(pen, [Point { x, y }, tip], 0.01 + 0.014 * thickness, amber)
    fill_circle(pen, tip, 0.006 + 0.012 * thickness, amber)
  }
}
