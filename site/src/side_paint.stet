// Paints the room from the side, with the rays of the center line.
import browser
import ./clamps { Clamps }
import ./cutout { Cutout }
import ./fan { Bounce, beam, fan }
import ./fittings {
  clamp_orange, dark_gold, edge_heights, gold, outline, pure_white, silver, steel,
}
import ./frame { side }
import ./heads { Facing, Head }
import ./pen { Pen, draw_line, draw_shape, fill_box, fill_circle, fill_polygon, set_frame }
import ./room { Wall }
import ./scene { Scene }
import ./surface { Surface }
import ./vector { Point }

// These match the tags' colors in the style sheet.
table tone(facing: Facing) -> Str {
  :upright  => "#7df0a8"
  :inverted => "#ff9ad5"
}

pub fn paint_side(pen: Pen, scene: Scene, figure: Cutout, heads: [Head]) {
  set_frame(pen, side)
  paint_room(pen)
  for head in heads {
    paint_glow(pen, beam(scene, figure, head), tone(head.facing))
  }

  paint_figure(pen, figure, scene.distance)
  for ray in fan(scene, figure) { paint_ray(pen, ray) }
  paint_sheet(pen, scene.surface)
  for head in heads {
    paint_beam(pen, beam(scene, figure, head), tone(head.facing))
  }
}

fn paint_room(pen: Pen) {
  fill_box(pen, side.left, side.bottom, side.width(), side.height(), "#1c1233")
  for column in -2..10 {
    left = F64(column) * room.tile
    floor = if column % 2 == 0 { Wall.floor.light } else { Wall.floor.dark }
    fill_box(pen, left, side.bottom, room.tile, -side.bottom, floor.css())
    for row in column.floor_mod(2)..7 by 2 {
      fill_box(pen, left, F64(row) * room.tile, room.tile, room.tile, "#251a42")
    }
  }

  fill_box(pen, side.left, 0.0, room.front - side.left, side.top, Wall.front.light.css())
  fill_box(pen, room.back, 0.0, side.right - room.back, side.top, Wall.back.dark.css())
  fill_box(pen, side.left, room.height, side.width(), side.top, Wall.ceiling.dark.css())
}

// A cutout has no profile, so it's drawn turned partway toward the viewer.
fn paint_figure(pen: Pen, figure: Cutout, distance: F64) {
  pen.save()
  pen.translate(distance, 0)
  pen.scale(0.72, 1)
  for shape in figure.shapes { draw_shape(pen, shape) }
  pen.restore()
}

// After its bounce, a ray has the color of what it finds.
fn paint_ray(pen: Pen, ray: Bounce) {
  color = ray.wall.map(wall => wall.light.css()) else gold
  pen.global_alpha = 0.14
  draw_line(pen, [ray.eye, ray.on_mirror], 0.011, pure_white)
  pen.global_alpha = 0.6
  draw_line(pen, [ray.on_mirror, ray.end], 0.011, color)
  pen.global_alpha = 1
  fill_circle(pen, ray.end, 0.018, color)
}

fn paint_glow(pen: Pen, rays: [Bounce], color: Str) {
  pen.global_alpha = 0.22
  fill_polygon(pen, rays.map(ray => ray.on_mirror) + rays.reversed().map(ray => ray.end), color)
  pen.global_alpha = 1
}

fn paint_beam(pen: Pen, rays: [Bounce], color: Str) {
  pen.global_alpha = 0.85
  for ray in [rays[0], rays[rays.size - 1]] {
    draw_line(pen, [ray.eye, ray.on_mirror, ray.end], 0.013, color)
  }

  pen.global_alpha = 1
  draw_line(pen, rays.map(ray => ray.on_mirror), 0.05, color)
}

fn paint_sheet(pen: Pen, shape: Surface) {
  profile = edge_heights.map(y => Point { x: shape.depth_at(0.0, y), y })
  rod = Point { x: 0.0, y: surface.top + 0.03 }
  draw_line(pen, [Point { ..rod, x: room.front }, rod], 0.025, dark_gold)
  draw_line(pen, profile, 0.036, silver)
  fill_circle(pen, rod, 0.045, gold)
}

pub fn paint_side_clamps(pen: Pen, shape: Surface, clamps: Clamps) {
  for y in clamps.heights() {
    jaw = Point { x: shape.depth_at(0.0, y), y }
    draw_line(pen, [Point { x: room.front, y }, jaw], 0.022, steel)
    fill_circle(pen, jaw, 0.052, outline)
    fill_circle(pen, jaw, 0.04, clamp_orange)
  }
}
