// The picture in the mirror, with a ray for every pixel. The page runs this module as Wasm.
import ./color as colors { Color }
import ./cutout { Cutout }
import ./scene { Scene, Sight, center_ray_count }
import ./surface { Strip }
import ./vector { Point, Vector }

// The picture is as tall as the sheet, and wide enough for it when it swings toward the viewer.
pub const half_width = 0.7

// A little perspective makes a row look wider when it's nearer. It moves the row's pixels, and has
// no part in what they show.
pub fn zoom(strip: Strip) -> F64 { 2.5 / (2.5 - strip.patch(0.0).depth) }

// This is odd, so that one column lies exactly on the center line.
pub fn columns_for(rows: Int) -> Int {
  (F64(rows) * half_width / surface.height).to_int_clamped() * 2 + 1
}

// This is odd for the same reason.
pub const center_columns = 9

// Red, green, blue and opacity for each pixel, from the top left. What's beside the sheet is clear.
export fn trace_picture(scene: Scene, figure: Cutout, rows: Int) -> List<u8> {
  trace_columns(scene, figure, rows, columns_for(rows))
}

// The middle few columns of the picture at its finest, whose center is the head counter's own rays.
export fn trace_center(scene: Scene, figure: Cutout) -> List<u8> {
  trace_columns(scene, figure, center_ray_count, center_columns)
}

fn trace_columns(scene: Scene, figure: Cutout, rows: Int, columns: Int) -> List<u8> {
  // With fewer, a pixel at the side would reach too far past the sheet's edge.
  require rows >= 160

  pixel = surface.height / F64(rows)
  var pixels = List.filled(4 * columns * rows, u8(0))
  var row_above = List.filled(columns, Footprint {})
  for row in 0..rows {
    strip = scene.surface.strip(surface.top - (F64(row) + 0.5) * pixel)
    step = pixel / zoom(strip)
    var left = Footprint {}
    for column in 0..columns {
      x = F64(column - columns / 2) * step
      if x.abs() > surface.half_width + step { continue }
      sight = scene.look(strip, x)
      here = Footprint { room: sight.landing.at, figure: sight.crossing else left.figure }
      color = color_seen(sight, here.blur(left, row_above[column]), figure, scene.distance)
      put(edit pixels, 4 * (row * columns + column), color)
      left = here
      row_above[column] = here
    }
  }

  pixels
}

// Where a pixel's ray meets the room and the figure's plane.
data Footprint { room: Vector = Vector {}, figure: Point = Point { x: 0.0, y: 0.0 } }

// How much of the room and of the figure a pixel covers.
data Blur { room: Vector, figure: F64 }

// A pixel covers about as much as lies between its ray and its neighbors' rays.
fn Footprint.blur(self, left: Footprint, above: Footprint) -> Blur {
  (across, up) = (@room - left.room, @room - above.room)
  Blur {
    room: Vector {
      x: across.x.abs() + up.x.abs(),
      y: across.y.abs() + up.y.abs(),
      z: across.z.abs() + up.z.abs(),
    },
    figure: 0.6 * ((@figure.x - left.figure.x).abs() + (@figure.y - above.figure.y).abs()),
  }
}

fn color_seen(sight: Sight, blur: Blur, figure: Cutout, distance: F64) -> Color {
  backdrop = sight.landing.color(blur.room, Vector { z: distance })
  crossing = sight.crossing else return backdrop
  figure.color_over(backdrop, crossing, blur.figure)
}

fn put(edit pixels: [u8], at: Int, color: Color) {
  pixels[at] = byte(color.red)
  pixels[at + 1] = byte(color.green)
  pixels[at + 2] = byte(color.blue)
  pixels[at + 3] = 255
}

fn byte(part: F64) -> u8 { u8((part + 0.5).to_int_clamped(0, 255)) }
