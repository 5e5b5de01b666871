import random
import ./color { hex }
import ./outfit { Height }
import ./reference { Ending, ending_seen, eye_level, manhandled, point_seen }
import ./scene { center_ray_count, medium_eye_height, head_half_height, head_half_width }
import ./shapes { dot, oval }
import ./surface { Surface }

const green = hex(0x00ff00)

fn green_at(pixels: [u8], rows: Int, column: Int, row: Int) -> Bool {
  at = 4 * (row * columns_for(rows) + column)
  pixels[at] < 40 and pixels[at + 1] > 215 and pixels[at + 2] < 40
}

// With 160 rows a pixel is a centimeter, and column 70 is on the center line.
test "a flat mirror shows a spot halfway between it and the eye" {
  spot = Cutout([dot(0.4, 0.6, 0.05, green)])
  pixels =
    trace_picture(Scene { surface: Surface.flat(), distance: 2.0, height: :medium }, spot, 160)
  expect green_at(pixels, 160, 90, 100)
  expect not green_at(pixels, 160, 50, 100) and not green_at(pixels, 160, 90, 95)
}

// The sheet is level with the eye at row 60, where a slope of 0.1 sends the ray 2 * 0.2 / 0.99
// down.
test "tilting the mirror moves what it shows" {
  spot = Cutout([dot(0.0, medium_eye_height - 0.404, 0.04, green)])
  tilted = Surface.shaped((_, y) => 0.1 * (y - medium_eye_height))
  pixels = trace_picture(Scene { surface: tilted, distance: 2.0, height: :medium }, spot, 160)
  expect green_at(pixels, 160, 70, 60) and not green_at(pixels, 160, 70, 80)
}

test "the whole sheet is painted, and nothing beside it" {
  pixels = trace_picture(
    Scene { surface: Surface.flat(), distance: 2.0, height: :medium },
    Cutout([]),
    160,
  )
  for i in 0..pixels.size / 4 {
    from_center = (i % 141 - 70).abs()
    if from_center <= 60 { expect pixels[4 * i + 3] == 255 }
    if from_center > 61 { expect pixels[4 * i + 3] == 0 }
  }
}

// The first and last rays of a head may be on its softened edge, so they could go either way.
test "the picture shows the head on the center line just where the counter finds it" {
  var dice = random.new(each(1..=6))
  (size, waves, twist) = (0.02 + 0.03 * dice.float(), 10.0 + 10.0 * dice.float(), dice.float())
  wavy = Surface.shaped((x, y) => (size + 0.05 * twist * x) * (waves * y).sin())
  height = Height.all[each(0..5)]
  scene = Scene { surface: wavy, distance: 1.0 + 1.7 * dice.float(), height }
  head = Cutout([oval(0.0, eye_level(height), head_half_width, head_half_height, green).bare()])
  rows = center_ray_count
  pixels = trace_picture(scene, head, rows)
  heads = scene.heads()
  expect heads.size > 1

  // The rim is painted over the first and last eight rays.
  expect heads.all(found => 8 <= found.start and found.end <= rows - 8)
  for ray in 8..rows - 8 {
    is_green = green_at(pixels, rows, columns_for(rows) / 2, rows - 1 - ray)
    if is_green { expect heads.any(found => found.start <= ray < found.end) }
    if heads.any(found => found.start + 2 <= ray < found.end - 2) { expect is_green }
  }
}

// From 2.5 meters away, a sheet that's 0.25 nearer looks 1.33 meters wide and not 1.2.
test "a sheet that swings toward the viewer looks wider" {
  nearer = Scene { surface: Surface.shaped((_, _) => 0.25), distance: 2.0, height: :medium }
  pixels = trace_picture(nearer, Cutout([]), 160)
  expect pixels[4 * (70 + 66) + 3] == 255 and pixels[4 * (70 + 68) + 3] == 0
}

// A disc's edge is softened over 3 centimeters at most, so a ray near it could go either way.
test "each pixel of a manhandled sheet shows what the reference's ray finds" {
  scene = manhandled(each(1..=8), Height.all[each(0..5)])
  middle = Point { x: 0.2, y: 1.1 }
  pixels = trace_picture(scene, Cutout([dot(middle.x, middle.y, 0.45, green).bare()]), 160)
  var on_disc = 0
  for row in 0..160 {
    y = 1.995 - 0.01 * F64(row)
    for column in 0..141 {
      x = 0.01 * F64(column - 70) * (1.0 - scene.surface.depth_at(0.0, y) / 2.5)
      if x.abs() > 0.6 { continue }
      seen = point_seen(scene, x, y)
      off_middle = seen.map(at => (at - middle).length()) else 9.0
      if not off_middle.is_near(0.45, 0.016) {
        expect green_at(pixels, 160, column, row) == (off_middle < 0.45)
      }

      if off_middle < 0.4 { on_disc += 1 }
    }
  }

  expect on_disc > 50
}

// The color of the square that a ray ends on, unless it's within 5 centimeters of the next.
fn square_at(ending: Ending) -> Int? {
  squares = [ending.on_wall.x / 0.35, ending.on_wall.y / 0.35]
  if squares.any(along => along.is_near(along.round(), 0.05 / 0.35)) { return none }
  is_light = squares.sum(along => along.floor().to_int_clamped()) % 2 == 0
  if is_light { ending.light } else { ending.dark }
}

// The lamp and the figure's shadow dim a color, to a quarter at most, and don't tint it.
fn is_shade_of(pixel: [u8], code: Int) -> Bool {
  parts = [code >> 16, (code >> 8) & 255, code & 255].map(part => F64(part))
  brightness = pixel.sum(part => F64(part)) / parts.sum()
  0.24 <= brightness <= 1.01
    and (every i in 0..3 { F64(pixel[i]).is_near(brightness * parts[i], 1.5) })
}

// With 320 rows a pixel is 5 millimeters, and column 140 is on the center line.
fn y_at(row: Int) -> F64 { 1.9975 - 0.005 * F64(row) }

test "each pixel of a manhandled sheet shows the square of the room that the reference finds" {
  set_time_limit(120s)
  var colors_seen = Set<Int>()
  for seed in 1..=8 {
    scene = manhandled(seed, :medium)
    pixels = trace_picture(scene, Cutout([]), 320)
    widths = List.filled_by(320, row => 0.005 - 0.002 * scene.surface.depth_at(0.0, y_at(row)))
    for row in 1..320 by 2 {
      for column in -100..=100 by 10 {
        ending = ending_seen(scene, F64(column) * widths[row], y_at(row))
        color = square_at(ending) else continue

        // Where the mirror squeezes many squares into a pixel, they fade together.
        above = ending_seen(scene, F64(column) * widths[row - 1], y_at(row - 1))
        left = ending_seen(scene, F64(column - 1) * widths[row], y_at(row))
        gaps = [above.at - ending.at, left.at - ending.at]
        if gaps.sum(gap => gap.dot(gap).sqrt()) > 0.09 { continue }

        at = 4 * (row * 281 + 140 + column)
        expect is_shade_of(pixels[at..at + 3], color)
        colors_seen.add(color)
      }
    }
  }

  // That's both colors of the floor, the ceiling, the sides and each end.
  expect colors_seen.size == 10
}
