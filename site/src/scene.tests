import math { tau }
import ./reference { Place, clamped, eye_level, manhandled, places_seen, point_seen }

fn facings(scene: Scene) -> List<Facing> { scene.heads().map(head => head.facing) }

// A trough or a ridge at eye level, which is hollow if its radius is positive. A deep trough has to
// be set back, to stay within the sheet's swing.
fn curved(radius: F64, distance: F64, set_back: F64 = 0.0) -> Scene {
  shape = Surface.shaped((_, y) => (y - medium_eye_height).powi(2) / (2.0 * radius) - set_back)
  Scene { surface: shape, distance: distance - set_back, height: :medium }
}

// A slope that's at rest depth at `y`, and levels off at each end of the sheet's swing.
fn ramp(y: F64, slope: F64) -> Surface {
  Surface.shaped((_, up) => (slope * (up - y)).clamp(-surface.max_swing, surface.max_swing))
}

fn span(head: Head) -> F64 { center_ray_y(head.end) - center_ray_y(head.start) }

test "a flat mirror shows one upright head, half its real size, at any distance and height" {
  height = Height.all[each(0..5)]
  [head] = Scene { surface: Surface.flat(), distance: each(1.0, 1.9, 2.7), height }.heads() else {
    panic("there should be one head")
  }

  expect head.facing == :upright and not head.is_folded
  expect span(head).is_near(0.22, 0.004) and middle_of(head).is_near(eye_level(height), 0.002)
}

test "a flat mirror shows the feet at half the eye's height, and the floor below that" {
  scene = Scene { surface: Surface.flat(), distance: 2.0, height: :medium }
  at = scene.look(scene.surface.strip(0.71), 0.1).crossing else panic("it should reach the figure")
  expect at.x.is_near(0.2, 1e-9) and at.y.is_near(0.02, 1e-9)

  lower = scene.look_at_center(0.69)
  expect lower.crossing is none and lower.landing.wall == :floor
}

test "a hollow mirror turns the head over once the figure is beyond its center of curvature" {
  expect facings(curved(1.5, 1.0)) == [:upright]
  expect facings(curved(1.5, 2.7)) == [:inverted]
}

// By the mirror equation, the head covers 0.22 / |1 - distance / radius| meters of the mirror.
test "a curved mirror shows the head at the size that the mirror equation gives" {
  expect curved(-2.0, 2.0).heads().sum(span).is_near(0.11, 0.004)
  expect curved(0.9, 2.7, set_back: 0.3).heads().sum(span).is_near(0.11, 0.004)
}

// The wave's slope reaches 0.63, and looking back at the eye takes 0.4 at most. So there's a head
// near each of its crests and troughs, which are 0.2 meters apart. Crests bulge, and troughs are
// hollow.
test "a wavy mirror shows heads that take turns upright and inverted" {
  wave = Surface.shaped((_, y) => 0.04 * (tau * (y - 1.3) / 0.4).cos())
  heads = Scene { surface: wave, distance: 2.7, height: :medium }.heads()
  expect heads.size == 8
  for i, head in heads {
    expect middle_of(head).is_near(0.5 + 0.2 * F64(i), 0.045)
    expect (head.facing == :upright) == (i % 2 == 0)
  }
}

test "a head that's thrown to one side of the center line isn't counted" {
  expect facings(Scene {
    surface: Surface.shaped((x, _) => 0.05 * x),
    distance: 2.0,
    height: :medium,
  }) == [:upright]

  expect facings(Scene {
    surface: Surface.shaped((x, _) => 0.07 * x),
    distance: 2.0,
    height: :medium,
  }) == []
}

test "a ray that leaves the mirror backward never reaches the figure" {
  steep = Scene { surface: ramp(medium_eye_height, 2.0), distance: 2.0, height: :medium }
  expect steep.look_at_center(medium_eye_height).crossing is none
}

test "heads that are one ray thin are upright on the ridges, and inverted in the hollows" {
  zigzag = clamped([15, -15, 15, -15, 15, -15, 15], 2.7)
  expect zigzag.heads().count(head => head.end == head.start + 1) == 5
  expect facings(zigzag) == [:inverted, :upright, :inverted, :upright, :inverted, :upright]
}

fn has_ray_in(place: Place, start: Int, end: Int) -> Bool {
  any ray in start..end {
    place.bottom - 1e-9 <= 0.401 + 0.002 * F64(ray) <= place.top + 1e-9
  }
}

fn expect_heads_of_finer_rays(scene: Scene) {
  (heads, places) = (scene.heads(), places_seen(scene))
  for ray in 0..800 {
    is_counted = heads.any(head => head.start <= ray < head.end)
    expect is_counted == places.any(place => has_ray_in(place, ray, ray + 1))
  }

  for head in heads {
    own = places.filter(place => has_ray_in(place, head.start, head.end))
    (rises, falls) = (own.sum(place => place.rises), own.sum(place => place.falls))
    if falls == 0 { expect head.facing == :upright and not head.is_folded }
    if rises == 0 { expect head.facing == :inverted and not head.is_folded }

    // Sixteen of the finer rays are two of the counter's.
    if min(rises, falls) > 16 { expect head.is_folded }
    if (rises - falls).abs() > 16 { expect (head.facing == :inverted) == (falls > rises) }
  }
}

test "on the sharpest zigzags, the heads are those that finer rays find, the same way up" {
  out = each(15, -15)
  scene = clamped([out, -out, out, -out, out, -out, out], each(1.0, 1.9, 2.7))
  expect_heads_of_finer_rays(scene)
  expect scene.heads().size == places_seen(scene).size
}

test "on a manhandled sheet, the heads are those that finer rays find, the same way up" {
  expect_heads_of_finer_rays(manhandled(each(1..=150), Height.all[each(0..5)]))
}

test "all over a manhandled sheet, a ray finds the point that the reference does" {
  scene = manhandled(each(1..=10), Height.all[each(0..5)])
  for row in 0..=80 {
    for column in -6..=6 {
      (x, y) = (0.1 * F64(column), 0.4 + 0.02 * F64(row))
      found = scene.look(scene.surface.strip(y), x).crossing
      expected = point_seen(scene, x, y)
      if expected is some(at) and at.x.abs() < 1.4 and 0.0 < at.y < 2.45 {
        expect found is some(near) and (near - at).length() < 1e-5
      } else {
        expect found is none
      }
    }
  }
}

// The rays of each head near `y`, where a flat mirror is tilted so that the ray which meets it
// there lands on the head at `height`.
fn heads_aimed(y: F64, height: F64) -> List<(Size, Size)> {
  tilt = ((medium_eye_height - y).atan2(2.0) + (height - y).atan2(2.0)) / 2.0
  heads = Scene { surface: ramp(y, -tilt.tan()), distance: 2.0, height: :medium }.heads()
  heads.filter(head => middle_of(head).is_near(y, 0.5)).map(head => (head.start, head.end))
}

test "a head is counted from the first ray that's clear of the rim" {
  (chin, crown) = (1.18, 1.62)
  expect heads_aimed(1.984, chin).is_empty() and heads_aimed(0.416, crown).is_empty()
  expect heads_aimed(1.982, chin) == [(791, 792)] and heads_aimed(0.418, crown) == [(8, 9)]
}
