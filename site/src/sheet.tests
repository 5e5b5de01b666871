fn palm(x: F64, y: F64, depth: F64) -> Grip {
  Grip { at: Point { x, y }, depth, reach: Point { x: 0.2, y: 0.07 }, strength: 1500.0 }
}

// The dent is held until the ripples from making it have died down.
fn dented(x: F64, y: F64) -> Sheet {
  var sheet = Sheet()
  sheet.advance(8.0, [palm(x, y, -0.1)])
  sheet
}

fn Sheet.widest_swing(self) -> F64 { @surface.depths.map(depth => depth.abs()).max() else 0.0 }

test "a sheet that nobody touches hangs flat" {
  var sheet = Sheet()
  sheet.advance(1.0, [])
  expect sheet.is_settled and sheet.widest_swing() == 0.0
}

test "a grip dents the sheet where it holds it" {
  surface = dented(0.4, 1.0).surface
  expect surface.depth_at(0.4, 1.0).is_near(-0.1, 0.015)
  expect surface.depth_at(0.4, 1.0) < surface.depth_at(-0.4, 1.0) - 0.01
  expect surface.depth_at(0.4, 1.7).abs() < 0.02
}

test "the top edge stays on the rod" {
  expect dented(0.0, 1.9).surface.depth_at(each(-0.6, 0.0, 0.5), surface.top).abs() < 1e-12
}

test "a dent that's let go swings back past flat, and slowly settles" {
  var sheet = dented(0.0, 1.0), furthest_out = 0.0
  for _ in 0..40 {
    sheet.advance(0.05, [])
    furthest_out = max(furthest_out, sheet.surface.depth_at(0.0, 1.0))
    expect not sheet.is_settled
  }

  expect furthest_out > 0.02
  sheet.advance(20.0, [])
  expect sheet.is_settled and sheet.widest_swing() < 0.0005
}

test "the sheet moves the same way at any frame rate" {
  var smooth = dented(0.2, 1.2), jerky = dented(0.2, 1.2)
  for _ in 0..144 { smooth.advance(1.0 / 144.0, []) }
  for _ in 0..20 { jerky.advance(1.0 / 20.0, []) }
  for i, depth in smooth.surface.depths { expect depth.is_near(jerky.surface.depths[i], 0.001) }
}

test "a sheet that's dragged past the end of its swing stops there, and comes back" {
  var sheet = Sheet()
  sheet.advance(3.0, [palm(0.0, 0.6, each(-2.0, 2.0))])
  expect sheet.widest_swing() == 0.35
  sheet.advance(30.0, [])
  expect sheet.is_settled and sheet.widest_swing() < 0.0005
}
