const belly = Point { x: 0.0, y: 1.0 }

fn Mirror.run_for(edit self, seconds: F64) {
  for _ in 0..(seconds * 50.0).round().to_int_clamped() { @advance(0.02) }
}

fn Mirror.depth(self, y: F64) -> F64 { @surface().depth_at(0.0, y) }

test "a tap that's over within one frame still makes a dent" {
  var mirror = Mirror()
  mirror.hold(1, palm(belly, -poke_depth))
  mirror.lift(1)
  mirror.run_for(0.14)
  expect mirror.depth(1.0) < -0.07
  mirror.run_for(0.1)
  expect mirror.hands.is_empty() and not mirror.is_still
}

test "a dent stays for as long as it's held, and then the mirror pulls itself together" {
  var mirror = Mirror()
  mirror.hold(1, palm(belly, -poke_depth))
  mirror.run_for(25.0)
  expect mirror.is_still and mirror.depth(1.0).is_near(-poke_depth, 0.01)
  mirror.lift(1)
  expect not mirror.is_still
  mirror.run_for(25.0)
  expect mirror.is_still and mirror.depth(1.0).abs() < 0.0005
}

test "lifting one hand leaves the other where it is" {
  var mirror = Mirror()
  mirror.hold(1, palm(Point { x: 0.0, y: 0.6 }, -poke_depth))
  mirror.hold(2, palm(Point { x: 0.0, y: 1.5 }, poke_depth))
  mirror.lift(1)
  mirror.run_for(6.0)
  expect mirror.depth(1.5).is_near(poke_depth, 0.015) and mirror.depth(0.6) > -0.01
}

test "a crowd of hands in one spot doesn't blow the sheet up" {
  var mirror = Mirror()
  for id in 0..40 { mirror.hold(id, palm(belly, -poke_depth)) }
  mirror.run_for(3.0)
  expect mirror.depth(1.0).is_near(-poke_depth, 0.015)
}

test "a clamp holds its whole row, even against a shove beside it" {
  var mirror = Mirror()
  mirror.set_clamps(Clamps { settings: [none, none, 12, none, none, -5, none] })
  mirror.hold(1, palm(Point { x: 0.5, y: 0.6 }, -poke_depth))
  mirror.run_for(8.0)
  for x in [-0.6, 0.0, 0.6] {
    expect mirror.surface().depth_at(x, 0.9).is_near(0.12, 0.02)
    expect mirror.surface().depth_at(x, 1.5).is_near(-0.05, 0.01)
  }
}

test "the sheet comes to rest in any clamps, and hangs flat once they're off" (clamps: Clamps) {
  var mirror = Mirror()
  mirror.set_clamps(clamps)
  mirror.advance(30.0)
  expect mirror.is_still
  mirror.set_clamps(Clamps {})
  mirror.advance(30.0)
  expect mirror.is_still and mirror.surface().depths.all(depth => depth.abs() < 0.0005)
}
