import random
import ./room
import ./scene

const belly = Point { x: 0.0, y: 1.0 }

fn Mirror.depth(self, y: F64) -> F64 { @surface().depth_at(0.0, y) }

test "a tap that's over within one frame still makes a dent" {
  var mirror = Mirror()
  mirror.hold(1, palm(belly, -poke_depth))
  mirror.lift(1)
  mirror.advance(0.14)
  expect mirror.depth(1.0) < -0.07
  mirror.advance(0.1)
  expect mirror.hands.is_empty() and not mirror.is_still
}

test "a dent stays for as long as it's held, and then the mirror pulls itself together" {
  var mirror = Mirror()
  mirror.hold(1, palm(belly, -poke_depth))
  mirror.advance(25.0)
  expect mirror.is_still and mirror.depth(1.0).is_near(-poke_depth, 0.01)
  mirror.lift(1)
  expect not mirror.is_still
  mirror.advance(25.0)
  expect mirror.is_still and mirror.depth(1.0).abs() < 0.0005
}

test "lifting one hand leaves the other where it is" {
  var mirror = Mirror()
  mirror.hold(1, palm(Point { x: 0.0, y: 0.6 }, -poke_depth))
  mirror.hold(2, palm(Point { x: 0.0, y: 1.5 }, poke_depth))
  mirror.lift(1)
  mirror.advance(6.0)
  expect mirror.depth(1.5).is_near(poke_depth, 0.015) and mirror.depth(0.6) > -0.01
}

test "a crowd of hands in one spot doesn't blow the sheet up" {
  var mirror = Mirror()
  for id in 0..40 { mirror.hold(id, palm(belly, -poke_depth)) }
  mirror.advance(3.0)
  expect mirror.depth(1.0).is_near(-poke_depth, 0.015)
}

test "a clamp holds its whole row, even against a shove beside it" {
  var mirror = Mirror()
  mirror.set_clamps(Clamps { settings: [none, none, 12, none, none, -5, none] })
  mirror.hold(1, palm(Point { x: 0.5, y: 0.6 }, -poke_depth))
  mirror.advance(8.0)
  for x in [-0.6, 0.0, 0.6] {
    expect mirror.surface().depth_at(x, 0.9).is_near(0.12, 0.02)
    expect mirror.surface().depth_at(x, 1.5).is_near(-0.05, 0.01)
  }
}

test "the sheet comes to rest in its clamps, and hangs flat once they're off" {
  var dice = random.new(each(1..=12)), clamps = Clamps {}
  for edit setting in clamps.settings { setting = [none, -15, 15, -4, 7][dice.below(5)] }
  var mirror = Mirror()
  mirror.set_clamps(clamps)
  mirror.advance(30.0)
  expect mirror.is_still
  mirror.set_clamps(Clamps {})
  mirror.advance(30.0)
  expect mirror.is_still and mirror.surface().depths.all(depth => depth.abs() < 0.0005)
}

test "a shake starts at the hem, and its ripples climb the sheet" {
  var mirror = Mirror()
  mirror.shake()
  mirror.advance(0.1)
  expect mirror.depth(0.4).abs() > 0.03 and mirror.depth(1.6).abs() < 0.003

  var widest = 0.0
  for _ in 0..100 {
    mirror.advance(0.02)
    widest = max(widest, mirror.depth(1.6).abs())
  }

  expect widest > 0.02
  mirror.advance(30.0)
  expect mirror.is_still
}

test "in the thickest syrup, the same ripples take ten times as long" {
  var in_air = Mirror()
  in_air.shake()
  in_air.advance(1.5)
  var in_syrup = copy in_air
  in_air.advance(0.5)
  in_syrup.advance(5.0, syrup: 100)
  y = each(0.5, 1.0, 1.5)
  expect in_syrup.depth(y).is_near(in_air.depth(y), 0.002)
}

test "while it's handled, the thickest syrup slows the sheet only about three times" {
  var pressed = Mirror(), shaken = Mirror()
  pressed.hold(1, palm(belly, -poke_depth))
  pressed.advance(1.0, syrup: 100)
  expect pressed.hands[0].seconds_held.is_near(0.316, 0.001)
  shaken.shake()
  shaken.advance(1.0, syrup: 100)
  expect (shake_seconds - shaken.shake_left).is_near(0.316, 0.001)
}

test "a press in the thickest syrup makes its dent within half a second" {
  var mirror = Mirror()
  mirror.hold(1, palm(belly, -poke_depth))
  mirror.advance(0.5, syrup: 100)
  expect mirror.depth(1.0) < -0.08
}

type Gesture = poke(id: Bool, x: i8, y: i8, depth: i8) | lift(id: Bool) | shake | clamp(Clamps)

test "whatever is done to it, the sheet stays in bounds" (steps: [(Gesture, Syrup); 6]) {
  var mirror = Mirror()
  for (gesture, syrup) in steps {
    match gesture {
      :poke(id, x, y, depth) => {
        at = Point { x: F64(x) / 100.0, y: 1.2 + F64(y) / 100.0 }
        mirror.hold(if id { 1 } else { 0 }, palm(at, F64(depth) / 128.0 * arms_reach))
      }
      :lift(id) => mirror.lift(if id { 1 } else { 0 })
      :shake => mirror.shake()
      :clamp(clamps) => mirror.set_clamps(clamps)
    }

    mirror.advance(0.3, syrup: syrup)
    expect mirror.surface().depths.all(depth => room.front < depth < scene.nearest)
  }
}
