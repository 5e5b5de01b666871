import test_tabs { BoundingBox, BrowserTab, css, wait }
import ./handles { holding, tap }
import ./visitor {
  Pointer, is_color, is_inside, is_on, is_shoe_in_place, let_go, mirror_canvas, move_to, on_mirror,
  on_new_thumb, point_at_side, poke, put_down, screw, screw_at, seen_at, seen_from_side, walk_in,
  walk_in_by_touch, walk_in_with, with_one_clamp,
}

with test_tabs

const orange = 0xff8a2b

fn fasten(tab: BrowserTab, y: F64) { poke(tab, :mouse, mirror_canvas(), on_mirror(tab, 0.2, y)) }

test "a clamp keeps its dent after the hand has gone, until it's taken off" {
  tab = walk_in()
  tab.click("Clamp")
  fasten(tab, 0.93)
  wait(10s)
  expect tab.texts(css(".screw")) == ["10 cm in"]
  expect is_on(tab, "Clamp at 0.9 m")
  expect is_color(seen_from_side(tab, -0.1, 0.9), orange)
    and is_color(seen_at(tab, 0.59, 0.9), orange)
  expect not is_shoe_in_place(tab)

  fasten(tab, 0.87)
  wait(12s)
  expect tab.texts(css(".screw")).is_empty() and is_shoe_in_place(tab)
}

test "a clamp's slider moves that clamp alone" {
  tab = walk_in()
  tab.click("Clamp")
  tab.click("Clamp at 0.7 m")
  tab.click("Clamp at 1.7 m")
  tab.type(screw_at("0.7"), "13")
  wait(2s)
  expect tab.texts(css(".screw")) == ["10 cm in", "13 cm out"]
  expect is_color(seen_from_side(tab, 0.13, 0.7), orange)
}

test "a clamp is dragged in the side view, as far as its screw goes" {
  tab = walk_in()
  tab.click("Clamp")
  tab.click("Clamp at 0.7 m")
  point_at_side(tab, -0.1, 0.72)
  tab.pointer_down()
  point_at_side(tab, 1.5, 1.3)
  tab.pointer_up()
  expect tab.texts(css(".screw")) == ["15 cm out"] and tab.value("Distance") == "1.9"
}

fn depth(tab: BrowserTab) -> Int { tab.value(screw).to_int() else panic("a depth is whole") }

test "a clamp's slider that's dragged from end to end keeps its place, and never jumps back" {
  set_time_limit(300s)
  (width, height, pointer) = each(
    (1366, 650, Pointer.mouse),
    (390, 800, Pointer.finger),
    (844, 390, Pointer.finger),
    (320, 640, Pointer.finger),
  )
  tab = with_one_clamp(pointer: pointer, width: width, height: height)
  (box, button) = (tab.bounding_box(screw), tab.bounding_box("Clamp at 1.1 m"))
  end = box.width.to_int_clamped() - 1
  put_down(tab, pointer, screw, (1.0, 8.0))
  for (way, reading) in [(1, "15 cm out"), (-1, "15 cm in")] {
    for pixels in 1..end {
      before = depth(tab)
      move_to(tab, pointer, screw, (F64(if way == 1 { 1 + pixels } else { end - pixels }), 8.0))
      expect (depth(tab) - before) * way >= 0 and tab.bounding_box(screw) == box
    }

    expect tab.texts(css(".screw")) == [reading]
    expect not button.overlaps(box) and not button.overlaps(tab.bounding_box(css(".screw small")))
  }
}

test "wherever a drag sets off, the depth only goes the way that it does" {
  set_time_limit(180s)
  (width, height) = each((320, 640), (1280, 800))
  pointer = each(Pointer.mouse, Pointer.finger)
  tab = with_one_clamp(pointer: pointer, width: width, height: height)
  length = tab.bounding_box(screw).width

  // These are on each half of the thumb, and near each end.
  for start in [length / 2.0 - 6.0, length / 2.0 + 6.0, 2.0, length - 2.0] {
    for way in [1, -1] {
      tab.type(screw, "0")
      put_down(tab, pointer, screw, (start, 8.0))
      for pixels in [1, 2, 5, 10, 11, 20, 100] {
        before = depth(tab)
        move_to(tab, pointer, screw, ((start + F64(way * pixels)).clamp(-10.0, 100.0), 8.0))
        expect (depth(tab) - before) * way >= 0
      }

      let_go(tab, pointer)
      expect depth(tab) == 15 * way
    }
  }
}

const windows = [
  (280, 600), (320, 640), (360, 740), (390, 800), (568, 260), (568, 300), (667, 375), (844, 340),
  (844, 390), (768, 1024), (1024, 768), (1100, 600), (1366, 650), (1280, 800), (1920, 1080),
]

test "in any window, each clamp's slider and reading are in the clear, whatever the readings are" {
  set_time_limit(180s)
  tab = if each(true, false) { walk_in_by_touch(390, 800) } else { walk_in() }
  for control in ["Clamp", "Upside down"] { tab.click(control) }
  for (width, height) in windows {
    tab.resize(width, height)
    tab.type(screw, "-10")
    (booth, sliders) = (tab.bounding_box(css(".booth")), tab.bounding_boxes(css(".screw input")))

    // Beside the thumb, there's a pixel for each centimeter.
    expect sliders.size == 7 and sliders.all(slider => slider.width >= 16.0 + 30.0)
    for setting in ["0", "-9", "9", "10", "15"] {
      tab.type(screw, setting)
      expect tab.bounding_boxes(css(".screw input")) == sliders
      expect not tab.overflows_horizontally(css(".screw, .screw small"))
      parts = tab.bounding_boxes(css(".screw > *, .eyelet button"))
      for i, part in parts {
        expect is_inside(part, booth) and not parts[..i].any(other => other.overlaps(part))
      }
    }
  }
}

test "a finger that stops short of the thumb sets the clamp as it lifts" {
  tab = with_one_clamp(pointer: :finger)
  tab.type(screw, "15")
  put_down(tab, :finger, screw, (2.0, 8.0))
  move_to(tab, :finger, screw, (tab.bounding_box(screw).width / 2.0, 8.0))
  expect depth(tab) == 15
  tab.finger_up()
  expect tab.texts(css(".screw")) == ["flat"]
}

// This aims at the booth, so it lands on whatever is uppermost there.
fn poke_booth(tab: BrowserTab, pointer: Pointer, x: F64, y: F64) {
  poke(tab, pointer, css(".booth"), on_mirror(tab, x, y))
}

test "the left rim beside a ⊕ fastens that clamp, 10 cm in" {
  set_time_limit(120s)
  (width, height, y, pointer) = each(
    (1280, 800, 1.1, Pointer.mouse),
    (1920, 1080, 1.1, Pointer.mouse),
    (1366, 1024, 1.1, Pointer.finger),
    (1366, 1024, 1.06, Pointer.finger),
  )
  tab = walk_in_with(pointer, width, height)
  tab.click("Clamp")
  poke_booth(tab, pointer, -0.61, y)
  wait(1s)
  expect tab.texts(css(".screw")) == ["10 cm in"] and depth(tab) == -10
}

// How deep each clamp is, from the top down.
fn depths(tab: BrowserTab) -> List<Text> { tab.texts(css(".eyelet")) }

test "wherever no control is showing, the left edge does just what the right edge does" {
  set_time_limit(300s)
  (width, height, pointer) =
    each((1920, 1080, Pointer.mouse), (1024, 768, Pointer.finger), (390, 800, Pointer.finger))
  tab = with_one_clamp(pointer: pointer, width: width, height: height)
  is_fastened = each(false, true)
  if not is_fastened { tab.click("Clamp at 1.1 m") }
  (booth, before) = (tab.bounding_box(css(".booth")), depths(tab))
  controls = tab.bounding_boxes(css(".eyelet button, .screw"))
  var tried = 0
  for x in [0.48, 0.58, 0.61, 0.65, 0.8] {
    for y in [1.01, 1.045, 1.06, 1.1, 1.14, 1.155] {
      (across, down) = on_mirror(tab, -x, y)
      spot = BoundingBox {
        x: booth.x + across - 1.0,
        y: booth.y + down - 1.0,
        width: 2.0,
        height: 2.0,
      }

      if controls.any(control => control.overlaps(spot)) { continue }

      // A second poke undoes the first.
      poke_booth(tab, pointer, x, y)
      on_right = depths(tab)
      poke_booth(tab, pointer, x, y)
      expect depths(tab) == before and (on_right == before) == (x == 0.8)
      poke_booth(tab, pointer, -x, y)
      expect depths(tab) == on_right
      poke_booth(tab, pointer, x, y)
      tried += 1
    }
  }

  expect tried >= 3
}

test "a slider outlasts its tool only for as long as it's held" {
  set_time_limit(120s)
  tab = holding(:screw)
  tap(tab, "Press")
  expect tab.count(css(".eyelet")) == 1
  match each("lifted", "interrupted", "taken off") {
    "lifted" => tab.finger_up()
    "interrupted" => tab.cancel_touch()
    else => {
      tap(tab, "Take off the clamps")
      tap(tab, "Triplets")
    }
  }

  expect tab.count(css(".eyelet")) == 0
}

test "a slider that has outlasted its tool follows the mouse anywhere, and keeps its setting" {
  tab = with_one_clamp()
  put_down(tab, :mouse, screw, on_new_thumb(tab))
  tab.press("1")
  expect tab.count(css(".eyelet button")) == 1 and tab.texts(css(".screw")) == ["10 cm in"]
  tab.point_at(screw, 400.0, 200.0)
  expect tab.texts(css(".screw")) == ["15 cm out"]
  tab.pointer_up()
  expect tab.count(css(".eyelet")) == 0
  tab.press("3")
  expect tab.texts(css(".screw")) == ["15 cm out"]
}
