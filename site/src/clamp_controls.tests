import test_tabs { BoundingBox, BrowserTab, css, wait }
import ./visitor {
  is_color, is_inside, is_shoe_in_place, on_mirror, point_at_side, press_mirror, seen_at,
  seen_from_side, walk_in, walk_in_by_touch,
}

with test_tabs

const orange = 0xff8a2b

fn fasten(tab: BrowserTab, y: F64) {
  press_mirror(tab, 0.2, y)
  tab.pointer_up()
}

test "a clamp keeps its dent after the hand has gone, until it's taken off" {
  tab = walk_in()
  tab.click("Clamp")
  fasten(tab, 0.93)
  wait(10s)
  expect tab.texts(css(".screw")) == ["10 cm in"]
  expect tab.attribute("Clamp at 0.9 m", "aria-pressed") == "true"
  expect is_color(seen_from_side(tab, -0.1, 0.9), orange)
    and is_color(seen_at(tab, 0.59, 0.9), orange)
  expect not is_shoe_in_place(tab)

  fasten(tab, 0.87)
  wait(12s)
  expect tab.texts(css(".screw")).is_empty() and is_shoe_in_place(tab)
}

test "a clamp's slider moves that clamp alone" {
  tab = walk_in()
  tab.click("Clamp")
  tab.click("Clamp at 0.7 m")
  tab.click("Clamp at 1.7 m")
  tab.type("Clamp at 0.7 m, depth", "13")
  wait(2s)
  expect tab.texts(css(".screw")) == ["10 cm in", "13 cm out"]
  expect is_color(seen_from_side(tab, 0.13, 0.7), orange)
}

test "a clamp is dragged in the side view, as far as its screw goes" {
  tab = walk_in()
  tab.click("Clamp")
  tab.click("Clamp at 0.7 m")
  point_at_side(tab, -0.1, 0.72)
  tab.pointer_down()
  point_at_side(tab, 1.5, 1.3)
  tab.pointer_up()
  expect tab.texts(css(".screw")) == ["15 cm out"] and tab.value("Distance") == "1.9"
}

test "a clamp that's frozen in mid-drag can be let go without thawing the mirror" {
  tab = walk_in()
  tab.click("Clamp")
  tab.click("Clamp at 1.1 m")
  point_at_side(tab, -0.1, 1.1)
  tab.pointer_down()
  point_at_side(tab, 0.1, 1.1)
  tab.press("f")
  point_at_side(tab, 0.1, 1.11)
  tab.pointer_up()
  expect tab.attribute("Freeze", "aria-pressed") == "true"
}

const screw = "Clamp at 1.1 m, depth"

fn depth(tab: BrowserTab) -> Int { tab.value(screw).to_int() else panic("a depth is whole") }

fn with_one_clamp(width: Int, height: Int, by_touch: Bool) -> BrowserTab {
  tab = if by_touch { walk_in_by_touch(width, height) } else { walk_in() }
  tab.resize(width, height)
  for control in ["Clamp", "Clamp at 1.1 m"] { tab.click(control) }
  tab
}

fn land_at(tab: BrowserTab, along: F64, by_touch: Bool) {
  if by_touch {
    tab.finger_down(screw, along, 8.0)
  } else {
    tab.point_at(screw, along, 8.0)
    tab.pointer_down()
  }
}

fn move_to(tab: BrowserTab, along: F64, by_touch: Bool) {
  if by_touch { tab.finger_move(screw, along, 8.0) } else { tab.point_at(screw, along, 8.0) }
}

test "a clamp's slider that's dragged from end to end keeps its place, and never jumps back" {
  set_time_limit(300s)
  (width, height, by_touch) =
    each((1366, 650, false), (390, 800, true), (844, 390, true), (320, 640, true))
  tab = with_one_clamp(width, height, by_touch)
  (box, button) = (tab.bounding_box(screw), tab.bounding_box("Clamp at 1.1 m"))
  end = box.width.to_int_clamped() - 1
  land_at(tab, 1.0, by_touch)
  for (way, reading) in [(1, "15 cm out"), (-1, "15 cm in")] {
    for pixels in 1..end {
      before = depth(tab)
      move_to(tab, F64(if way == 1 { 1 + pixels } else { end - pixels }), by_touch)
      expect (depth(tab) - before) * way >= 0 and tab.bounding_box(screw) == box
    }

    expect tab.texts(css(".screw")) == [reading]
    expect not button.overlaps(box) and not button.overlaps(tab.bounding_box(css(".screw small")))
  }
}

test "wherever a drag sets off, the depth only goes the way that it does" {
  set_time_limit(180s)
  (width, height) = each((320, 640), (1280, 800))
  by_touch = each(false, true)
  tab = with_one_clamp(width, height, by_touch)
  length = tab.bounding_box(screw).width

  // These are on each half of the thumb, and near each end.
  for start in [length / 2.0 - 6.0, length / 2.0 + 6.0, 2.0, length - 2.0] {
    for way in [1, -1] {
      tab.type(screw, "0")
      land_at(tab, start, by_touch)
      for pixels in [1, 2, 5, 10, 11, 20, 100] {
        before = depth(tab)
        move_to(tab, (start + F64(way * pixels)).clamp(-10.0, 100.0), by_touch)
        expect (depth(tab) - before) * way >= 0
      }

      if by_touch { tab.finger_up() } else { tab.pointer_up() }
      expect depth(tab) == 15 * way
    }
  }
}

const windows = [
  (280, 600), (320, 640), (360, 740), (390, 800), (568, 260), (568, 300), (667, 375), (844, 340),
  (844, 390), (768, 1024), (1024, 768), (1100, 600), (1366, 650), (1280, 800), (1920, 1080),
]

test "in any window, each clamp's slider and reading are in the clear, whatever the readings are" {
  set_time_limit(180s)
  tab = if each(true, false) { walk_in_by_touch(390, 800) } else { walk_in() }
  for control in ["Clamp", "Upside down"] { tab.click(control) }
  for (width, height) in windows {
    tab.resize(width, height)
    tab.type(screw, "-10")
    (booth, sliders) = (tab.bounding_box(css(".booth")), tab.bounding_boxes(css(".screw input")))

    // Beside the thumb, there's a pixel for each centimeter.
    expect sliders.size == 7 and sliders.all(slider => slider.width >= 16.0 + 30.0)
    for setting in ["0", "-9", "9", "10", "15"] {
      tab.type(screw, setting)
      expect tab.bounding_boxes(css(".screw input")) == sliders
      expect not tab.overflows_horizontally(css(".screw, .screw small"))
      parts = tab.bounding_boxes(css(".screw > *, .eyelet button"))
      for i, part in parts {
        expect is_inside(part, booth) and not parts[..i].any(other => other.overlaps(part))
      }
    }
  }
}

test "a finger that stops short of the thumb sets the clamp as it lifts" {
  tab = with_one_clamp(1280, 800, true)
  tab.type(screw, "15")
  land_at(tab, 2.0, true)
  move_to(tab, tab.bounding_box(screw).width / 2.0, true)
  expect depth(tab) == 15
  tab.finger_up()
  expect tab.texts(css(".screw")) == ["flat"]
}

// This aims at the booth, so it lands on whatever is uppermost there.
fn poke(tab: BrowserTab, x: F64, y: F64, by_touch: Bool) {
  (across, down) = on_mirror(tab, x, y)
  if by_touch {
    tab.finger_down(css(".booth"), across, down)
    tab.finger_up()
  } else {
    tab.point_at(css(".booth"), across, down)
    tab.pointer_down()
    tab.pointer_up()
  }
}

test "the left rim beside a ⊕ fastens that clamp, 10 cm in" {
  set_time_limit(120s)
  (width, height, y, by_touch) = each(
    (1280, 800, 1.1, false),
    (1920, 1080, 1.1, false),
    (1366, 1024, 1.1, true),
    (1366, 1024, 1.06, true),
  )
  tab = if by_touch { walk_in_by_touch(width, height) } else { walk_in() }
  tab.resize(width, height)
  tab.click("Clamp")
  poke(tab, -0.61, y, by_touch)
  wait(1s)
  expect tab.texts(css(".screw")) == ["10 cm in"] and depth(tab) == -10
}

// How deep each clamp is, from the top down.
fn depths(tab: BrowserTab) -> List<Text> { tab.texts(css(".eyelet")) }

test "wherever no control is showing, the left edge does just what the right edge does" {
  set_time_limit(300s)
  (width, height, by_touch) = each((1920, 1080, false), (1024, 768, true), (390, 800, true))
  tab = with_one_clamp(width, height, by_touch)
  is_fastened = each(false, true)
  if not is_fastened { tab.click("Clamp at 1.1 m") }
  (booth, before) = (tab.bounding_box(css(".booth")), depths(tab))
  controls = tab.bounding_boxes(css(".eyelet button, .screw"))
  var tried = 0
  for x in [0.48, 0.58, 0.61, 0.65, 0.8] {
    for y in [1.01, 1.045, 1.06, 1.1, 1.14, 1.155] {
      (across, down) = on_mirror(tab, -x, y)
      spot = BoundingBox {
        x: booth.x + across - 1.0,
        y: booth.y + down - 1.0,
        width: 2.0,
        height: 2.0,
      }

      if controls.any(control => control.overlaps(spot)) { continue }

      // A second poke undoes the first.
      poke(tab, x, y, by_touch)
      on_right = depths(tab)
      poke(tab, x, y, by_touch)
      expect depths(tab) == before and (on_right == before) == (x == 0.8)
      poke(tab, -x, y, by_touch)
      expect depths(tab) == on_right
      poke(tab, x, y, by_touch)
      tried += 1
    }
  }

  expect tried >= 3
}
