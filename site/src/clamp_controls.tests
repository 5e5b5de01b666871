import test_tabs { BrowserTab, css, wait }
import ./visitor {
  is_color, is_shoe_in_place, point_at_side, press_mirror, seen_at, seen_from_side, walk_in,
}

with test_tabs

const orange = 0xff8a2b

fn fasten(tab: BrowserTab, y: F64) {
  press_mirror(tab, 0.2, y)
  tab.pointer_up()
}

test "a clamp keeps its dent after the hand has gone, until it's taken off" {
  tab = walk_in()
  tab.click("Clamp")
  fasten(tab, 0.93)
  wait(10s)
  expect tab.texts(css(".screw")) == ["10 cm in"]
  expect tab.attribute("Clamp at 0.9 m", "aria-pressed") == "true"
  expect is_color(seen_from_side(tab, -0.1, 0.9), orange)
    and is_color(seen_at(tab, 0.59, 0.9), orange)
  expect not is_shoe_in_place(tab)

  fasten(tab, 0.87)
  wait(12s)
  expect tab.texts(css(".screw")).is_empty() and is_shoe_in_place(tab)
}

test "a clamp's slider moves that clamp alone" {
  tab = walk_in()
  tab.click("Clamp")
  tab.click("Clamp at 0.7 m")
  tab.click("Clamp at 1.7 m")
  tab.type("Clamp at 0.7 m, depth", "13")
  wait(2s)
  expect tab.texts(css(".screw")) == ["10 cm in", "13 cm out"]
  expect is_color(seen_from_side(tab, 0.13, 0.7), orange)
}

test "a clamp is dragged in the side view, as far as its screw goes" {
  tab = walk_in()
  tab.click("Clamp")
  tab.click("Clamp at 0.7 m")
  point_at_side(tab, -0.1, 0.72)
  tab.pointer_down()
  point_at_side(tab, 1.5, 1.3)
  tab.pointer_up()
  expect tab.texts(css(".screw")) == ["15 cm out"] and tab.value("Distance") == "1.9"
}

test "a clamp that's frozen in mid-drag can be let go without thawing the mirror" {
  tab = walk_in()
  tab.click("Clamp")
  tab.click("Clamp at 1.1 m")
  point_at_side(tab, -0.1, 1.1)
  tab.pointer_down()
  point_at_side(tab, 0.1, 1.1)
  tab.press("f")
  point_at_side(tab, 0.1, 1.11)
  tab.pointer_up()
  expect tab.attribute("Freeze", "aria-pressed") == "true"
}
