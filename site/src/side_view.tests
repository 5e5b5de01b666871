import test_tabs { BrowserTab, css, wait }
import ./reference { clamped, ending_seen, places_seen, point_seen }
import ./visitor {
  is_color, is_frozen, is_shoe_in_place, look_away, on_side, point_at_side, put_down,
  seen_from_side, side_canvas, swipe, walk_in, with_one_clamp,
}

with test_tabs

const sheet_color = 0xdfe6f5

test "the figure is dragged about the room, but not into the mirror or the wall" {
  tab = walk_in()
  point_at_side(tab, 2.1, 1.0)
  tab.pointer_down()
  point_at_side(tab, 2.7, 1.0)
  expect tab.value("Distance") == "2.5"
  expect is_color(seen_from_side(tab, 2.5 + 0.13, 0.04), 0xe8283c)
  point_at_side(tab, -0.2, 1.0)
  expect tab.texts(css("#distance")) == ["1.00 m"]
  point_at_side(tab, 3.2, 1.0)
  tab.pointer_up()
  point_at_side(tab, 1.5, 1.0)
  expect tab.texts(css("#distance")) == ["2.70 m"]
  expect is_shoe_in_place(tab)
}

test "leaving the window lets go of the figure" {
  tab = walk_in()
  put_down(tab, :mouse, side_canvas(), on_side(tab, 1.9, 1.0))
  point_at_side(tab, 2.3, 1.0)
  look_away(tab)
  point_at_side(tab, 1.2, 1.0)
  expect tab.texts(css("#distance")) == ["2.30 m"]
}

test "the slider moves the figure too" {
  tab = walk_in()
  tab.type("Distance", "1.2")
  expect is_color(seen_from_side(tab, 1.2 + 0.13, 0.04), 0xe8283c)
}

test "the part of a flat mirror that shows the head is lit up" {
  tab = walk_in()
  expect is_color(seen_from_side(tab, 0.0, each(1.3, 1.5)), 0x7df0a8)
  expect is_color(seen_from_side(tab, 0.0, each(1.22, 1.58)), sheet_color)
}

test "the sheet is bent by dragging it from the side" {
  tab = walk_in()
  point_at_side(tab, 0.0, 0.6)
  tab.pointer_down()
  point_at_side(tab, 0.15, 0.6)
  wait(4s)
  expect is_color(seen_from_side(tab, 0.15, 0.6), sheet_color)
  expect not is_color(seen_from_side(tab, 0.0, 0.6), sheet_color)
  expect not is_shoe_in_place(tab) and tab.value("Distance") == "1.9"
}

// All that the side view can change.
fn arrangement(tab: BrowserTab) -> (List<Text>, Text, Bool) {
  (tab.texts(css(".screw")), tab.value("Distance"), is_frozen(tab))
}

// These are on the clamp, the sheet, the figure, the figure's edge and nothing.
const landings = [(0.1, 1.1), (0.1, 1.6), (1.9, 1.1), (2.2, 1.5), (1.0, 1.5)]

test "a finger that scrolls changes nothing, wherever it lands and however it slants" {
  set_time_limit(120s)
  tab = with_one_clamp(width: 700, height: 900)
  tab.click("Freeze")
  before = arrangement(tab)
  (distance, y) = landings[each(0..landings.size)]
  for (right, below) in [(0.0, -90.0), (-30.0, 90.0), (60.0, -90.0), (60.0, 90.0)] {
    for strayed in [0.0, 4.0] {
      stops = [(strayed, 0.0), (right, below)]
      expect swipe(tab, side_canvas(), on_side(tab, distance, y), stops) != 0.0
      expect arrangement(tab) == before
    }
  }
}

// 91 pixels are a little over half a meter.
test "a finger that sets off sideways drags what it landed on, wherever it goes next" {
  tab = with_one_clamp(width: 700, height: 900)
  tab.click("Freeze")
  i = each(0..3)
  start = on_side(tab, landings[i].0, landings[i].1)
  _ = swipe(tab, side_canvas(), start, [(30.0, -15.0), (91.0, -120.0)])
  (screws, distance, is_still_frozen) = arrangement(tab)
  expect screws == [if i == 0 { "15 cm out" } else { "10 cm in" }]
  expect distance == (if i == 2 { "2.42" } else { "1.9" })
  expect is_still_frozen == (i == 2)
}

test "the part that shows an inverted head is lit in the other color" {
  tab = walk_in()
  tab.click("Upside down")
  wait(10s)
  expect is_color(seen_from_side(tab, -0.143, 1.2), 0xff9ad5)
}

// It meets the mirror at a height of 0.52, and falls 0.88 meters in every 1.9.
test "a low ray is drawn on its way from a flat mirror to the floor" {
  tab = walk_in()
  expect seen_from_side(tab, 0.56, 0.262).r > 120 and seen_from_side(tab, 0.56, 0.3).r < 60
}

test "the rays and the beam of a bent mirror are drawn to where the reference's rays go" {
  set_time_limit(120s)
  tab = walk_in()
  tab.click("Clamp")
  tab.click("Clamp at 0.9 m")
  wait(15s)
  scene = clamped([none, none, -10, none, none, none, none], 1.9)

  // A ray that misses the figure, which is 2 meters tall in its hat, ends in a dot on a wall.
  var dots = 0
  for ray in 0..20 {
    y = 0.441 + 0.08 * F64(ray)
    if point_seen(scene, 0.0, y) is some(at) and 0.0 < at.y < 2.05 { continue }
    ending = ending_seen(scene, 0.0, y)
    expect is_color(seen_from_side(tab, ending.at.z, ending.at.y), ending.light, within: 30)
    dots += 1
  }

  expect dots == 6

  // The top head's beam comes back from the mirror to the crown.
  y = (places_seen(scene).last() else panic("there should be a head")).top
  halfway = seen_from_side(tab, (scene.surface.depth_at(0.0, y) + 1.9) / 2.0, (y + 1.62) / 2.0)
  expect is_color(halfway, 0x7df0a8, within: 40)
}
