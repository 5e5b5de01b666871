import test_tabs { css, wait }
import ./visitor {
  is_color, is_on, is_shoe_in_place, look_away, mirror_canvas, on_mirror, point_at_mirror,
  press_mirror, seen_at, seen_from_side, walk_in,
}

with test_tabs

test "a press bends the reflection, which pulls itself together afterward" {
  tab = walk_in()
  expect is_shoe_in_place(tab)
  press_mirror(tab, 0.0, 1.0)
  wait(3s)
  expect not is_shoe_in_place(tab)
  tab.pointer_up()
  wait(12s)
  expect is_shoe_in_place(tab)
}

test "pressing the curtain does nothing" {
  tab = walk_in()
  press_mirror(tab, 0.85, 1.0)
  wait(1s)
  expect is_shoe_in_place(tab)
}

test "an interrupted touch lets go of the mirror" {
  tab = walk_in()
  (across, down) = on_mirror(tab, 0.0, 1.0)
  tab.finger_down(mirror_canvas(), across, down)
  wait(3s)
  expect not is_shoe_in_place(tab)
  tab.cancel_touch()
  wait(12s)
  expect is_shoe_in_place(tab)
}

test "the keyboard's hand presses and slides, and lets go when the focus leaves" {
  tab = walk_in()
  tab.focus(mirror_canvas())
  tab.key_down("space")
  for _ in 0..4 { tab.press("down") }
  wait(3s)
  expect is_color(seen_from_side(tab, -0.14, 0.8), 0xdfe6f5)
  tab.press("tab")
  wait(15s)
  expect is_shoe_in_place(tab)
}

test "holding Space fastens one clamp, and doesn't take it off again" {
  tab = walk_in()
  tab.click("Clamp")
  tab.press_in(mirror_canvas(), "up")
  tab.key_down("space")
  tab.key_repeat("space")
  tab.key_up("space")
  expect is_on(tab, "Clamp at 1.3 m")
}

test "the keyboard's hand stops at each end of the sheet, and ignores an arrow with Ctrl" {
  tab = walk_in()
  tab.click("Clamp")
  tab.focus(mirror_canvas())
  for _ in 0..12 { tab.press("down") }
  tab.press("enter")
  expect is_on(tab, "Clamp at 0.5 m")

  for _ in 0..4 { tab.press("ctrl+up") }
  for _ in 0..3 { tab.press("up") }
  tab.press("enter")
  expect is_on(tab, "Clamp at 0.7 m")

  for _ in 0..20 { tab.press("up") }
  tab.press("enter")
  expect is_on(tab, "Clamp at 1.7 m")
  expect tab.texts(css(".screw")) == ["10 cm in", "10 cm in", "10 cm in"]
}

test "a pull brings the sheet out, and stays a pull if the tool is changed meanwhile" {
  tab = walk_in()
  tab.click("Pull")
  press_mirror(tab, 0.0, 1.2)
  tab.press("1")
  point_at_mirror(tab, 0.0, 0.8)
  wait(3s)
  expect is_color(seen_from_side(tab, 0.14, 0.8), 0xdfe6f5)
}

test "two fingers hold two dents, and are lifted one at a time" {
  tab = walk_in()
  for (finger, y) in [(1, 0.6), (2, 1.7)] {
    (across, down) = on_mirror(tab, 0.0, y)
    tab.finger_down(mirror_canvas(), across, down, finger: finger)
  }

  wait(3s)
  expect is_color(seen_from_side(tab, -0.14, 0.6), 0xdfe6f5)
  expect not is_color(seen_from_side(tab, 0.0, 1.7), 0xdfe6f5)
  tab.finger_up(finger: 2)
  wait(8s)
  expect is_color(seen_from_side(tab, -0.14, 0.6), 0xdfe6f5)
  expect is_color(seen_from_side(tab, 0.0, 1.8), 0xdfe6f5)
}

test "leaving the tab lets go of the mirror" {
  tab = walk_in()
  press_mirror(tab, 0.0, 1.0)
  wait(3s)
  look_away(tab)
  point_at_mirror(tab, 0.0, 1.1)
  wait(15s)
  expect is_shoe_in_place(tab)
}

// The pulled side faces back toward the middle of the room, which is where the eye is.
test "the face slides toward an edge that's pulled, and away from one that's pressed" {
  (tool, rightward) = each(("Pull", 1.0), ("Press", -1.0))
  tab = walk_in()
  for choice in ["At ease", "Martian", tool] { tab.click(choice) }
  press_mirror(tab, 0.6, 1.4)
  wait(8s)
  across = List.filled_by(51, i => F64(i - 25) * 0.02)
  face = across.filter(x => is_color(seen_at(tab, x, 1.4), 0x9be04f, within: 30))
  expect not face.is_empty() and rightward * face.sum() / F64(face.size) > 0.05
}
