// What thaws the mirror and what doesn't, and what a hand does during a freeze or a rewind.
import test_tabs { BrowserTab, css, wait }
import ./handles {
  Handle, each_handle, hold_sheet, holding, land_along, move_along, ready_to_hold, resting_on, tap,
}
import ./visitor {
  is_color, is_frozen, is_wobbling, listed_heads, look_away, mirror_canvas, on_new_thumb,
  photograph, point_at_mirror, press_mirror, put_down, reading, rewind_fully, screw, seen_from_side,
  walk_in, walk_in_by_touch, with_one_clamp,
}

with test_tabs

fn freeze_three_heads(tab: BrowserTab) {
  press_mirror(tab, 0.0, 1.2)
  wait(6s)
  tab.press_in("Freeze", "enter")

  // No hand is steady enough to let go without moving.
  point_at_mirror(tab, 0.01, 1.21)
  tab.pointer_up()
}

test "a frozen mirror keeps its shape, and still reflects the figure as it moves" {
  tab = walk_in()
  freeze_three_heads(tab)
  wait(1m)
  expect listed_heads(tab) == ["upright", "inverted", "upright"]
  expect tab.has_text(css(".hint"), "Frozen")
  tab.type("Distance", "1")
  expect listed_heads(tab).size < 3

  tab.click("Freeze")
  wait(10s)
  expect listed_heads(tab) == ["upright"]
}

test "dressing or moving the figure leaves a frozen mirror frozen" {
  tab = walk_in()
  freeze_three_heads(tab)
  tab.click("Top hat")
  tab.click("Surprise")

  // A surprise picks a height too, and the number of heads depends on that.
  tab.click("Medium")
  tab.type("Distance", "2")
  wait(10s)
  expect is_frozen(tab) and listed_heads(tab).size == 3
}

test "touching, shaking or clamping a frozen mirror thaws it" {
  tab = walk_in()
  tab.click("Clamp")
  tab.click("Freeze")
  expect is_frozen(tab)
  match each("touch", "shake", "clamp") {
    "touch" => {
      tab.click("Pull")
      press_mirror(tab, 0.0, 1.0)
    }
    "shake" => tab.click("Shake")
    else => tab.click("Clamp at 1.1 m")
  }

  expect not is_frozen(tab) and is_wobbling(tab)
}

test "each key that turns a clamp's screw thaws the mirror" {
  tab = with_one_clamp()
  for _ in 0..2 {
    tab.click("Freeze")
    expect not is_wobbling(tab)
    tab.press_in(screw, "right")
    expect is_wobbling(tab)
  }
}

fn start_dragging(tab: BrowserTab, handle: Handle) {
  land_along(tab, :mouse, handle, 0.0)
  move_along(tab, :mouse, handle, 0.1)
}

test "whatever is being dragged, a freeze lasts until the mirror is taken hold of afresh" {
  set_time_limit(120s)
  handle = each_handle()
  tab = ready_to_hold(:mouse, handle)

  // The first drag ends where it began, and the second doesn't.
  for end in [0.0, 0.13] {
    start_dragging(tab, handle)
    expect is_wobbling(tab)
    tab.press("f")
    move_along(tab, :mouse, handle, end)
    tab.pointer_up()
    expect is_frozen(tab)
  }

  start_dragging(tab, handle)
  expect not is_frozen(tab)
}

test "a freeze outlasts the next move of a finger that was already holding" {
  set_time_limit(120s)
  handle = each_handle()

  // In the side view, a finger only takes hold by moving.
  tab = if handle is :side_of_sheet | :clamp { holding(handle) } else { resting_on(handle) }
  tap(tab, "Freeze")
  move_along(tab, :finger, handle, 0.1)
  tab.finger_up()
  expect is_frozen(tab)
}

test "a finger that takes hold of a slider after a freeze thaws the mirror" {
  tab = ready_to_hold(:finger, :screw)
  tap(tab, "Freeze")
  land_along(tab, :finger, :screw, -0.1)
  move_along(tab, :finger, :screw, 0.1)
  expect not is_frozen(tab)
}

// What happens in the side view is a known limit.
test "a resting mouse keeps a freeze when it turns a slider, and undoes one in the side view" {
  is_on_slider = each(true, false)
  tab = with_one_clamp()
  tab.click("Shake")
  if is_on_slider {
    put_down(tab, :mouse, screw, on_new_thumb(tab))
  } else {
    land_along(tab, :mouse, :clamp, -0.1)
  }

  tab.press("f")
  move_along(tab, :mouse, if is_on_slider { :screw } else { :clamp }, 0.2)
  tab.pointer_up()
  expect tab.texts(css(".screw")) == ["15 cm out"] and is_frozen(tab) == is_on_slider
}

// This is a known limit.
test "a mouse that landed on a slider during one freeze undoes the next" {
  tab = with_one_clamp()
  tab.click("Freeze")
  put_down(tab, :mouse, screw, on_new_thumb(tab))
  for _ in 0..2 { tab.press("f") }
  expect is_frozen(tab)
  move_along(tab, :mouse, :screw, 0.2)
  expect not is_frozen(tab)
}

test "Enter doesn't thaw the mirror while Space is holding it" {
  tab = walk_in()
  tab.focus(mirror_canvas())
  tab.key_down("space")
  for key in ["f", "enter"] { tab.press(key) }
  expect is_frozen(tab)
  tab.key_up("space")
  tab.press("enter")
  expect not is_frozen(tab)
}

test "leaving the window lets go of a clamp in the side view, but not of its slider" {
  handle = each(Handle.clamp, Handle.screw)
  tab = with_one_clamp()
  start_dragging(tab, handle)
  tab.press("f")
  before = tab.value(screw)
  look_away(tab)
  move_along(tab, :mouse, handle, -0.2)
  expect is_frozen(tab) and tab.value(screw) == (if handle == :screw { "-15" } else { before })
}

test "a slider that a rewind takes from under a finger isn't held when it comes back" {
  set_time_limit(120s)
  tab = holding(:screw)
  wait(1s)
  tab.press("1")
  expect tab.count(css(".eyelet")) == 1
  _ = rewind_fully(tab)
  tab.press("end")
  expect tab.count(css(".eyelet")) == 0
}

test "a second finger steps back, and the first slides and lifts without changing anything" {
  set_time_limit(120s)
  tab = walk_in_by_touch(390, 800)
  tap(tab, "Shake")
  wait(20s)
  hold_sheet(tab)
  wait(each(0s, 500ms))
  tap(tab, "Back")
  expect is_frozen(tab) and reading(tab) == "0.01 s ago"
  picture = photograph(tab)

  move_along(tab, :finger, :front_of_sheet, 0.0)
  wait(1s)
  tab.finger_up()
  wait(1s)
  expect is_frozen(tab) and reading(tab) == "0.01 s ago" and photograph(tab) == picture
}

test "whatever a finger is on during a rewind, it changes nothing until the thaw, and then holds" {
  set_time_limit(180s)
  handle = each_handle()
  tab = resting_on(handle)
  wait(1s)
  tab.press("3")

  // The finger hasn't moved yet, and the one on the slider comes down on a frozen mirror.
  if handle == :screw {
    tab.finger_up()
    tap(tab, "Freeze")
    land_along(tab, :finger, handle, -0.1)
  }

  (setting, label) = (tab.value(screw), tab.texts(css(".screw")))
  for (button, age, meters) in [("Back", "0.01 s ago", 0.2), ("Forward", "now", 0.1)] {
    tap(tab, button)
    picture = photograph(tab)
    move_along(tab, :finger, handle, meters)
    wait(1s)
    expect is_frozen(tab) and reading(tab) == age and photograph(tab) == picture
    expect tab.value(screw) == setting and tab.texts(css(".screw")) == label
  }

  for button in ["Back", "Freeze"] { tap(tab, button) }
  if handle is :clamp | :screw {
    expect tab.value(screw) == setting
    move_along(tab, :finger, handle, 0.2)
    expect tab.texts(css(".screw")) == ["15 cm out"]
  } else {
    wait(4s)
    (depth, y) = if handle == :front_of_sheet { (-0.14, 0.9) } else { (0.1, 0.6) }
    expect is_color(seen_from_side(tab, depth, y), 0xdfe6f5)
  }
}
