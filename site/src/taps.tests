import test_tabs { BrowserTab, css, role, wait }
import ./handles { each_handle, hold_sheet, holding, holding_three_heads, land_on, move_along, tap }
import ./visitor {
  is_color, is_frozen, is_on, listed_heads, mirror_canvas, on_mirror, seen_from_side,
  wait_for_photos, walk_in_by_touch,
}

with test_tabs

const three_heads: List<Text> = ["upright", "inverted", "upright"]

// The short waits at the end give one too many its chance to arrive.
fn expect_photos(tab: BrowserTab, count: Int) {
  wait_for_photos(tab, count)
  for _ in 0..30 { wait(1ms) }

  expect tab.downloads().size == count
}

test "a second finger freezes the dent that the first is holding" {
  set_time_limit(120s)
  tab = holding_three_heads()
  tap(tab, "Freeze")
  tab.finger_up()
  wait(1m)
  expect is_frozen(tab) and listed_heads(tab) == three_heads
}

test "a second finger photographs the dent that the first is holding" {
  set_time_limit(120s)
  tab = holding_three_heads()
  tap(tab, "Photo")
  expect_photos(tab, 1)
  expect not is_frozen(tab) and listed_heads(tab) == three_heads
}

test "a second finger slides off Freeze and taps Pull, and the first goes on pressing" {
  set_time_limit(120s)
  tab = holding_three_heads()
  land_on(tab, "Freeze")
  tab.finger_move("Freeze", 20.0, 90.0, finger: 2)
  tab.finger_up(finger: 2)
  expect not is_frozen(tab)
  tap(tab, "Pull")
  wait(3s)
  expect is_on(tab, "Pull") and listed_heads(tab) == three_heads
  expect is_color(seen_from_side(tab, -0.14, 1.2), 0xff9ad5)
}

test "a lone finger freezes, thaws and saves one photo" {
  set_time_limit(120s)
  tab = walk_in_by_touch(390, 800)
  tap(tab, "Freeze")
  expect is_frozen(tab)
  tap(tab, "Freeze")
  expect not is_frozen(tab)
  tap(tab, "Photo")
  expect_photos(tab, 1)
}

test "whatever one finger holds, another's taps each act once, and the first holds on" {
  set_time_limit(180s)
  handle = each_handle()
  tab = holding(handle)
  for tool in ["Pull", "Press", "Clamp"] {
    tap(tab, tool)
    expect is_on(tab, tool)
  }

  for switch in ["Freeze", "Clamp at 1.7 m"] {
    for should_be_on in [true, false] {
      tap(tab, switch)
      expect is_on(tab, switch) == should_be_on
    }
  }

  tap(tab, "Freeze")
  tap(tab, "Photo")
  expect_photos(tab, 1)
  tap(tab, "Shake")
  expect not is_frozen(tab)

  move_along(tab, :finger, handle, -0.2)
  if handle is :clamp | :screw {
    expect tab.texts(css(".screw")) == ["15 cm in"]
  } else {
    wait(4s)
    depth = if handle == :front_of_sheet { -0.14 } else { -0.2 }
    expect is_color(seen_from_side(tab, depth, 0.6), 0xdfe6f5)
  }
}

test "whatever one finger holds, another sets up each trick and takes off the clamps" {
  set_time_limit(120s)
  tab = holding(each_handle())
  for trick in tab.texts(css(".tricks button")) {
    tap(tab, trick)
    expect is_on(tab, trick)
  }

  tap(tab, "Take off the clamps")
  expect tab.is_disabled("Take off the clamps")
}

test "a second finger dresses the figure, and opens and closes the explanation" {
  tab = holding(:front_of_sheet)
  tap(tab, "Top hat")
  expect tab.is_checked("Top hat")
  outfit = tab.texts(css(".rack p"))
  tap(tab, "Surprise")
  expect tab.texts(css(".rack p")) != outfit
  tap(tab, "How it works")
  expect tab.count(role(:dialog)) == 1
  tap(tab, "Close")
  expect tab.count(role(:dialog)) == 0
}

test "a finger that lifts behind the explanation lets go of the mirror" {
  set_time_limit(120s)
  tab = holding_three_heads()
  tap(tab, "How it works")
  tab.finger_up()
  tap(tab, "Close")
  wait(12s)
  expect listed_heads(tab) == ["upright"]
}

test "a tap acts once, however another finger's coming and going falls around it" {
  set_time_limit(120s)
  tab = walk_in_by_touch(390, 800)

  // Parentheses stand for a finger on the curtain, where it changes nothing, and angles for the
  // tap.
  (across, down) = on_mirror(tab, 0.85, 1.0)
  for order in ["(<>)", "(<)>", "<(>)", "<()>", "()<>", "<>()"] {
    was_frozen = is_frozen(tab)
    for step in order.chars {
      match step {
        '(' => tab.finger_down(mirror_canvas(), across, down)
        ')' => tab.finger_up()
        '<' => land_on(tab, "Freeze")
        else => tab.finger_up(finger: 2)
      }
    }

    expect is_frozen(tab) != was_frozen
  }
}

type Slip = slides_to_neighbor | slides_off_and_back | scrolls | is_interrupted

test "a finger that slides off, scrolls or is interrupted presses nothing, and spoils nothing" {
  set_time_limit(120s)
  tab = walk_in_by_touch(390, 800)
  has_company = each(true, false)
  for slip in Slip.all {
    if has_company { hold_sheet(tab) }
    land_on(tab, "Freeze")
    match slip {
      :slides_to_neighbor => tab.finger_move("Pull", 20.0, 15.0, finger: 2)
      :slides_off_and_back => {
        tab.finger_move("Freeze", -40.0, 15.0, finger: 2)
        tab.finger_move("Freeze", 30.0, 15.0, finger: 2)
      }
      :scrolls => tab.finger_move("Freeze", 30.0, -20.0, finger: 2)
      :is_interrupted => tab.cancel_touch()
    }

    if slip != :is_interrupted {
      tab.finger_up(finger: 2)
      if has_company { tab.finger_up() }
    }

    expect tab.texts(css("[aria-pressed=true]")) == ["Press"]
  }

  tap(tab, "Freeze")
  expect is_frozen(tab)
}

test "a second finger that wavers on a button still presses it" {
  tab = holding(:front_of_sheet)
  tab.finger_down(css(".freeze svg"), 8.0, 8.0, finger: 2)
  tab.finger_move(css(".freeze svg"), 22.0, 10.0, finger: 2)
  tab.finger_up(finger: 2)
  expect is_frozen(tab)
}

test "taps, clicks and keys each act once, in any order" {
  set_time_limit(120s)
  tab = walk_in_by_touch(390, 800)
  if each(true, false) { hold_sheet(tab) }
  for i, way in ["tap", "tap", "click", "click", "key", "key", "tap", "key", "click", "tap"] {
    match way {
      "tap" => tap(tab, "Freeze")
      "click" => tab.click("Freeze")
      else => tab.press_in("Freeze", "enter")
    }

    expect is_frozen(tab) == (i % 2 == 0)
  }
}

test "a mouse that's dragged off a button presses nothing" {
  tab = walk_in_by_touch(390, 800)
  tab.hover("Freeze")
  tab.pointer_down()
  tab.point_at("Freeze", 20.0, 90.0)
  tab.pointer_up()
  expect not is_frozen(tab)
}

test "a second finger can't press a button that's disabled" {
  tab = holding(:front_of_sheet)
  tab.click("Take off the clamps")
  tab.click("Freeze")

  // A step can't aim at a disabled button, so this one aims at its end of the heading.
  heading = css("header:has(:disabled)")
  tab.finger_down(heading, tab.bounding_box(heading).width - 40.0, 12.0, finger: 2)
  tab.finger_up(finger: 2)
  expect is_frozen(tab)
}

test "each press of Photo saves one, however soon it follows the last" {
  set_time_limit(120s)
  tab = walk_in_by_touch(390, 800)
  tab.double_click("Photo")
  for _ in 0..2 { tab.tap("Photo") }

  expect_photos(tab, 4)
}
