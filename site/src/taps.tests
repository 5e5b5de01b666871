import test_tabs { BrowserTab, css, role, wait }
import ./visitor {
  is_color, is_frozen, is_on, listed_heads, mirror_canvas, on_mirror, on_side, photograph, put_down,
  reading, screw, seconds_ago, seen_from_side, side_canvas, wait_for_photos, walk_in_by_touch,
  with_one_clamp,
}

with test_tabs

const three_heads: List<Text> = ["upright", "inverted", "upright"]

// Finger 1 holds the mirror, and finger 2 works the buttons.
fn hold_sheet(tab: BrowserTab) {
  put_down(tab, :finger, mirror_canvas(), on_mirror(tab, 0.0, 1.2))
}

fn land_on(tab: BrowserTab, button: Str) {
  box = tab.bounding_box(button)
  tab.finger_down(button, box.width / 2.0, box.height / 2.0, finger: 2)
}

fn tap(tab: BrowserTab, button: Str) {
  land_on(tab, button)
  tab.finger_up(finger: 2)
}

fn holding_three_heads() -> BrowserTab {
  tab = walk_in_by_touch(390, 800)
  hold_sheet(tab)
  wait(4s)
  tab
}

// The short waits at the end give one too many its chance to arrive.
fn expect_photos(tab: BrowserTab, count: Int) {
  wait_for_photos(tab, count)
  for _ in 0..30 { wait(1ms) }

  expect tab.downloads().size == count
}

test "a second finger freezes the dent that the first is holding" {
  set_time_limit(120s)
  tab = holding_three_heads()
  tap(tab, "Freeze")
  tab.finger_up()
  wait(1m)
  expect is_frozen(tab) and listed_heads(tab) == three_heads
}

test "a second finger photographs the dent that the first is holding" {
  set_time_limit(120s)
  tab = holding_three_heads()
  tap(tab, "Photo")
  expect_photos(tab, 1)
  expect not is_frozen(tab) and listed_heads(tab) == three_heads
}

test "a second finger slides off Freeze and taps Pull, and the first goes on pressing" {
  set_time_limit(120s)
  tab = holding_three_heads()
  land_on(tab, "Freeze")
  tab.finger_move("Freeze", 20.0, 90.0, finger: 2)
  tab.finger_up(finger: 2)
  expect not is_frozen(tab)
  tap(tab, "Pull")
  wait(3s)
  expect is_on(tab, "Pull") and listed_heads(tab) == three_heads
  expect is_color(seen_from_side(tab, -0.14, 1.2), 0xff9ad5)
}

test "a lone finger freezes, thaws and saves one photo" {
  set_time_limit(120s)
  tab = walk_in_by_touch(390, 800)
  tap(tab, "Freeze")
  expect is_frozen(tab)
  tap(tab, "Freeze")
  expect not is_frozen(tab)
  tap(tab, "Photo")
  expect_photos(tab, 1)
}

type Handle = front_of_sheet | side_of_sheet | clamp | screw

fn spot_along(tab: BrowserTab, handle: Handle, meters: F64) -> (Text, (F64, F64)) {
  match handle {
    :front_of_sheet => (mirror_canvas(), on_mirror(tab, 0.0, 0.8 + meters))
    :side_of_sheet => (side_canvas(), on_side(tab, meters, 0.6))
    :clamp => (side_canvas(), on_side(tab, meters, 1.1))
    :screw => (screw, (50.0 + 300.0 * meters, 10.0))
  }
}

fn slide_along(tab: BrowserTab, handle: Handle, meters: F64) {
  (target, (across, down)) = spot_along(tab, handle, meters)
  tab.finger_move(target, across, down)
}

fn rest_on(handle: Handle) -> BrowserTab {
  // Every control is in view on this screen.
  tab = with_one_clamp(pointer: :finger, height: 900)
  if handle != :screw { tab.click("Press") }
  (target, (across, down)) = spot_along(tab, handle, -0.1)

  // A first touch brings a slider's thumb there, so that the second doesn't move it.
  tab.finger_down(target, across, down)
  tab.finger_up()
  tab.finger_down(target, across, down)
  tab
}

fn holding(handle: Handle) -> BrowserTab {
  tab = rest_on(handle)
  slide_along(tab, handle, 0.2)
  tab
}

test "whatever one finger holds, another's taps each act once, and the first holds on" {
  set_time_limit(180s)
  handle = Handle.all[each(0..Handle.all.size)]
  tab = holding(handle)
  for tool in ["Pull", "Press", "Clamp"] {
    tap(tab, tool)
    expect is_on(tab, tool)
  }

  for switch in ["Freeze", "Clamp at 1.7 m"] {
    for should_be_on in [true, false] {
      tap(tab, switch)
      expect is_on(tab, switch) == should_be_on
    }
  }

  tap(tab, "Freeze")
  tap(tab, "Photo")
  expect_photos(tab, 1)
  tap(tab, "Shake")
  expect not is_frozen(tab)

  slide_along(tab, handle, -0.2)
  if handle is :clamp | :screw {
    expect tab.texts(css(".screw")) == ["15 cm in"]
  } else {
    wait(4s)
    depth = if handle == :front_of_sheet { -0.14 } else { -0.2 }
    expect is_color(seen_from_side(tab, depth, 0.6), 0xdfe6f5)
  }
}

test "whatever one finger holds, another sets up each trick and takes off the clamps" {
  set_time_limit(120s)
  tab = holding(Handle.all[each(0..Handle.all.size)])
  for trick in tab.texts(css(".tricks button")) {
    tap(tab, trick)
    expect is_on(tab, trick)
  }

  tap(tab, "Take off the clamps")
  expect tab.is_disabled("Take off the clamps")
}

test "a slider outlasts its tool only for as long as it's held" {
  set_time_limit(120s)
  tab = holding(:screw)
  tap(tab, "Press")
  expect tab.count(css(".eyelet")) == 1
  match each("lifted", "interrupted", "taken off") {
    "lifted" => tab.finger_up()
    "interrupted" => tab.cancel_touch()
    else => {
      tap(tab, "Take off the clamps")
      tap(tab, "Triplets")
    }
  }

  expect tab.count(css(".eyelet")) == 0
}

test "a second finger dresses the figure, and opens and closes the explanation" {
  tab = holding(:front_of_sheet)
  tap(tab, "Top hat")
  expect tab.is_checked("Top hat")
  outfit = tab.texts(css(".rack p"))
  tap(tab, "Surprise")
  expect tab.texts(css(".rack p")) != outfit
  tap(tab, "How it works")
  expect tab.count(role(:dialog)) == 1
  tap(tab, "Close")
  expect tab.count(role(:dialog)) == 0
}

test "a finger that lifts behind the explanation lets go of the mirror" {
  set_time_limit(120s)
  tab = holding_three_heads()
  tap(tab, "How it works")
  tab.finger_up()
  tap(tab, "Close")
  wait(12s)
  expect listed_heads(tab) == ["upright"]
}

test "a tap acts once, however another finger's coming and going falls around it" {
  set_time_limit(120s)
  tab = walk_in_by_touch(390, 800)

  // Parentheses stand for a finger on the curtain, where it changes nothing, and angles for the
  // tap.
  (across, down) = on_mirror(tab, 0.85, 1.0)
  for order in ["(<>)", "(<)>", "<(>)", "<()>", "()<>", "<>()"] {
    was_frozen = is_frozen(tab)
    for step in order.chars {
      match step {
        '(' => tab.finger_down(mirror_canvas(), across, down)
        ')' => tab.finger_up()
        '<' => land_on(tab, "Freeze")
        else => tab.finger_up(finger: 2)
      }
    }

    expect is_frozen(tab) != was_frozen
  }
}

type Slip = slides_to_neighbor | slides_off_and_back | scrolls | is_interrupted

test "a finger that slides off, scrolls or is interrupted presses nothing, and spoils nothing" {
  set_time_limit(120s)
  tab = walk_in_by_touch(390, 800)
  has_company = each(true, false)
  for slip in Slip.all {
    if has_company { hold_sheet(tab) }
    land_on(tab, "Freeze")
    match slip {
      :slides_to_neighbor => tab.finger_move("Pull", 20.0, 15.0, finger: 2)
      :slides_off_and_back => {
        tab.finger_move("Freeze", -40.0, 15.0, finger: 2)
        tab.finger_move("Freeze", 30.0, 15.0, finger: 2)
      }
      :scrolls => tab.finger_move("Freeze", 30.0, -20.0, finger: 2)
      :is_interrupted => tab.cancel_touch()
    }

    if slip != :is_interrupted {
      tab.finger_up(finger: 2)
      if has_company { tab.finger_up() }
    }

    expect tab.texts(css("[aria-pressed=true]")) == ["Press"]
  }

  tap(tab, "Freeze")
  expect is_frozen(tab)
}

test "a second finger that wavers on a button still presses it" {
  tab = holding(:front_of_sheet)
  tab.finger_down(css(".freeze svg"), 8.0, 8.0, finger: 2)
  tab.finger_move(css(".freeze svg"), 22.0, 10.0, finger: 2)
  tab.finger_up(finger: 2)
  expect is_frozen(tab)
}

test "taps, clicks and keys each act once, in any order" {
  set_time_limit(120s)
  tab = walk_in_by_touch(390, 800)
  if each(true, false) { hold_sheet(tab) }
  for i, way in ["tap", "tap", "click", "click", "key", "key", "tap", "key", "click", "tap"] {
    match way {
      "tap" => tap(tab, "Freeze")
      "click" => tab.click("Freeze")
      else => tab.press_in("Freeze", "enter")
    }

    expect is_frozen(tab) == (i % 2 == 0)
  }
}

test "a mouse that's dragged off a button presses nothing" {
  tab = walk_in_by_touch(390, 800)
  tab.hover("Freeze")
  tab.pointer_down()
  tab.point_at("Freeze", 20.0, 90.0)
  tab.pointer_up()
  expect not is_frozen(tab)
}

test "a second finger can't press a button that's disabled" {
  tab = holding(:front_of_sheet)
  tab.click("Take off the clamps")
  tab.click("Freeze")

  // A step can't aim at a disabled button, so this one aims at its end of the heading.
  heading = css("header:has(:disabled)")
  tab.finger_down(heading, tab.bounding_box(heading).width - 40.0, 12.0, finger: 2)
  tab.finger_up(finger: 2)
  expect is_frozen(tab)
}

test "a freeze outlasts the next move of a finger that was already holding" {
  set_time_limit(120s)
  handle = Handle.all[each(0..Handle.all.size)]

  // In the side view, a finger only takes hold by moving.
  tab = if handle is :side_of_sheet | :clamp { holding(handle) } else { rest_on(handle) }
  tap(tab, "Freeze")
  slide_along(tab, handle, 0.1)
  tab.finger_up()
  expect is_frozen(tab)
}

test "a finger that takes hold of a slider after a freeze thaws the mirror" {
  tab = with_one_clamp(pointer: :finger, height: 900)
  tap(tab, "Freeze")
  tab.finger_down(screw, 20.0, 10.0)
  slide_along(tab, :screw, 0.1)
  expect not is_frozen(tab)
}

test "each press of Photo saves one, however soon it follows the last" {
  set_time_limit(120s)
  tab = walk_in_by_touch(390, 800)
  tab.double_click("Photo")
  for _ in 0..2 { tab.tap("Photo") }

  expect_photos(tab, 4)
}

test "a second finger steps back, and the first slides and lifts without changing anything" {
  set_time_limit(120s)
  tab = walk_in_by_touch(390, 800)
  tap(tab, "Shake")
  wait(20s)
  hold_sheet(tab)
  wait(each(0s, 500ms))
  tap(tab, "Back")
  expect is_frozen(tab) and reading(tab) == "0.01 s ago"
  picture = photograph(tab)

  slide_along(tab, :front_of_sheet, 0.0)
  wait(1s)
  tab.finger_up()
  wait(1s)
  expect is_frozen(tab) and reading(tab) == "0.01 s ago" and photograph(tab) == picture
}

test "whatever a finger is on during a rewind, it changes nothing until the thaw, and then holds" {
  set_time_limit(180s)
  handle = Handle.all[each(0..Handle.all.size)]
  tab = rest_on(handle)
  wait(1s)
  tab.press("3")

  // The finger hasn't moved yet, and the one on the slider comes down on a frozen mirror.
  if handle == :screw {
    tab.finger_up()
    tap(tab, "Freeze")
    (target, (across, down)) = spot_along(tab, handle, -0.1)
    tab.finger_down(target, across, down)
  }

  (setting, label) = (tab.value(screw), tab.texts(css(".screw")))
  for (button, age, meters) in [("Back", "0.01 s ago", 0.2), ("Forward", "now", 0.1)] {
    tap(tab, button)
    picture = photograph(tab)
    slide_along(tab, handle, meters)
    wait(1s)
    expect is_frozen(tab) and reading(tab) == age and photograph(tab) == picture
    expect tab.value(screw) == setting and tab.texts(css(".screw")) == label
  }

  for button in ["Back", "Freeze"] { tap(tab, button) }
  if handle is :clamp | :screw {
    expect tab.value(screw) == setting
    slide_along(tab, handle, 0.2)
    expect tab.texts(css(".screw")) == ["15 cm out"]
  } else {
    wait(4s)
    (depth, y) = if handle == :front_of_sheet { (-0.14, 0.9) } else { (0.1, 0.6) }
    expect is_color(seen_from_side(tab, depth, y), 0xdfe6f5)
  }
}

test "a second finger finds the most heads, and each of its steps is one moment" {
  set_time_limit(120s)
  tab = holding_three_heads()
  for button in ["Back", "Back", "Back", "Forward"] { tap(tab, button) }
  expect reading(tab) == "0.03 s ago"
  tap(tab, "Most heads")

  // The dent's first ripples have more heads than the dent does.
  expect is_frozen(tab) and seconds_ago(tab) > 3.0 and listed_heads(tab).size == 5
}

test "a finger drags Rewind, whether or not another is on the mirror" {
  set_time_limit(120s)
  tab = holding_three_heads()
  if each(true, false) { tab.finger_up() }
  width = tab.bounding_box("Rewind").width
  tab.finger_down("Rewind", width - 8.0, 10.0, finger: 2)
  expect is_frozen(tab)
  tab.finger_move("Rewind", width / 2.0, 10.0, finger: 2)
  expect seconds_ago(tab).is_near(2.0, 0.05)
  tab.finger_move("Rewind", 1.0, 10.0, finger: 2)
  tab.finger_up(finger: 2)
  expect reading(tab) == "4.00 s ago" and listed_heads(tab) == ["upright"]
}
