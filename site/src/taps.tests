import test_tabs { BrowserTab, becomes_true, wait }
import ./visitor {
  is_color, listed_heads, mirror_canvas, on_mirror, seen_from_side, walk_in_with_phone,
}

with test_tabs

const three_heads: List<Text> = ["upright", "inverted", "upright"]

// Finger 1 holds the mirror, and finger 2 works the buttons.
fn hold_sheet(tab: BrowserTab) {
  (across, down) = on_mirror(tab, 0.0, 1.2)
  tab.finger_down(mirror_canvas(), across, down)
}

fn land_on(tab: BrowserTab, button: Str) {
  box = tab.bounding_box(button)
  tab.finger_down(button, box.width / 2.0, box.height / 2.0, finger: 2)
}

fn tap(tab: BrowserTab, button: Str) {
  land_on(tab, button)
  tab.finger_up(finger: 2)
}

fn is_on(tab: BrowserTab, button: Str) -> Bool { tab.attribute(button, "aria-pressed") == "true" }

fn holding_three_heads() -> BrowserTab {
  tab = walk_in_with_phone(390, 800)
  hold_sheet(tab)
  wait(4s)
  tab
}

// A photo is encoded in real time, which one long wait would skip. The short waits after it give
// one too many its chance to arrive.
fn expect_photos(tab: BrowserTab, count: Int) {
  for _ in 0..500 {
    if tab.downloads().size >= count { break }
    wait(1ms)
  }

  for _ in 0..30 { wait(1ms) }

  expect tab.downloads().size == count
}

test "a second finger freezes the dent that the first is holding" {
  tab = holding_three_heads()
  tap(tab, "Freeze")
  tab.finger_up()
  wait(1m)
  expect is_on(tab, "Freeze") and listed_heads(tab) == three_heads
}

test "a second finger photographs the dent that the first is holding" {
  set_time_limit(120s)
  tab = holding_three_heads()
  tap(tab, "Photo")
  expect_photos(tab, 1)
  expect not is_on(tab, "Freeze") and listed_heads(tab) == three_heads
}

test "a second finger slides off Freeze and taps Pull, and the first goes on pressing" {
  tab = holding_three_heads()
  land_on(tab, "Freeze")
  tab.finger_move("Freeze", 20.0, 90.0, finger: 2)
  tab.finger_up(finger: 2)
  expect not is_on(tab, "Freeze")
  tap(tab, "Pull")
  wait(3s)
  expect is_on(tab, "Pull") and listed_heads(tab) == three_heads
  expect is_color(seen_from_side(tab, -0.14, 1.2), 0xff9ad5)
}

test "a lone finger freezes, thaws and saves one photo" {
  set_time_limit(120s)
  tab = walk_in_with_phone(390, 800)
  tap(tab, "Freeze")
  expect is_on(tab, "Freeze")
  tap(tab, "Freeze")
  expect not is_on(tab, "Freeze")
  tap(tab, "Photo")
  expect_photos(tab, 1)
}
