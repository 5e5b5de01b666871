import test_tabs { BrowserTab, css, wait }
import ./visitor {
  is_frozen, listed_heads, reading, rewind_to_second, side_canvas, walk_in_by_touch,
}

with test_tabs

const screw = "Clamp at 1.3 m, depth"

// A finger lands so many pixels along a slider. Each stop is so many to the right of there, and so
// many below. This gives how far the page scrolled.
fn swipe(tab: BrowserTab, slider: Str, along: F64, stops: [(F64, F64)]) -> F64 {
  tab.finger_down(slider, along, 10.0)
  top = tab.bounding_box(css("html")).y
  for (right, below) in stops { tab.finger_move(slider, along + right, 10.0 + below) }
  tab.finger_up()
  top - tab.bounding_box(css("html")).y
}

fn length_of(tab: BrowserTab, slider: Str) -> F64 { tab.bounding_box(slider).width }

test "a swipe up from a clamp's slider scrolls, and loses no moment" {
  set_time_limit(120s)
  tab = walk_in_by_touch(390, 800)
  for button in ["Triplets", "Clamp"] { tab.tap(button) }
  wait(20s)
  tab.tap("Most heads")
  tab.scroll_by(css(".booth"), 0.0, -2000.0)
  before = reading(tab)
  expect swipe(tab, screw, length_of(tab, screw) - 4.0, [(0.0, -100.0)]) > 50.0
  expect is_frozen(tab) and reading(tab) == before and before != "now"
  expect tab.texts(css(".screw")) == ["9 cm in", "11 cm in", "7 cm in"]

  tab.scroll_by(css(".booth"), 0.0, -2000.0)
  expect swipe(tab, "Rewind", 100.0, [(length_of(tab, "Rewind") - 100.0, 0.0)]) == 0.0
  expect reading(tab) == "now" and listed_heads(tab).size == 3
}

test "a swipe up from Distance or Syrup only scrolls, and a tap or a sideways drag sets them" {
  set_time_limit(120s)
  tab = walk_in_by_touch(390, 800)
  tab.scroll_by(css(".booth"), 0.0, 500.0)
  for slider in ["Distance", "Syrup"] {
    expect swipe(tab, slider, length_of(tab, slider) - 12.0, [(0.0, -100.0)]) > 50.0
    expect tab.texts(css("#distance, #syrup")) == ["1.90 m", "none"]
  }

  end = length_of(tab, "Distance") - 2.0
  expect swipe(tab, "Distance", end, []) == 0.0 and tab.texts(css("#distance")) == ["2.70 m"]
  expect swipe(tab, "Distance", end, [(-end, 0.0)]) == 0.0
  expect tab.texts(css("#distance")) == ["1.00 m"]
}

// The browser decides whether to scroll once a finger has gone 15 pixels, which the last two swipes
// do just after setting off sideways.
const swipes: List<List<(F64, F64)>> = [
  [(0.0, -60.0)],
  [(0.0, 60.0)],
  [(-40.0, -60.0)],
  [(4.0, 0.0), (30.0, 60.0)],
  [(10.0, 0.0), (10.0, -120.0)],
  [(-10.0, 0.0), (-10.0, 120.0)],
]

// Every slider is here, with one of each other kind of control.
const controls = [screw, "Distance", "Syrup", "Rewind", "Clamp at 1.3 m", "Shake", "Crown", "side"]

test "from any control, a finger that scrolls the page changes nothing else" {
  set_time_limit(180s)
  tab = walk_in_by_touch(700, 900)
  for button in ["Clamp", "Clamp at 1.3 m"] { tab.tap(button) }
  wait(1s)
  expect tab.count(css("[type=range]")) == 4
  control = controls[each(0..controls.size)]
  target: Text = if control == "side" { side_canvas() } else { control }
  for stops in swipes {
    // There's room to scroll either way.
    rewind_to_second(tab, 0.5)
    tab.hover(target)
    tab.scroll_by(target, 0.0, if tab.bounding_box(css("html")).y > -200.0 { 20.0 } else { -20.0 })
    before = tab.screen()
    has_scrolled = swipe(tab, target, 0.65 * length_of(tab, target), stops) != 0.0
    expect not has_scrolled or tab.screen() == before
    if control == "Rewind" or stops[0].0.abs() != 10.0 {
      expect has_scrolled == (control != "Rewind")
    }
  }
}
