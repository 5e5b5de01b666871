import test_tabs { BrowserTab, css, wait }
import ./visitor {
  is_frozen, listed_heads, reading, rewind_to_second, screw_at, side_canvas, swipe,
  walk_in_by_touch,
}

with test_tabs

// This is the middle one of Triplets' three clamps.
const middle_screw = screw_at("1.3")

fn length_of(tab: BrowserTab, slider: Str) -> F64 { tab.bounding_box(slider).width }

test "a swipe up from a clamp's slider scrolls, and loses no moment" {
  set_time_limit(120s)
  tab = walk_in_by_touch(390, 800)
  for button in ["Triplets", "Clamp"] { tab.tap(button) }
  wait(20s)
  tab.tap("Most heads")
  tab.scroll_by(css(".booth"), 0.0, -2000.0)
  before = reading(tab)
  near_end = (length_of(tab, middle_screw) - 4.0, 10.0)
  expect swipe(tab, middle_screw, near_end, [(0.0, -100.0)]) > 50.0
  expect is_frozen(tab) and reading(tab) == before and before != "now"
  expect tab.texts(css(".screw")) == ["9 cm in", "11 cm in", "7 cm in"]

  tab.scroll_by(css(".booth"), 0.0, -2000.0)
  expect swipe(tab, "Rewind", (100.0, 10.0), [(length_of(tab, "Rewind") - 100.0, 0.0)]) == 0.0
  expect reading(tab) == "now" and listed_heads(tab).size == 3
}

test "a swipe up from Distance or Syrup only scrolls, and a tap or a sideways drag sets them" {
  set_time_limit(120s)
  tab = walk_in_by_touch(390, 800)
  tab.scroll_by(css(".booth"), 0.0, 500.0)
  for slider in ["Distance", "Syrup"] {
    expect swipe(tab, slider, (length_of(tab, slider) - 12.0, 10.0), [(0.0, -100.0)]) > 50.0
    expect tab.texts(css("#distance, #syrup")) == ["1.90 m", "none"]
  }

  end = length_of(tab, "Distance") - 2.0
  expect swipe(tab, "Distance", (end, 10.0), []) == 0.0
  expect tab.texts(css("#distance")) == ["2.70 m"]
  expect swipe(tab, "Distance", (end, 10.0), [(-end, 0.0)]) == 0.0
  expect tab.texts(css("#distance")) == ["1.00 m"]
}

// The browser decides whether to scroll once a finger has gone 15 pixels, which the last two swipes
// do just after setting off sideways.
const swipes: List<List<(F64, F64)>> = [
  [(0.0, -60.0)],
  [(0.0, 60.0)],
  [(-40.0, -60.0)],
  [(4.0, 0.0), (30.0, 60.0)],
  [(10.0, 0.0), (10.0, -120.0)],
  [(-10.0, 0.0), (-10.0, 120.0)],
]

// Every slider is here, with one of each other kind of control.
const controls = [
  middle_screw,
  "Distance",
  "Syrup",
  "Rewind",
  "Clamp at 1.3 m",
  "Shake",
  "Crown",
  "side",
]

test "from any control, a finger that scrolls the page changes nothing else" {
  set_time_limit(180s)
  tab = walk_in_by_touch(700, 900)
  for button in ["Clamp", "Clamp at 1.3 m"] { tab.tap(button) }
  wait(1s)
  expect tab.count(css("[type=range]")) == 4
  control = controls[each(0..controls.size)]
  target: Text = if control == "side" { side_canvas() } else { control }
  for stops in swipes {
    rewind_to_second(tab, 0.5)

    // This leaves room to scroll either way.
    tab.scroll_by("Rewind", 0.0, -5000.0)
    tab.scroll_by(css("h1"), 0.0, max(100.0, tab.bounding_box(target).y - 700.0))
    before = tab.screen()
    has_scrolled = swipe(tab, target, (0.65 * length_of(tab, target), 10.0), stops) != 0.0
    expect not has_scrolled or tab.screen() == before
    if control == "Rewind" or stops[0].0.abs() != 10.0 {
      expect has_scrolled == (control != "Rewind")
    }
  }
}

test "a sideways drag sets a slider to wherever the finger has got to, and doesn't scroll" {
  set_time_limit(120s)
  tab = walk_in_by_touch(390, 800)
  tab.scroll_by(css(".booth"), 0.0, 500.0)
  travel = length_of(tab, "Syrup") - 16.0
  tab.finger_down("Syrup", 8.0 + 0.9 * travel, 10.0)
  top = tab.bounding_box("Syrup").y
  for (percent, down) in [(70, 10.0), (20, -80.0), (45, 40.0)] {
    tab.finger_move("Syrup", 8.0 + F64(percent) / 100.0 * travel, down)
    expect tab.value("Syrup") == "{percent}" and tab.bounding_box("Syrup").y == top
  }

  tab.finger_up()
  expect tab.texts(css("#syrup")) == ["honey"]

  // The keys are heard again once the finger has gone.
  tab.press_in("Syrup", "end")
  expect tab.texts(css("#syrup")) == ["molasses"]
}

test "with company, a tap sets a slider, and a swipe up or an interrupted tap doesn't" {
  set_time_limit(120s)
  tab = walk_in_by_touch(1280, 800)
  tab.finger_down(css("#mirror"), 250.0, 250.0, finger: 2)
  end = length_of(tab, "Distance") - 2.0
  _ = swipe(tab, "Distance", (end, 10.0), [(0.0, -100.0)])
  expect tab.value("Distance") == "1.9"
  _ = swipe(tab, "Distance", (end, 10.0), [])
  expect tab.texts(css("#distance")) == ["2.70 m"]
  tab.finger_down("Distance", 2.0, 10.0)
  tab.cancel_touch()
  expect tab.value("Distance") == "2.7"
}
