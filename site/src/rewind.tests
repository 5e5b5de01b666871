import test_tabs { BrowserTab, css, wait }
import ./handles { holding_three_heads, tap }
import ./visitor {
  is_frozen, is_on, is_shoe_in_place, is_wobbling, listed_heads, photograph, poke, press_mirror,
  reading, rewind_fully, rewind_to_second, screw_at, seconds_ago, walk_in,
}

with test_tabs

const controls = ["Rewind", "Back", "Forward", "Most heads"]
const four_heads: List<Text> = ["inverted", "upright", "inverted", "upright"]

fn shaken(time: Duration) -> BrowserTab {
  tab = walk_in()
  tab.click("Shake")
  wait(time)
  tab
}

fn warns(tab: BrowserTab) -> Bool { tab.has_text(css(".hint"), "drops the later moments") }

test "there's nothing to rewind until the sheet has moved, or after a reload" {
  tab = walk_in()
  wait(5s)
  expect reading(tab) == "now" and controls.all(control => tab.is_disabled(control))
  poke(tab, :mouse, css(".track"), (40.0, 10.0))
  expect not is_frozen(tab)

  tab.click("Shake")
  wait(1s)
  expect reading(tab) == "now" and controls.all(control => tab.is_enabled(control))
  tab.reload()
  expect controls.all(control => tab.is_disabled(control))
}

test "Back, Forward and the arrow keys step by one moment, and stop at the ends" {
  set_time_limit(120s)
  tab = shaken(1s)
  uses_keys = each(false, true)
  for (from, steps, readings) in [
    (
      "end",
      ["Forward", "Back", "Back", "Forward"],
      ["now", "0.01 s ago", "0.03 s ago", "0.01 s ago"],
    ),
    (
      "home",
      ["Back", "Forward", "Back", "Back"],
      ["1.00 s ago", "0.98 s ago", "1.00 s ago", "1.00 s ago"],
    ),
  ] {
    tab.press_in("Rewind", from)
    for i, step in steps {
      if uses_keys {
        tab.press(if step == "Back" { "left" } else { "right" })
      } else {
        tab.click(step)
      }

      expect reading(tab) == readings[i] and warns(tab) == (readings[i] != "now")
    }
  }
}

test "using any of the controls freezes the mirror, even where it goes nowhere" {
  set_time_limit(120s)
  tab = shaken(1s)
  for way in ["button", "key", "thumb"] {
    tab.press_in("Rewind", "tab")
    expect is_wobbling(tab)
    match way {
      "button" => tab.click("Forward")
      "key" => tab.press_in("Rewind", "right")
      else => {
        box = tab.bounding_box("Rewind")
        poke(tab, :mouse, "Rewind", (box.width - 6.0, box.height / 2.0))
      }
    }

    expect is_frozen(tab) and reading(tab) == "now"
    tab.click("Freeze")
  }
}

test "Page Up freezes the mirror at now, and Page Down goes back" {
  tab = shaken(1s)
  tab.press_in("Rewind", "pageup")
  expect is_frozen(tab) and reading(tab) == "now"
  tab.press("pagedown")
  expect seconds_ago(tab) > 0.0
}

test "the mouse drags Rewind from one end to the other" {
  tab = shaken(2s)
  width = tab.bounding_box("Rewind").width
  tab.point_at("Rewind", width / 2.0, 10.0)
  tab.pointer_down()
  expect seconds_ago(tab).is_near(1.0, 0.03)
  tab.point_at("Rewind", -30.0, 10.0)
  expect reading(tab) == "2.00 s ago" and is_shoe_in_place(tab)
  tab.point_at("Rewind", width + 30.0, 10.0)
  expect reading(tab) == "now" and not is_shoe_in_place(tab)
}

test "a rewound moment looks just as it did at the time, whatever has been looked at since" {
  set_time_limit(120s)
  tab = walk_in()
  tab.click("Triplets")
  tab.click("Shake")
  wait(1s)
  tab.click("Freeze")
  (then, heads) = (photograph(tab), tab.texts(css("#heads li, .tag")))
  tab.click("Take off the clamps")
  wait(1s)
  tab.click("Freeze")
  now = photograph(tab)

  rewind_to_second(tab, 1.0)
  expect photograph(tab) == then and tab.texts(css("#heads li, .tag")) == heads
  for choice in ["Top hat", "Pull"] { tab.click(choice) }
  for (slider, value) in [("Distance", "2.7"), ("Syrup", "50")] { tab.type(slider, value) }
  wait(1m)
  expect rewind_fully(tab) == 2.0 and tab.is_checked("Top hat")
  expect tab.value("Distance") == "2.7" and tab.value("Syrup") == "50"

  tab.click("Party hat")
  for (slider, value) in [("Distance", "1.9"), ("Syrup", "0")] { tab.type(slider, value) }
  rewind_to_second(tab, 1.0)
  expect photograph(tab) == then
  tab.press_in("Rewind", "end")
  expect photograph(tab) == now and now != then
}

test "whatever thaws the mirror plays on from the moment that's shown" {
  set_time_limit(180s)
  tab = walk_in()
  for control in ["Clamp", "Clamp at 0.7 m"] { tab.click(control) }
  wait(1s)
  tab.click("Totem pole")
  wait(1s)
  rewind_to_second(tab, 0.5)
  expect tab.texts(css(".screw")) == ["10 cm in"]

  way = each("Freeze", "Shake", "Press", "Clamp at 1.7 m", "screw", "Triplets")
  if way == "screw" { tab.press_in(screw_at("0.7"), "right") } else { tab.click(way) }
  if way == "Press" { press_mirror(tab, 0.0, 1.2) }
  expect is_wobbling(tab) and reading(tab) == "now" and not warns(tab)

  tab.press("3")
  screws: List<Text> = match way {
    "Clamp at 1.7 m" => ["10 cm in", "10 cm in"]
    "screw" => ["9 cm in"]
    "Triplets" => ["9 cm in", "11 cm in", "7 cm in"]
    else => ["10 cm in"]
  }

  expect tab.texts(css(".screw")) == screws
  wait(1s)
  expect rewind_fully(tab) == 1.5 and tab.count(css(".screw")) == 0
}

test "a dent that's played on from springs out, since no hand is on it" {
  set_time_limit(120s)
  tab = walk_in()
  press_mirror(tab, 0.0, 1.2)
  wait(4s)
  tab.pointer_up()
  wait(20s)
  rewind_to_second(tab, 3.4)
  expect listed_heads(tab) == ["upright", "inverted", "upright"]
  tab.click("Freeze")
  wait(20s)
  expect listed_heads(tab) == ["upright"] and is_shoe_in_place(tab) and not is_wobbling(tab)
}

test "rewinding brings back the clamps that a trick wiped out, and not the distance" {
  set_time_limit(120s)
  tab = walk_in()
  for control in ["Clamp", "Totem pole", "Beanpole"] {
    tab.click(control)
    wait(20s)
  }

  rewind_to_second(tab, rewind_fully(tab) - 9.0)
  totem: List<Text> = [
    "11 cm out", "2 cm out", "1 cm in", "6 cm in", "6 cm in", "8 cm in", "5 cm in",
  ]
  expect tab.texts(css(".screw")).reversed() == totem and tab.value("Distance") == "1.3"
  tab.type("Distance", "2.4")
  expect is_frozen(tab) and listed_heads(tab).size == 7
  expect is_on(tab, "Totem pole")

  heads = listed_heads(tab)
  tab.click("Freeze")
  wait(20s)
  expect tab.texts(css(".screw")).reversed() == totem and listed_heads(tab) == heads
}

test "the record goes by the visitor's clock, even in the thickest syrup" {
  set_time_limit(120s)
  tab = walk_in()
  tab.type("Syrup", "100")
  tab.click("Shake")
  wait(10s)
  expect rewind_fully(tab) == 10.0
}

// How long after the oldest moment Most heads stops.
fn find_most_heads(tab: BrowserTab) -> F64 {
  oldest = rewind_fully(tab)
  tab.click("Most heads")
  oldest - seconds_ago(tab)
}

test "five minutes after a shake, Most heads finds its four heads, and Photo saves them" {
  set_time_limit(120s)
  tab = shaken(5m)
  expect listed_heads(tab) == ["upright"]
  at_rest = photograph(tab)
  tab.click("Most heads")
  expect is_frozen(tab) and listed_heads(tab) == four_heads
  expect tab.texts(css(".tag")) == ["1 ▼ inverted", "2 ▲ upright", "3 ▼ inverted", "4 ▲ upright"]
  expect photograph(tab) != at_rest
  expect 15.0 <= rewind_fully(tab) <= 17.0 and 1.4 <= find_most_heads(tab) <= 1.7
}

test "Most heads is right at once after a move, and looking around loses nothing" {
  set_time_limit(120s)
  tab = shaken(20s)
  tab.type("Distance", "2.7")
  now = photograph(tab)
  tab.type("Distance", "1.9")
  tab.click("Most heads")
  tab.type("Distance", "2.7")
  tab.click("Most heads")
  expect listed_heads(tab) == ["upright", "inverted", "upright", "inverted", "upright"]

  picture = photograph(tab)
  for _ in 0..3 { tab.click("Back") }
  expect photograph(tab) != picture
  for _ in 0..3 { tab.click("Forward") }
  expect photograph(tab) == picture

  _ = rewind_fully(tab)
  expect listed_heads(tab) == ["upright"] and is_shoe_in_place(tab)
  tab.press("end")
  expect photograph(tab) == now
}

test "a shake that's played on from its middle goes on to the same four heads" {
  set_time_limit(120s)
  tab = shaken(20s)
  rewind_to_second(tab, 0.4)
  tab.click("Freeze")
  expect reading(tab) == "now" and is_wobbling(tab)
  wait(20s)
  expect 15.0 <= rewind_fully(tab) <= 17.0 and 1.4 <= find_most_heads(tab) <= 1.7
  expect listed_heads(tab) == four_heads
}

test "after three shakes the record is 30 seconds long, and the last shake wins the tie" {
  set_time_limit(180s)
  tab = walk_in()
  for _ in 0..3 {
    tab.click("Shake")
    wait(20s)
  }

  expect 29.98 <= rewind_fully(tab) <= 30.0
  tab.click("Most heads")
  expect listed_heads(tab).size == 4 and seconds_ago(tab) < 15.0
}

test "a second finger finds the most heads, and each of its steps is one moment" {
  set_time_limit(120s)
  tab = holding_three_heads()
  for button in ["Back", "Back", "Back", "Forward"] { tap(tab, button) }
  expect reading(tab) == "0.03 s ago"
  tap(tab, "Most heads")

  // The dent's first ripples have more heads than the dent does.
  expect is_frozen(tab) and seconds_ago(tab) > 3.0 and listed_heads(tab).size == 5
}

test "a finger drags Rewind, whether or not another is on the mirror" {
  set_time_limit(120s)
  tab = holding_three_heads()
  if each(true, false) { tab.finger_up() }
  width = tab.bounding_box("Rewind").width
  tab.finger_down("Rewind", width - 8.0, 10.0, finger: 2)
  expect is_frozen(tab)
  tab.finger_move("Rewind", width / 2.0, 10.0, finger: 2)
  expect seconds_ago(tab).is_near(2.0, 0.05)
  tab.finger_move("Rewind", 1.0, 10.0, finger: 2)
  tab.finger_up(finger: 2)
  expect reading(tab) == "4.00 s ago" and listed_heads(tab) == ["upright"]
}
