import test_tabs { BoundingBox, BrowserTab, becomes_true, css, wait }
import ./visitor {
  is_inside, is_shoe_in_place, is_wobbling, listed_heads, mirror_canvas, on_mirror, walk_in,
  walk_in_by_touch,
}

with test_tabs

test "the page opens with a poke, and lets go by itself" {
  tab = walk_in(likes_motion: true)
  expect becomes_true(2s, () => listed_heads(tab).size == 3)
  wait(15s)
  expect is_shoe_in_place(tab)
}

fn expect_to_settle_on(tab: BrowserTab, heads: [Text]) {
  wait(20s)
  expect not is_wobbling(tab) and listed_heads(tab).size == heads.size
  expect tab.texts(css("#heads li")) == heads
}

test "README.md's example gives the heads that it says" {
  set_time_limit(120s)
  tab = walk_in(likes_motion: true)
  expect_to_settle_on(tab, ["1 ▲ upright"])
  tab.click("Triplets")
  expect_to_settle_on(tab, ["1 ▲ upright", "2 ▼ inverted", "3 ▲ upright"])
  tab.click("Upside down")
  expect_to_settle_on(tab, ["1 ▼ inverted"])
  tab.click("Take off the clamps")
  expect_to_settle_on(tab, ["1 ▲ upright"])
}

test "the page keeps still for someone who asks for less motion" {
  tab = walk_in()
  wait(1s)
  expect not is_wobbling(tab) and is_shoe_in_place(tab)
}

test "the page fits the window, with the mirror and its tools in view" {
  (width, height) =
    each((320, 640), (390, 800), (820, 1100), (1100, 700), (1280, 800), (1920, 1080))
  tab = walk_in()
  tab.resize(width, height)
  expect not tab.overflows_horizontally(css("html"))
  tools = tab.bounding_box(css(".toolbar"))
  expect tab.bounding_box(mirror_canvas()).width >= 300.0 and tools.y + tools.height <= F64(height)
  booth = tab.bounding_box(css(".booth"))
  expect booth.y + booth.height <= tools.y
  rewind = tab.bounding_box(css(".rewind"))
  expect rewind.y + rewind.height <= F64(height)
}

fn expect_booth_and_buttons_in_view(tab: BrowserTab, width: Int, height: Int, also: [Text] = []) {
  screen = BoundingBox { x: 0.0, y: 0.0, width: F64(width), height: F64(height) }
  parts = [css(".booth"), css(".total"), "Press", "Pull", "Clamp", "Shake", "Freeze", "Photo"]
  boxes = (parts + also).map(part => tab.bounding_box(part))
  for i, box in boxes {
    expect is_inside(box, screen) and not boxes[..i].any(other => other.overlaps(box))
  }

  expect boxes[0].height >= 280.0 and not tab.overflows_horizontally(css("html"))
}

test "a phone that's held sideways can be played without scrolling" {
  set_time_limit(120s)
  (width, height) = each((844, 390), (667, 375))
  tab = walk_in_by_touch(width, height)
  expect_booth_and_buttons_in_view(tab, width, height)
  (across, down) = on_mirror(tab, 0.0, 1.2)
  tab.finger_down(mirror_canvas(), across, down)
  wait(4s)
  expect listed_heads(tab) == ["upright", "inverted", "upright"]

  tab.finger_up()
  tab.tap("Totem pole")
  wait(15s)
  tags = tab.bounding_boxes(css(".tag"))
  expect tags.size == 7
  for i, tag in tags { expect not tags[..i].any(other => other.overlaps(tag)) }
}

// The lower ones are what's left beside a browser's own bars.
test "every sideways phone shows the booth, its buttons and the count, whatever the hint says" {
  set_time_limit(120s)
  tab = if each(true, false) { walk_in_by_touch(390, 800) } else { walk_in() }
  for button in ["Clamp", "Freeze"] {
    tab.click(button)
    for width in [568, 667, 739, 740, 844, 956] {
      for height in [300, 375, 440] {
        tab.resize(width, height)
        expect_booth_and_buttons_in_view(tab, width, height)
      }
    }
  }
}

test "the controls for rewinding are on the first screen too, with the hint's warning" {
  set_time_limit(120s)
  tab = if each(true, false) { walk_in_by_touch(390, 800) } else { walk_in() }
  tab.press("s")
  wait(3s)
  for (width, height) in [(1280, 800), (390, 800), (844, 390), (667, 375)] {
    tab.resize(width, height)
    tab.click("Most heads")
    expect tab.bounding_box(css("html")).y == 0.0
    controls: List<Text> = ["Rewind", css("#rewind"), "Back", "Forward", "Most heads", css(".hint")]
    expect_booth_and_buttons_in_view(tab, width, height, also: controls)
    strip = tab.bounding_box(css("#chart"))
    expect is_inside(strip, tab.bounding_box("Rewind")) and strip.width >= 200.0
  }
}

test "nothing that a visitor does at random breaks the page" {
  set_time_limit(180s)
  walk_in().run_random_steps(40)
}
