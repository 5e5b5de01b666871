import random
import test_tabs { BoundingBox, BrowserTab, becomes_true, css, role, wait }
import ./clamps { Clamps, Setting }
import ./mirror { Mirror }
import ./scene { Scene }
import ./visitor {
  is_color, is_inside, listed_heads, mirror_canvas, on_mirror, press_mirror, screw_at, walk_in,
}

with test_tabs

test "a flat mirror has one upright head, which is tagged at eye level" {
  tab = walk_in()
  expect tab.texts(role(:status)) == ["1 head"]
  expect tab.texts(css("#heads li")) == ["1 ▲ upright"]
  expect tab.texts(css(".tag")) == ["1 ▲ upright"]

  tag = tab.bounding_box(css(".tag"))
  eye_level = tab.bounding_box(mirror_canvas()).y + on_mirror(tab, 0.0, 1.4).1
  expect (tag.y + tag.height / 2.0).is_near(eye_level, 2.0)
}

test "a dent below the face adds a pair of heads, and the hollow's is the inverted one" {
  tab = walk_in()
  press_mirror(tab, 0.0, 1.2)
  wait(8s)
  expect tab.texts(css("#heads li")) == ["1 ▲ upright", "2 ▼ inverted", "3 ▲ upright"]
  expect tab.texts(css(".tag")) == ["1 ▲ upright", "2 ▼ inverted", "3 ▲ upright"]
  tab.pointer_up()
  wait(12s)
  expect listed_heads(tab) == ["upright"]
}

// Reads the canvas down its center line, with a word for each stretch of hair, nose or shirt.
fn landmarks(tab: BrowserTab) -> List<Text> {
  var found = List<Text>()
  (across, top) = on_mirror(tab, 0.0, 1.98)
  for down in 0..400 {
    color = tab.color_at(mirror_canvas(), across, top + F64(down))
    for (name, code) in [("hair", 0x463a5c), ("nose", 0xe8283c), ("shirt", 0x2463eb)] {
      if is_color(color, code, within: 3) and found.last() != name { found.push(name) }
    }
  }

  found
}

test "the heads that are listed are the heads that are painted, the same way up" {
  set_time_limit(120s)
  tab = walk_in()
  for choice in ["No hat", "Bob", "Clown nose", "Blue", "Triplets"] { tab.click(choice) }
  wait(10s)
  tab.click("Freeze")
  expect listed_heads(tab) == ["upright", "inverted", "upright"]
  expect landmarks(tab) == ["hair", "nose", "shirt", "nose", "hair", "nose", "shirt"]

  // Each tag is level with a face of its own, which has bare skin beside the eye.
  canvas = tab.bounding_box(mirror_canvas())
  levels = tab.bounding_boxes(css(".tag")).map(tag => tag.y + tag.height / 2.0 - canvas.y)
  expect levels.size == 3 and levels[0] + 50.0 < levels[1] and levels[1] + 50.0 < levels[2]
  for level in levels {
    expect is_color(tab.color_at(mirror_canvas(), on_mirror(tab, 0.09, 1.0).0, level), 0xeeb080)
  }
}

test "a pair that's about to merge is one folded head" {
  tab = walk_in()
  press_mirror(tab, 0.0, 1.2)
  wait(8s)
  tab.type("Distance", "1.4")
  expect tab.texts(role(:status)) == ["2 heads"]
  expect tab.texts(css("#heads li")) == ["1 ▲ upright", "2 ▲ upright, folded"]
}

test "the counter says so when a sideways tilt throws the head off the center line" {
  tab = walk_in()
  tab.type("Distance", "2.7")
  tab.click("Pull")
  press_mirror(tab, 0.6, 1.4)
  expect becomes_true(3s, () => listed_heads(tab).is_empty())
  expect tab.texts(role(:status)) == ["0 heads"] and tab.count(css(".tag")) == 0
  expect tab.is_visible("No ray on the dotted line finds your head.")
}

test "on a zigzag, the thin heads in the hollows are listed and tagged as inverted" {
  set_time_limit(120s)
  tab = settle_in_clamps([15, -15, 15, -15, 15, -15, 15], 2.7)
  labels: List<Text> = [
    "1 ▲ upright", "2 ▼ inverted", "3 ▲ upright", "4 ▼ inverted", "5 ▲ upright", "6 ▼ inverted",
  ]
  expect tab.texts(role(:status)) == ["6 heads"]
  expect tab.texts(css("#heads li")) == labels and tab.texts(css(".tag")) == labels
}

// The settings go from the bottom up. This leaves Clamp as the tool.
fn settle_in_clamps(settings: [Setting?], distance: F64) -> BrowserTab {
  tab = walk_in()
  tab.click("Clamp")
  for i, height in ["0.5", "0.7", "0.9", "1.1", "1.3", "1.5", "1.7"] {
    setting = settings[i] else continue
    tab.click("Clamp at {height} m")
    tab.type(screw_at(height), "{setting}")
  }

  tab.type("Distance", "{distance}")
  wait(15s)
  tab
}

fn expect_readable_tags(tab: BrowserTab) {
  (tags, listed) = (tab.texts(css(".tag")), tab.texts(css("#heads li")))
  expect tags.size == listed.size
  booth = tab.bounding_box(css(".booth"))
  controls = tab.bounding_boxes(css(".eyelet button, .screw"))
  chips = tab.bounding_boxes(css(".tag .chip"))
  for i, chip in chips {
    expect listed[i].starts_with(tags[i])
    expect is_inside(chip, booth) and chip.height >= 20.0
    expect not controls.any(control => control.overlaps(chip))
    expect chips[..i].all(above => above.y + above.height <= chip.y)
  }
}

test "the tag of a head that's close under another is clear of the clamps' sliders" {
  set_time_limit(120s)
  tab = settle_in_clamps([4, 15, 1, -3, -14, 15, 9], 2.7)
  expect tab.texts(css(".tag"))
    == ["1 ▲ upright", "2 ▼ inverted", "3 ▲ upright", "4 ▼ inverted", "5 ▲ upright"]
  expect_readable_tags(tab)
}

test "on a phone, the tags of close heads don't overlap" {
  set_time_limit(120s)
  tab = settle_in_clamps([15, 7, 15, none, none, 3, -15], 1.9)
  tab.resize(390, 800)
  expect tab.texts(css(".tag")) == ["1 ▼", "2 ▲", "3 ▼", "4 ▲"]
  expect_readable_tags(tab)
}

test "on a small phone, every tag can be read while heads split and merge" {
  set_time_limit(180s)
  tab = walk_in()
  for control in ["Clamp", "Totem pole"] { tab.click(control) }
  tab.resize(320, 640)
  var most_heads = 0
  for moment in 0..20 {
    if moment % 5 == 0 { tab.press("s") }
    wait(250ms)
    count = listed_heads(tab).size
    if count > 0 { expect_readable_tags(tab) }
    most_heads = max(most_heads, count)
  }

  expect most_heads >= 7
}

// How high up the mirror each head is from 2.7 m, from the top down.
fn heights_of_heads(set: Clamps, seconds: F64) -> List<F64> {
  var glass = Mirror()
  glass.set_clamps(set)
  glass.advance(seconds)
  seen = Scene { surface: glass.surface(), distance: 2.7, height: :medium }.heads()
  seen.reversed().map(head => 0.4 + 0.001 * F64(head.start + head.end))
}

fn is_crowded(set: Clamps, seconds: F64) -> Bool {
  heights = heights_of_heads(set, seconds)
  any i in 1..heights.size { heights[i - 1] - heights[i] < 0.07 }
}

// An early look rules out most draws, which saves waiting for them to settle.
fn crowding_clamps(seed: Int) -> Clamps {
  var dice = random.new(seed), set = Clamps {}
  loop {
    for edit setting in set.settings { setting = dice.below(31) - 15 }
    if is_crowded(set, 1.0) and is_crowded(set, 5.0) { return set }
  }
}

fn middle(box: BoundingBox) -> F64 { box.y + box.height / 2.0 }

fn expect_threads_to(tab: BrowserTab, heights: [F64]) {
  top = tab.bounding_box(mirror_canvas()).y
  (threads, chips) = (tab.bounding_boxes(css(".thread")), tab.bounding_boxes(css(".tag .chip")))
  expect threads.size == heights.size
  for i, thread in threads {
    expect middle(thread).is_near(top + on_mirror(tab, 0.0, heights[i]).1, 1.0)

    // The bend's ends meet the thread and the chip.
    path = ":nth-child({i + 1} of .tag) .bend"
    bend = tab.bounding_box(css(path))
    expect bend.x.is_near(thread.x + thread.width, 0.1)
    expect (bend.x + bend.width).is_near(chips[i].x, 0.1)
    for (end, met) in [("y1", thread), ("y2", chips[i])] {
      down = tab.attribute(css("{path} line"), end)?.to_float() else panic("a line has two ends")
      expect (bend.y + down).is_near(middle(met), 0.1)
    }
  }
}

test "in any window, every tag of a crowd can be read, and leads to its own head" {
  set_time_limit(180s)
  set = crowding_clamps(each(1..=4))
  heights = heights_of_heads(set, 15.0)
  tab = settle_in_clamps(set.settings, 2.7)
  for (width, height) in [(320, 640), (390, 800), (667, 375), (1280, 670), (1920, 1080)] {
    tab.resize(width, height)
    expect_readable_tags(tab)
    expect_threads_to(tab, heights)
  }
}
