import test_tabs { css, role, wait }
import ./visitor { listed_heads, mirror_canvas, on_mirror, press_mirror, walk_in }

with test_tabs

test "a flat mirror has one upright head, which is tagged at eye level" {
  tab = walk_in()
  expect tab.texts(role(:status)) == ["1 head"]
  expect tab.texts(css("#heads li")) == ["1 ▲ upright"]
  expect tab.texts(css(".tag")) == ["1 ▲ upright"]

  tag = tab.bounding_box(css(".tag"))
  eye_level = tab.bounding_box(mirror_canvas()).y + on_mirror(tab, 0.0, 1.4).1
  expect (tag.y + tag.height / 2.0).is_near(eye_level, 2.0)
}

test "a dent below the face adds a pair of heads, and the hollow's is the inverted one" {
  tab = walk_in()
  press_mirror(tab, 0.0, 1.2)
  wait(8s)
  expect tab.texts(css("#heads li")) == ["1 ▲ upright", "2 ▼ inverted", "3 ▲ upright"]
  expect tab.texts(css(".tag")) == ["1 ▲ upright", "2 ▼ inverted", "3 ▲ upright"]
  tab.pointer_up()
  wait(12s)
  expect listed_heads(tab) == ["upright"]
}
