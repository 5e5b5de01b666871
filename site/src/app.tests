import test_tabs { becomes_true, css, wait }
import ./visitor { is_shoe_in_place, is_wobbling, listed_heads, mirror_canvas, walk_in }

with test_tabs

test "the page opens with a poke, and lets go by itself" {
  tab = walk_in(likes_motion: true)
  expect becomes_true(2s, () => listed_heads(tab).size == 3)
  wait(15s)
  expect is_shoe_in_place(tab)
}

test "the page keeps still for someone who asks for less motion" {
  tab = walk_in()
  wait(1s)
  expect not is_wobbling(tab) and is_shoe_in_place(tab)
}

test "the page fits the window, with the mirror and its tools in view" {
  (width, height) =
    each((320, 640), (390, 800), (820, 1100), (1100, 700), (1280, 800), (1920, 1080))
  tab = walk_in()
  tab.resize(width, height)
  expect not tab.overflows_horizontally(css("html"))
  tools = tab.bounding_box(css(".toolbar"))
  expect tab.bounding_box(mirror_canvas()).width >= 300.0 and tools.y + tools.height <= F64(height)
}

test "nothing that a visitor does at random breaks the page" {
  set_time_limit(180s)
  walk_in().run_random_steps(40)
}
