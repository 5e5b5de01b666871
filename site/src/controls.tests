import test_tabs { BrowserTab, becomes_true, css, role, wait }
import ./visitor {
  is_frozen, is_on, is_shoe_in_place, is_wobbling, listed_heads, point_at_mirror, point_at_side,
  press_mirror, screw, walk_in, with_one_clamp,
}

with test_tabs

fn freeze_three_heads(tab: BrowserTab) {
  press_mirror(tab, 0.0, 1.2)
  wait(6s)
  tab.press_in("Freeze", "enter")

  // No hand is steady enough to let go without moving.
  point_at_mirror(tab, 0.01, 1.21)
  tab.pointer_up()
}

test "a shake makes extra heads, and dies away" {
  set_time_limit(120s)
  tab = walk_in()
  tab.click("Shake")
  expect becomes_true(3s, () => listed_heads(tab).size >= 3)
  wait(25s)
  expect not is_wobbling(tab) and listed_heads(tab) == ["upright"] and is_shoe_in_place(tab)
}

test "in syrup the mirror is still rippling when it would have stopped in air" {
  set_time_limit(120s)
  tab = walk_in()
  tab.type("Syrup", "100")
  expect tab.texts(css("#syrup")) == ["molasses"]
  tab.click("Shake")
  wait(25s)
  expect is_wobbling(tab) and becomes_true(10s, () => listed_heads(tab).size > 1)
}

test "a frozen mirror keeps its shape, and still reflects the figure as it moves" {
  tab = walk_in()
  freeze_three_heads(tab)
  wait(1m)
  expect listed_heads(tab) == ["upright", "inverted", "upright"]
  expect tab.has_text(css(".hint"), "Frozen")
  tab.type("Distance", "1")
  expect listed_heads(tab).size < 3

  tab.click("Freeze")
  wait(10s)
  expect listed_heads(tab) == ["upright"]
}

test "dressing or moving the figure leaves a frozen mirror frozen" {
  tab = walk_in()
  freeze_three_heads(tab)
  tab.click("Top hat")
  tab.click("Surprise")

  // A surprise picks a height too, and the number of heads depends on that.
  tab.click("Medium")
  tab.type("Distance", "2")
  wait(10s)
  expect is_frozen(tab) and listed_heads(tab).size == 3
}

test "touching, shaking or clamping a frozen mirror thaws it" {
  tab = walk_in()
  tab.click("Clamp")
  tab.click("Freeze")
  expect is_frozen(tab)
  match each("touch", "shake", "clamp") {
    "touch" => {
      tab.click("Pull")
      press_mirror(tab, 0.0, 1.0)
    }
    "shake" => tab.click("Shake")
    else => tab.click("Clamp at 1.1 m")
  }

  expect not is_frozen(tab) and is_wobbling(tab)
}

type Handle = front_of_sheet | side_of_sheet | clamp | screw

fn point_along(tab: BrowserTab, handle: Handle, meters: F64) {
  match handle {
    :front_of_sheet => point_at_mirror(tab, meters, 1.5)
    :side_of_sheet => point_at_side(tab, meters, 1.5)
    :clamp => point_at_side(tab, meters, 1.1)
    :screw => tab.point_at(screw, 25.0 + 300.0 * meters, 10.0)
  }
}

fn start_dragging(tab: BrowserTab, handle: Handle) {
  point_along(tab, handle, 0.0)
  tab.pointer_down()
  point_along(tab, handle, 0.1)
}

test "whatever is being dragged, a freeze lasts until the mirror is taken hold of afresh" {
  set_time_limit(120s)
  handle = Handle.all[each(0..Handle.all.size)]
  tab = with_one_clamp()
  if handle == :front_of_sheet { tab.click("Press") }

  // The first drag ends where it began, and the second doesn't.
  for end in [0.0, 0.13] {
    start_dragging(tab, handle)
    expect is_wobbling(tab)
    tab.press("f")
    point_along(tab, handle, end)
    tab.pointer_up()
    expect is_frozen(tab)
  }

  start_dragging(tab, handle)
  expect not is_frozen(tab)
}

test "each key that turns a clamp's screw thaws the mirror" {
  tab = with_one_clamp()
  for _ in 0..2 {
    tab.click("Freeze")
    expect not is_wobbling(tab)
    tab.press_in(screw, "right")
    expect is_wobbling(tab)
  }
}

test "a trick sets the clamps and the distance, until either is changed" {
  tab = walk_in()
  expect tab.is_disabled("Take off the clamps")
  tab.click("Upside down")
  wait(10s)
  expect listed_heads(tab) == ["inverted"] and tab.value("Distance") == "2.7"
  expect is_on(tab, "Upside down")

  // The figure is now nearer than the center of the mirror's curve, except for the hem's, which is
  // tighter.
  tab.type("Distance", "1")
  expect listed_heads(tab) == ["upright", "inverted"]
  expect not is_on(tab, "Upside down")

  tab.click("Take off the clamps")
  wait(15s)
  expect is_shoe_in_place(tab) and tab.is_disabled("Take off the clamps")
}

test "a trick sets the height to Medium, and shows as chosen only there" {
  set_time_limit(120s)
  tab = walk_in()
  for control in ["Clamp", "Crown", "Pint-sized", "Triplets"] { tab.click(control) }
  expect tab.is_checked("Medium") and tab.is_checked("Crown")
  expect is_on(tab, "Triplets")
  wait(10s)
  expect listed_heads(tab) == ["upright", "inverted", "upright"]

  for (height, is_chosen) in [("Tall", false), ("Medium", true)] {
    tab.click(height)
    expect tab.texts(css(".screw")) == ["9 cm in", "11 cm in", "7 cm in"]
    expect tab.value("Distance") == "1.9" and is_on(tab, "Triplets") == is_chosen
  }
}

test "a trick saves Medium over a height that another tab saved unheard, and keeps the rest" {
  tab = walk_in()
  tab.store(:local, "outfit", `{"hat":"crown","height":"tall"}`, is_heard: false)
  tab.click("Triplets")
  tab.reload()
  expect tab.is_checked("Medium") and tab.is_checked("Crown")
}

test "when nothing more can be saved, a trick still works, and has nothing to save at Medium" {
  tab = walk_in()
  tab.set_storage_full(true)
  tab.click("Triplets")
  expect tab.texts(role(:alert)).all(notice => notice.is_blank())

  for control in ["Crown", "Tall", "Beanpole"] { tab.click(control) }
  expect tab.is_checked("Medium") and tab.is_checked("Crown")
  expect tab.texts(role(:alert)).any(notice => not notice.is_blank())
}

test "a photo is a picture of the whole booth, and doesn't stop the wobble" {
  tab = walk_in()
  tab.click("Shake")
  wait(1s)
  tab.click("Photo")
  expect becomes_true(5s, () => tab.downloads().size == 1)
  photo = tab.downloads()[0]
  expect photo.name == "funhouse-mirror.png" and photo.body[1..].starts_with("PNG")
  expect photo.body.be32(16) == 920 and photo.body.be32(20) == 980
  expect is_wobbling(tab)
}
