import test_tabs { BrowserTab, becomes_true, css, role, wait }
import ./visitor { is_on, is_shoe_in_place, is_wobbling, listed_heads, walk_in }

with test_tabs

test "a shake makes extra heads, and dies away" {
  set_time_limit(120s)
  tab = walk_in()
  tab.click("Shake")
  expect becomes_true(3s, () => listed_heads(tab).size >= 3)
  wait(25s)
  expect not is_wobbling(tab) and listed_heads(tab) == ["upright"] and is_shoe_in_place(tab)
}

test "in syrup the mirror is still rippling when it would have stopped in air" {
  set_time_limit(120s)
  tab = walk_in()
  tab.type("Syrup", "100")
  expect tab.texts(css("#syrup")) == ["molasses"]
  tab.click("Shake")
  wait(25s)
  expect is_wobbling(tab) and becomes_true(10s, () => listed_heads(tab).size > 1)
}

test "Syrup names its thickness, and doesn't move the sheet" {
  tab = walk_in()
  for (thickness, name) in [
    (0, "none"), (1, "maple"), (33, "maple"), (34, "honey"), (66, "honey"), (67, "molasses"),
    (100, "molasses"),
  ] {
    tab.type("Syrup", "{thickness}")
    expect tab.texts(css("#syrup")) == [name]
  }

  wait(1s)
  expect tab.is_disabled("Back")
}

test "a trick sets the clamps and the distance, until either is changed" {
  tab = walk_in()
  expect tab.is_disabled("Take off the clamps")
  tab.click("Upside down")
  wait(10s)
  expect listed_heads(tab) == ["inverted"] and tab.value("Distance") == "2.7"
  expect is_on(tab, "Upside down")

  // The figure is now nearer than the center of the mirror's curve, except for the hem's, which is
  // tighter.
  tab.type("Distance", "1")
  expect listed_heads(tab) == ["upright", "inverted"]
  expect not is_on(tab, "Upside down")

  tab.click("Take off the clamps")
  wait(15s)
  expect is_shoe_in_place(tab) and tab.is_disabled("Take off the clamps")
}

test "a trick sets the height to Medium, and shows as chosen only there" {
  set_time_limit(120s)
  tab = walk_in()
  for control in ["Clamp", "Crown", "Pint-sized", "Triplets"] { tab.click(control) }
  expect tab.is_checked("Medium") and tab.is_checked("Crown")
  expect is_on(tab, "Triplets")
  wait(10s)
  expect listed_heads(tab) == ["upright", "inverted", "upright"]

  for (height, is_chosen) in [("Tall", false), ("Medium", true)] {
    tab.click(height)
    expect tab.texts(css(".screw")) == ["9 cm in", "11 cm in", "7 cm in"]
    expect tab.value("Distance") == "1.9" and is_on(tab, "Triplets") == is_chosen
  }
}

test "a trick saves Medium over a height that another tab saved unheard, and keeps the rest" {
  tab = walk_in()
  tab.store(:local, "outfit", `{"hat":"crown","height":"tall"}`, is_heard: false)
  tab.click("Triplets")
  tab.reload()
  expect tab.is_checked("Medium") and tab.is_checked("Crown")
}

test "when nothing more can be saved, a trick still works, and has nothing to save at Medium" {
  tab = walk_in()
  tab.set_storage_full(true)
  tab.click("Triplets")
  expect tab.texts(role(:alert)).all(notice => notice.is_blank())

  for control in ["Crown", "Tall", "Beanpole"] { tab.click(control) }
  expect tab.is_checked("Medium") and tab.is_checked("Crown")
  expect tab.texts(role(:alert)).any(notice => not notice.is_blank())
}

test "a photo is a picture of the whole booth, and doesn't stop the wobble" {
  tab = walk_in()
  tab.click("Shake")
  wait(1s)
  tab.click("Photo")
  expect becomes_true(5s, () => tab.downloads().size == 1)
  photo = tab.downloads()[0]
  expect photo.name == "funhouse-mirror.png" and photo.body[1..].starts_with("PNG")
  expect photo.body.be32(16) == 920 and photo.body.be32(20) == 980
  expect is_wobbling(tab)
}
