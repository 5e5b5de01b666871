import test_tabs { css, role }
import ./visitor { is_on, is_wobbling, walk_in }

with test_tabs

test "the shortcuts pick a tool, shake and freeze" {
  tab = walk_in()
  for (key, tool) in [("3", "Clamp"), ("2", "Pull"), ("1", "Press")] {
    tab.press(key)
    expect is_on(tab, tool)
  }

  tab.press("s")
  expect is_wobbling(tab)
  tab.key_down("f")
  tab.key_repeat("f")
  tab.key_up("f")
  expect not is_wobbling(tab)
}

test "the hint follows the tool, and then the freeze" {
  tab = walk_in()
  for (key, hint) in [
    ("1", "Poke the mirror, or hold it down and slide."),
    ("2", "Pluck the mirror, or hold it out and slide."),
    ("3", "Tap to fasten a clamp, and again to take it off."),
    ("f", "Frozen mid-wobble. Touch the mirror to thaw it."),
  ] {
    tab.press(key)
    expect tab.texts(css(".hint")) == [hint]
  }
}

test "the explanation opens and closes" {
  tab = walk_in()
  tab.click("How it works")
  expect tab.has_text(role(:dialog), "Why do heads come in pairs?")
  expect tab.has_text(role(:dialog), "Slide Rewind")
  if each(true, false) { tab.click("Close") } else { tab.press("escape") }
  expect tab.count(role(:dialog)) == 0
}
