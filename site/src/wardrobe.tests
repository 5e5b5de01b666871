import test_tabs { BrowserTab, css }
import ./visitor { is_color, seen_at, seen_from_side, walk_in }

with test_tabs

const black = 0x463a5c

test "a new hat shows in the mirror and from the side, and is still on after a reload" {
  tab = walk_in()
  expect not is_color(seen_at(tab, 0.05, 1.62), black)
  tab.click("Top hat")
  expect is_color(seen_at(tab, 0.05, 1.62), black)
    and is_color(seen_from_side(tab, 1.98, 1.84), black)
  tab.reload()
  expect tab.is_checked("Top hat") and not tab.is_checked("Party hat")
  expect is_color(seen_at(tab, 0.05, 1.62), black)
}

test "choices from different racks add up" {
  tab = walk_in()
  tab.click("Blue")
  tab.click("Rain boots")
  tab.click("Martian")
  expect is_color(seen_at(tab, 0.053, 0.81), 0x2463eb)
    and is_color(seen_at(tab, 0.053, 0.915), 0x9be04f)
}

test "a surprise changes the clothes and leaves the skin" {
  tab = walk_in()
  tab.click("Deep brown")
  before = tab.texts(css(".rack p"))
  tab.click("Surprise")
  expect tab.texts(css(".rack p")) != before
  expect tab.is_checked("Deep brown") and tab.count(css("input:checked")) == 8
}

// Another tab saves an outfit that has nothing in common with the first one.
fn save_unheard(tab: BrowserTab) {
  outfit = `{"hat":"crown","hair":"bob","face":"shades","top":"star","legs":"tutu",`
    + `"pose":"hooray","dye":"pink","skin":"martian"}`
  tab.store(:local, "outfit", outfit, is_heard: false)
}

test "a tab that slept through another's choices doesn't undo them" {
  tab = walk_in()
  tab.hide()
  save_unheard(tab)
  tab.show()
  tab.click("Blue")
  tab.reload()
  expect tab.is_checked("Crown") and tab.is_checked("Blue")
}

test "a choice changes only its own rack of what's saved, and a surprise all but the skin" {
  set_time_limit(120s)
  tab = walk_in()
  saved: List<Text> = ["Crown", "Bob", "Shades", "Star shirt", "Tutu", "Hooray", "Pink", "Martian"]
  chosen = ["Top hat", "Tuft", "Glasses", "Clown suit", "Jeans", "At ease", "Blue", "Pale"]
  for rack, choice in chosen {
    save_unheard(tab)
    tab.click(choice)
    tab.reload()
    for i, label in saved {
      expect tab.is_checked(if i == rack { choice } else { label })
    }

    tab.store(:local, "outfit", none)
  }

  save_unheard(tab)
  tab.click("Surprise")
  tab.reload()
  expect tab.is_checked("Martian") and not saved.all(label => tab.is_checked(label))
}

test "a saved outfit that can't be read gives way to the first one" {
  tab = walk_in()
  tab.store(:local, "outfit", `{"hat":"fez"}`)
  tab.reload()
  expect tab.is_checked("Party hat")
  tab.click("Crown")
  expect tab.is_checked("Crown")
}

test "the figure can be dressed when nothing more can be saved" {
  tab = walk_in()
  tab.set_storage_full(true)
  tab.click("Top hat")
  expect is_color(seen_at(tab, 0.05, 1.62), black)
  tab.click("Blue")
  expect tab.is_checked("Top hat") and tab.is_checked("Blue")
}
