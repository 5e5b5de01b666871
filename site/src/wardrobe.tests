import test_tabs { BoundingBox, BrowserTab, TestColor, css, open_tab, wait }
import ./visitor {
  is_color, is_frozen, is_inside, listed_heads, photograph, seen_at, seen_from_side, walk_in,
  walk_in_by_touch,
}

with test_tabs

const black = 0x463a5c
const white = 0xfffdf7
const red = 0xe8283c

test "a new hat shows in the mirror and from the side, and is still on after a reload" {
  tab = walk_in()
  expect not is_color(seen_at(tab, 0.05, 1.62), black)
  tab.click("Top hat")
  expect is_color(seen_at(tab, 0.05, 1.62), black)
    and is_color(seen_from_side(tab, 1.98, 1.84), black)
  tab.reload()
  expect tab.is_checked("Top hat") and not tab.is_checked("Party hat")
  expect is_color(seen_at(tab, 0.05, 1.62), black)
}

test "choices from different racks add up" {
  tab = walk_in()
  tab.click("Blue")
  tab.click("Rain boots")
  tab.click("Martian")
  expect is_color(seen_at(tab, 0.053, 0.81), 0x2463eb)
    and is_color(seen_at(tab, 0.053, 0.915), 0x9be04f)
}

test "a surprise changes the clothes and leaves the skin" {
  tab = walk_in()
  tab.click("Deep brown")
  before = tab.texts(css(".rack p"))
  tab.click("Surprise")
  expect tab.texts(css(".rack p")) != before
  expect tab.is_checked("Deep brown") and tab.count(css("input:checked")) == 9
}

// Another tab saves an outfit that has nothing in common with the first one.
fn save_unheard(tab: BrowserTab) {
  outfit = `{"hat":"crown","hair":"bob","face":"shades","top":"star","legs":"tutu",`
    + `"height":"short","pose":"hooray","dye":"pink","skin":"martian"}`
  tab.store(:local, "outfit", outfit, is_heard: false)
}

test "a tab that slept through another's choices doesn't undo them" {
  tab = walk_in()
  tab.hide()
  save_unheard(tab)
  tab.show()
  tab.click("Blue")
  tab.reload()
  expect tab.is_checked("Crown") and tab.is_checked("Blue")
}

test "a choice changes only its own rack of what's saved, and a surprise all but the skin" {
  set_time_limit(120s)
  tab = walk_in()
  saved: List<Text> = [
    "Crown", "Bob", "Shades", "Star shirt", "Tutu", "Short", "Hooray", "Pink", "Martian",
  ]
  chosen = ["Top hat", "Tuft", "Glasses", "Clown suit", "Jeans", "Tall", "At ease", "Blue", "Pale"]
  for rack, choice in chosen {
    save_unheard(tab)
    tab.click(choice)
    tab.reload()
    for i, label in saved {
      expect tab.is_checked(if i == rack { choice } else { label })
    }

    tab.store(:local, "outfit", none)
  }

  save_unheard(tab)
  tab.click("Surprise")
  tab.reload()
  expect tab.is_checked("Martian") and not saved.all(label => tab.is_checked(label))
}

test "a saved outfit that can't be read gives way to the first one" {
  tab = walk_in()
  tab.store(:local, "outfit", `{"hat":"fez"}`)
  tab.reload()
  expect tab.is_checked("Party hat")
  tab.click("Crown")
  expect tab.is_checked("Crown")
}

test "the figure can be dressed when nothing more can be saved" {
  tab = walk_in()
  tab.set_storage_full(true)
  tab.click("Top hat")
  expect is_color(seen_at(tab, 0.05, 1.62), black)
  tab.click("Blue")
  expect tab.is_checked("Top hat") and tab.is_checked("Blue")
}

// Each choice has the height of the party hat's bobble.
const heights = [
  ("Pint-sized", 1.56), ("Short", 1.76), ("Medium", 1.96), ("Tall", 2.11), ("Towering", 2.26),
]

fn tile(rack: Str, position: Int, part: Str) -> Text {
  css("[aria-label={rack}] .tile:nth-of-type({position + 1}) {part}")
}

test "the Height rack follows Legs, starts at Medium, and going back there undoes a choice" {
  tab = walk_in()
  expect tab.texts(css(".rack b"))[4..7] == ["Legs", "Height", "Pose"] and tab.is_checked("Medium")
  for i, (label, _) in heights { expect tab.name_of(tile("Height", i, "input")) == label }

  before = photograph(tab)
  tab.click("Towering")
  expect photograph(tab) != before
  tab.click("Medium")
  expect photograph(tab) == before
}

test "at each height the hat rides up or down, the shoes stay, and the rays start from the eye" {
  set_time_limit(120s)
  tab = walk_in()
  for (label, bobble) in heights {
    tab.click(label)

    // This is beside the bobble's middle, where a ray may end in a dot.
    for off in [-0.04, -0.02, 0.02, 0.04] {
      expect is_color(seen_from_side(tab, 1.921, bobble + off), white) == (off.abs() < 0.03)
    }

    expect is_color(seen_from_side(tab, 1.9 + 0.13, 0.04), red) and tab.value("Distance") == "1.9"

    // A flat mirror shows everything halfway between where it is and the eye.
    eye = bobble - 0.56
    expect is_color(seen_at(tab, 0.0, (bobble + eye) / 2.0 - 0.005), white)
    expect is_color(seen_at(tab, 0.08, (0.04 + eye) / 2.0), red)
    expect listed_heads(tab) == ["upright"]
    for off in [-0.18, -0.1, 0.1, 0.18] {
      expect is_color(seen_from_side(tab, 0.0, eye + off), 0x7df0a8) == (off.abs() < 0.11)
    }
  }
}

test "a Towering dancer is whole from her ears to her shoes, and Pint-sized boots are short" {
  set_time_limit(120s)
  tab = walk_in()
  for choice in ["Tutu", "Bunny ears", "Towering"] { tab.click(choice) }
  leg = 1.9 + 0.72 * 0.105
  expect is_color(seen_from_side(tab, leg, 2.31), white) and seen_from_side(tab, leg, 2.35).r < 90

  // The wall is dark, and the legs are white but for the rays that tint them.
  expect every centimeters in 14..=72 { seen_from_side(tab, leg, 0.01 * F64(centimeters)).r > 140 }

  for choice in ["Rain boots", "Pint-sized", "Blue", "Suspenders"] { tab.click(choice) }

  // A ray crosses the sole of the further boot, so this is the nearer one.
  expect every y in [0.02, 0.1, 0.19] { is_color(seen_from_side(tab, 1.825, y), 0x2463eb) }
  expect is_color(seen_from_side(tab, leg, 0.25), 0x2c4a9e)
}

test "the height is still on after a reload, and tabs share it" {
  tab = walk_in()
  for choice in ["Top hat", "Short"] { tab.click(choice) }
  tab.reload()
  second = open_tab("/")
  expect [tab, second].all(either => either.is_checked("Top hat") and either.is_checked("Short"))
  second.click("Tall")
  expect tab.is_checked("Top hat") and tab.is_checked("Tall")
  expect is_color(seen_from_side(tab, 0.0, 1.62), 0x7df0a8)
}

test "an outfit that was saved before there were heights comes back whole, at Medium" {
  tab = walk_in()
  outfit = `{"hat":"crown","hair":"bob","face":"shades","top":"star","legs":"jeans",`
    + `"pose":"hooray","dye":"pink","skin":"martian"}`
  tab.store(:local, "outfit", outfit)
  tab.reload()
  labels = ["Crown", "Bob", "Shades", "Star shirt", "Jeans", "Medium", "Hooray", "Pink", "Martian"]
  expect labels.all(label => tab.is_checked(label))
}

test "the height is chosen by the arrow keys, a tap or a surprise" {
  set_time_limit(120s)
  tab = walk_in_by_touch(390, 800)
  tab.press_in("Medium", "right")
  expect tab.is_checked("Tall")
  tab.tap("Pint-sized")
  expect tab.is_checked("Pint-sized")

  var picked = Set<Text>()
  for _ in 0..8 {
    tab.click("Surprise")
    picked.add(tab.texts(css("[aria-label=Height] p"))[0])
  }

  expect picked.size >= 3
}

// The colors down the middle of one of a rack's pictures, from the top.
fn pictured(
  tab: BrowserTab,
  rack: Str,
  position: Int,
  samples: Int,
  across: F64 = 0.5,
) -> List<TestColor> {
  canvas = tile(rack, position, "canvas")
  size = tab.bounding_box(canvas).width
  List.filled_by(
    samples,
    i => tab.color_at(canvas, across * size, (F64(i) + 0.5) / F64(samples) * size),
  )
}

fn other_pictures(tab: BrowserTab) -> List<TestColor> {
  racks = ["Hat", "Hair", "Face", "Top", "Legs", "Pose", "Color", "Skin"]
  racks.flat_map(rack => [0, 3].flat_map(position => pictured(tab, rack, position, 12)))
}

test "a height leaves a frozen mirror frozen, and the other racks' pictures as they were" {
  set_time_limit(120s)
  tab = walk_in()
  before = other_pictures(tab)
  tab.click("Freeze")
  tab.click("Towering")
  wait(1s)
  expect is_frozen(tab) and other_pictures(tab) == before

  // The shoe is seen at 0.87 m, and the shorts at 1.3.
  expect is_color(seen_at(tab, 0.08, 0.87), red) and is_color(seen_at(tab, 0.05, 1.3), 0x2c4a9e)
}

// A picture has 96 rows for 2.5 meters, and the floor is 3 rows from its bottom.
test "the Height rack's pictures show the whole figure at one scale, even in its tallest hat" {
  set_time_limit(120s)
  tab = walk_in()
  for choice in ["Bunny ears", "Short"] { tab.click(choice) }
  for i, ears in [1.63, 1.83, 2.03, 2.18, 2.33] {
    column = pictured(tab, "Height", i, 96, across: 0.545)
    top = column.find_where(color => color.a > 128) else panic("the picture is blank")
    expect top > 0 and F64(top).is_near(93.0 - 38.4 * ears, 1.0)
    expect column.find_last_where(color => color.a > 128) == 92
  }
}

test "at 1280 by 800, the whole wardrobe is on the first screen" {
  tab = walk_in()
  tab.resize(1280, 800)
  screen = BoundingBox { x: 0.0, y: 0.0, width: 1280.0, height: 800.0 }
  expect is_inside(tab.bounding_box(css(".wardrobe")), screen)
}

test "at Medium the Jeans reach the shoes, in the mirror, the side view and the Legs rack" {
  set_time_limit(120s)
  tab = walk_in()
  tab.click("Jeans")
  for y in [0.125, 0.135, 0.145, 0.155] {
    expect is_color(seen_at(tab, 0.11 / 2.0, (y + 1.4) / 2.0), 0x2c4a9e, within: 25)

    // These pixels are coarser, so they keep clear of the shoe's outline. A ray crosses the other
    // leg.
    expect is_color(seen_from_side(tab, 1.9 + 0.72 * 0.11, y + 0.005), 0x2c4a9e, within: 25)
  }

  // The picture has 96 rows for 0.78 meters, and these go from the knee to the sole.
  column = pictured(tab, "Legs", 1, 96, across: 0.5 + 0.11 / 0.78)
  expect column[48..90].all(color => color.a == 255)
}
