import test_tabs { BrowserTab, TestColor, becomes_true, css, wait }
import ./figure { figure }
import ./mirror { Mirror }
import ./outfit { Outfit }
import ./tricks { Trick }
import ./visitor {
  is_color, is_wobbling, listed_heads, mirror_canvas, on_mirror, rewind_to_second, screw_at,
  seen_from_side, walk_in,
}

with test_tabs

// The finished canvas's pixels for some rays of the center line, which count from the bottom, or
// for those that are `aside` columns to their right.
fn painted(tab: BrowserTab, start: Int, end: Int, aside: Int = 0) -> List<TestColor> {
  (across, hem) = on_mirror(tab, 0.001 + 0.002 * F64(aside), 0.4)
  gap = hem - on_mirror(tab, 0.001, 0.402).1
  List.filled_by(
    end - start,
    i => tab.color_at(mirror_canvas(), across, hem - (F64(start + i) + 0.5) * gap),
  )
}

fn let_rest(tab: BrowserTab) { expect becomes_true(30s, () => not is_wobbling(tab)) }

// The colors that those rays are traced in. The center line runs between two of the canvas's
// columns, so each is half the picture's middle column and half the next.
fn traced(mirror: Mirror, distance: F64, aside: Int = 0) -> List<Int> {
  scene = Scene { surface: mirror.surface(), distance, height: :medium }
  pixels = picture.trace_picture(scene, Cutout(figure(Outfit {})), 800)
  List.filled_by(800, ray => {
    at = 4 * ((799 - ray) * 701 + 350 + aside)
    parts = [0, 1, 2].map(part => (Int(pixels[at + part]) + pixels[at + 4 + part]) / 2)
    (parts[0] << 16) | (parts[1] << 8) | parts[2]
  })
}

test "at rest, the canvas shows each ray that the counter uses, and the rim hides all the rest" {
  set_time_limit(120s)
  tab = walk_in()
  tab.click("Totem pole")
  let_rest(tab)
  tab.type("Syrup", "100")

  var mirror = Mirror()
  mirror.set_clamps(Trick.totem.clamps())
  while not mirror.is_still { mirror.advance(0.25) }
  expected = traced(mirror, Trick.totem.distance)
  for ray, color in painted(tab, 0, 800) {
    expect is_color(color, expected[ray], within: 3) == (8 <= ray < 792)
  }

  beside = traced(mirror, Trick.totem.distance, aside: 40)
  for i, color in painted(tab, 400, 600, aside: 40) {
    expect is_color(color, beside[400 + i], within: 3)
  }
}

test "a frozen mirror and a photo show that very moment, in full detail" {
  set_time_limit(120s)
  tab = walk_in()
  tab.click("Shake")
  wait(1s)
  tab.click(each("Freeze", "Photo"))

  var mirror = Mirror()
  mirror.shake()
  for _ in 0..4 { mirror.advance(0.25) }
  for aside in [0, 40] {
    expected = traced(mirror, 1.9, aside: aside)
    for i, color in painted(tab, 400, 600, aside: aside) {
      expect is_color(color, expected[400 + i], within: 3)
    }
  }
}

test "a rewound moment is on the canvas in full detail, and in the side view and the counter" {
  set_time_limit(120s)
  tab = walk_in()
  tab.click("Shake")
  wait(1s)
  tab.click("Triplets")
  wait(2s)
  rewind_to_second(tab, 1.0)

  var mirror = Mirror()
  mirror.shake()
  for _ in 0..4 { mirror.advance(0.25) }
  for aside in [0, 40] {
    expected = traced(mirror, 1.9, aside: aside)
    for i, color in painted(tab, 400, 600, aside: aside) {
      expect is_color(color, expected[400 + i], within: 3)
    }
  }

  // The sheet is lit where it shows a head, and no clamp is on it.
  for y in [0.5, 0.7, 0.9, 1.1, 1.3, 1.5, 1.7] {
    color = seen_from_side(tab, mirror.surface().depth_at(0.0, y), y)
    expect [0xdfe6f5, 0x7df0a8, 0xff9ad5].any(code => is_color(color, code))
  }

  heads = Scene { surface: mirror.surface(), distance: 1.9, height: :medium }.heads().reversed()
  expect listed_heads(tab) == heads.map(head => "{head.facing.name}")
}

// The picture gets coarser over these seconds, since its frames come late.
test "in mid-wobble too, the canvas shows each ray that the counter uses" {
  set_time_limit(180s)
  (trick, syrup) = each((Trick.totem, 0), (Trick.upside_down, 100))
  tab = walk_in()
  tab.type("Syrup", "{syrup}")
  tab.click(trick.label)
  tab.click("Shake")

  var mirror = Mirror()
  mirror.set_clamps(trick.clamps())
  mirror.shake()
  for frames in [4, 12] {
    wait(250ms * frames)
    for _ in 0..frames { mirror.advance(0.25, syrup: syrup) }
    expect is_wobbling(tab)
    expected = traced(mirror, trick.distance)
    for i, color in painted(tab, 8, 792) { expect is_color(color, expected[8 + i], within: 3) }
  }
}

fn dress_as_martian_and_clamp(tab: BrowserTab, clamps: [(Str, Str)]) {
  for choice in ["No hat", "Tuft", "Martian", "Clamp"] { tab.click(choice) }
  for (height, depth) in clamps {
    tab.click("Clamp at {height} m")
    tab.type(screw_at(height), depth)
  }
}

fn shows_skin(tab: BrowserTab, start: Int, end: Int) -> Bool {
  painted(tab, start, end).any(color => is_color(color, 0x9be04f))
}

test "a head isn't counted until it comes out from under the top rim" {
  set_time_limit(120s)
  tab = walk_in()
  dress_as_martian_and_clamp(tab, ["0.7", "0.9", "1.3", "1.7"].map(height => (height, "-10")))
  let_rest(tab)
  tab.type("Distance", "1.8")
  expect listed_heads(tab) == ["inverted", "upright"] and not shows_skin(tab, 760, 800)
  tab.type("Distance", "1.7")
  expect listed_heads(tab) == ["upright", "inverted", "upright"] and shows_skin(tab, 760, 800)
}

test "a head isn't counted until it comes out from under the bottom rim" {
  set_time_limit(120s)
  tab = walk_in()
  dress_as_martian_and_clamp(tab, [("0.5", "12"), ("0.7", "0")])
  let_rest(tab)
  tab.type("Distance", "2.7")
  expect listed_heads(tab) == ["upright", "inverted"] and not shows_skin(tab, 0, 20)
  tab.type("Distance", "2.4")
  expect listed_heads(tab) == ["upright", "inverted", "upright"] and shows_skin(tab, 0, 20)
}

test "while the mirror moves, there's a face at each tag, however thin" {
  set_time_limit(120s)
  tab = walk_in()
  dress_as_martian_and_clamp(tab, [("0.7", "-15"), ("0.9", "15"), ("1.1", "-15"), ("1.3", "15")])
  tab.type("Distance", "2.7")
  wait(4s)
  expect is_wobbling(tab)

  (hem, top) = (on_mirror(tab, 0.0, 0.4).1, on_mirror(tab, 0.0, 2.0).1)
  canvas = tab.bounding_box(mirror_canvas())
  var has_face = List<Bool>()
  for tag in tab.bounding_boxes(css(".tag")) {
    height = (hem - (tag.y + tag.height / 2.0 - canvas.y)) / (hem - top)
    ray = (800.0 * height).to_int_clamped()
    has_face.push(shows_skin(tab, ray - 6, ray + 7))
  }

  expect has_face == [true, true, true]
}
