// What the page tests do with the mirror, in meters. These helpers have their own numbers for
// where things are, so that a mistake in the page's can't hide.
import test_tabs { BoundingBox, BrowserTab, TestColor, css, open_blank_tab, wait }

pub fn mirror_canvas() -> Text { css("#mirror") }

pub fn walk_in(likes_motion: Bool = false) -> BrowserTab {
  tab = open_blank_tab()
  enter(tab, likes_motion)
  tab
}

pub fn walk_in_by_touch(width: Int, height: Int) -> BrowserTab {
  tab = open_blank_tab()
  tab.add_touch_screen()
  tab.resize(width, height)
  enter(tab, false)
  tab
}

pub type Pointer = mouse | finger

pub fn walk_in_with(pointer: Pointer, width: Int, height: Int) -> BrowserTab {
  if pointer == :finger { return walk_in_by_touch(width, height) }
  tab = walk_in()
  tab.resize(width, height)
  tab
}

// Four frames a second is the least at which the mirror keeps up with the clock. A visitor who asks
// for less motion finds it hanging flat.
fn enter(tab: BrowserTab, likes_motion: Bool) {
  tab.set_reduced_motion(not likes_motion)
  tab.set_frame_rate(4)
  tab.visit("/")
}

// The slider of the clamp at this height.
pub fn screw_at(meters: Str) -> Text { "Clamp at {meters} m, depth" }

pub const screw = screw_at("1.1")

// It's the one that `screw` turns. This leaves Clamp as the tool.
pub fn with_one_clamp(
  pointer: Pointer = :mouse,
  width: Int = 1280,
  height: Int = 800,
) -> BrowserTab {
  tab = walk_in_with(pointer, width, height)
  for control in ["Clamp", "Clamp at 1.1 m"] { tab.click(control) }
  tab
}

// Where its thumb is while the clamp is 10 cm in, as a new one is.
pub fn on_new_thumb(tab: BrowserTab) -> Spot {
  (8.0 + (tab.bounding_box(screw).width - 16.0) / 6.0, 10.0)
}

// A spot is so many pixels across its target, and so many down.
pub type Spot = (F64, F64)

pub fn put_down(tab: BrowserTab, pointer: Pointer, target: Str, spot: Spot) {
  match pointer {
    :mouse => {
      tab.point_at(target, spot.0, spot.1)
      tab.pointer_down()
    }
    :finger => tab.finger_down(target, spot.0, spot.1)
  }
}

pub fn move_to(tab: BrowserTab, pointer: Pointer, target: Str, spot: Spot) {
  match pointer {
    :mouse => tab.point_at(target, spot.0, spot.1)
    :finger => tab.finger_move(target, spot.0, spot.1)
  }
}

pub fn let_go(tab: BrowserTab, pointer: Pointer) {
  match pointer {
    :mouse => tab.pointer_up()
    :finger => tab.finger_up()
  }
}

pub fn poke(tab: BrowserTab, pointer: Pointer, target: Str, spot: Spot) {
  put_down(tab, pointer, target, spot)
  let_go(tab, pointer)
}

// Each stop is so many pixels to the right of where the finger lands, and so many below. This gives
// how far the page scrolled.
pub fn swipe(tab: BrowserTab, target: Str, from: Spot, stops: [(F64, F64)]) -> F64 {
  put_down(tab, :finger, target, from)
  top = tab.bounding_box(css("html")).y
  for (right, below) in stops { tab.finger_move(target, from.0 + right, from.1 + below) }
  tab.finger_up()
  top - tab.bounding_box(css("html")).y
}

pub fn on_mirror(tab: BrowserTab, x: F64, y: F64) -> Spot {
  scale = tab.bounding_box(mirror_canvas()).width / 1.84
  ((x + 0.92) * scale, (2.2 - y) * scale)
}

pub fn point_at_mirror(tab: BrowserTab, x: F64, y: F64) {
  (across, down) = on_mirror(tab, x, y)
  tab.point_at(mirror_canvas(), across, down)
}

pub fn press_mirror(tab: BrowserTab, x: F64, y: F64) {
  put_down(tab, :mouse, mirror_canvas(), on_mirror(tab, x, y))
}

pub fn seen_at(tab: BrowserTab, x: F64, y: F64) -> TestColor {
  (across, down) = on_mirror(tab, x, y)
  tab.color_at(mirror_canvas(), across, down)
}

pub fn is_color(color: TestColor, code: Int, within: Int = 12) -> Bool {
  (color.r - (code >> 16)).abs() <= within
    and (color.g - ((code >> 8) & 255)).abs() <= within
    and (color.b - (code & 255)).abs() <= within
}

// In a flat mirror the shoe at (0.16, 0.04) is seen halfway between there and the eye.
pub fn is_shoe_in_place(tab: BrowserTab) -> Bool { is_color(seen_at(tab, 0.08, 0.72), 0xe8283c) }

// Which way up the page says that each head is, from the top down. The total has to agree.
pub fn listed_heads(tab: BrowserTab) -> List<Text> {
  heads = tab.texts(css("#heads li"))
  expect tab.texts(css("#count")) == ["{heads.size}"]
  heads.map(head => if head.contains("▼ inverted") { "inverted" } else { "upright" })
}

pub fn side_canvas() -> Text { css("#side") }

pub fn on_side(tab: BrowserTab, distance: F64, y: F64) -> Spot {
  scale = tab.bounding_box(side_canvas()).width / 3.73
  ((distance + 0.5) * scale, (2.53 - y) * scale)
}

pub fn point_at_side(tab: BrowserTab, distance: F64, y: F64) {
  (across, down) = on_side(tab, distance, y)
  tab.point_at(side_canvas(), across, down)
}

pub fn seen_from_side(tab: BrowserTab, distance: F64, y: F64) -> TestColor {
  (across, down) = on_side(tab, distance, y)
  tab.color_at(side_canvas(), across, down)
}

// The window loses the focus, and gets it back.
pub fn look_away(tab: BrowserTab) {
  tab.hide()
  tab.show()
}

pub fn is_wobbling(tab: BrowserTab) -> Bool { tab.attribute(css(".total"), "aria-busy") == "true" }

pub fn is_inside(inner: BoundingBox, outer: BoundingBox) -> Bool {
  outer.x <= inner.x
    and inner.x + inner.width <= outer.x + outer.width
    and outer.y <= inner.y
    and inner.y + inner.height <= outer.y + outer.height
}

// Whether a button that stays down is down. It has to say so either way.
pub fn is_on(tab: BrowserTab, button: Str) -> Bool {
  pressed = tab.attribute(button, "aria-pressed")
  expect pressed == "true" or pressed == "false"
  pressed == "true"
}

pub fn is_frozen(tab: BrowserTab) -> Bool { is_on(tab, "Freeze") }

// What Rewind reads, which has to be what a screen reader is told too.
pub fn reading(tab: BrowserTab) -> Text {
  shown = tab.texts(css("#rewind"))[0]
  expect tab.attribute("Rewind", "aria-valuetext") == shown
  shown
}

pub fn seconds_ago(tab: BrowserTab) -> F64 {
  if reading(tab) == "now" { return 0.0 }
  reading(tab).strip_suffix(" s ago")?.to_float() else panic("Rewind reads {reading(tab)}")
}

// Goes to the oldest moment, and gives its age.
pub fn rewind_fully(tab: BrowserTab) -> F64 {
  tab.press_in("Rewind", "home")
  seconds_ago(tab)
}

// At four frames a second, there are 52 moments to a second.
pub fn rewind_to_second(tab: BrowserTab, after_oldest: F64) {
  oldest = rewind_fully(tab)
  tab.type("Rewind", "{(after_oldest * 52.0).round().to_int_clamped()}")
  expect (oldest - seconds_ago(tab)).is_near(after_oldest, 0.021)
}

// A photo is encoded in real time, which one long wait would skip.
pub fn wait_for_photos(tab: BrowserTab, count: Int) {
  for _ in 0..500 {
    if tab.downloads().size >= count { break }
    wait(1ms)
  }
}

// Every pixel of the booth.
pub fn photograph(tab: BrowserTab) -> List<u8> {
  before = tab.downloads().size
  tab.click("Photo")
  wait_for_photos(tab, before + 1)
  tab.downloads()[before].body
}
