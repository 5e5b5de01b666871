import test_tabs { BrowserTab, TestColor, css, wait }
import ./mirror { Mirror }
import ./outfit { Height }
import ./record { Record, Viewpoint }
import ./scene { Scene }
import ./visitor {
  Pointer, Spot, is_frozen, listed_heads, move_to, poke, reading, walk_in, walk_in_by_touch,
}

with test_tabs

expect stretches_with([2, 1, 3, 3, 0, 2], 2) == [(0, 0), (2, 3), (5, 5)]
expect stretches_with([1, 1], 2).is_empty()

// How many blocks are stacked up at each pixel along the strip.
fn charted(tab: BrowserTab, top: Int) -> List<Int> {
  box = tab.bounding_box(css("#chart"))
  List.filled_by(box.width.to_int_clamped(), across => {
    var blocks = 0
    while blocks < top {
      down = box.height * (1.0 - (F64(blocks) + 0.6) / F64(top))
      if tab.color_at(css("#chart"), F64(across) + 0.5, down).a < 128 { break }
      blocks += 1
    }

    blocks
  })
}

// The head count of each moment in a shake, at four frames a second.
fn counts_in_shake(distance: F64, height: Height) -> List<Int> {
  at_first = Viewpoint { distance: 1.9, height: :medium }
  var mirror = Mirror(), record = Record(at_first)
  mirror.shake()
  while not mirror.is_still { record.follow(edit mirror, 250ms, 0, at_first) }
  record.moments.map(
    moment => Scene { surface: moment.mirror.surface(), distance, height }.heads().size
  )
}

fn expect_chart_of(tab: BrowserTab, counts: [Int]) {
  stacks = charted(tab, max(counts.max() else 0, 4))
  places = List.filled_by(counts.size, i => i * (stacks.size - 1) / (counts.size - 1))

  // However brief a peak is, it's there. And no stack is higher than some moment beside it.
  expect every i, count in counts { stacks[places[i]] >= count }
  for place, stack in stacks {
    expect any i, count in counts { count == stack and (places[i] - place).abs() <= 3 }
  }
}

test "the strip charts every moment, and catches up with a move within a second" {
  set_time_limit(180s)
  tab = walk_in()
  tab.click("Shake")
  wait(20s)
  expect_chart_of(tab, counts_in_shake(1.9, :medium))
  tab.type("Distance", "2.7")
  wait(1s)
  expect_chart_of(tab, counts_in_shake(2.7, :medium))
}

test "the strip and Most heads go by the present height, which rewinding leaves alone" {
  set_time_limit(180s)
  tab = walk_in()
  tab.click("Shake")
  wait(20s)
  tab.click("Most heads")
  found_at_medium = reading(tab)
  tab.click("Pint-sized")
  wait(1s)
  expect_chart_of(tab, counts_in_shake(1.9, :pint_sized))
  expect is_frozen(tab) and reading(tab) == found_at_medium

  // This doesn't wait for the strip to catch up.
  tab.click("Towering")
  tab.click("Most heads")
  counts = counts_in_shake(1.9, :towering)
  expect tab.value("Rewind").to_int() == counts.find_last_where(count => count == counts.max())
  expect listed_heads(tab).size == counts.max() and reading(tab) != found_at_medium
  expect tab.is_checked("Towering")
}

// The spot on Rewind that's this many pixels along the strip.
fn on_strip(tab: BrowserTab, along: F64) -> Spot {
  (tab.bounding_box(css("#chart")).x - tab.bounding_box("Rewind").x + along, 15.0)
}

// Presses the middle of one of the strip's pixels, and gives the count.
fn count_after_pressing(tab: BrowserTab, pointer: Pointer, pixel: Int) -> Int {
  poke(tab, pointer, "Rewind", on_strip(tab, F64(pixel) + 0.5))
  listed_heads(tab).size
}

test "after a shake, each pixel of the strip gives the heads that it shows, wherever the thumb is" {
  set_time_limit(300s)
  pointer = each(Pointer.mouse, Pointer.finger)
  (goes_back_to_now, quarter) = (each(false, true), each(0..4))
  tab = if pointer == :finger { walk_in_by_touch(390, 800) } else { walk_in() }
  tab.click("Shake")
  wait(20s)
  stacks = charted(tab, 4)
  expect stacks.has(4)
  for pixel in quarter * stacks.size / 4..(quarter + 1) * stacks.size / 4 {
    if goes_back_to_now { tab.press_in("Rewind", "end") }
    expect count_after_pressing(tab, pointer, pixel) == stacks[pixel]
  }
}

fn drag_to(tab: BrowserTab, along: F64) { move_to(tab, :mouse, "Rewind", on_strip(tab, along)) }

fn chosen_moment(tab: BrowserTab) -> Int { tab.value("Rewind").to_int() else panic("it's whole") }

test "for any record in any window, a drag gives the nearest moment with the heads that show" {
  set_time_limit(300s)
  (window_width, shakes, time) = each((1920, 1, 500ms), (1100, 1, 20s), (320, 20, 2s))
  tab = walk_in()
  tab.resize(window_width, 720)
  tab.type("Distance", "2.7")
  for _ in 0..shakes {
    tab.click("Shake")
    wait(time)
  }

  tab.press_in("Rewind", "end")
  (newest, length) = (chosen_moment(tab), tab.bounding_box(css("#chart")).width)
  counts = if shakes == 1 { counts_in_shake(2.7, :medium)[..=newest].list() } else { [] }
  tab.click("Most heads")
  stacks = charted(tab, max(listed_heads(tab).size, 4))
  expect stacks.max() == listed_heads(tab).size

  drag_to(tab, length)
  tab.pointer_down()
  for pixel in 0..stacks.size by 2 {
    drag_to(tab, F64(pixel) + 0.5)
    expect listed_heads(tab).size == stacks[pixel]
    place = (F64(pixel) + 0.5) / length * F64(newest)
    gap = (F64(chosen_moment(tab)) - place).abs()
    expect gap <= 0.5 + 3.0 / length * F64(newest) + F64(newest) / 180.0
    expect every i, count in counts { count != stacks[pixel] or (F64(i) - place).abs() > gap - 0.1 }
  }

  for (across, moment) in [(-1.0, 0), (length + 1.0, newest), (-15.0, 0), (length + 15.0, newest)] {
    drag_to(tab, across)
    expect chosen_moment(tab) == moment
  }
}

fn colors_at(tab: BrowserTab, pixel: Int) -> List<TestColor> {
  List.filled_by(27, down => tab.color_at(css("#chart"), F64(pixel) + 0.5, F64(down) + 0.5))
}

test "just after the figure moves or grows, the strip shows no count that a press doesn't give" {
  set_time_limit(180s)
  tab = walk_in()
  tab.click("Shake")
  wait(3s)
  tab.click("Freeze")
  grows = each(false, true)
  for i, pixel in [20, 60, 100, 125, 150, 190] {
    if grows {
      tab.click(["Pint-sized", "Towering"][i % 2])
    } else {
      tab.type("Distance", ["1", "2.7"][i % 2])
    }

    // The strip may be blank at first, but what it does show mustn't change as it catches up.
    at_first = colors_at(tab, pixel)
    count = count_after_pressing(tab, :mouse, pixel)
    wait(1s)
    expect at_first.all(color => color.a == 0) or at_first == colors_at(tab, pixel)
    tab.click("Most heads")
    expect count == charted(tab, max(listed_heads(tab).size, 4))[pixel]
  }
}

test "a click on the thumb's bulb, which is below the strip, keeps the moment" {
  set_time_limit(120s)
  tab = walk_in()
  tab.click("Shake")
  wait(2s)
  tab.type("Rewind", "52")
  poke(tab, :mouse, "Rewind", (tab.bounding_box("Rewind").width / 2.0 + 6.0, 36.0))
  expect reading(tab) == "1.00 s ago"
  tab.press("right")
  expect reading(tab) == "0.98 s ago"
}
