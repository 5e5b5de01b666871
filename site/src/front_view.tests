import test_tabs { wait }
import ./visitor { is_shoe_in_place, mirror_canvas, on_mirror, press_mirror, walk_in }

with test_tabs

test "a press bends the reflection, which pulls itself together afterward" {
  tab = walk_in()
  expect is_shoe_in_place(tab)
  press_mirror(tab, 0.0, 1.0)
  wait(3s)
  expect not is_shoe_in_place(tab)
  tab.pointer_up()
  wait(12s)
  expect is_shoe_in_place(tab)
}

test "pressing the curtain does nothing" {
  tab = walk_in()
  press_mirror(tab, 0.85, 1.0)
  wait(1s)
  expect is_shoe_in_place(tab)
}

test "an interrupted touch lets go of the mirror" {
  tab = walk_in()
  (across, down) = on_mirror(tab, 0.0, 1.0)
  tab.finger_down(mirror_canvas(), across, down)
  wait(3s)
  expect not is_shoe_in_place(tab)
  tab.cancel_touch()
  wait(12s)
  expect is_shoe_in_place(tab)
}
