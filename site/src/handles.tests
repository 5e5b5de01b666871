// The ways to take hold of the mirror, for page tests of what happens meanwhile. Finger 1 or the
// mouse holds on, and finger 2 works the buttons.
import test_tabs { BrowserTab, wait }
import ./visitor {
  Pointer, Spot, mirror_canvas, move_to, on_mirror, on_side, put_down, screw, side_canvas,
  walk_in_by_touch, with_one_clamp,
}

pub type Handle = front_of_sheet | side_of_sheet | clamp | screw

pub fn each_handle() -> Handle { Handle.all[each(0..Handle.all.size)] }

// The clamp at 1.1 m is fastened, and every control is in view. Only its slider needs Clamp.
pub fn ready_to_hold(pointer: Pointer, handle: Handle) -> BrowserTab {
  tab = with_one_clamp(pointer: pointer, height: 900)
  if handle != :screw { tab.click("Press") }
  tab
}

fn spot_along(tab: BrowserTab, handle: Handle, meters: F64) -> (Text, Spot) {
  match handle {
    :front_of_sheet => (mirror_canvas(), on_mirror(tab, 0.0, 0.8 + meters))
    :side_of_sheet => (side_canvas(), on_side(tab, meters, 0.6))
    :clamp => (side_canvas(), on_side(tab, meters, 1.1))
    :screw => (screw, (50.0 + 300.0 * meters, 10.0))
  }
}

pub fn land_along(tab: BrowserTab, pointer: Pointer, handle: Handle, meters: F64) {
  (target, spot) = spot_along(tab, handle, meters)
  put_down(tab, pointer, target, spot)
}

pub fn move_along(tab: BrowserTab, pointer: Pointer, handle: Handle, meters: F64) {
  (target, spot) = spot_along(tab, handle, meters)
  move_to(tab, pointer, target, spot)
}

// The finger is down, and hasn't moved.
pub fn resting_on(handle: Handle) -> BrowserTab {
  tab = ready_to_hold(:finger, handle)

  // A first touch brings a slider's thumb there, so that the second doesn't move it.
  land_along(tab, :finger, handle, -0.1)
  tab.finger_up()
  land_along(tab, :finger, handle, -0.1)
  tab
}

pub fn holding(handle: Handle) -> BrowserTab {
  tab = resting_on(handle)
  move_along(tab, :finger, handle, 0.2)
  tab
}

pub fn hold_sheet(tab: BrowserTab) {
  put_down(tab, :finger, mirror_canvas(), on_mirror(tab, 0.0, 1.2))
}

pub fn holding_three_heads() -> BrowserTab {
  tab = walk_in_by_touch(390, 800)
  hold_sheet(tab)
  wait(4s)
  tab
}

pub fn land_on(tab: BrowserTab, button: Str) {
  box = tab.bounding_box(button)
  tab.finger_down(button, box.width / 2.0, box.height / 2.0, finger: 2)
}

pub fn tap(tab: BrowserTab, button: Str) {
  land_on(tab, button)
  tab.finger_up(finger: 2)
}
