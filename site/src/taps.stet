// A browser sends no click for a finger that has shared the screen with another, so those taps are
// worked out here. A lone finger is left to the browser, which knows when it only stopped a scroll.
import browser
import ./vector { Point }

// A finger may stray this many pixels sideways before it scrolls.
const stray = 8.0

// For each finger that's on a control, whether it has had company since it landed.
var has_had_company = Map<Int, Bool>()

// The page calls this for each pointer that comes down, wherever that is.
pub fn note_company(pointer: PointerEvent) {
  if pointer.touch and not native(pointer).is_primary {
    for id in @has_had_company.keys() { @has_had_company[id] = true }
  }
}

pub fn land(pointer: PointerEvent) {
  if not pointer.touch { return }
  @has_had_company[pointer.id] = not native(pointer).is_primary

  // A finger is captured by what it lands on, and would never be heard to leave it.
  if native(pointer).target_element is some(touched) { touched.release_pointer_capture(pointer.id) }
}

// A finger leaves when it slides off, scrolls or is interrupted, and just after it's lifted.
pub fn leave(pointer: PointerEvent) { @has_had_company.swap_remove(pointer.id) }

pub fn is_unclicked_tap(lifted: PointerEvent) -> Bool { @has_had_company.get(lifted.id) == true }

// A pointer that's down on something that's dragged sideways. `start` is where in the window it
// came down, in pixels.
pub data Stroke { start: Point = Point { x: 0.0, y: 0.0 }, is_dragging: Bool = false }

pub fn Stroke.new(landed: PointerEvent) -> Stroke { Stroke { start: in_window(landed) } }

// The browser reports the first moves of a scroll too, so a finger or a pen drags nothing until
// it's clearly going sideways. From then on it drags wherever it goes.
pub fn Stroke.follow(edit self, pointer: PointerEvent) {
  moved = in_window(pointer) - @start
  may_be_scrolling = (pointer.touch or pointer.pen) and moved.x.abs() <= max(stray, moved.y.abs())
  if not may_be_scrolling { @is_dragging = true }
}

fn in_window(pointer: PointerEvent) -> Point { Point { x: pointer.client_x, y: pointer.client_y } }

fn native(pointer: PointerEvent) -> browser.PointerEvent {
  browser.event_of(pointer.handle)?.as<browser.PointerEvent>()
    else panic("a pointer's handler is running")
}

// Every button on the page is one of these.
pub view Button(children: view(), on.press, disabled: Bool = false, ...button) {
  var was_just_tapped = false

  <button
    disabled={disabled}
    on.click={on.press()}
    on.pointerdown={land(event)}
    on.pointerleave={leave(event)}
    on.pointerup={
      @was_just_tapped = is_unclicked_tap(event) and not disabled
      if @was_just_tapped { on.press() }
    }
    // This stops any browser that would have sent a click after all.
    on.touchend={if @was_just_tapped { event.prevent_default() }}
    ...
  >
    children()
  </button>
}
