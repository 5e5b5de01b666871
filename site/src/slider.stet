// The browser's own slider jumps to a finger as it lands, before it's known to be scrolling. So
// this one leaves only the mouse and the keys to the browser, and follows fingers itself.
import browser
import ./taps { Stroke }

// These are in pixels. A finger that has gone further up or down than a tap can is sliding off.
const thumb_width = 16.0
const longest_tap = 15.0

// A pointer that's down on a slider. `last_x` is how far across the window it has dragged to, and
// `rightward` is the size of its latest move.
data Hold { id: Int, stroke: Stroke, last_x: F64, rightward: F64 = 0.0, has_set: Bool = false }

// Every slider that the page can be scrolled from is one of these. With `never_jumps_back`, a thumb
// that's ahead of a drag waits for it to catch up.
pub view Slider(
  position: F64,
  min: F64,
  max: F64,
  step: F64 = 1.0,
  never_jumps_back: Bool = false,
  on.slide: F64,
  ...input,
) {
  var field: HTMLInputElement? = none
  var hold: Hold? = none

  // The browser goes on moving its thumb until the touch ends, even once the page is scrolling.
  var is_touched = false

  fn slide(to: F64) {
    if edit @hold is some(hold) {
      is_thumb_ahead = hold.stroke.is_dragging and (to - position) * hold.rightward <= 0.0
      if never_jumps_back and is_thumb_ahead { return }
      hold.has_set = true
    }

    if (to - position).abs() >= step / 2.0 { on.slide(to) }
  }

  fn slide_under(finger: PointerEvent) {
    along = ((finger.x - thumb_width / 2.0) / (finger.width - thumb_width)).clamp(0.0, 1.0)
    slide(min + (along * (max - min) / step).round() * step)
  }

  // The thumb is put back, and then goes wherever `position` does, which may be nowhere.
  fn hear_browser(to: F64) {
    if @field is some(field) { field.value_as_number = position }
    if not @is_touched { slide(to) }
  }

  fn drag(pointer: PointerEvent) {
    edit so_far = @hold else return
    if so_far.id != pointer.id { return }
    so_far.stroke.follow(pointer)
    if not so_far.stroke.is_dragging { return }
    so_far.rightward = pointer.client_x - so_far.last_x
    so_far.last_x = pointer.client_x
    if pointer.touch or pointer.pen { slide_under(pointer) }
  }

  // A drag that never caught up with the thumb counts as a tap where it ends.
  fn lift(pointer: PointerEvent) {
    so_far = @hold else return
    if so_far.id != pointer.id { return }
    @hold = none
    is_tap = not so_far.has_set and (pointer.client_y - so_far.stroke.start.y).abs() <= longest_tap
    if is_tap and (pointer.touch or pointer.pen) { slide_under(pointer) }
  }

  <input
    type="range"
    min={min}
    max={max}
    step={step}
    value={position}
    on.mount={@field = element}
    on.input={hear_browser(value)}
    on.pointerdown={@hold = Hold { id: event.id, stroke: Stroke(event), last_x: event.client_x }}
    on.pointermove={drag(event)}
    on.pointerup={lift(event)}
    // A pointer also leaves when it scrolls or is interrupted.
    on.pointerleave={if @hold?.id == event.id { @hold = none }}
    on.touchstart={
      @is_touched = true

      // A touch that can't be canceled has landed on a page that's still scrolling.
      if browser.event_of(event.handle)?.cancelable == false { @hold = none }
    }
    // A drag never turns into a scroll.
    on.touchmove={if @hold?.stroke.is_dragging == true { event.prevent_default() }}
    on.touchend={
      @is_touched = false
      event.prevent_default()
    }
    on.touchcancel={@is_touched = false}
    ...
  />
}
