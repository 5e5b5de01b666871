// The browser's own slider jumps to a finger as it lands, before it's known to be scrolling. So
// this one leaves only the mouse and the keys to the browser, and follows fingers itself.
import browser
import ./taps { in_window, may_be_scrolling }
import ./vector { Point }

// These are in pixels. A finger that has gone further up or down than a tap can is sliding off.
const thumb_width = 16.0
const longest_tap = 15.0

// `start` is where in the window it came down.
data Finger { id: Int, start: Point, is_dragging: Bool = false }

// Every slider that the page can be scrolled from is one of these.
pub view Slider(position: F64, min: F64, max: F64, step: F64 = 1.0, on.slide: F64, ...input) {
  var field: HTMLInputElement? = none
  var finger: Finger? = none

  // The browser goes on moving its thumb until the touch ends, even once the page is scrolling.
  var is_touched = false

  // The thumb goes wherever `position` does, which may be nowhere.
  fn slide(to: F64) {
    if @field is some(field) { field.value_as_number = position }
    if (to - position).abs() >= step / 2.0 { on.slide(to) }
  }

  fn slide_under(pointer: PointerEvent) {
    along = ((pointer.x - thumb_width / 2.0) / (pointer.width - thumb_width)).clamp(0.0, 1.0)
    slide(min + (along * (max - min) / step).round() * step)
  }

  fn hear_browser(to: F64) {
    slide(if @is_touched { position } else { to })
  }

  fn land(pointer: PointerEvent) {
    if pointer.touch or pointer.pen {
      @finger = Finger { id: pointer.id, start: in_window(pointer) }
    }
  }

  fn drag(pointer: PointerEvent) {
    so_far = @finger else return
    if so_far.id != pointer.id { return }
    if not so_far.is_dragging and may_be_scrolling(pointer, so_far.start) { return }
    @finger = Finger { ..so_far, is_dragging: true }
    slide_under(pointer)
  }

  fn lift(pointer: PointerEvent) {
    so_far = @finger else return
    if so_far.id != pointer.id { return }
    @finger = none
    if not so_far.is_dragging and (pointer.client_y - so_far.start.y).abs() <= longest_tap {
      slide_under(pointer)
    }
  }

  <input
    type="range"
    min={min}
    max={max}
    step={step}
    value={position}
    on.mount={@field = element}
    on.input={hear_browser(value)}
    on.pointerdown={land(event)}
    on.pointermove={drag(event)}
    on.pointerup={lift(event)}
    on.pointercancel={@finger = none}
    on.touchstart={
      @is_touched = true

      // A touch that can't be canceled has landed on a page that's still scrolling.
      if browser.event_of(event.handle)?.cancelable == false { @finger = none }
    }
    // A drag never turns into a scroll.
    on.touchmove={if @finger?.is_dragging == true { event.prevent_default() }}
    on.touchend={
      @is_touched = false
      event.prevent_default()
    }
    on.touchcancel={@is_touched = false}
    ...
  />
}
