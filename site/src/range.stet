// What every slider on the page is built on.
import browser

// In pixels. The middle of the thumb stops half of this from each end.
pub const thumb_width = 16.0

// How far the thumb can go along the slider that a pointer is on, in pixels.
pub fn travel(pointer: PointerEvent) -> F64 { pointer.width - thumb_width }

// The browser's own slider, with a thumb that goes only where `position` does. `on.suggest` gives
// where the browser would have put it.
//
// To follow a pointer that lands, the caller sets `holder` to its id. It then hears that pointer
// drag and lift, and `holder` is cleared once it has gone.
pub view Range(
  position: F64,
  min: F64,
  max: F64,
  step: F64 = 1.0,
  edit holder: Int?,
  on.suggest: F64,
  on.land: PointerEvent,
  on.drag: PointerEvent,
  on.lift: PointerEvent,
  ...input,
) {
  var field: HTMLInputElement? = none

  fn hear_browser(to: F64) {
    if @field is some(field) { field.value_as_number = position }
    on.suggest(to)
  }

  fn lift(pointer: PointerEvent) {
    @holder = none
    on.lift(pointer)
  }

  <input
    type="range"
    min={min}
    max={max}
    step={step}
    value={position}
    on.mount={@field = element}
    on.input={hear_browser(value)}
    on.pointerdown={on.land(event)}
    on.pointermove={if @holder == event.id { on.drag(event) }}
    on.pointerup={if @holder == event.id { lift(event) }}
    // A pointer also leaves when it scrolls or is interrupted.
    on.pointerleave={if @holder == event.id { @holder = none }}
    // This stops any browser that would follow a tap with a click.
    on.touchend={event.prevent_default()}
    ...
  />
}
