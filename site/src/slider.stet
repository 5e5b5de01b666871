// The browser's own slider jumps to a finger as it lands, before it's known to be scrolling. So
// this one leaves only the mouse and the keys to the browser, and follows fingers itself.
import browser
import ./range { Range, thumb_width, travel }
import ./taps { Stroke }

// In pixels. A finger that has gone further up or down than a tap can is sliding off.
const longest_tap = 15.0

// What a pointer has done since it landed. `last_x` is how far across the window it has dragged to,
// and `rightward` is the size of its latest move.
data Gesture {
  stroke: Stroke = Stroke {},
  last_x: F64 = 0.0,
  rightward: F64 = 0.0,
  has_set: Bool = false,
}

// Every slider that the page can be scrolled from is one of these. With `never_jumps_back`, a thumb
// that's ahead of a drag waits for it to catch up.
pub view Slider(
  position: F64,
  min: F64,
  max: F64,
  step: F64 = 1.0,
  never_jumps_back: Bool = false,
  on.slide: F64,
  ...input,
) {
  var holder: Int? = none
  var gesture = Gesture {}
  live is_dragged = @holder is not none and @gesture.stroke.is_dragging

  // The browser goes on moving its thumb until the touch ends, even once the page is scrolling.
  var is_touched = false

  fn slide(to: F64) {
    if never_jumps_back and @is_dragged and (to - position) * @gesture.rightward <= 0.0 { return }
    @gesture.has_set = true
    if (to - position).abs() >= step / 2.0 { on.slide(to) }
  }

  fn slide_under(finger: PointerEvent) {
    along = ((finger.x - thumb_width / 2.0) / travel(finger)).clamp(0.0, 1.0)
    slide(min + (along * (max - min) / step).round() * step)
  }

  fn land(pointer: PointerEvent) {
    @holder = pointer.id
    @gesture = Gesture { stroke: Stroke(pointer), last_x: pointer.client_x }
  }

  fn drag(pointer: PointerEvent) {
    @gesture.stroke.follow(pointer)
    if not @is_dragged { return }
    @gesture.rightward = pointer.client_x - @gesture.last_x
    @gesture.last_x = pointer.client_x
    if pointer.touch or pointer.pen { slide_under(pointer) }
  }

  // A drag that never caught up with the thumb counts as a tap where it ends.
  fn lift(pointer: PointerEvent) {
    strayed = (pointer.client_y - @gesture.stroke.start.y).abs()
    is_tap = not @gesture.has_set and strayed <= longest_tap
    if is_tap and (pointer.touch or pointer.pen) { slide_under(pointer) }
  }

  <Range
    class="range"
    position={position}
    min={min}
    max={max}
    step={step}
    holder={edit @holder}
    on.suggest={if not @is_touched { slide(value) }}
    on.land={land(value)}
    on.drag={drag(value)}
    on.lift={lift(value)}
    on.touchstart={
      @is_touched = true

      // A touch that can't be canceled has landed on a page that's still scrolling.
      if browser.event_of(event.handle)?.cancelable == false { @holder = none }
    }
    // A drag never turns into a scroll.
    on.touchmove={if @is_dragged { event.prevent_default() }}
    on.touchend={@is_touched = false}
    on.touchcancel={@is_touched = false}
    ...
  />
}

// A slider between its label and its reading. `name` is the reading's id.
pub view LabeledSlider(
  name: Literal,
  label: Str,
  reading: Str,
  position: F64,
  min: F64,
  max: F64,
  step: F64 = 1.0,
  on.slide: F64,
) {
  <div class="slider">
    <label for="{name}-slider">{label}</label>
    <Slider
      id="{name}-slider"
      position={position}
      min={min}
      max={max}
      step={step}
      on.slide={on.slide(value)}
    />
    <span id={name}>{reading}</span>
  </div>
}
