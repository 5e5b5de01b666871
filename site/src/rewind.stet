// The controls that go back through the record.
import browser
import icons { Icon }
import ./bars { Place, moment_at, place_count }
import ./chart { Chart }
import ./funhouse
import ./taps { Button }

// These are in pixels, and match the style sheets. The strip stops half a thumb from each end of
// the slider, and the thumb's bulb is below it.
const thumb_width = 16.0
const strip_bottom = 30.0

// This is 0 at the strip's left end, and 1 at its right. The strip is drawn from a whole pixel of
// the screen, and a pointer counts as being in the middle of the one that it's on.
fn along_strip(pointer: PointerEvent) -> F64 {
  ratio = window.device_pixel_ratio
  left = ((pointer.client_x - pointer.x + thumb_width / 2.0) * ratio).round()
  ((pointer.client_x * ratio).floor() + 0.5 - left) / ratio / (pointer.width - thumb_width)
}

fn moment_under(pointer: PointerEvent) -> Int {
  along =
    (along_strip(pointer) * F64(place_count)).floor().to_int() else panic("the strip has a length")
  if Place.of(along) is some(place) { return moment_at(funhouse.head_counts, place) }
  if along < 0 { 0 } else { funhouse.past.newest() }
}

fn is_on_bulb(pointer: PointerEvent) -> Bool {
  off = along_strip(pointer) - F64(funhouse.moment) / F64(funhouse.past.newest())
  pointer.y > strip_bottom and off.abs() * (pointer.width - thumb_width) <= thumb_width / 2.0
}

fn describe(age: Duration) -> Text {
  if age == 0s { "now" } else { "{age.float_seconds().to_fixed(2)} s ago" }
}

fn is_slider_key(key: Str) -> Bool {
  key.starts_with("Arrow") or key is "Home" | "End" | "PageUp" | "PageDown"
}

pub view RewindControls() {
  live reading = describe(funhouse.past.age(funhouse.moment))
  live is_blank = not funhouse.has_moved
  var slider: HTMLInputElement? = none

  // The id of the pointer that's down on the slider.
  var holder: Int? = none

  // This freezes the mirror even if the thumb doesn't move.
  fn press(pointer: PointerEvent) {
    @holder = pointer.id
    funhouse.finish_counting()
    funhouse.rewind_to(if is_on_bulb(pointer) { funhouse.moment } else { moment_under(pointer) })
  }

  // The browser goes to the moment that's nearest to a pointer, whatever the strip shows there.
  fn hear_browser(moment: Int) {
    if @holder is none {
      funhouse.rewind_to(moment)
    } else if @slider is some(slider) {
      slider.value = "{funhouse.moment}"
    }
  }

  <div class="rewind" role="group" aria-label="The last 30 seconds">
    <p class="reading">
      <label for="rewind-slider">"Rewind"</label>
      <span id="rewind">{@reading}</span>
    </p>
    <div class="track">
      <input
        type="range"
        id="rewind-slider"
        aria-valuetext={@reading}
        disabled={@is_blank}
        min="0"
        max={funhouse.past.newest()}
        value={funhouse.moment}
        on.mount={@slider = element}
        on.input={hear_browser(value)}
        on.pointerdown={if event.button == 0 and not @is_blank { press(event) }}
        on.pointermove={if @holder == event.id { funhouse.rewind_to(moment_under(event)) }}
        on.pointerup={if @holder == event.id { @holder = none }}
        on.pointerleave={if @holder == event.id { @holder = none }}
        // This stops any browser that would follow a tap with a click.
        on.touchend={event.prevent_default()}
        // A key freezes the mirror too, even at an end.
        on.keydown={if is_slider_key(event.key) { funhouse.step(0) }}
      />
      <Chart/>
    </div>
    <Button class="back" aria-label="Back" disabled={@is_blank} on.press={funhouse.step(-1)}>
      <Icon name={icons.step_back}/>
    </Button>
    <Button class="forward" aria-label="Forward" disabled={@is_blank} on.press={funhouse.step(1)}>
      <Icon name={icons.step_forward}/>
    </Button>
    <Button class="most" disabled={@is_blank} on.press={funhouse.find_most_heads()}>
      "Most heads"
    </Button>
  </div>
}
