// Rewind's slider, and the strip that lies along it. Unlike a Slider, it never scrolls the page,
// and a pointer goes by what the strip shows.
import browser
import ./bars { Place, moment_at, place_count }
import ./chart { Chart }
import ./funhouse
import ./range { Range, thumb_width, travel }

// These are in pixels from the top, and the style sheet is given them. The strip is as long as the
// thumb's travel, and the thumb's bulb is below it.
const strip_top = 3.0
const strip_bottom = 30.0
const track_height = 44.0

// This is 0 at the strip's left end, and 1 at its right. The strip is drawn from a whole pixel of
// the screen, and a pointer counts as being in the middle of the one that it's on.
fn along_strip(pointer: PointerEvent) -> F64 {
  ratio = window.device_pixel_ratio
  left = ((pointer.client_x - pointer.x + thumb_width / 2.0) * ratio).round()
  ((pointer.client_x * ratio).floor() + 0.5 - left) / ratio / travel(pointer)
}

fn moment_under(pointer: PointerEvent) -> Int {
  along =
    (along_strip(pointer) * F64(place_count)).floor().to_int() else panic("the strip has a length")
  if Place.of(along) is some(place) { return moment_at(funhouse.head_counts, place) }
  if along < 0 { 0 } else { funhouse.past.newest() }
}

fn is_on_bulb(pointer: PointerEvent) -> Bool {
  off = along_strip(pointer) - F64(funhouse.moment) / F64(funhouse.past.newest())
  pointer.y > strip_bottom and off.abs() * travel(pointer) <= thumb_width / 2.0
}

fn is_slider_key(key: Str) -> Bool {
  key.starts_with("Arrow") or key is "Home" | "End" | "PageUp" | "PageDown"
}

pub view RewindSlider(...input) {
  var holder: Int? = none

  // This freezes the mirror even if the thumb doesn't move.
  fn press(pointer: PointerEvent) {
    @holder = pointer.id
    funhouse.finish_counting()
    if is_on_bulb(pointer) {
      funhouse.stop_here()
    } else {
      funhouse.rewind_to(moment_under(pointer))
    }
  }

  // The browser would go to the moment that's nearest to a pointer, whatever the strip shows there.
  fn follow_keys(moment: F64) {
    if @holder is not none { return }
    funhouse.rewind_to(moment.to_int() else panic("a slider's value is finite"))
  }

  <div
    class="track"
    style.--thumb="{thumb_width}px"
    style.--strip-top="{strip_top}px"
    style.--strip-bottom="{strip_bottom}px"
    style.--track-height="{track_height}px"
  >
    <Range
      class="range"
      disabled={not funhouse.has_moved}
      position={F64(funhouse.moment)}
      min={0.0}
      max={F64(funhouse.past.newest())}
      holder={edit @holder}
      on.suggest={follow_keys(value)}
      on.land={if value.button == 0 and funhouse.has_moved { press(value) }}
      on.drag={funhouse.rewind_to(moment_under(value))}
      // A key freezes the mirror too, even at an end.
      on.keydown={if is_slider_key(event.key) { funhouse.stop_here() }}
      ...
    />
    <Chart/>
  </div>
}
