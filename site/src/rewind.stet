// The controls that go back through the record.
import icons { Icon }
import ./chart { Chart }
import ./funhouse
import ./taps { Button }

fn describe(age: Duration) -> Text {
  if age == 0s { "now" } else { "{age.float_seconds().to_fixed(2)} s ago" }
}

fn is_slider_key(key: Str) -> Bool {
  key.starts_with("Arrow") or key is "Home" | "End" | "PageUp" | "PageDown"
}

pub view RewindControls() {
  live reading = describe(funhouse.past.age(funhouse.moment))
  live is_blank = not funhouse.has_moved

  <div class="rewind" role="group" aria-label="The last 30 seconds">
    <p class="reading">
      <label for="rewind-slider">"Rewind"</label>
      <span id="rewind">{@reading}</span>
    </p>
    <div class="track">
      <input
        type="range"
        id="rewind-slider"
        aria-valuetext={@reading}
        disabled={@is_blank}
        min="0"
        max={funhouse.past.newest()}
        value={funhouse.moment}
        on.input={funhouse.rewind_to(value)}
        // These freeze the mirror even if the thumb doesn't move.
        on.pointerdown={if event.button == 0 and not @is_blank { funhouse.step(0) }}
        on.keydown={if is_slider_key(event.key) { funhouse.step(0) }}
      />
      <Chart/>
    </div>
    <Button class="back" aria-label="Back" disabled={@is_blank} on.press={funhouse.step(-1)}>
      <Icon name={icons.step_back}/>
    </Button>
    <Button class="forward" aria-label="Forward" disabled={@is_blank} on.press={funhouse.step(1)}>
      <Icon name={icons.step_forward}/>
    </Button>
    <Button class="most" disabled={@is_blank} on.press={funhouse.find_most_heads()}>
      "Most heads"
    </Button>
  </div>
}
