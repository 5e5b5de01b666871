// The controls that go back through the record.
import icons { Icon }
import ./funhouse
import ./rewind_slider { RewindSlider }
import ./taps { Button }

fn describe(age: Duration) -> Text {
  if age == 0s { "now" } else { "{age.float_seconds().to_fixed(2)} s ago" }
}

pub view RewindControls() {
  live reading = describe(funhouse.past.age(funhouse.moment))
  live is_disabled = not funhouse.has_moved

  <div class="rewinder">
    <div class="rewind" role="group" aria-label="The last 30 seconds">
      <p class="reading">
        <label for="rewind-slider">"Rewind"</label>
        <span id="rewind">{@reading}</span>
      </p>
      <RewindSlider id="rewind-slider" aria-valuetext={@reading}/>
      <Button class="back" aria-label="Back" disabled={@is_disabled} on.press={funhouse.step(-1)}>
        <Icon name={icons.step_back}/>
      </Button>
      <Button
        class="forward"
        aria-label="Forward"
        disabled={@is_disabled}
        on.press={funhouse.step(1)}
      >
        <Icon name={icons.step_forward}/>
      </Button>
      <Button class="most" disabled={@is_disabled} on.press={funhouse.find_most_heads()}>
        "Most heads"
      </Button>
    </div>
  </div>
}
