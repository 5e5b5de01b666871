// A button on each eyelet, and a slider beside each clamp, laid over the mirror's left edge.
import icons { Icon }
import ./clamps { Eyelet, Setting, eyelet_count, eyelet_y, max_setting }
import ./frame { front }
import ./funhouse

pub view ClampControls() {
  for eyelet in reverse 0..eyelet_count {
    <ClampControl eyelet={eyelet} setting={funhouse.glass.clamps.settings[eyelet]}/>
  }
}

view ClampControl(eyelet: Eyelet, setting: Setting?) {
  live name = "Clamp at {eyelet_y(eyelet).to_fixed(1)} m"
  var is_turning = false

  fn turn(to: Setting) {
    funhouse.adjust_clamp(eyelet, to, @is_turning)
    @is_turning = true
  }

  <div class="eyelet" style.top="{front.percent_down(eyelet_y(eyelet))}%">
    <button
      class="plain"
      aria-label={@name}
      aria-pressed={setting is not none}
      on.click={funhouse.toggle_clamp(eyelet)}
    >
      <Icon name={if setting is none { icons.plus } else { icons.x }}/>
    </button>
    if setting is some(centimeters) {
      <div class="screw">
        <small aria-hidden="true">{describe(centimeters)}</small>
        <input
          type="range"
          aria-label="{@name}, depth"
          aria-valuetext={describe(centimeters)}
          min={-max_setting}
          max={max_setting}
          value={centimeters}
          on.input={turn(value)}
          on.change={@is_turning = false}
          // A drag that ends where it began isn't a change.
          on.pointerup={@is_turning = false}
        />
      </div>
    }
  </div>
}

fn describe(setting: Setting) -> Text {
  if setting == 0 {
    "flat"
  } else {
    "{setting.abs()} cm {if setting < 0 { "in" } else { "out" }}"
  }
}
