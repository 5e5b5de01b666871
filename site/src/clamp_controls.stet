// A button on each eyelet, and a slider beside each clamp, laid over the mirror's left edge.
import icons { Icon }
import ./clamps { Eyelet, Setting, eyelet_count, eyelet_y, max_setting }
import ./frame { front }
import ./funhouse { Hand }
import ./hand
import ./slider { Slider }
import ./taps { Button }

pub view ClampControls() {
  for eyelet in reverse 0..eyelet_count {
    <ClampControl eyelet={eyelet} setting={funhouse.clamps.settings[eyelet]}/>
  }
}

view ClampControl(eyelet: Eyelet, setting: Setting?) {
  live name = "Clamp at {eyelet_y(eyelet).to_fixed(1)} m"
  live on_slider = Hand.on_slider(eyelet)
  live is_held = funhouse.is_down(@on_slider)

  fn turn(to: F64) {
    funhouse.turn_clamp(@on_slider, eyelet, to.to_int() else panic("a slider's value is finite"))
  }

  // As with a hand on the sheet, one on a slider holds on if the tool is changed.
  if hand.tool != :clamp and not @is_held { return }
  <div class="eyelet" style.top="{front.percent_down(eyelet_y(eyelet))}%">
    <Button
      class="plain"
      aria-label={@name}
      aria-pressed={setting is not none}
      on.press={funhouse.toggle_clamp(eyelet)}
    >
      <Icon name={if setting is none { icons.plus } else { icons.x }}/>
    </Button>
    if setting is some(centimeters) {
      <div class="screw">
        <small aria-hidden="true">{describe(centimeters)}</small>
        <Slider
          aria-label="{@name}, depth"
          aria-valuetext={describe(centimeters)}
          min={F64(-max_setting)}
          max={F64(max_setting)}
          position={F64(centimeters)}
          never_jumps_back={true}
          on.slide={turn(value)}
          on.pointerdown={funhouse.land(@on_slider)}
          on.pointerup={funhouse.lift(@on_slider)}
          on.pointerleave={funhouse.lift(@on_slider)}
        />
      </div>
    }
  </div>
}

fn describe(setting: Setting) -> Text {
  if setting == 0 {
    "flat"
  } else {
    "{setting.abs()} cm {if setting < 0 { "in" } else { "out" }}"
  }
}
