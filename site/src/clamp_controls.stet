// A button on each eyelet, and a slider beside each clamp, laid over the mirror's left edge.
import icons { Icon }
import ./clamps { Eyelet, Setting, eyelet_count, eyelet_y, max_setting }
import ./frame { front }
import ./funhouse
import ./hand
import ./slider { Slider }
import ./taps { Button }

pub view ClampControls() {
  for eyelet in reverse 0..eyelet_count {
    <ClampControl eyelet={eyelet} setting={funhouse.clamps.settings[eyelet]}/>
  }
}

view ClampControl(eyelet: Eyelet, setting: Setting?) {
  live name = "Clamp at {eyelet_y(eyelet).to_fixed(1)} m"
  var is_held = false
  var is_turning = false

  fn turn(to: Setting) {
    funhouse.adjust_clamp(eyelet, to, @is_turning)
    @is_turning = @is_held
  }

  // Only a freeze from before the hand came down is thawed by its first turn.
  fn take_hold() {
    @is_held = true
    @is_turning = not funhouse.is_frozen
  }

  // Nor is a rewind from after it came down.
  task rest_through_rewind {
    restart on funhouse.rewinds

    if @is_held { @is_turning = true }
  }

  fn let_go() {
    @is_held = false
    @is_turning = false
  }

  // A slider that's taken from under a finger never hears it lift.
  task let_go_on_removal {
    run while setting is none

    let_go()
  }

  // As with a hand on the sheet, one on a slider holds on if the tool is changed.
  if hand.tool != :clamp and not @is_held { return }
  <div class="eyelet" style.top="{front.percent_down(eyelet_y(eyelet))}%">
    <Button
      class="plain"
      aria-label={@name}
      aria-pressed={setting is not none}
      on.press={funhouse.toggle_clamp(eyelet)}
    >
      <Icon name={if setting is none { icons.plus } else { icons.x }}/>
    </Button>
    if setting is some(centimeters) {
      <div class="screw">
        <small aria-hidden="true">{describe(centimeters)}</small>
        <Slider
          aria-label="{@name}, depth"
          aria-valuetext={describe(centimeters)}
          min={F64(-max_setting)}
          max={F64(max_setting)}
          position={F64(centimeters)}
          never_jumps_back={true}
          on.slide={turn(value.to_int() else panic("a slider's value is finite"))}
          on.pointerdown={take_hold()}
          on.pointerup={let_go()}
          on.pointerleave={let_go()}
        />
      </div>
    }
  </div>
}

fn describe(setting: Setting) -> Text {
  if setting == 0 {
    "flat"
  } else {
    "{setting.abs()} cm {if setting < 0 { "in" } else { "out" }}"
  }
}
