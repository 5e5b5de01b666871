// The buttons and the slider that act on the whole mirror.
import icons { Icon }
import ./clamps { Clamps }
import ./front_view
import ./funhouse
import ./hand { Tools }
import ./mirror { Syrup }
import ./slider { LabeledSlider }
import ./taps { Button }
import ./tricks { Trick }

table consistency(syrup: Syrup) -> Str {
  0       => "none"
  1..=33  => "maple"
  34..=66 => "honey"
  else    => "molasses"
}

pub view Toolbar() {
  <div class="toolbar">
    <Tools/>
    <Button class="primary" on.press={funhouse.shake()}><Icon name={icons.waves}/>"Shake"</Button>
    <Button class="freeze" aria-pressed={funhouse.is_frozen} on.press={funhouse.toggle_freeze()}>
      <Icon name={icons.snowflake}/>
      "Freeze"
    </Button>
    <Button on.press={front_view.take_photo()}><Icon name={icons.camera}/>"Photo"</Button>
  </div>
}

pub view SyrupSlider() {
  <LabeledSlider
    name="syrup"
    label="Syrup"
    reading={consistency(funhouse.syrup)}
    min={0.0}
    max={100.0}
    position={F64(funhouse.syrup)}
    on.slide={funhouse.set_syrup(value.to_int() else panic("a slider's value is finite"))}
  />
}

pub view Tricks() {
  <header>
    <h2>"Tricks"</h2>
    <Button
      class="small"
      disabled={funhouse.clamps.is_empty()}
      on.press={funhouse.set_clamps(Clamps {})}
    >
      "Take off the clamps"
    </Button>
  </header>
  <div class="tricks">
    for trick in Trick.all {
      <Button aria-pressed={is_set_up(trick)} on.press={set_up(trick)}>{trick.label}</Button>
    }
  </div>
}

fn set_up(trick: Trick) {
  funhouse.set_clamps(trick.clamps())
  funhouse.stand_at(trick.distance)
  funhouse.set_height(:medium)
}

fn is_set_up(trick: Trick) -> Bool {
  funhouse.clamps == trick.clamps()
    and funhouse.distance == trick.distance
    and funhouse.worn.height == :medium
}
