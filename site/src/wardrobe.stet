// The panel in which the figure is dressed.
import browser
import icons { Icon }
import ./canvas { Canvas }
import ./figure { figure }
import ./funhouse
import ./outfit { Outfit }
import ./pen { Pen, draw_shape, set_frame }
import ./racks { Pick, Rack, random_picks }
import ./taps { Button }

pub view Wardrobe() {
  <section class="panel wardrobe">
    <header>
      <h2>"Dress up"</h2>
      <Button class="small" on.press={funhouse.wear(random_picks())}>
        <Icon name={icons.dices}/>
        "Surprise"
      </Button>
    </header>
    for rack in Rack.all { <Choices rack={rack}/> }
  </section>
}

view Choices(rack: Rack) {
  <div class="rack" role="radiogroup" aria-label={rack.label}>
    <p aria-hidden="true">
      <b>{rack.label}</b>
      {
        rack.choices(funhouse.worn).first_where(choice => choice.outfit == funhouse.worn)?.label
          else ""
      }
    </p>
    for position, choice in rack.choices(funhouse.worn) {
      <div class="tile">
        <Thumbnail rack={rack} shown={rack.pictured(choice.outfit)}/>
        <input
          type="radio"
          name="rack-{rack.name}"
          aria-label={choice.label}
          title={choice.label}
          checked={choice.outfit == funhouse.worn}
          on.change={funhouse.wear([Pick { rack, position }])}
          on.pointerdown={taps.land(event)}
          on.pointerleave={taps.leave(event)}
          on.pointerup={
            if taps.is_unclicked_tap(event) { funhouse.wear([Pick { rack, position }]) }
          }
        />
      </div>
    }
  </div>
}

view Thumbnail(rack: Rack, shown: Outfit) {
  fn paint(pen: Pen) {
    pen.reset()
    set_frame(pen, rack.frame())
    for shape in figure(shown) { draw_shape(pen, shape) }
  }

  <Canvas
    width={rack.frame().pixels_wide()}
    height={rack.frame().pixels_high()}
    aria-hidden="true"
    shows={shown}
    on.paint={paint(value)}
  />
}
