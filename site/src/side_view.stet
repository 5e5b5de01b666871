// The room from the side, where the figure is moved and the sheet is bent by hand.
import browser
import ./frame { side }
import ./funhouse
import ./mirror { both_hands }
import ./scene { furthest, nearest }
import ./side_paint { paint_side }
import ./surface
import ./vector { Point }

// The pointer that's carrying the figure.
var carrier: Int? = none

fn grab(id: Int, at: Point) {
  if at.x > 0.55 {
    @carrier = id
    funhouse.stand_at(at.x)
  } else if surface.bottom - 0.2 <= at.y <= surface.top {
    funhouse.hold(id, both_hands(at.y, at.x))
  }
}

fn drag(id: Int, to: Point) {
  if @carrier == id { funhouse.stand_at(to.x) }
  if funhouse.glass.grip_of(id) is some(grip) { funhouse.hold(id, both_hands(grip.at.y, to.x)) }
}

fn drop(id: Int) {
  if @carrier == id { @carrier = none }
  funhouse.lift(id)
}

pub view SideView() {
  var pen: CanvasRenderingContext2D? = none

  task paint {
    restart on @pen, funhouse.current

    if @pen is some(pen) {
      paint_side(pen, funhouse.current, funhouse.cutout, funhouse.heads)
    }
  }

  <section class="panel">
    <h2>"The rays, from the side"</h2>
    <canvas
      id="side"
      width={side.pixels_wide()}
      height={side.pixels_high()}
      role="img"
      aria-label="Rays from the figure's eye bouncing off the mirror"
      on.mount={@pen = element.get_context("2d")}
      on.pointerdown={if event.button == 0 { grab(event.id, side.point_under(event)) }}
      on.pointermove={drag(event.id, side.point_under(event))}
      on.pointerup={drop(event.id)}
      on.pointercancel={drop(event.id)}
    ></canvas>
    <p class="note">
      "Each bright beam leaves your eye and comes back to your head. Drag the figure, or grab the sheet and wave it."
    </p>
    <div class="slider">
      <label for="distance-slider">"Distance"</label>
      <input
        type="range"
        id="distance-slider"
        min={nearest}
        max={furthest}
        step="0.01"
        value={funhouse.distance}
        on.input={funhouse.stand_at(value)}
      />
      <span id="distance">"{funhouse.distance.to_fixed(2)} m"</span>
    </div>
  </section>
}
