// The room from the side, where the figure is moved and the sheet is bent by hand.
import browser
import ./canvas { Canvas }
import ./clamps { Eyelet, eyelet_y, nearest_eyelet, nearest_setting }
import ./frame { side }
import ./funhouse
import ./mirror { both_hands }
import ./pen { Pen }
import ./scene { furthest, nearest }
import ./side_paint { paint_side, paint_side_clamps }
import ./slider { LabeledSlider }
import ./surface
import ./taps { Stroke }
import ./vector { Point }

// `offset` is how far from its middle the figure was picked up.
type Held = figure(offset: F64) | sheet(y: F64) | clamp(Eyelet)

data Drag { held: Held, stroke: Stroke }

// What each pointer is dragging.
var drags = Map<Int, Drag>()

fn held_at(at: Point) -> Held? {
  offset = at.x - funhouse.distance
  if offset.abs() <= 0.5 { return :figure(offset) }
  if at.x > 0.5 or not (surface.bottom - 0.2 <= at.y <= surface.top) { return none }
  eyelet = nearest_eyelet(at.y)
  is_on_clamp =
    funhouse.clamps.settings[eyelet] is not none and (at.y - eyelet_y(eyelet)).abs() <= 0.1
  if is_on_clamp { :clamp(eyelet) } else { :sheet(at.y) }
}

fn grab(pointer: PointerEvent) {
  held = held_at(side.point_under(pointer)) else return
  @drags[pointer.id] = Drag { held, stroke: Stroke(pointer) }
  funhouse.land(:in_side_view(pointer.id))
}

fn drag(pointer: PointerEvent) {
  (id, to) = (pointer.id, side.point_under(pointer))
  edit so_far = @drags.get(id) else return
  so_far.stroke.follow(pointer)
  if not so_far.stroke.is_dragging { return }
  match so_far.held {
    :figure(offset) => funhouse.stand_at(to.x - offset)
    :sheet(y) => funhouse.grip_from_side(id, both_hands(y, to.x))
    :clamp(eyelet) => funhouse.turn_clamp(:in_side_view(id), eyelet, nearest_setting(to.x))
  }
}

fn drop(id: Int) {
  @drags.swap_remove(id)
  funhouse.lift(:in_side_view(id))
  funhouse.release_grip(id)
}

pub fn drop_everything() {
  for id in @drags.keys() { drop(id) }
}

fn paint(pen: Pen) {
  paint_side(pen, funhouse.current, funhouse.cutout, funhouse.heads)
  paint_side_clamps(pen, funhouse.current.surface, funhouse.clamps)
}

pub view SideView() {
  <section class="panel">
    <h2>"The rays, from the side"</h2>
    <Canvas
      id="side"
      width={side.pixels_wide()}
      height={side.pixels_high()}
      role="img"
      aria-label="Rays from the figure's eye bouncing off the mirror"
      shows={(funhouse.current, funhouse.worn, funhouse.clamps)}
      on.paint={paint(value)}
      on.pointerdown={if event.button == 0 { grab(event) }}
      on.pointermove={drag(event)}
      on.pointerup={drop(event.id)}
      on.pointercancel={drop(event.id)}
      // A drag never turns into a scroll.
      on.touchmove={
        if @drags.any((_, so_far) => so_far.stroke.is_dragging) { event.prevent_default() }
      }
    />
    <p class="note">
      "Each bright beam leaves your eye and comes back to your head. Drag the figure, the sheet or a clamp."
    </p>
    <LabeledSlider
      name="distance"
      label="Distance"
      reading="{funhouse.distance.to_fixed(2)} m"
      min={nearest}
      max={furthest}
      step={0.01}
      position={funhouse.distance}
      on.slide={funhouse.stand_at(value)}
    />
  </section>
}
