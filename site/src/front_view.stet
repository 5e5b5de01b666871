// The mirror from the front, where it's pressed and pulled.
import browser
import icons { Icon }
import ./counter { HeadTags }
import ./cutout { Cutout }
import ./figure { figure }
import ./frame { front }
import ./front_paint { paint_front }
import ./funhouse
import ./mirror { palm, poke_depth }
import ./surface
import ./vector { Point }

table Tool | label: Str | hint: Str {
  press    | "Press"    | "Poke the mirror, or hold it down and slide."
  pull     | "Pull"     | "Pluck the mirror toward you, or hold it out and slide."
}

var tool = Tool.press

// The pointers that have hold of the mirror, with the depth that each holds it at.
var touches = Map<Int, F64>()

fn point_of(event: PointerEvent) -> Point {
  front.point_at(event.x / event.width, event.y / event.height)
}

fn is_on_mirror(at: Point) -> Bool {
  at.x.abs() <= surface.half_width + 0.08 and surface.bottom - 0.05 <= at.y <= surface.top
}

fn begin_touch(id: Int, at: Point) {
  if not is_on_mirror(at) { return }
  @touches[id] = if @tool == :press { -poke_depth } else { poke_depth }
  move_touch(id, at)
}

fn move_touch(id: Int, at: Point) {
  if @touches.get(id) is some(depth) { funhouse.hold(id, palm(at, depth)) }
}

fn end_touch(id: Int) {
  if @touches.swap_remove(id) is not none { funhouse.lift(id) }
}

// A button that's let go in another window is never reported.
task let_go_on_leaving {
  loop {
    await Window.wait_for(["blur"])
    for id in @touches.keys() { end_touch(id) }
  }
}

pub view FrontView() {
  var pen: CanvasRenderingContext2D? = none
  live cutout = Cutout(figure())

  task paint {
    restart on @pen, funhouse.current, funhouse.picture_rows

    if @pen is some(pen) {
      paint_front(pen, funhouse.current, @cutout, funhouse.picture_rows)
    }
  }

  <div class="booth">
    <canvas
      id="mirror"
      width={front.pixels_wide()}
      height={front.pixels_high()}
      role="img"
      aria-label="The mirror"
      on.mount={@pen = element.get_context("2d")}
      on.pointerdown={if event.button == 0 { begin_touch(event.id, point_of(event)) }}
      on.pointermove={move_touch(event.id, point_of(event))}
      on.pointerup={end_touch(event.id)}
      on.pointercancel={end_touch(event.id)}
    ></canvas>
    <HeadTags/>
  </div>
}

pub view Tools() {
  <div class="segmented" role="group" aria-label="Your hand">
    for choice in Tool.all {
      <button aria-pressed={@tool == choice} on.click={@tool = choice}>
        match choice {
          :press => <Icon name={icons.pointer}/>
          :pull => <Icon name={icons.hand_grab}/>
        }
        {choice.label}
      </button>
    }
  </div>
}

pub view Hint() { <p class="hint">{@tool.hint}</p> }
