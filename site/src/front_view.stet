// The mirror from the front, where it's pressed and pulled.
import browser
import icons { Icon }
import ./clamp_controls { ClampControls }
import ./clamps { nearest_eyelet }
import ./counter { HeadTags }
import ./frame { front }
import ./front_paint { paint_front, paint_front_clamps, paint_syrup }
import ./funhouse
import ./mirror { palm, poke_depth }
import ./surface
import ./vector { Point }

table Tool | label: Str | hint: Str {
  press    | "Press"    | "Poke the mirror, or hold it down and slide."
  pull     | "Pull"     | "Pluck the mirror toward you, or hold it out and slide."
  clamp    | "Clamp"    | "Tap the mirror to fasten a clamp there, and again to take it off."
}

var tool = Tool.press

fn is_on_mirror(at: Point) -> Bool {
  at.x.abs() <= surface.half_width + 0.08 and surface.bottom - 0.05 <= at.y <= surface.top
}

fn touch(id: Int, at: Point) {
  if not is_on_mirror(at) { return }
  match @tool {
    :press => funhouse.hold(id, palm(at, -poke_depth))
    :pull => funhouse.hold(id, palm(at, poke_depth))
    :clamp => funhouse.toggle_clamp(nearest_eyelet(at.y))
  }
}

fn slide(id: Int, to: Point) {
  if funhouse.glass.grip_of(id) is some(grip) { funhouse.hold(id, palm(to, grip.depth)) }
}

pub view FrontView() {
  var pen: CanvasRenderingContext2D? = none

  task paint {
    restart on @pen,
      funhouse.current,
      funhouse.worn,
      funhouse.picture_rows,
      funhouse.glass.clamps,
      funhouse.syrup

    if @pen is some(pen) {
      paint_front(pen, funhouse.current, funhouse.cutout, funhouse.picture_rows)
      paint_syrup(pen, funhouse.current.surface, funhouse.syrup)
      paint_front_clamps(pen, funhouse.current.surface, funhouse.glass.clamps)
    }
  }

  <div class="booth">
    <canvas
      id="mirror"
      width={front.pixels_wide()}
      height={front.pixels_high()}
      role="img"
      aria-label="The mirror"
      on.mount={@pen = element.get_context("2d")}
      on.pointerdown={if event.button == 0 { touch(event.id, front.point_under(event)) }}
      on.pointermove={slide(event.id, front.point_under(event))}
      on.pointerup={funhouse.lift(event.id)}
      on.pointercancel={funhouse.lift(event.id)}
    ></canvas>
    <HeadTags/>
    if @tool == :clamp { <ClampControls/> }
  </div>
}

pub view Tools() {
  <div class="segmented" role="group" aria-label="Your hand">
    for choice in Tool.all {
      <button aria-pressed={@tool == choice} on.click={@tool = choice}>
        match choice {
          :press => <Icon name={icons.pointer}/>
          :pull => <Icon name={icons.hand_grab}/>
          :clamp => <Icon name={icons.paperclip}/>
        }
        {choice.label}
      </button>
    }
  </div>
}

pub view Hint() {
  <p class="hint">
    if funhouse.is_frozen {
      "Frozen mid-wobble. Touch the mirror to thaw it."
    } else {
      {@tool.hint}
    }
  </p>
}
