// The mirror from the front, where it's touched with a pointer or with the keyboard.
import browser
import ./canvas { Canvas }
import ./clamp_controls { ClampControls }
import ./counter { HeadTags }
import ./frame { front }
import ./front_paint { paint_front, paint_front_clamps, paint_syrup }
import ./funhouse
import ./hand
import ./mirror { nearest_on_sheet }
import ./pen { Pen }
import ./scene { center_ray_count }
import ./vector { Point }

// No pointer has this id.
const keyboard_hand = -100

// Where the keyboard's hand is.
var fingertip = Point { x: 0.0, y: 1.2 }

table step_for(key: Str) -> Point? {
  "ArrowLeft"  => Point { x: -0.1, y: 0.0 }
  "ArrowRight" => Point { x: 0.1, y: 0.0 }
  "ArrowUp"    => Point { x: 0.0, y: 0.1 }
  "ArrowDown"  => Point { x: 0.0, y: -0.1 }
  else         => none
}

fn is_touch_key(event: KeyEvent) -> Bool { event.key is " " | "Enter" }

fn press_key(event: KeyEvent) {
  if event.alt or event.ctrl or event.meta { return }
  if step_for(event.key) is some(step) {
    event.prevent_default()
    @fingertip = nearest_on_sheet(@fingertip + step)
    hand.slide(keyboard_hand, @fingertip)
  } else if is_touch_key(event) {
    event.prevent_default()
    if not event.repeat { hand.touch(keyboard_hand, @fingertip) }
  }
}

fn paint_booth(pen: Pen, rows: Int) {
  paint_front(pen, funhouse.current, funhouse.cutout, rows)
  paint_syrup(pen, funhouse.current.surface, funhouse.syrup)
  paint_front_clamps(pen, funhouse.current.surface, funhouse.clamps)
}

var photo_pen: Pen? = none

// A photo is traced in full detail, even if the mirror is moving.
pub action take_photo() {
  overlap if running

  pen = @photo_pen else return
  paint_booth(pen, center_ray_count)
  photo = await pen.canvas.blob("image/png") else return
  Files.download(File([photo], "funhouse-mirror.png", type: "image/png"))
}

pub view FrontView() {
  live shown =
    (funhouse.current, funhouse.worn, funhouse.picture_rows, funhouse.clamps, funhouse.syrup)

  <div class="booth">
    <Canvas
      id="mirror"
      width={front.pixels_wide()}
      height={front.pixels_high()}
      tabindex="0"
      role="application"
      aria-label="The mirror. The arrow keys move your hand, and Space touches it."
      shows={@shown}
      pen={edit @photo_pen}
      on.paint={paint_booth(value, funhouse.picture_rows)}
      on.pointerdown={if event.button == 0 { hand.touch(event.id, front.point_under(event)) }}
      on.pointermove={hand.slide(event.id, front.point_under(event))}
      on.pointerup={funhouse.release_grip(event.id)}
      on.pointercancel={funhouse.release_grip(event.id)}
      // A browser follows a tap with a click, which could land on the slider that the tap brought
      // up.
      on.touchend={if hand.tool == :clamp { event.prevent_default() }}
      on.keydown={press_key(event)}
      on.keyup={if is_touch_key(event) { funhouse.release_grip(keyboard_hand) }}
      on.blur={funhouse.release_grip(keyboard_hand)}
    />
    <div
      class="fingertip"
      style.left="{front.percent_across(@fingertip.x)}%"
      style.top="{front.percent_down(@fingertip.y)}%"
    ></div>
    <HeadTags/>
    <ClampControls/>
  </div>
}
